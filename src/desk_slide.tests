// Worked examples come first, and then a slow model of the slide, in random halls.
import random
import ./layout { Row }
import ./measuring { float_slack, keeps_space, place, reach, space, spot }
import ./plan { Coordinate }
import ./proposals { choice_with_idle_moves, layout_with_idle_moves }
import ./random_halls { scattered_hall }
import ./room { Room }
import ./samples { Corners, chapel, plain_area, point, ring, row_at, with_area, with_joint }

// Where the desk slides to. In the chapel it starts at 3000 1000.
fn desk_place(room: Room) -> Point { layout_with_idle_moves(room, [:desk_nearer]).desk.at }

fn chair(x1: Coordinate, y1: Coordinate, x2: Coordinate, y2: Coordinate) -> Row {
  Row { ..row_at("chair", 0), line: Line { from: point(x1, y1), to: point(x2, y2) }, seats: 1 }
}

test "the desk stops 2 m from the first row, and stays if the rows have come to it" {
  expect choice_with_idle_moves(chapel(), [:desk_nearer]).changes == [:move_desk(point(3000, 3000))]
  expect layout_with_idle_moves(chapel(), [:rows_nearer, :desk_nearer]).desk == chapel().layout.desk
}

test "the desk stops 0.5 m from a pillar, and stays if that's too short a move" {
  var room = chapel()
  (y, desk_y) = each((2300, 1800), (2000, 1500), (1999, 1000))
  room.enclosure =
    walls.enclose(room.enclosure.walls + ring([(2900, y), (3100, y), (3000, y + 200)]))
  expect desk_place(room) == point(3000, desk_y)
}

test "the desk slides past a joint in a wall that's straight to within 2 mm" {
  (x, desk_y) = each((0, 3000), (2, 3000), (-2, 3000), (3, 1600), (-3, 1600))
  var room = with_joint(x, 2050)
  room.layout.desk.at.x = 300
  room.layout.rows = [chair(100, 5000, 500, 5000)]
  expect desk_place(room) == point(300, desk_y)
}

// The desk is so near these walls that it needs no space from them, and its way is through the
// tips.
test "the desk doesn't slip between the corners of a pillar into a booth" {
  var room = chapel()
  pillar = ring([(3000, 1001), (4000, 3000), (2000, 3000)])
  booth = ring([(3000, 1002), (3800, 2900), (2200, 2900)])
  room.enclosure = walls.enclose(room.enclosure.walls + pillar + booth)
  expect room.check_fit() succeeds
  expect choice_with_idle_moves(room, [:desk_nearer]).changes == []
}

// The chapel with just row C, and a chair on each side of the desk's way. These are the ends of the
// chair on the right.
fn between_chairs(x1: Coordinate, y1: Coordinate, x2: Coordinate, y2: Coordinate) -> Room {
  var room = chapel()
  room.layout.rows = [row_at("C", 8000), chair(x1, y1, x2, y2), chair(6000 - x1, y1, 6000 - x2, y2)]
  room
}

test "a row within 2 m stops the desk only if it would come over 2 mm nearer than it began" {
  expect desk_place(between_chairs(3400, 100, 4000, 100)).y == 5300
  expect desk_place(between_chairs(4000, 1000, 3998, 1600)).y == 5700
  expect desk_place(between_chairs(4000, 1000, 3997, 1600)).y == 1000
}

test "the desk ends at the last step that's 2 m from every row, or stays if none is" {
  expect desk_place(between_chairs(4000, 500, 4000, 4100)).y == 6000
  expect desk_place(between_chairs(4000, 500, 4000, 4300)).y == 1000
}

test "the desk doesn't step over the end of a row that it starts right behind" {
  expect desk_place(between_chairs(2900, 1030, 5000, 1030)).y == 1000
}

test "the desk stops 0.5 m from an area's edge, on either side of it" {
  expect desk_place(with_area(2000, 0, 4000, 2500)).y == 2000
  expect desk_place(with_area(2000, 0, 4000, 2499)).y == 1900
  expect desk_place(with_area(2000, 2500, 4000, 2510)).y == 2000
  expect desk_place(with_area(3300, 2500, 4000, 4000)).y == 2100
  expect desk_place(with_area(3500, 2500, 4000, 4000)).y == 3000
}

test "a desk on an edge may slide along it or away from it, but not into the area" {
  expect desk_place(with_area(3000, 0, 4000, 4000)).y == 3000
  expect desk_place(with_area(2000, 0, 4000, 1000)).y == 3000
  expect desk_place(with_area(2000, 1000, 4000, 4000)).y == 1000
  expect desk_place(with_area(2000, 0, 4000, 1001)).y == 1000
  expect desk_place(with_area(2000, 1000, 4000, 1001)).y == 1000
}

// The chapel with these areas marked, and no seat but a chair whose middle is at `seat`.
fn with_one_chair(seat: Point, areas: [Corners]) -> Room {
  var room = chapel()
  room.layout.rows = [chair(seat.x - 200, seat.y, seat.x + 200, seat.y)]
  room.layout.areas = areas.map(corners => plain_area(corners))
  room
}

test "a desk whose way leads into an area slides along its edge, toward the nearest point" {
  halves: List<Corners> = [(0, 0, 3000, 9000), (3000, 0, 6000, 9000)]
  expect desk_place(with_one_chair(point(each(2999, 3000, 3001), 8000), halves))
    == point(3000, 6000)
  expect desk_place(with_one_chair(point(each(500, 5500), 4050), halves)) == point(3000, 4000)
  expect desk_place(with_one_chair(point(5500, 8000), [(0, 1000, 6000, 9000)])) == point(5500, 1000)

  // It keeps its space from the edge that's ahead, and doesn't follow one that it's leaving.
  expect desk_place(with_one_chair(point(5500, 8000), [(3000, 0, 6000, 4000)])) == point(3000, 3500)
  expect desk_place(with_one_chair(point(5500, 8000), [(0, 0, 3000, 9000)]))
    == desk_place(with_one_chair(point(5500, 8000), []))
}

test "at a corner the desk takes the longer slide, or of two alike the one to the lower x" {
  corner: Corners = (3000, 1000, 6000, 9000)
  expect desk_place(with_one_chair(point(5500, 8000), [corner])) == point(3000, 8000)
  expect desk_place(with_one_chair(point(5500, 3200), [corner])) == point(5500, 1000)
  expect desk_place(with_one_chair(point(5500, 8000), [corner, (2000, 3000, 4000, 4000)]))
    == point(5500, 1000)
  expect desk_place(with_one_chair(point(5500, 3500), [corner])) == point(3000, 3500)
  expect desk_place(with_one_chair(point(500, 3500), [(0, 1000, 3000, 9000)])) == point(500, 1000)
}

fn is_in_the_way(room: Room, stride: Line) -> Bool {
  Layout { desk, rows, areas, .. } = room.layout
  start = spot(desk.at)
  barriers = room.enclosure.walls.map(wall => wall.line)
    + areas.flat_map(area => area.edges().map(edge => edge))
  not room.enclosure.contains(stride.to)
    or areas.any(area => area.contains(stride.to) != area.contains(desk.at))
    or barriers.any(line => {
      line.crosses(stride) or not keeps_space(line, start, stride, 500.0, float_slack)
    })
    or rows.any(row => {
      judged = if space(row.line, start) < 2000.0 { stride } else { spot(stride.to) }
      not keeps_space(row.line, start, judged, 2000.0, float_slack)
    })
}

// A slow model of the desk's slide, which goes on until something is in its way.
fn slide_by_hand(room: Room, goal: Point) -> Point {
  start = room.layout.desk.at
  way = place(goal) - place(start)
  var steps: List<Point> = [start]
  while F64(100 * steps.size) <= way.length() {
    to = shifted(start, way.normalize_or_zero() * F64(100 * steps.size)) else panic("off the plan")
    if is_in_the_way(room, Line { from: steps[steps.size - 1], to }) { break }
    steps.push(to)
  }

  end = steps.last_where(at => room.layout.rows.all(row => space(row.line, spot(at)) >= 2000.0))
  if end is some(at) and space(spot(start), spot(at)) >= 500.0 { at } else { start }
}

// The middle of the seats, or the nearest point to it on each edge that the desk would cross at
// once.
fn goals_by_hand(layout: Layout) -> List<Point> {
  (start, middle) = (layout.desk.at, plan.middle(layout.seats()))
  ahead = place(start) + (place(middle) - place(start)).normalize_or_zero() * 0.5
  var goals = List<Point>()
  for area in layout.areas {
    (low, high) = (place(area.low), place(area.high))
    if not (low.x < ahead.x < high.x and low.y < ahead.y < high.y) { continue }
    for edge in area.edges() {
      if reach(start, edge) > 1e-6 { continue }
      along = (place(edge.to) - place(edge.from)).normalize_or_zero()
      nearest = along.dot(place(middle) - place(edge.from)).clamp(0.0, edge.length())
      goals.push(shifted(edge.from, along * nearest) else panic("off the plan"))
    }
  }

  if goals.is_empty() { [middle] } else { goals }
}

// Checks where the desk goes in a random hall, where it's often on an area's edge or corner.
// Returns what kind of slide that was.
fn check_slide(seed: u32) -> Text {
  var rng = random.new(seed), room = scattered_hall(seed, is_crooked: seed % 2 == 0)
  room.layout.desk.is_fixed = false
  start = room.layout.desk.at
  for _ in 0..rng.below(3) {
    var from = copy start
    if rng.chance(0.4) { from.x += rng.between(-9000, 9000) }
    if rng.chance(0.4) { from.y += rng.between(-9000, 9000) }
    to = point(rng.between(-9000, 23_000), rng.between(-9000, 23_000))
    area = Area("any", from, to, :plain)
    if area.has_floor() { room.layout.areas.push(area) }
  }

  goals = goals_by_hand(room.layout)
  (ends, end) = (goals.map(goal => slide_by_hand(room, goal)), desk_place(room))
  expect ends.has(end)
  expect ends.all(other => start.distance_to(other) <= start.distance_to(end))

  if end == start { return "none" }
  if goals.size > 1 { return "from a corner" }
  if goals != [plan.middle(room.layout.seats())] { return "along an edge" }
  if room.layout.rows.any(row => space(row.line, spot(start)) < 2000.0) {
    "from a row"
  } else {
    "plain"
  }
}

test "the desk stops only where something is in its way" (seed: u32) { _ = check_slide(seed) }

test "the random halls have each kind of slide" {
  kinds = List.filled_by(600, seed => check_slide(u32(seed)))
  for kind in ["none", "plain", "from a row", "along an edge", "from a corner"] {
    expect kinds.has(kind)
  }
}
