// Worked examples come first, and then a slow model of carrying, in random rooms.
import ./ideas { Idea, choose }
import ./measuring { is_spacious, reach }
import ./proposals { choice_with_idle_moves, layout_with_idle_moves }
import ./random_halls { FewRows, random_case }
import ./room { Room }
import ./samples { Corners, chapel, point, ring, row_at, with_area, with_joint }

fn row_places(room: Room) -> List<Int> {
  layout_with_idle_moves(room, [:rows_nearer]).rows.map(row => Int(row.line.from.y))
}

test "rows come forward to 2 m from the desk, and 0.9 m apart" {
  expect row_places(chapel()) == [3000, 3900, 4800]
}

test "rows are carried past a fixed one, or close up behind it" {
  var room = chapel()
  room.layout.rows[0] = Row { ..row_at("A", 4000), is_fixed: true }
  expect row_places(room) == [4000, 3000, 4900]
}

test "rows keep away from a pillar" {
  var room = chapel()
  pillar = ring([(2900, 2900), (3100, 2900), (3000, 3100)])
  room.enclosure = walls.enclose(room.enclosure.walls + pillar)
  expect row_places(room) == [3600, 4500, 5400]
}

test "a row isn't carried into a booth that's walled off" {
  var room = chapel()
  pillar = ring([(900, 2100), (5100, 2100), (5100, 3900), (900, 3900)])
  booth = ring([(1000, 2200), (5000, 2200), (5000, 3800), (1000, 3800)])
  room.enclosure = walls.enclose(room.enclosure.walls + pillar + booth)
  expect row_places(room) == [4400, 5300, 6200]
}

test "a row that's against a wall can slide along it" {
  var room = chapel()
  room.layout.rows[0].line.from.x = 0
  expect row_places(room) == [3000, 3900, 4800]
}

test "a row slides past a joint in a wall that's straight to within 2 mm" {
  (x, row_y) = each((0, 3000), (2, 3000), (-2, 3000), (3, 5000), (-3, 4500))
  var room = with_joint(x, 4100)
  room.layout.rows[0].line.from.x = 300
  expect row_places(room)[0] == row_y
}

test "a row whose end was by a screen isn't moved to where its seats would be nearer it" {
  var room = chapel()
  screen = ring([(1650, 5000), (1700, 5000), (2600, 3300)])
  room.enclosure = walls.enclose(room.enclosure.walls + screen)
  expect row_places(room)[0] == 5000
}

test "a row stays off an area, though it may touch an edge or be carried across" {
  expect row_places(with_area(0, 0, 6000, 3050)) == [3500, 4400, 5300]
  expect row_places(with_area(0, 0, 6000, 3051)) == [3600, 4500, 5400]
  expect row_places(with_area(0, 3450, 6000, 4500)) == [3000, 5000, 5900]
  expect row_places(with_area(0, 3449, 6000, 4500)) == [5000, 5900, 6800]
  expect row_places(with_area(4200, 0, 6000, 4500)) == [3000, 3900, 4800]
  expect row_places(with_area(4199, 0, 6000, 4500)) == [5000, 5900, 6800]
}

test "a row stays in its area, and stays put if its end would stick out" {
  expect row_places(with_area(1800, 5550, 4200, 9000)) == [3000, 6000, 6900]
  expect row_places(with_area(1800, 5551, 4200, 9000)) == [3000, 6500, 7400]
  expect row_places(with_area(1801, 5550, 4200, 9000)) == [3000, 6500, 8000]
}

test "the nearest row moves first, whatever the order in the file" {
  var room = chapel()
  room.layout.rows.reverse()
  expect row_places(room) == [4800, 3900, 3000]
}

// The order in which rows along these lines take their turns, with the desk at 0 0.
fn turns_of(ends: [Corners], carry: Carry? = 1) -> List<Int> {
  rows = ends.map(((x1, y1, x2, y2)) => Row {
    ..row_at("any", 0),
    line: Line { from: point(x1, y1), to: point(x2, y2) },
  })

  turns(rows, point(0, 0), carry)
}

test "of rows that are equally far, the lower x of the first seat goes first, and then the lower y" {
  expect turns_of([(800, 9000, 4000, 9000), (-4000, 9000, -800, 9000)]) == [1, 0]
  expect turns_of([(800, 9000, 4000, 9000), (800, -9000, 4000, -9000)]) == [1, 0]
  expect turns_of([(2000, -9000, -2000, -9000), (-1000, 9000, 3000, 9000)]) == [1, 0]
}

test "slanted rows that are equally far are tied, whatever their lengths" {
  reach = 100 * each(6..30)
  (left, right) = each((reach, 1000), (1000, reach))
  expect turns_of([
    (5000 - right, 5000 + right, 5000 + right, 5000 - right),
    (-5000 + left, 5000 + left, -5000 - left, 5000 - left),
  ]) == [1, 0]
}

// This is the bug that README.md lists. The rows are equally far, so the first ought to go first.
test "with no limit on carrying, floats can break a tie between slanted rows" {
  ends: List<Corners> = [(-4000, 2000, -1900, 4100), (2000, 4000, 4000, 2000)]
  expect turns_of(ends, carry: none) == [1, 0]
  expect turns_of(ends, carry: 1) == [0, 1]
}

// Each row that's carried, in turn, and the y that it's taken to.
fn carried(room: Room, carry: Carry, ideas: [Idea] = [:rows_nearer]) -> Text {
  choose(room, ideas, carry).changes
    .filter_map(change => {
      :move_row(at, line) = change else return none
      "{room.layout.rows[at].name} {line.from.y}"
    })
    .join(", ")
}

fn full_chapel() -> Room { Room { ..chapel(), people: 12 } }

test "the farthest rows are carried first, around the others as they then stand" {
  expect carried(full_chapel(), 1) == "C 3000"
  expect carried(full_chapel(), 2) == "C 3000, B 3900"

  // Row A could only come 0.2 m nearer.
  expect carried(full_chapel(), each(3, 4, Int.max_value())) == "C 3000, B 3900"
}

test "a row that's fixed, or has no place, isn't counted as carried" {
  var room = full_chapel()
  if each(true, false) {
    room.layout.rows[2].is_fixed = true
  } else {
    room.layout.areas.push(Area("porch", point(0, 7500), point(6000, 9000), :plain))
  }

  expect carried(room, 1) == "B 3000"
  expect carried(room, 2) == "B 3000, A 3900"
}

test "a curtain, the guests and the desk aren't counted as carried" {
  var room = chapel()
  room.layout.areas.push(Area("bimah", point(2000, 0), point(4000, 2000), :plain))
  changes = choose(room, [:draw_curtain(0), :reseat(:front), :desk_nearer, :rows_nearer], 1).changes
  expect changes == [
    :close_curtain(0),
    :seat_guests(:front),
    :move_desk(point(3000, 1500)),
    :move_row(2, row_at("C", 3500).line),
  ]
}

test "a row whose move is idle gives up its turn, and so does the next if its move is too" {
  var room = Room { ..chapel(), people: 4 }
  room.layout.seating = :front
  expect carried(room, 2) == "C 3000"

  room.layout.rows[2] = row_at("C", 8400)
  room.layout.areas.push(Area("roped off", point(0, 7000), point(6000, 9000), :guests(0)))
  expect carried(room, 1) == "B 3000"
  expect carried(room, 2) == "B 3000"

  room.layout.areas = [Area("roped off", point(0, 5500), point(6000, 9000), :guests(0))]
  room.layout.rows[1] = row_at("B", 7000)
  expect carried(room, each(1, 2)) == "A 3000"
}

// A slow model of carrying rows: the farthest loose row goes to its nearest free place, and then
// the next farthest, until enough have moved. It leaves ties to the worked examples.
fn carry_by_hand(enclosure: Enclosure, start: Layout, carry: Carry) -> List<choice.Change> {
  var layout = copy start, moves = List<choice.Change>()
  var waiting = List.filled_by(start.rows.size, at => at).filter(at => not start.rows[at].is_fixed)
  while moves.size < carry {
    at = waiting.max_by(each => reach(start.desk.at, layout.rows[each].line)) else break
    waiting.retain(each => each != at)
    line = nearer_place(enclosure, layout, at) else continue
    layout.rows[at].line = line
    moves.push(:move_row(at, line))
  }

  moves
}

// Returns how many rows were carried, before any move was struck out.
fn check_carrying(seed: u32, has_areas: Bool, carry: Carry) -> Int {
  (room, ideas) = random_case(seed, has_areas)
  rows_at = ideas.find(:rows_nearer) else panic("rows are always tried")
  earlier = layout_with_idle_moves(room, ideas[..rows_at])
  moves =
    choice_with_idle_moves(room, ideas, carry).changes.filter(change => change is :move_row(_, _))
  expect moves == carry_by_hand(room.enclosure, earlier, carry)

  // Taken in the order that's listed, nothing is put down by something that's still in its way.
  var so_far = Choice(room.layout)
  for change in choose(room, ideas, carry).changes {
    so_far.propose(change)
    expect is_spacious(room.layout, so_far.after)
  }

  moves.size
}

test "the rows that are carried are the model's, and can be carried in their order" (
  seed: u32,
  has_areas: Bool,
  carry: FewRows,
) {
  _ = check_carrying(seed, has_areas, carry)
}

test "some random rooms reach the limit on carrying, and some fall short of it" {
  counts = List.filled_by(200, seed => check_carrying(u32(seed), seed % 2 == 0, 2))
  for count in 0..=2 { expect counts.count(each => each == count) > 10 }
}
