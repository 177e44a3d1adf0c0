import random
import ./measuring { float_slack, guest_spots, is_spacious, keeps_space, place, reach, space, spot }
import ./plan { Coordinate }
import ./proposals { choice_with_idle_moves, layout_with_idle_moves }
import ./random_halls { FewRows, in_pieces, lined_hall, random_case, scattered_hall }
import ./samples { Corners, chapel, plain_area, point, ring, row_at, with_area, with_joint }
import ./walls

fn row_places(room: Room) -> List<Int> {
  layout_with_idle_moves(room, [:rows_nearer]).rows.map(row => Int(row.line.from.y))
}

test "rows come forward to 2 m from the desk, and 0.9 m apart" {
  expect row_places(chapel()) == [3000, 3900, 4800]
}

test "rows are carried past a fixed one, or close up behind it" {
  var room = chapel()
  room.layout.rows[0] = Row { ..row_at("A", 4000), is_fixed: true }
  expect row_places(room) == [4000, 3000, 4900]
}

test "rows keep away from a pillar" {
  var room = chapel()
  pillar = ring([(2900, 2900), (3100, 2900), (3000, 3100)])
  room.enclosure = walls.enclose(room.enclosure.walls + pillar)
  expect row_places(room) == [3600, 4500, 5400]
}

test "a row isn't carried into a booth that's walled off" {
  var room = chapel()
  pillar = ring([(900, 2100), (5100, 2100), (5100, 3900), (900, 3900)])
  booth = ring([(1000, 2200), (5000, 2200), (5000, 3800), (1000, 3800)])
  room.enclosure = walls.enclose(room.enclosure.walls + pillar + booth)
  expect row_places(room) == [4400, 5300, 6200]
}

test "a row that's against a wall can slide along it" {
  var room = chapel()
  room.layout.rows[0].line.from.x = 0
  expect row_places(room) == [3000, 3900, 4800]
}

test "a row slides past a joint in a wall that's straight to within 2 mm" {
  (x, row_y) = each((0, 3000), (2, 3000), (-2, 3000), (3, 5000), (-3, 4500))
  var room = with_joint(x, 4100)
  room.layout.rows[0].line.from.x = 300
  expect row_places(room)[0] == row_y
}

test "a row whose end was by a screen isn't moved to where its seats would be nearer it" {
  var room = chapel()
  screen = ring([(1650, 5000), (1700, 5000), (2600, 3300)])
  room.enclosure = walls.enclose(room.enclosure.walls + screen)
  expect row_places(room)[0] == 5000
}

test "a row stays off an area, though it may touch an edge or be carried across" {
  expect row_places(with_area(0, 0, 6000, 3050)) == [3500, 4400, 5300]
  expect row_places(with_area(0, 0, 6000, 3051)) == [3600, 4500, 5400]
  expect row_places(with_area(0, 3450, 6000, 4500)) == [3000, 5000, 5900]
  expect row_places(with_area(0, 3449, 6000, 4500)) == [5000, 5900, 6800]
  expect row_places(with_area(4200, 0, 6000, 4500)) == [3000, 3900, 4800]
  expect row_places(with_area(4199, 0, 6000, 4500)) == [5000, 5900, 6800]
}

test "a row stays in its area, and stays put if its end would stick out" {
  expect row_places(with_area(1800, 5550, 4200, 9000)) == [3000, 6000, 6900]
  expect row_places(with_area(1800, 5551, 4200, 9000)) == [3000, 6500, 7400]
  expect row_places(with_area(1801, 5550, 4200, 9000)) == [3000, 6500, 8000]
}

test "the nearest row moves first, whatever the order in the file" {
  var room = chapel()
  room.layout.rows.reverse()
  expect row_places(room) == [4800, 3900, 3000]
}

fn moved_rows(room: Room, ideas: [Idea]) -> Text {
  layout = choose(room, ideas).after
  layout.rows.filter(row => not room.layout.rows.has(row)).map(row => row.name).join("")
}

fn rows_moved_for(people: Size, seating: Seating) -> Text {
  var room = Room { ..chapel(), people }
  room.layout.seating = seating
  moved_rows(room, [:rows_nearer])
}

// Guests who sit at the back only come forward if the empty rows do too.
test rows_moved_for {
  4, :front  => "A"
  5, :front  => "AB"
  12, :front => "ABC"
  4, :back   => "ABC"
}

// Each row that's carried, in turn, and the y that it's taken to.
fn carried(room: Room, carry: Carry, ideas: [Idea] = [:rows_nearer]) -> Text {
  choose(room, ideas, carry).changes
    .filter_map(change => {
      :move_row(at, line) = change else return none
      "{room.layout.rows[at].name} {line.from.y}"
    })
    .join(", ")
}

fn full_chapel() -> Room { Room { ..chapel(), people: 12 } }

test "the farthest rows are carried first, around the others as they then stand" {
  expect carried(full_chapel(), 1) == "C 3000"
  expect carried(full_chapel(), 2) == "C 3000, B 3900"

  // Row A could only come 0.2 m nearer.
  expect carried(full_chapel(), each(3, 4, Int.max_value())) == "C 3000, B 3900"
}

test "a row that's fixed, or has no place, isn't counted as carried" {
  var room = full_chapel()
  if each(true, false) {
    room.layout.rows[2].is_fixed = true
  } else {
    room.layout.areas.push(Area("porch", point(0, 7500), point(6000, 9000), :plain))
  }

  expect carried(room, 1) == "B 3000"
  expect carried(room, 2) == "B 3000, A 3900"
}

test "a curtain, the guests and the desk aren't counted as carried" {
  var room = chapel()
  room.layout.areas.push(Area("bimah", point(2000, 0), point(4000, 2000), :plain))
  changes = choose(room, [:draw_curtain(0), :reseat(:front), :desk_nearer, :rows_nearer], 1).changes
  expect changes == [
    :close_curtain(0),
    :seat_guests(:front),
    :move_desk(point(3000, 1500)),
    :move_row(2, row_at("C", 3500).line),
  ]
}

test "a row whose move is idle gives up its turn, and so does the next if its move is too" {
  var room = Room { ..chapel(), people: 4 }
  room.layout.seating = :front
  expect carried(room, 2) == "C 3000"

  room.layout.rows[2] = row_at("C", 8400)
  room.layout.areas.push(Area("roped off", point(0, 7000), point(6000, 9000), :guests(0)))
  expect carried(room, 1) == "B 3000"
  expect carried(room, 2) == "B 3000"

  room.layout.areas = [Area("roped off", point(0, 5500), point(6000, 9000), :guests(0))]
  room.layout.rows[1] = row_at("B", 7000)
  expect carried(room, each(1, 2)) == "A 3000"
}

// The order in which rows along these lines take their turns, with the desk at 0 0.
fn turns_of(ends: [Corners], carry: Carry? = 1) -> List<Int> {
  rows = ends.map(((x1, y1, x2, y2)) => Row {
    ..row_at("any", 0),
    line: Line { from: point(x1, y1), to: point(x2, y2) },
  })

  turns(rows, point(0, 0), carry)
}

test "of rows that are equally far, the lower x of the first seat goes first, and then the lower y" {
  expect turns_of([(800, 9000, 4000, 9000), (-4000, 9000, -800, 9000)]) == [1, 0]
  expect turns_of([(800, 9000, 4000, 9000), (800, -9000, 4000, -9000)]) == [1, 0]
  expect turns_of([(2000, -9000, -2000, -9000), (-1000, 9000, 3000, 9000)]) == [1, 0]
}

test "slanted rows that are equally far are tied, whatever their lengths" {
  reach = 100 * each(6..30)
  (left, right) = each((reach, 1000), (1000, reach))
  expect turns_of([
    (5000 - right, 5000 + right, 5000 + right, 5000 - right),
    (-5000 + left, 5000 + left, -5000 - left, 5000 - left),
  ]) == [1, 0]
}

// This is the bug that README.md lists. The rows are equally far, so the first ought to go first.
test "with no limit on carrying, floats can break a tie between slanted rows" {
  ends: List<Corners> = [(-4000, 2000, -1900, 4100), (2000, 4000, 4000, 2000)]
  expect turns_of(ends, carry: none) == [1, 0]
  expect turns_of(ends, carry: 1) == [0, 1]
}

test "guests are only asked to move if there are spare seats" {
  expect all(chapel())
    == [:draw_curtain(0), :reseat(:front), :reseat(:back), :rows_nearer, :desk_nearer]
  expect all(Room { ..chapel(), people: 12 }) == [:draw_curtain(0), :rows_nearer, :desk_nearer]
}

fn keeps_off_walls(room: Room, before: Line, moved: Line) -> Bool {
  room.enclosure.walls.all(wall => keeps_space(wall.line, before, moved, 500.0))
}

fn check_area(area: Area, room: Room, layout: Layout) {
  (start, desk) = (room.layout.desk.at, layout.desk.at)
  expect area.contains(desk) == area.contains(start)
  for edge in area.edges() {
    expect keeps_space(edge, spot(start), spot(desk), 500.0, float_slack)
  }

  for at, row in layout.rows {
    was = room.layout.rows[at]
    if row == was { continue }
    expect if was.has_seat_in(area) {
      row.cover().is_inside(area)
    } else {
      row.cover().is_outside(area)
    }
  }

  if area.purpose is :guests(count) {
    expect guest_spots(layout, room.people).count(guest => area.contains(guest)) == count
  }
}

// Checks where everything ends up, and returns how many rows and how many desks were moved.
fn check_places(room: Room, layout: Layout, desk_first: Bool) -> (Int, Int) {
  before = room.layout
  expect Room { ..room, layout }.check_fit() succeeds
  for area in before.areas { check_area(area, room, layout) }

  (start, desk) = (spot(before.desk.at), spot(layout.desk.at))
  if desk != start {
    expect space(start, desk) >= 500.0
    expect keeps_off_walls(room, start, desk)
    expect layout.rows.all(row => space(row.line, desk) >= 2000.0)
  }

  var moved_rows = 0
  for at, row in layout.rows {
    was = before.rows[at].line
    if row.line == was { continue }
    moved_rows += 1

    // It's carried at right angles to its length, to within the rounding, and isn't turned.
    shift = place(row.line.from) - place(was.from)
    expect place(row.line.to) - place(was.to) == shift
    expect shift.dot((place(was.to) - place(was.from)).normalize_or_zero()).abs() < 1.0
    expect shift.length() >= 500.0

    toward = if desk_first { desk } else { start }
    expect space(row.line, toward) < space(was, toward)
    expect space(row.line, desk) >= 2000.0
    expect keeps_off_walls(room, was, row.line)
    expect keeps_off_walls(room, before.rows[at].heads(), row.heads())
    for other_at, other in layout.rows {
      if other_at != at { expect space(row.line, other.line) >= 900.0 }
    }
  }

  (moved_rows, if desk == start { 0 } else { 1 })
}

fn check_moves(room: Room, desk_first: Bool) -> (Int, Int) {
  ideas: List<Idea> = if desk_first {
    [:desk_nearer, :rows_nearer]
  } else {
    [:rows_nearer, :desk_nearer]
  }

  check_places(room, layout_with_idle_moves(room, ideas), desk_first)
}

test "whatever is moved still fits, with space around it" (
  seed: u32,
  is_crooked: Bool,
  desk_first: Bool,
) {
  _ = check_moves(scattered_hall(seed, is_crooked), desk_first)
}

test "the random halls do have things to move" {
  moves =
    List.filled_by(400, seed => check_moves(scattered_hall(u32(seed), seed % 2 == 0), seed % 4 < 2))
  expect moves.sum(each => each.0) > 400 and moves.sum(each => each.1) > 40
}

// A slow model of giving up a turn. Marks as fixed each row whose move would be struck out, until
// none would be.
fn with_idle_rows_fixed(room: Room, ideas: [Idea], carry: Carry) -> Room {
  whole = choice_with_idle_moves(room, ideas, carry)
  var pruned = copy whole, settled = copy room
  strike_idle_moves(edit pruned, room.people)
  if pruned.changes == whole.changes { return settled }
  for at, row in whole.after.rows {
    if row != pruned.after.rows[at] { settled.layout.rows[at].is_fixed = true }
  }

  with_idle_rows_fixed(settled, ideas, carry)
}

// Checks the choice that some ideas come to in a random room. Returns what became of each row's
// move.
fn check_choice(seed: u32, has_areas: Bool = false, carry: Carry? = none) -> List<Text> {
  (room, ideas) = random_case(seed, has_areas)

  // Only rows' moves are left out, and the guests sit where they would with all of them made. With
  // a limit on carrying, none is left out, since no turn goes to an idle move.
  settled = if carry is some(most) { with_idle_rows_fixed(room, ideas, most) } else { room }
  (whole, chosen) = (choice_with_idle_moves(settled, ideas, carry), choose(room, ideas, carry))
  if carry is not none { expect chosen.changes == whole.changes }
  spots = guest_spots(whole.after, room.people)
  expect chosen.changes
    == whole.changes.filter(change => change is not :move_row(_, _) or chosen.changes.has(change))
  expect guest_spots(chosen.after, room.people) == spots
  desk_first = ideas[..ideas.find(:rows_nearer) else 0].has(:desk_nearer)
  _ = check_places(room, chosen.after, desk_first)

  whole.changes.filter_map(change => {
    :move_row(at, _) = change else return none
    if not chosen.changes.has(change) { return Text("struck out") }
    var put_back = copy chosen.after
    put_back.rows[at] = room.layout.rows[at]
    if guest_spots(put_back, room.people) != spots { return Text("moves guests") }
    Text(if is_spacious(room.layout, put_back) { "idle" } else { "makes space" })
  })
}

test "a row moves only if the guests' spots or something else's space depend on it" (
  seed: u32,
  has_areas: Bool,
  carry: FewRows,
) {
  expect not check_choice(seed, has_areas).has("idle")
  expect not check_choice(seed, has_areas, carry).has("idle")
}

test "the random rooms have moves that are struck out, and that are kept for each reason" {
  has_areas = each(false, true)
  fates = List.filled_by(400, seed => check_choice(u32(seed), has_areas)).flat_map(each => each)
  expect not fates.has("idle")
  for fate in ["struck out", "moves guests", "makes space"] {
    expect fates.count(each => each == fate) > 20
  }
}

// A slow model of carrying rows: the farthest loose row goes to its nearest free place, and then
// the next farthest, until enough have moved. It leaves ties to the worked examples.
fn carry_by_hand(enclosure: Enclosure, start: Layout, carry: Carry) -> List<choice.Change> {
  var layout = copy start, moves = List<choice.Change>()
  var waiting = List.filled_by(start.rows.size, at => at).filter(at => not start.rows[at].is_fixed)
  while moves.size < carry {
    at = waiting.max_by(each => reach(start.desk.at, layout.rows[each].line)) else break
    waiting.retain(each => each != at)
    line = nearer_place(enclosure, layout, at) else continue
    layout.rows[at].line = line
    moves.push(:move_row(at, line))
  }

  moves
}

// Returns how many rows were carried, before any move was struck out.
fn check_carrying(seed: u32, has_areas: Bool, carry: Carry) -> Int {
  (room, ideas) = random_case(seed, has_areas)
  rows_at = ideas.find(:rows_nearer) else panic("rows are always tried")
  earlier = layout_with_idle_moves(room, ideas[..rows_at])
  moves =
    choice_with_idle_moves(room, ideas, carry).changes.filter(change => change is :move_row(_, _))
  expect moves == carry_by_hand(room.enclosure, earlier, carry)

  // Taken in the order that's listed, nothing is put down by something that's still in its way.
  var so_far = Choice(room.layout)
  for change in choose(room, ideas, carry).changes {
    so_far.propose(change)
    expect is_spacious(room.layout, so_far.after)
  }

  moves.size
}

test "the rows that are carried are the model's, and can be carried in their order" (
  seed: u32,
  has_areas: Bool,
  carry: FewRows,
) {
  _ = check_carrying(seed, has_areas, carry)
}

test "some random rooms reach the limit on carrying, and some fall short of it" {
  counts = List.filled_by(200, seed => check_carrying(u32(seed), seed % 2 == 0, 2))
  for count in 0..=2 { expect counts.count(each => each == count) > 10 }
}

test "entering straight walls in pieces never changes where the furniture goes" (seed: u32) {
  var rng = random.new(seed), room = scattered_hall(seed, is_crooked: rng.chance(0.5))
  if rng.chance(0.5) {
    room = lined_hall(edit rng)
    for edit row in room.layout.rows { row.line.from.x = rng.between(0, 600) }
  }

  var ideas: List<Idea> = [:rows_nearer, :desk_nearer]
  rng.shuffle(edit ideas)
  room.layout.curtains.clear()
  cut = in_pieces(room, edit rng)

  // A bend can leave outside the room what stood within 2 mm of the wall, and that's refused.
  cut.check_fit() catch :desk_outside | :row_outside(_) { return }
  expect choice_with_idle_moves(cut, ideas).changes == choice_with_idle_moves(room, ideas).changes
}

test "in some random rooms a row that gives up its turn lets another move" {
  gains = List.filled_by(400, seed => {
    (room, ideas) = random_case(u32(seed), has_areas: seed % 2 == 0)
    var first_try = choice_with_idle_moves(room, ideas, 1)
    strike_idle_moves(edit first_try, room.people)
    _ = check_choice(u32(seed), seed % 2 == 0, 1)
    choose(room, ideas, 1).row_moves() - first_try.row_moves()
  })

  expect gains.min() == 0 and gains.sum() > 10
}
