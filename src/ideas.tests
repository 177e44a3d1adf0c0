import random
import ./area { Area }
import ./layout { Layout }
import ./measuring { float_slack, guest_spots, is_spacious, keeps_space, place, space, spot }
import ./plan { Line }
import ./proposals { choice_with_idle_moves, layout_with_idle_moves }
import ./random_halls { FewRows, in_pieces, lined_hall, random_case, scattered_hall }
import ./samples { chapel }

fn moved_rows(room: Room, ideas: [Idea]) -> Text {
  layout = choose(room, ideas).after
  layout.rows.filter(row => not room.layout.rows.has(row)).map(row => row.name).join("")
}

fn rows_moved_for(people: Size, seating: Seating) -> Text {
  var room = Room { ..chapel(), people }
  room.layout.seating = seating
  moved_rows(room, [:rows_nearer])
}

// Guests who sit at the back only come forward if the empty rows do too.
test rows_moved_for {
  4, :front  => "A"
  5, :front  => "AB"
  12, :front => "ABC"
  4, :back   => "ABC"
}

test "guests are only asked to move if there are spare seats" {
  expect all(chapel())
    == [:draw_curtain(0), :reseat(:front), :reseat(:back), :rows_nearer, :desk_nearer]
  expect all(Room { ..chapel(), people: 12 }) == [:draw_curtain(0), :rows_nearer, :desk_nearer]
}

fn keeps_off_walls(room: Room, before: Line, moved: Line) -> Bool {
  room.enclosure.walls.all(wall => keeps_space(wall.line, before, moved, 500.0))
}

fn check_area(area: Area, room: Room, layout: Layout) {
  (start, desk) = (room.layout.desk.at, layout.desk.at)
  expect area.contains(desk) == area.contains(start)
  for edge in area.edges() {
    expect keeps_space(edge, spot(start), spot(desk), 500.0, float_slack)
  }

  for at, row in layout.rows {
    was = room.layout.rows[at]
    if row == was { continue }
    expect if was.has_seat_in(area) {
      row.cover().is_inside(area)
    } else {
      row.cover().is_outside(area)
    }
  }

  if area.purpose is :guests(count) {
    expect guest_spots(layout, room.people).count(guest => area.contains(guest)) == count
  }
}

// Checks where everything ends up, and returns how many rows and how many desks were moved.
fn check_places(room: Room, layout: Layout, desk_first: Bool) -> (Int, Int) {
  before = room.layout
  expect Room { ..room, layout }.check_fit() succeeds
  for area in before.areas { check_area(area, room, layout) }

  (start, desk) = (spot(before.desk.at), spot(layout.desk.at))
  if desk != start {
    expect space(start, desk) >= 500.0
    expect keeps_off_walls(room, start, desk)
    expect layout.rows.all(row => space(row.line, desk) >= 2000.0)
  }

  var moved_rows = 0
  for at, row in layout.rows {
    was = before.rows[at].line
    if row.line == was { continue }
    moved_rows += 1

    // It's carried at right angles to its length, to within the rounding, and isn't turned.
    shift = place(row.line.from) - place(was.from)
    expect place(row.line.to) - place(was.to) == shift
    expect shift.dot((place(was.to) - place(was.from)).normalize_or_zero()).abs() < 1.0
    expect shift.length() >= 500.0

    toward = if desk_first { desk } else { start }
    expect space(row.line, toward) < space(was, toward)
    expect space(row.line, desk) >= 2000.0
    expect keeps_off_walls(room, was, row.line)
    expect keeps_off_walls(room, before.rows[at].heads(), row.heads())
    for other_at, other in layout.rows {
      if other_at != at { expect space(row.line, other.line) >= 900.0 }
    }
  }

  (moved_rows, if desk == start { 0 } else { 1 })
}

fn check_moves(room: Room, desk_first: Bool) -> (Int, Int) {
  ideas: List<Idea> = if desk_first {
    [:desk_nearer, :rows_nearer]
  } else {
    [:rows_nearer, :desk_nearer]
  }

  check_places(room, layout_with_idle_moves(room, ideas), desk_first)
}

test "whatever is moved still fits, with space around it" (
  seed: u32,
  is_crooked: Bool,
  desk_first: Bool,
) {
  _ = check_moves(scattered_hall(seed, is_crooked), desk_first)
}

test "the random halls do have things to move" {
  moves =
    List.filled_by(400, seed => check_moves(scattered_hall(u32(seed), seed % 2 == 0), seed % 4 < 2))
  expect moves.sum(each => each.0) > 400 and moves.sum(each => each.1) > 40
}

// A slow model of giving up a turn. Marks as fixed each row whose move would be struck out, until
// none would be.
fn with_idle_rows_fixed(room: Room, ideas: [Idea], carry: Carry) -> Room {
  whole = choice_with_idle_moves(room, ideas, carry)
  var pruned = copy whole, settled = copy room
  strike_idle_moves(edit pruned, room.people)
  if pruned.changes == whole.changes { return settled }
  for at, row in whole.after.rows {
    if row != pruned.after.rows[at] { settled.layout.rows[at].is_fixed = true }
  }

  with_idle_rows_fixed(settled, ideas, carry)
}

// Checks the choice that some ideas come to in a random room. Returns what became of each row's
// move.
fn check_choice(seed: u32, has_areas: Bool = false, carry: Carry? = none) -> List<Text> {
  (room, ideas) = random_case(seed, has_areas)

  // Only rows' moves are left out, and the guests sit where they would with all of them made. With
  // a limit on carrying, none is left out, since no turn goes to an idle move.
  settled = if carry is some(most) { with_idle_rows_fixed(room, ideas, most) } else { room }
  (whole, chosen) = (choice_with_idle_moves(settled, ideas, carry), choose(room, ideas, carry))
  if carry is not none { expect chosen.changes == whole.changes }
  spots = guest_spots(whole.after, room.people)
  expect chosen.changes
    == whole.changes.filter(change => change is not :move_row(_, _) or chosen.changes.has(change))
  expect guest_spots(chosen.after, room.people) == spots
  desk_first = ideas[..ideas.find(:rows_nearer) else 0].has(:desk_nearer)
  _ = check_places(room, chosen.after, desk_first)

  whole.changes.filter_map(change => {
    :move_row(at, _) = change else return none
    if not chosen.changes.has(change) { return Text("struck out") }
    var put_back = copy chosen.after
    put_back.rows[at] = room.layout.rows[at]
    if guest_spots(put_back, room.people) != spots { return Text("moves guests") }
    Text(if is_spacious(room.layout, put_back) { "idle" } else { "makes space" })
  })
}

test "a row moves only if the guests' spots or something else's space depend on it" (
  seed: u32,
  has_areas: Bool,
  carry: FewRows,
) {
  expect not check_choice(seed, has_areas).has("idle")
  expect not check_choice(seed, has_areas, carry).has("idle")
}

test "the random rooms have moves that are struck out, and that are kept for each reason" {
  has_areas = each(false, true)
  fates = List.filled_by(400, seed => check_choice(u32(seed), has_areas)).flat_map(each => each)
  expect not fates.has("idle")
  for fate in ["struck out", "moves guests", "makes space"] {
    expect fates.count(each => each == fate) > 20
  }
}

test "entering straight walls in pieces never changes where the furniture goes" (seed: u32) {
  var rng = random.new(seed), room = scattered_hall(seed, is_crooked: rng.chance(0.5))
  if rng.chance(0.5) {
    room = lined_hall(edit rng)
    for edit row in room.layout.rows { row.line.from.x = rng.between(0, 600) }
  }

  var ideas: List<Idea> = [:rows_nearer, :desk_nearer]
  rng.shuffle(edit ideas)
  room.layout.curtains.clear()
  cut = in_pieces(room, edit rng)

  // A bend can leave outside the room what stood within 2 mm of the wall, and that's refused.
  cut.check_fit() catch :desk_outside | :row_outside(_) { return }
  expect choice_with_idle_moves(cut, ideas).changes == choice_with_idle_moves(room, ideas).changes
}

test "in some random rooms a row that gives up its turn lets another move" {
  gains = List.filled_by(400, seed => {
    (room, ideas) = random_case(u32(seed), has_areas: seed % 2 == 0)
    var first_try = choice_with_idle_moves(room, ideas, 1)
    strike_idle_moves(edit first_try, room.people)
    _ = check_choice(u32(seed), seed % 2 == 0, 1)
    choose(room, ideas, 1).row_moves() - first_try.row_moves()
  })

  expect gains.min() == 0 and gains.sum() > 10
}
