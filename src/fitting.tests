// Tests that whatever is moved in a random hall still fits, with the space that a move leaves.
import random
import ./area { Area }
import ./ideas { Idea }
import ./layout { Layout }
import ./measuring { float_slack, guest_spots, keeps_space, place, space, spot }
import ./plan { Line }
import ./proposals { choice_with_idle_moves, layout_with_idle_moves }
import ./random_halls { in_pieces, lined_hall, scattered_hall }
import ./room { Room }

fn keeps_off_walls(room: Room, before: Line, moved: Line) -> Bool {
  room.enclosure.walls.all(wall => keeps_space(wall.line, before, moved, 500.0))
}

fn check_area(area: Area, room: Room, layout: Layout) {
  (start, desk) = (room.layout.desk.at, layout.desk.at)
  expect area.contains(desk) == area.contains(start)
  for edge in area.edges() {
    expect keeps_space(edge, spot(start), spot(desk), 500.0, float_slack)
  }

  for at, row in layout.rows {
    was = room.layout.rows[at]
    if row == was { continue }
    expect if was.has_seat_in(area) {
      row.cover().is_inside(area)
    } else {
      row.cover().is_outside(area)
    }
  }

  if area.purpose is :guests(count) {
    expect guest_spots(layout, room.people).count(guest => area.contains(guest)) == count
  }
}

// Checks where everything ends up, and returns how many rows and how many desks were moved.
pub fn check_places(room: Room, layout: Layout, desk_first: Bool) -> (Int, Int) {
  before = room.layout
  expect Room { ..room, layout }.check_fit() succeeds
  for area in before.areas { check_area(area, room, layout) }

  (start, desk) = (spot(before.desk.at), spot(layout.desk.at))
  if desk != start {
    expect space(start, desk) >= 500.0
    expect keeps_off_walls(room, start, desk)
    expect layout.rows.all(row => space(row.line, desk) >= 2000.0)
  }

  var moved_rows = 0
  for at, row in layout.rows {
    was = before.rows[at].line
    if row.line == was { continue }
    moved_rows += 1

    // It's carried at right angles to its length, to within the rounding, and isn't turned.
    shift = place(row.line.from) - place(was.from)
    expect place(row.line.to) - place(was.to) == shift
    expect shift.dot((place(was.to) - place(was.from)).normalize_or_zero()).abs() < 1.0
    expect shift.length() >= 500.0

    toward = if desk_first { desk } else { start }
    expect space(row.line, toward) < space(was, toward)
    expect space(row.line, desk) >= 2000.0
    expect keeps_off_walls(room, was, row.line)
    expect keeps_off_walls(room, before.rows[at].heads(), row.heads())
    for other_at, other in layout.rows {
      if other_at != at { expect space(row.line, other.line) >= 900.0 }
    }
  }

  (moved_rows, if desk == start { 0 } else { 1 })
}

fn check_moves(room: Room, desk_first: Bool) -> (Int, Int) {
  ideas: List<Idea> = if desk_first {
    [:desk_nearer, :rows_nearer]
  } else {
    [:rows_nearer, :desk_nearer]
  }

  check_places(room, layout_with_idle_moves(room, ideas), desk_first)
}

test "whatever is moved still fits, with space around it" (
  seed: u32,
  is_crooked: Bool,
  desk_first: Bool,
) {
  _ = check_moves(scattered_hall(seed, is_crooked), desk_first)
}

test "the random halls do have things to move" {
  moves =
    List.filled_by(400, seed => check_moves(scattered_hall(u32(seed), seed % 2 == 0), seed % 4 < 2))
  expect moves.sum(each => each.0) > 400 and moves.sum(each => each.1) > 40
}

test "entering straight walls in pieces never changes where the furniture goes" (seed: u32) {
  var rng = random.new(seed), room = scattered_hall(seed, is_crooked: rng.chance(0.5))
  if rng.chance(0.5) {
    room = lined_hall(edit rng)
    for edit row in room.layout.rows { row.line.from.x = rng.between(0, 600) }
  }

  var ideas: List<Idea> = [:rows_nearer, :desk_nearer]
  rng.shuffle(edit ideas)
  room.layout.curtains.clear()
  cut = in_pieces(room, edit rng)

  // A bend can leave outside the room what stood within 2 mm of the wall, and that's refused.
  cut.check_fit() catch :desk_outside | :row_outside(_) { return }
  expect choice_with_idle_moves(cut, ideas).changes == choice_with_idle_moves(room, ideas).changes
}
