import random
import ./samples { chapel, point, ring, row_at }
import ./walls

fn after(room: Room, ideas: [Idea]) -> Choice {
  var choice = Choice(room.layout)
  for idea in ideas { apply(idea, room, edit choice) }
  choice
}

fn row_places(room: Room) -> List<Int> {
  after(room, [:rows_nearer]).after.rows.map(row => Int(row.line.from.y))
}

test "rows come forward to 2 m from the desk, and 0.9 m apart" {
  expect row_places(chapel()) == [3000, 3900, 4800]
}

test "rows are carried past a fixed one, or close up behind it" {
  var room = chapel()
  room.layout.rows[0] = Row { ..row_at("A", 4000), is_fixed: true }
  expect row_places(room) == [4000, 3000, 4900]
}

test "rows keep away from a pillar" {
  var room = chapel()
  pillar = ring([(2900, 2900), (3100, 2900), (3000, 3100)])
  room.enclosure = walls.enclose(room.enclosure.walls + pillar)
  expect row_places(room) == [3600, 4500, 5400]
}

test "a row that's against a wall can slide along it" {
  var room = chapel()
  room.layout.rows[0].line.from.x = 0
  expect row_places(room) == [3000, 3900, 4800]
}

test "the desk stops 2 m from the first row, and stays if the rows have come to it" {
  expect after(chapel(), [:desk_nearer]).changes == [:move_desk(point(3000, 3000))]
  expect after(chapel(), [:rows_nearer, :desk_nearer]).after.desk == chapel().layout.desk
}

test "guests are only asked to move if there are spare seats" {
  expect all(chapel())
    == [:draw_curtain(0), :reseat(:front), :reseat(:back), :rows_nearer, :desk_nearer]
  expect all(Room { ..chapel(), people: 12 }) == [:draw_curtain(0), :rows_nearer, :desk_nearer]
}

// An L-shaped hall with a desk and up to six rows anywhere, at any angle, of which some are fixed.
fn scattered_hall(seed: u32) -> Room {
  var rng = random.new(seed), room = Room { ..chapel(), people: 1 }
  corners = ring([(0, 0), (14_000, 0), (14_000, 8000), (8000, 8000), (8000, 14_000), (0, 14_000)])
  room.enclosure = walls.enclose(corners)
  room.layout.desk.at = point(rng.between(1, 13_999), rng.between(1, 7999))
  room.layout.desk.is_fixed = rng.chance(0.3)
  room.layout.rows.clear()
  while room.layout.rows.size < 6 {
    from = point(rng.between(0, 14_000), rng.between(0, 14_000))
    to = point(from.x + rng.between(-3000, 3000), from.y + rng.between(-3000, 3000))
    room.layout.rows.push(Row {
      ..row_at("any", 0),
      line: Line { from, to },
      seats: rng.between(1, 4),
      is_fixed: rng.chance(0.3),
    })

    room.check_fit() catch _ { _ = room.layout.rows.pop() }
  }

  room
}

test "whatever is moved still fits in the room" (seed: u32, desk_first: Bool) {
  room = scattered_hall(seed)
  ideas: List<Idea> = if desk_first {
    [:desk_nearer, :rows_nearer]
  } else {
    [:rows_nearer, :desk_nearer]
  }

  expect Room { ..room, layout: after(room, ideas).after }.check_fit() succeeds
}
