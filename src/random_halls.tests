// Random rooms for the tests of moving furniture to share.
import random
import ./area { Area, Purpose }
import ./ideas { Idea }
import ./layout { Row, Seating }
import ./measuring { reach }
import ./plan { Line, Point }
import ./room { Room }
import ./samples { chapel, point, ring, row_at }
import ./walls

// An L-shaped hall with a desk and up to six rows anywhere, at any angle, of which some are fixed.
// A crooked one has slanted walls and a pillar.
pub fn scattered_hall(seed: u32, is_crooked: Bool = false) -> Room {
  var rng = random.new(seed), room = Room { ..chapel(), people: 1 }
  corners = ring([(0, 0), (14_000, 0), (14_000, 8000), (8000, 8000), (8000, 14_000), (0, 14_000)])
  crooked = ring([
    (0, -700),
    (14_000, 0),
    (14_900, 8000),
    (8000, 9100),
    (7000, 14_000),
    (-800, 13_000),
  ]) + ring([(4000, 8100), (4400, 8200), (4100, 8600)])
  room.enclosure = walls.enclose(if is_crooked { crooked } else { corners })
  room.layout.desk.at = point(rng.between(1, 13_999), rng.between(1, 7999))
  room.layout.desk.is_fixed = rng.chance(0.3)
  room.layout.rows.clear()
  while room.layout.rows.size < 6 {
    from = point(rng.between(0, 14_000), rng.between(0, 14_000))
    to = point(from.x + rng.between(-3000, 3000), from.y + rng.between(-3000, 3000))
    room.layout.rows.push(Row {
      ..row_at("any", 0),
      line: Line { from, to },
      seats: rng.between(1, 4),
      is_fixed: rng.chance(0.3),
    })

    room.check_fit() catch _ { _ = room.layout.rows.pop() }
  }

  room
}

// The chapel with its pews one behind another, so that one often takes the place that another left.
pub fn lined_hall(edit rng: random.Rng) -> Room {
  var room = chapel(), y = rng.between(3000, 5000)
  room.layout.rows.clear()
  while y < 8800 {
    room.layout.rows.push(Row { ..row_at("{y}", y), is_fixed: rng.chance(0.15) })
    y += rng.between(600, 1600)
  }

  rng.shuffle(edit room.layout.rows)
  room
}

// Marks up to four areas that the room is still accepted with. An edge is often by the desk.
fn mark_areas(edit room: Room, edit rng: random.Rng) {
  desk = room.layout.desk.at
  for _ in 0..40 {
    if room.layout.areas.size == 4 { return }
    var from = point(rng.between(-2000, 16_000), rng.between(-2000, 16_000))
    if rng.chance(0.2) { from.x = desk.x + rng.between(-2, 2) }
    if rng.chance(0.2) { from.y = desk.y + rng.between(-2, 2) }
    to = point(rng.between(-2000, 16_000), rng.between(-2000, 16_000))
    purposes: List<Purpose> = [:plain, :clear, :guests(rng.between(0, room.people))]
    room.layout.areas.push(Area("any", from, to, purposes[rng.below(3)]))
    room.check_fit() catch _ { _ = room.layout.areas.pop() }
  }
}

// A random room, and some ideas to try in it. One of them is to bring the rows nearer.
pub fn random_case(seed: u32, has_areas: Bool) -> (Room, List<Idea>) {
  var rng = random.new(seed)
  var room = if rng.chance(0.5) {
    lined_hall(edit rng)
  } else {
    scattered_hall(seed, rng.chance(0.5))
  }

  room.people = rng.between(1, room.layout.seats().size)
  room.layout.seating = Seating.all[rng.below(3)]
  if has_areas { mark_areas(edit room, edit rng) }
  var ideas: List<Idea> = [:desk_nearer, :reseat(Seating.all[rng.below(3)]), :draw_curtain(0)]
  ideas.retain(_ => rng.chance(0.5))
  ideas.push(:rows_nearer)
  rng.shuffle(edit ideas)
  (room, ideas)
}

// The same walls, each in up to six pieces whose joints are up to 2 mm out of line. The pieces come
// in any order, and run either way.
pub fn in_pieces(room: Room, edit rng: random.Rng) -> Room {
  var pieces = List<walls.Wall>()
  for wall in room.enclosure.walls {
    var joints: List<Point> = [wall.line.from]
    for part in 1..6 {
      on_line = wall.line.point_along(10 * part + rng.between(-4, 4), 60)
      joint = point(on_line.x + rng.between(-2, 2), on_line.y + rng.between(-2, 2))
      if rng.chance(0.7) and reach(joint, wall.line) < 2.0 + 1e-9 { joints.push(joint) }
    }

    joints.push(wall.line.to)
    for at in 1..joints.size {
      (from, to) = (joints[at - 1], joints[at])
      line = if rng.chance(0.5) { Line { from, to } } else { Line { from: to, to: from } }
      pieces.push(walls.Wall { ..wall, line })
    }
  }

  rng.shuffle(edit pieces)
  Room { ..room, enclosure: walls.enclose(pieces) }
}

// A limit on carrying that these rooms may reach, or fall short of.
pub type FewRows = Int where 1 <= it <= 7
