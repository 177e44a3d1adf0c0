// The walls of a room. The only way to get an Enclosure is from walls that leave no gap.
import ./materials { Absorption }
import ./plan { Line, Point }

// Pieces of wall are in a straight line if no joint is more than this many millimetres out of it.
const most_bend = 2.0

pub data Wall { name: Text, line: Line, absorbs: Absorption }

// One wall, or several, that can't be part of a closed room.
pub type Flaw =
  | no_walls
  | no_length(wall: Text)
  | gap(wall: Text, at: Point)
  | crowded_corner(at: Point)
  | crossing(wall: Text, other: Text)

// The walls may be in any order, and run either way. A ring inside another is a pillar.
pub type Enclosure {
  pub readonly walls: List<Wall>,
  // The walls as furniture meets them, with the pieces that run on in a straight line made one.
  pub readonly joined_walls: List<Line>,
  rings: List<List<Line>>,
}
  claim @walls.size > 0
  claim is_sealed(@walls)

// Each wall has two ends, and at each of them it meets exactly one other wall.
spec fn is_sealed(walls: [Wall]) -> Bool {
  every wall in walls {
    wall.line.from != wall.line.to
      and ending_at(walls, wall.line.from) == 2
      and ending_at(walls, wall.line.to) == 2
  }
}

spec fn ending_at(walls: [Wall], corner: Point) -> Int {
  walls.count(wall => wall.line.from == corner or wall.line.to == corner)
}

fn check_corner(walls: [Wall], name: Str, corner: Point) {
  claim succeeds == (ending_at(walls, corner) == 2)

  meeting = walls.count(wall => wall.line.has_end(corner))
  if meeting < 2 { fail Flaw.gap(name, corner) }
  if meeting > 2 { fail Flaw.crowded_corner(corner) }
}

fn check_sealed(walls: [Wall]) {
  claim succeeds == is_sealed(walls)

  for wall in walls {
    if wall.line.from == wall.line.to { fail Flaw.no_length(wall.name) }
    check_corner(walls, wall.name, wall.line.from)
    check_corner(walls, wall.name, wall.line.to)
  }
}

// Whether an end of the other line lies on this one, anywhere but at a corner that they share.
fn is_run_into(line: Line, other: Line) -> Bool {
  [other.from, other.to].any(end => line.passes_through(end) and not line.has_end(end))
}

fn collide(a: Line, b: Line) -> Bool {
  a.crosses(b) or is_run_into(a, b) or is_run_into(b, a) or (a.has_end(b.from) and a.has_end(b.to))
}

fn check_apart(walls: [Wall]) {
  for at, wall in walls {
    if walls[..at].first_where(other => collide(wall.line, other.line)) is some(other) {
      fail Flaw.crossing(other.name, wall.name)
    }
  }
}

// Follows sealed walls from corner to corner, until each is in a ring. Each line of a ring starts
// where the last one ended.
fn find_rings(walls: [Wall]) -> List<List<Line>> {
  var left = walls.map(wall => wall.line), rings = List<List<Line>>()
  while left.pop() is some(first) {
    var ring: List<Line> = [first], corner = first.to
    while left.find_where(line => line.has_end(corner)) is some(at) {
      next = left.swap_remove(at)
      onward = Line { from: corner, to: if next.from == corner { next.to } else { next.from } }
      corner = onward.to
      ring.push(onward)
    }

    rings.push(ring)
  }

  rings
}

// Some pieces of a ring, from the corner at `first` to the one at `last`, counting on past the
// ring's end. `bend` is how far their farthest joint is out of line.
data Run { first: Int, last: Int, bend: F64 }

// Returns none if the pieces between these corners aren't in a straight line.
fn straight_run(corners: [Point], first: Int, last: Int) -> Run? {
  line = Line { from: corners[first], to: corners[last] }
  var bend = 0.0
  for joint in corners[first + 1..last] {
    bend = max(bend, line.distance_to(joint))
    if bend > most_bend { return none }
  }

  Run { first, last, bend }
}

// Each run is judged as a whole, so that a curve of short pieces doesn't pass for straight. Where
// runs overlap the straightest is joined first, so a wall's own pieces join before any goes round a
// slight bend. Ties go by the plan, and not by the order of the file.
fn join_pieces(ring: [Line]) -> List<Line> {
  // The search is slow if a run has many joints, so it leaves out those that are exactly in line.
  turns = List
    .filled_by(ring.size, at => (ring[at], ring[(at + 1) % ring.size]))
    .filter_map(((line, next)) => if line.side_of(next.to) == 0 { none } else { some(line.to) })
  (count, corners) = (turns.size, turns + turns)
  var runs = List<Run>()
  for first in 0..count {
    for last in first + 2..first + count {
      if straight_run(corners, first, last) is some(run) { runs.push(run) }
    }
  }

  runs.sort_by(run => {
    (from, to) = (corners[run.first], corners[run.last])
    (run.bend, min(from, to), max(from, to))
  })

  var is_corner = List.filled(count, true)
  for run in runs {
    if is_corner[run.first] and is_corner[run.last % count] {
      for joint in run.first + 1..run.last { is_corner[joint % count] = false }
    }
  }

  kept = List.filled_by(count, at => at).filter(at => is_corner[at]).map(at => corners[at])
  List.filled_by(kept.size, at => Line { from: kept[at], to: kept[(at + 1) % kept.size] })
}

pub fn enclose(walls: [Wall]) -> Enclosure {
  claim if succeeds { result.walls == walls }

  if walls.is_empty() { fail Flaw.no_walls }
  check_sealed(walls)
  check_apart(walls)
  rings = find_rings(walls)
  Enclosure { walls: copy walls, joined_walls: rings.flat_map(ring => join_pieces(ring)), rings }
}

// A walk in the direction of x that starts inside a ring goes through an odd number of its walls.
fn surrounds(ring: [Line], point: Point) -> Bool {
  walked_through = ring.count(line => {
    Line { from, to } = line
    side = line.side_of(point)
    (from.y <= point.y < to.y and side > 0) or (to.y <= point.y < from.y and side < 0)
  })

  walked_through % 2 == 1
}

// A point on a wall, or in a pillar, isn't in the room.
pub fn Enclosure.contains(self, point: Point) -> Bool {
  if @walls.any(wall => wall.line.passes_through(point)) { return false }
  @rings.count(ring => surrounds(ring, point)) % 2 == 1
}

// Whether there's no way round the walls between two points in the room. No rings touch, so that
// takes a ring with one point inside it and the other outside.
pub fn Enclosure.separates(self, point: Point, other: Point) -> Bool {
  @rings.any(ring => surrounds(ring, point) != surrounds(ring, other))
}
