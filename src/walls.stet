// The walls of a room. The only way to get an Enclosure is from walls that leave no gap.
import ./materials { Absorption }
import ./plan { Line, Point }

pub data Wall { name: Text, line: Line, absorbs: Absorption }

// One wall, or several, that can't be part of a closed room.
pub type Flaw =
  | no_walls
  | no_length(wall: Text)
  | gap(wall: Text, at: Point)
  | crowded_corner(at: Point)
  | crossing(wall: Text, other: Text)

// The walls may be in any order, and run either way. A ring inside another is a pillar.
pub type Enclosure { pub readonly walls: List<Wall>, rings: List<List<Line>> }
  claim @walls.size > 0
  claim is_sealed(@walls)

// Each wall has two ends, and at each of them it meets exactly one other wall.
spec fn is_sealed(walls: [Wall]) -> Bool {
  every wall in walls {
    wall.line.from != wall.line.to
      and ending_at(walls, wall.line.from) == 2
      and ending_at(walls, wall.line.to) == 2
  }
}

spec fn ending_at(walls: [Wall], corner: Point) -> Int {
  walls.count(wall => wall.line.from == corner or wall.line.to == corner)
}

fn check_corner(walls: [Wall], name: Str, corner: Point) {
  claim succeeds == (ending_at(walls, corner) == 2)

  meeting = walls.count(wall => wall.line.has_end(corner))
  if meeting < 2 { fail Flaw.gap(name, corner) }
  if meeting > 2 { fail Flaw.crowded_corner(corner) }
}

fn check_sealed(walls: [Wall]) {
  claim succeeds == is_sealed(walls)

  for wall in walls {
    if wall.line.from == wall.line.to { fail Flaw.no_length(wall.name) }
    check_corner(walls, wall.name, wall.line.from)
    check_corner(walls, wall.name, wall.line.to)
  }
}

// Whether an end of the other line lies on this one, anywhere but at a corner that they share.
fn is_run_into(line: Line, other: Line) -> Bool {
  [other.from, other.to].any(end => line.passes_through(end) and not line.has_end(end))
}

fn collide(a: Line, b: Line) -> Bool {
  a.crosses(b) or is_run_into(a, b) or is_run_into(b, a) or (a.has_end(b.from) and a.has_end(b.to))
}

fn check_apart(walls: [Wall]) {
  for at, wall in walls {
    if walls[..at].first_where(other => collide(wall.line, other.line)) is some(other) {
      fail Flaw.crossing(other.name, wall.name)
    }
  }
}

// Follows sealed walls from corner to corner, until each is in a ring.
fn find_rings(walls: [Wall]) -> List<List<Line>> {
  var left = walls.map(wall => wall.line), rings = List<List<Line>>()
  while left.pop() is some(first) {
    var ring: List<Line> = [first], corner = first.to
    while left.find_where(line => line.has_end(corner)) is some(at) {
      next = left.swap_remove(at)
      corner = if next.from == corner { next.to } else { next.from }
      ring.push(next)
    }

    rings.push(ring)
  }

  rings
}

pub fn enclose(walls: [Wall]) -> Enclosure {
  claim if succeeds { result.walls == walls }

  if walls.is_empty() { fail Flaw.no_walls }
  check_sealed(walls)
  check_apart(walls)
  Enclosure { walls: copy walls, rings: find_rings(walls) }
}

// A walk in the direction of x that starts inside a ring goes through an odd number of its walls.
fn surrounds(ring: [Line], point: Point) -> Bool {
  walked_through = ring.count(line => {
    Line { from, to } = line
    side = line.side_of(point)
    (from.y <= point.y < to.y and side > 0) or (to.y <= point.y < from.y and side < 0)
  })

  walked_through % 2 == 1
}

// A point on a wall, or in a pillar, isn't in the room.
pub fn Enclosure.contains(self, point: Point) -> Bool {
  if @walls.any(wall => wall.line.passes_through(point)) { return false }
  @rings.count(ring => surrounds(ring, point)) % 2 == 1
}

// Whether there's no way round the walls between two points in the room. No rings touch, so that
// takes a ring with one point inside it and the other outside.
pub fn Enclosure.separates(self, point: Point, other: Point) -> Bool {
  @rings.any(ring => surrounds(ring, point) != surrounds(ring, other))
}
