// The tests' own geometry, in millimetres. It uses none of the program's, so as to share no slip
// with it.
import vectors { vec2 }
import ./layout { Layout }
import ./plan { Line, Point }
import ./scene { Flat }

// `space` adds this, to make up for its own floats.
pub const float_slack = 1e-9

pub fn place(at: Point) -> Flat { vec2(F64(at.x), F64(at.y)) }

// A point, as a line of no length, so that `space` can measure from it.
pub fn spot(at: Point) -> Line { Line { from: at, to: at } }

pub fn reach(at: Point, line: Line) -> F64 {
  (along, to_point) = (place(line.to) - place(line.from), place(at) - place(line.from))
  if line.from == line.to { return to_point.length() }
  (to_point - along * (to_point.dot(along) / along.length_squared()).clamp(0.0, 1.0)).length()
}

fn straddles(line: Line, other: Line) -> Bool {
  (start, along) = (place(other.from), place(other.to) - place(other.from))
  along.cross(place(line.from) - start) * along.cross(place(line.to) - start) < 0.0
}

pub fn space(a: Line, b: Line) -> F64 {
  if straddles(a, b) and straddles(b, a) { return 0.0 }
  min(min(reach(a.from, b), reach(a.to, b)), min(reach(b.from, a), reach(b.to, a))) + float_slack
}

// Whether `moved` has the `wanted` space from a thing, or else all but 2 mm of what `before` had.
// The allowance for floats in `space` cancels out in that second case, so `slack` can put it back.
pub fn keeps_space(thing: Line, before: Line, moved: Line, wanted: F64, slack: F64 = 0.0) -> Bool {
  had = space(thing, before)
  space(thing, moved) >= if had >= wanted { wanted } else { had - 2.0 - slack }
}

// Whether all that has moved has its space from the rest of the furniture.
pub fn is_spacious(before: Layout, layout: Layout) -> Bool {
  for at, row in layout.rows {
    has_moved = row != before.rows[at]
    if (has_moved or layout.desk != before.desk)
        and space(row.line, spot(layout.desk.at)) < 2000.0 {
      return false
    }

    for other_at, other in layout.rows {
      if has_moved and other_at != at and space(row.line, other.line) < 900.0 { return false }
    }
  }

  true
}

pub fn guest_spots(layout: Layout, people: Size) -> Set<Point> {
  is_taken = layout.taken_seats(people)
  var spots = Set<Point>()
  for seat, at in layout.seats() {
    if is_taken[seat] { spots.add(at) }
  }

  spots
}
