// The space that a move has to leave, and the geometry that moving a row and the desk share.
import vectors { vec2 }
import ./plan { Line, Point }
import ./scene { Flat }
import ./walls { Enclosure }

// These are in millimetres. Furniture moves by whole steps.
pub const step_length = 100
pub const shortest_move = 500
pub const row_spacing = 900.0
pub const desk_space = 2000.0
const wall_space = 500.0

// A moved point is rounded, which can leave it this much nearer to a wall that it slid along.
pub const rounding = 2.0

pub fn offset(from: Point, to: Point) -> Flat { vec2(F64(to.x - from.x), F64(to.y - from.y)) }

pub fn shifted(point: Point, by: Flat) -> Point? {
  x = try plan.Coordinate.of(point.x + try by.x.round().to_int())
  y = try plan.Coordinate.of(point.y + try by.y.round().to_int())
  Point { x, y }
}

// There's 0.5 m to each wall. Where there was less before, at most 2 mm of it is lost.
pub spec fn leaves_wall_space(enclosure: Enclosure, before: Line, moved: Line) -> Bool {
  every joined in enclosure.joined_walls {
    had = joined.clearance(before)
    joined.clearance(moved) >= if had >= 500.0 { 500.0 } else { had - 2.0 }
  }
}

// Whether there's space to walk between `moved` and a wall or an area's edge, or as much as there
// was before.
pub fn stays_off(barrier: Line, before: Line, moved: Line) -> Bool {
  had = barrier.clearance(before)
  needed = if had >= wall_space { wall_space } else { had - rounding }
  not barrier.crosses(moved) and barrier.clearance(moved) >= needed
}

pub fn stays_off_walls(enclosure: Enclosure, before: Line, moved: Line) -> Bool {
  claim if result { leaves_wall_space(enclosure, before, moved) }

  enclosure.joined_walls.all(joined => stays_off(joined, before, moved))
}
