// Brings the rows nearer the desk: where each can go, and in what order they take their turns.
import ./area { Area }
import ./choice { Choice, rows_listed }
import ./layout { Layout, Row }
import ./plan { Line, Point }
import ./room
import ./spacing {
  desk_space, leaves_wall_space, offset, row_spacing, shifted, shortest_move, stays_off_walls,
  step_length,
}
import ./walls { Enclosure }

// The most rows that the family will move.
pub type Carry = Int where it >= 1

// Whether all the floor that `moved` covers is inside each area that the row was in, and outside
// every other.
fn covers_its_own_areas(areas: [Area], before: Row, moved: Row) -> Bool {
  cover = moved.cover()
  areas.all(area => {
    if before.is_in(area) { cover.is_inside(area) } else { cover.is_outside(area) }
  })
}

// Whether the row at this position could stand along `line`, with all else as it is in the layout.
fn has_space_for(enclosure: Enclosure, layout: Layout, at: Size, line: Line) -> Bool {
  row = layout.rows[at]
  moved = Row { ..row, line }
  room.holds(enclosure, moved)
    and stays_off_walls(enclosure, row.line, line)
    and stays_off_walls(enclosure, row.heads(), moved.heads())
    and layout.rows[..at].all(other => other.line.clearance(line) >= row_spacing)
    and layout.rows[at + 1..].all(other => other.line.clearance(line) >= row_spacing)
    and not room.walls_off(enclosure, layout.desk.at, moved)
    and covers_its_own_areas(layout.areas, row, moved)
}

// The free place that's nearest the desk. A row goes straight forward, so that aisles stay open,
// and may be carried past other rows, or across an area.
fn nearer_place(enclosure: Enclosure, layout: Layout, at: Size) -> Line? {
  claim if result is some(moved) {
    layout.rows[at].line.from.distance_to(moved.from) >= 500.0
      and moved.distance_to(layout.desk.at) >= 2000.0
      and (every other, row in layout.rows { other == at or row.line.clearance(moved) >= 900.0 })
      and leaves_wall_space(enclosure, layout.rows[at].line, moved)
  }

  (desk, line) = (layout.desk.at, layout.rows[at].line)
  across = offset(line.from, line.to).perpendicular() / line.length()
  ahead = across.dot(offset(line.from, desk))
  longest_move = try (ahead.abs() - desk_space).to_int()
  for steps in reverse shortest_move / step_length..=longest_move / step_length {
    by = across * ahead.sign() * F64(steps * step_length)
    from = shifted(line.from, by) else continue
    to = shifted(line.to, by) else continue

    // Rounding can leave a slanted move a little short, or take it a little too near.
    moved = Line { from, to }
    if line.from.distance_to(from) >= F64(shortest_move)
        and moved.distance_to(desk) >= desk_space
        and has_space_for(enclosure, layout, at, moved) {
      return moved
    }
  }

  none
}

// The rows' positions, in the order of their turns to move. That's from the nearest to the desk,
// but if only a few may move it's from the farthest, which have the most to gain.
//
// The two measures differ on purpose. The squared distance is exact, so slanted rows that are
// equally far always tie. The order from the nearest is older, and its floats can break such a tie
// either way. Making it exact would change some rooms' reports, so README.md lists that as a bug.
fn turns(rows: [Row], desk: Point, carry: Carry?) -> List<Int> {
  positions = List.filled_by(rows.size, at => at)
  if carry is none {
    positions.sorted_by(at => (rows[at].line.distance_to(desk), rows[at].seat_at(0)))
  } else {
    positions.sorted_by(at => (-rows[at].line.squared_distance_to(desk), rows[at].seat_at(0)))
  }
}

pub spec fn keeps_to_carry(choice: Choice, carry: Carry?) -> Bool {
  most = carry else return true
  rows_listed(choice.changes) <= most
}

// The rows at the positions in `staying` get no turn.
pub fn bring_rows_nearer(
  enclosure: Enclosure,
  edit choice: Choice,
  carry: Carry?,
  staying: Set<Int>,
) {
  claim identical(choice.before, old choice.before)
  claim if keeps_to_carry(old choice, carry) { keeps_to_carry(choice, carry) }

  for at in turns(choice.after.rows, choice.after.desk.at, carry) {
    if carry is some(most) and choice.row_moves() >= most { return }
    if staying.has(at) { continue }
    if nearer_place(enclosure, choice.after, at) is some(line) {
      choice.propose(:move_row(at, line))
    }
  }
}
