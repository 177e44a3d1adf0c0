// The things worth trying in a room, and where furniture could go.
import ./area { Area }
import ./choice { Choice, rows_listed }
import ./desk_slide { nearer_desk_place }
import ./layout { Layout, Row, Seating }
import ./plan { Line, Point }
import ./room { Room }
import ./spacing {
  desk_space, leaves_wall_space, offset, row_spacing, shifted, shortest_move, stays_off_walls,
  step_length,
}
import ./walls { Enclosure }

pub type Idea = draw_curtain(Size) | rows_nearer | desk_nearer | reseat(Seating)

// The most rows that the family will move.
pub type Carry = Int where it >= 1

// Some may come to nothing, because what they'd move is fixed or has nowhere to go.
pub fn all(room: Room) -> List<Idea> {
  var ideas = List.filled_by(room.layout.curtains.size, at => Idea.draw_curtain(at))
  if room.people < room.layout.seats().size {
    for seating in Seating.all {
      if seating != room.layout.seating { ideas.push(:reseat(seating)) }
    }
  }

  ideas + [:rows_nearer, :desk_nearer]
}

// Whether all the floor that `moved` covers is inside each area that the row was in, and outside
// every other.
fn covers_its_own_areas(areas: [Area], before: Row, moved: Row) -> Bool {
  cover = moved.cover()
  areas.all(area => {
    if before.is_in(area) { cover.is_inside(area) } else { cover.is_outside(area) }
  })
}

// Whether the row at this position could stand along `line`, with all else as it is in the layout.
fn has_space_for(enclosure: Enclosure, layout: Layout, at: Size, line: Line) -> Bool {
  row = layout.rows[at]
  moved = Row { ..row, line }
  room.holds(enclosure, moved)
    and stays_off_walls(enclosure, row.line, line)
    and stays_off_walls(enclosure, row.heads(), moved.heads())
    and layout.rows[..at].all(other => other.line.clearance(line) >= row_spacing)
    and layout.rows[at + 1..].all(other => other.line.clearance(line) >= row_spacing)
    and not room.walls_off(enclosure, layout.desk.at, moved)
    and covers_its_own_areas(layout.areas, row, moved)
}

// The free place that's nearest the desk. A row goes straight forward, so that aisles stay open,
// and may be carried past other rows, or across an area.
fn nearer_place(enclosure: Enclosure, layout: Layout, at: Size) -> Line? {
  claim if result is some(moved) {
    layout.rows[at].line.from.distance_to(moved.from) >= 500.0
      and moved.distance_to(layout.desk.at) >= 2000.0
      and (every other, row in layout.rows { other == at or row.line.clearance(moved) >= 900.0 })
      and leaves_wall_space(enclosure, layout.rows[at].line, moved)
  }

  (desk, line) = (layout.desk.at, layout.rows[at].line)
  across = offset(line.from, line.to).perpendicular() / line.length()
  ahead = across.dot(offset(line.from, desk))
  longest_move = try (ahead.abs() - desk_space).to_int()
  for steps in reverse shortest_move / step_length..=longest_move / step_length {
    by = across * ahead.sign() * F64(steps * step_length)
    from = shifted(line.from, by) else continue
    to = shifted(line.to, by) else continue

    // Rounding can leave a slanted move a little short, or take it a little too near.
    moved = Line { from, to }
    if line.from.distance_to(from) >= F64(shortest_move)
        and moved.distance_to(desk) >= desk_space
        and has_space_for(enclosure, layout, at, moved) {
      return moved
    }
  }

  none
}

// The rows' positions, in the order of their turns to move. That's from the nearest to the desk,
// but if only a few may move it's from the farthest, which have the most to gain.
//
// The two measures differ on purpose. The squared distance is exact, so slanted rows that are
// equally far always tie. The order from the nearest is older, and its floats can break such a tie
// either way. Making it exact would change some rooms' reports, so README.md lists that as a bug.
fn turns(rows: [Row], desk: Point, carry: Carry?) -> List<Int> {
  positions = List.filled_by(rows.size, at => at)
  if carry is none {
    positions.sorted_by(at => (rows[at].line.distance_to(desk), rows[at].seat_at(0)))
  } else {
    positions.sorted_by(at => (-rows[at].line.squared_distance_to(desk), rows[at].seat_at(0)))
  }
}

pub spec fn keeps_to_carry(choice: Choice, carry: Carry?) -> Bool {
  most = carry else return true
  rows_listed(choice.changes) <= most
}

fn bring_rows_nearer(enclosure: Enclosure, edit choice: Choice, carry: Carry?, staying: Set<Int>) {
  claim identical(choice.before, old choice.before)
  claim if keeps_to_carry(old choice, carry) { keeps_to_carry(choice, carry) }

  for at in turns(choice.after.rows, choice.after.desk.at, carry) {
    if carry is some(most) and choice.row_moves() >= most { return }
    if staying.has(at) { continue }
    if nearer_place(enclosure, choice.after, at) is some(line) {
      choice.propose(:move_row(at, line))
    }
  }
}

// Adds an idea to the changes so far. Furniture goes where those have left space for it. The rows
// at the positions in `staying` get no turn.
pub fn apply(
  idea: Idea,
  enclosure: Enclosure,
  edit choice: Choice,
  carry: Carry?,
  staying: Set<Int>,
) {
  claim identical(choice.before, old choice.before)
  claim if keeps_to_carry(old choice, carry) { keeps_to_carry(choice, carry) }

  match idea {
    :draw_curtain(at) => {
      choice.propose(
        if choice.after.curtains[at].is_closed { :open_curtain(at) } else { :close_curtain(at) }
      )
    }
    :rows_nearer => bring_rows_nearer(enclosure, edit choice, carry, staying)
    :desk_nearer => if nearer_desk_place(enclosure, choice.after) is some(place) {
      choice.propose(:move_desk(place))
    }
    :reseat(seating) => choice.propose(:seat_guests(seating))
  }
}

// Whether this change is a row's move that could be struck out, with the guests at the same spots
// and all else that's moved still having its space.
fn is_idle(choice: Choice, at: Size, people: Size) -> Bool {
  :move_row(row, _) = choice.changes[at] else return false
  (home, rest) = (choice.before.rows[row].line, choice.without(at))
  leaves_space = rest.changes.all(change => match change {
    :move_row(_, line) => home.clearance(line) >= row_spacing
    :move_desk(place) => home.distance_to(place) >= desk_space
    :close_curtain(_) | :open_curtain(_) | :seat_guests(_) => true
  })

  leaves_space and Set.of(rest.after.guests(people)) == Set.of(choice.after.guests(people))
}

pub spec fn has_no_idle_move(choice: Choice, people: Size) -> Bool {
  every at in 0..choice.changes.size { not is_idle(choice, at, people) }
}

// The last move goes first, since it may have taken the place that an earlier one left. Striking
// one out can still leave a later one idle, so this goes round until it finds none.
fn strike_idle_moves(edit choice: Choice, people: Size) {
  claim identical(choice.before, old choice.before)
  claim choice.changes.size <= (old choice).changes.size
  claim rows_listed(choice.changes) <= rows_listed((old choice).changes)
  claim has_no_idle_move(choice, people)

  loop {
    count = choice.changes.size
    spec start = choice
    for at in reverse 0..count {
      // Until something is struck out, it's the same choice that's being judged.
      invariant choice.changes.size < count or identical(choice, start)
      invariant choice.changes.size < count
        or every later in at..count { not is_idle(start, later, people) }

      if is_idle(choice, at, people) { choice = choice.without(at) }
    }

    if choice.changes.size == count { return }
  }
}

// The changes that these ideas come to, taken in turn. If only a few rows may move, one whose move
// is idle gives up its turn, and the choice is worked out afresh.
pub fn choose(room: Room, tried: [Idea], carry: Carry? = none) -> Choice {
  claim identical(result.before, room.layout)
  claim if tried.is_empty() { result.changes.is_empty() }
  claim has_no_idle_move(result, room.people)
  claim keeps_to_carry(result, carry)

  var staying = Set<Int>()
  loop {
    var choice = Choice(room.layout)
    for idea in tried { apply(idea, room.enclosure, edit choice, carry, staying) }
    proposed = choice.changes
    strike_idle_moves(edit choice, room.people)
    if carry is none or choice.changes.size == proposed.size { return choice }
    for change in proposed {
      if change is :move_row(at, _) and not choice.changes.has(change) { staying.add(at) }
    }
  }
}
