// The things worth trying in a room, and where furniture could go.
import vectors { vec2 }
import ./area { Area }
import ./choice { Choice, rows_listed }
import ./layout { Layout, Row, Seating }
import ./plan { Line, Point }
import ./room { Room }
import ./scene { Flat }
import ./walls { Enclosure }

// These are in millimetres.
const step_length = 100
const shortest_move = 500
const row_spacing = 900.0
const desk_space = 2000.0
const wall_space = 500.0

// A moved point is rounded, which can leave it this much nearer to a wall that it slid along.
const rounding = 2.0

pub type Idea = draw_curtain(Size) | rows_nearer | desk_nearer | reseat(Seating)

// The most rows that the family will move.
pub type Carry = Int where it >= 1

// Some may come to nothing, because what they'd move is fixed or has nowhere to go.
pub fn all(room: Room) -> List<Idea> {
  var ideas = List.filled_by(room.layout.curtains.size, at => Idea.draw_curtain(at))
  if room.people < room.layout.seats().size {
    for seating in Seating.all {
      if seating != room.layout.seating { ideas.push(:reseat(seating)) }
    }
  }

  ideas + [:rows_nearer, :desk_nearer]
}

fn offset(from: Point, to: Point) -> Flat { vec2(F64(to.x - from.x), F64(to.y - from.y)) }

fn shifted(point: Point, by: Flat) -> Point? {
  x = try plan.Coordinate.of(point.x + try by.x.round().to_int())
  y = try plan.Coordinate.of(point.y + try by.y.round().to_int())
  Point { x, y }
}

// There's 0.5 m to each wall. Where there was less before, at most 2 mm of it is lost.
spec fn leaves_wall_space(enclosure: Enclosure, before: Line, moved: Line) -> Bool {
  every joined in enclosure.joined_walls {
    had = joined.clearance(before)
    joined.clearance(moved) >= if had >= 500.0 { 500.0 } else { had - 2.0 }
  }
}

// Whether there's space to walk between `moved` and a wall or an area's edge, or as much as there
// was before.
fn stays_off(barrier: Line, before: Line, moved: Line) -> Bool {
  had = barrier.clearance(before)
  needed = if had >= wall_space { wall_space } else { had - rounding }
  not barrier.crosses(moved) and barrier.clearance(moved) >= needed
}

fn stays_off_walls(enclosure: Enclosure, before: Line, moved: Line) -> Bool {
  claim if result { leaves_wall_space(enclosure, before, moved) }

  enclosure.joined_walls.all(joined => stays_off(joined, before, moved))
}

// Whether all the floor that `moved` covers is inside each area that the row was in, and outside
// every other.
fn covers_its_own_areas(areas: [Area], before: Row, moved: Row) -> Bool {
  cover = moved.cover()
  areas.all(area => {
    if before.is_in(area) { cover.is_inside(area) } else { cover.is_outside(area) }
  })
}

// Whether the row at this position could stand along `line`, with all else as it is in the layout.
fn has_space_for(enclosure: Enclosure, layout: Layout, at: Size, line: Line) -> Bool {
  row = layout.rows[at]
  moved = Row { ..row, line }
  room.holds(enclosure, moved)
    and stays_off_walls(enclosure, row.line, line)
    and stays_off_walls(enclosure, row.heads(), moved.heads())
    and layout.rows[..at].all(other => other.line.clearance(line) >= row_spacing)
    and layout.rows[at + 1..].all(other => other.line.clearance(line) >= row_spacing)
    and not room.walls_off(enclosure, layout.desk.at, moved)
    and covers_its_own_areas(layout.areas, row, moved)
}

// The free place that's nearest the desk. A row goes straight forward, so that aisles stay open,
// and may be carried past other rows, or across an area.
fn nearer_place(enclosure: Enclosure, layout: Layout, at: Size) -> Line? {
  claim if result is some(moved) {
    layout.rows[at].line.from.distance_to(moved.from) >= 500.0
      and moved.distance_to(layout.desk.at) >= 2000.0
      and (every other, row in layout.rows { other == at or row.line.clearance(moved) >= 900.0 })
      and leaves_wall_space(enclosure, layout.rows[at].line, moved)
  }

  (desk, line) = (layout.desk.at, layout.rows[at].line)
  across = offset(line.from, line.to).perpendicular() / line.length()
  ahead = across.dot(offset(line.from, desk))
  longest_move = try (ahead.abs() - desk_space).to_int()
  for steps in reverse shortest_move / step_length..=longest_move / step_length {
    by = across * ahead.sign() * F64(steps * step_length)
    from = shifted(line.from, by) else continue
    to = shifted(line.to, by) else continue

    // Rounding can leave a slanted move a little short, or take it a little too near.
    moved = Line { from, to }
    if line.from.distance_to(from) >= F64(shortest_move)
        and moved.distance_to(desk) >= desk_space
        and has_space_for(enclosure, layout, at, moved) {
      return moved
    }
  }

  none
}

// The rows' positions, in the order of their turns to move. That's from the nearest to the desk,
// but if only a few may move it's from the farthest, which have the most to gain.
//
// The two measures differ on purpose. The squared distance is exact, so slanted rows that are
// equally far always tie. The order from the nearest is older, and its floats can break such a tie
// either way. Making it exact would change some rooms' reports, so README.md lists that as a bug.
fn turns(rows: [Row], desk: Point, carry: Carry?) -> List<Int> {
  positions = List.filled_by(rows.size, at => at)
  if carry is none {
    positions.sorted_by(at => (rows[at].line.distance_to(desk), rows[at].seat_at(0)))
  } else {
    positions.sorted_by(at => (-rows[at].line.squared_distance_to(desk), rows[at].seat_at(0)))
  }
}

pub spec fn keeps_to_carry(choice: Choice, carry: Carry?) -> Bool {
  most = carry else return true
  rows_listed(choice.changes) <= most
}

fn bring_rows_nearer(enclosure: Enclosure, edit choice: Choice, carry: Carry?, staying: Set<Int>) {
  claim identical(choice.before, old choice.before)
  claim if keeps_to_carry(old choice, carry) { keeps_to_carry(choice, carry) }

  for at in turns(choice.after.rows, choice.after.desk.at, carry) {
    if carry is some(most) and choice.row_moves() >= most { return }
    if staying.has(at) { continue }
    if nearer_place(enclosure, choice.after, at) is some(line) {
      choice.propose(:move_row(at, line))
    }
  }
}

// The desk is a point on the plan, but space is measured between lines, such as a row or a step of
// a slide. So the space that the desk had is measured from a line of no length.
fn standing_at(start: Point) -> Line { Line { from: start, to: start } }

// An area's edges are like walls to the desk. One that starts on an edge, or within the rounding of
// it, needs no space from it, and could go in or out without crossing it.
fn keeps_to_area(area: Area, start: Point, slide: Line) -> Bool {
  area.contains(slide.to) == area.contains(start)
    and area.edges().all(edge => stays_off(edge, standing_at(start), slide))
}

// A row that's already near lets the desk slide past it or away from it.
fn is_stopped_by(row: Line, start: Point, slide: Line) -> Bool {
  had = row.distance_to(start)
  if had >= desk_space {
    row.distance_to(slide.to) < desk_space
  } else {
    row.clearance(slide) < had - rounding
  }
}

// The desk slides toward the goal until something is in its way, and ends at the last step that has
// its space from the rows.
fn slide_desk(enclosure: Enclosure, layout: Layout, goal: Point) -> Point? {
  claim if result is some(place) {
    layout.desk.at.distance_to(place) >= 500.0
      and every row in layout.rows { row.line.distance_to(place) >= 2000.0 }
  }

  start = layout.desk.at
  way = offset(start, goal)
  var reached = start, farthest = start
  for steps in 1..=(way.length().to_int() else panic("the plan is finite")) / step_length {
    place = shifted(start, way.normalize_or_zero() * F64(steps * step_length)) else break
    slide = Line { from: reached, to: place }
    is_clear = enclosure.contains(place)
      and not enclosure.separates(start, place)
      and stays_off_walls(enclosure, standing_at(start), slide)
      and layout.areas.all(area => keeps_to_area(area, start, slide))
      and not layout.rows.any(row => is_stopped_by(row.line, start, slide))
    if not is_clear { break }
    reached = place
    if layout.rows.all(row => row.line.distance_to(place) >= desk_space) { farthest = place }
  }

  if start.distance_to(farthest) >= F64(shortest_move) { farthest } else { none }
}

// The desk heads for the middle of the seats. If that would take it from an area's edge into the
// area, it follows the edge instead. At a corner there are two to try.
fn desk_goals(layout: Layout) -> List<Point> {
  way = Line { from: layout.desk.at, to: plan.middle(layout.seats()) }
  goals = layout.areas.flat_map(area => area.along_edges(way))
  if goals.is_empty() { [way.to] } else { goals }
}

// The end of the desk's longest slide.
fn nearer_desk_place(enclosure: Enclosure, layout: Layout) -> Point? {
  claim if result is some(place) {
    layout.desk.at.distance_to(place) >= 500.0
      and every row in layout.rows { row.line.distance_to(place) >= 2000.0 }
  }

  places = desk_goals(layout).filter_map(goal => slide_desk(enclosure, layout, goal))
  places.min_by(place => (-layout.desk.at.distance_to(place), place))
}

// Adds an idea to the changes so far. Furniture goes where those have left space for it. The rows
// at the positions in `staying` get no turn.
pub fn apply(
  idea: Idea,
  enclosure: Enclosure,
  edit choice: Choice,
  carry: Carry?,
  staying: Set<Int>,
) {
  claim identical(choice.before, old choice.before)
  claim if keeps_to_carry(old choice, carry) { keeps_to_carry(choice, carry) }

  match idea {
    :draw_curtain(at) => {
      choice.propose(
        if choice.after.curtains[at].is_closed { :open_curtain(at) } else { :close_curtain(at) }
      )
    }
    :rows_nearer => bring_rows_nearer(enclosure, edit choice, carry, staying)
    :desk_nearer => if nearer_desk_place(enclosure, choice.after) is some(place) {
      choice.propose(:move_desk(place))
    }
    :reseat(seating) => choice.propose(:seat_guests(seating))
  }
}

// Whether this change is a row's move that could be struck out, with the guests at the same spots
// and all else that's moved still having its space.
fn is_idle(choice: Choice, at: Size, people: Size) -> Bool {
  :move_row(row, _) = choice.changes[at] else return false
  (home, rest) = (choice.before.rows[row].line, choice.without(at))
  leaves_space = rest.changes.all(change => match change {
    :move_row(_, line) => home.clearance(line) >= row_spacing
    :move_desk(place) => home.distance_to(place) >= desk_space
    :close_curtain(_) | :open_curtain(_) | :seat_guests(_) => true
  })

  leaves_space and Set.of(rest.after.guests(people)) == Set.of(choice.after.guests(people))
}

pub spec fn has_no_idle_move(choice: Choice, people: Size) -> Bool {
  every at in 0..choice.changes.size { not is_idle(choice, at, people) }
}

// The last move goes first, since it may have taken the place that an earlier one left. Striking
// one out can still leave a later one idle, so this goes round until it finds none.
fn strike_idle_moves(edit choice: Choice, people: Size) {
  claim identical(choice.before, old choice.before)
  claim choice.changes.size <= (old choice).changes.size
  claim rows_listed(choice.changes) <= rows_listed((old choice).changes)
  claim has_no_idle_move(choice, people)

  loop {
    count = choice.changes.size
    spec start = choice
    for at in reverse 0..count {
      // Until something is struck out, it's the same choice that's being judged.
      invariant choice.changes.size < count or identical(choice, start)
      invariant choice.changes.size < count
        or every later in at..count { not is_idle(start, later, people) }

      if is_idle(choice, at, people) { choice = choice.without(at) }
    }

    if choice.changes.size == count { return }
  }
}

// The changes that these ideas come to, taken in turn. If only a few rows may move, one whose move
// is idle gives up its turn, and the choice is worked out afresh.
pub fn choose(room: Room, tried: [Idea], carry: Carry? = none) -> Choice {
  claim identical(result.before, room.layout)
  claim if tried.is_empty() { result.changes.is_empty() }
  claim has_no_idle_move(result, room.people)
  claim keeps_to_carry(result, carry)

  var staying = Set<Int>()
  loop {
    var choice = Choice(room.layout)
    for idea in tried { apply(idea, room.enclosure, edit choice, carry, staying) }
    proposed = choice.changes
    strike_idle_moves(edit choice, room.people)
    if carry is none or choice.changes.size == proposed.size { return choice }
    for change in proposed {
      if change is :move_row(at, _) and not choice.changes.has(change) { staying.add(at) }
    }
  }
}
