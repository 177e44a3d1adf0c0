// Another way to arrange the room. Every suggestion is a Choice, and only this module can change
// one, so this is all the code that has to respect what's marked as fixed, or keep things in their
// areas.
import ./area { Area }
import ./layout { Curtain, Desk, Layout, Row, Seating }
import ./plan { Line, Point }

// Rows and curtains are named by their positions in the layout.
pub type Change =
  | close_curtain(Size)
  | open_curtain(Size)
  | move_row(Size, to: Line)
  | move_desk(to: Point)
  | seat_guests(Seating)

// `changes` is what the family is told to do, and `after` is what the rays are sent through.
pub type Choice {
  pub readonly before: Layout,
  pub readonly after: Layout,
  pub readonly changes: List<Change>,
}
  claim identical(@after, carried_out(@before, @changes))
  claim keeps_fixed_things(@before, @after)
  claim keeps_to_areas(@before, @after)
  claim every change in @changes { is_allowed(@before, change) }
  claim rows_displaced(@before.rows, @after.rows) <= rows_listed(@changes)

// The layout that the family is left with, if they make these changes in turn and no others.
pub spec fn carried_out(before: Layout, changes: [Change]) -> Layout {
  last = changes.last() else return before
  with_change(carried_out(before, changes[..changes.size - 1]), last)
}

spec fn with_change(layout: Layout, change: Change) -> Layout {
  match change {
    :close_curtain(at) | :open_curtain(at) => {
      curtain = layout.curtains.get(at) else return layout
      drawn = Curtain { ..curtain, is_closed: change is :close_curtain(_) }
      Layout { ..layout, curtains: layout.curtains.with_item_at(at, drawn) }
    }
    :move_row(at, line) => {
      row = layout.rows.get(at) else return layout
      Layout { ..layout, rows: layout.rows.with_item_at(at, Row { ..row, line }) }
    }
    :move_desk(at) => Layout { ..layout, desk: Desk { ..layout.desk, at } }
    :seat_guests(seating) => Layout { ..layout, seating }
  }
}

// Whatever is marked as fixed is still there, exactly as it was.
spec fn keeps_fixed_things(before: Layout, after: Layout) -> Bool {
  after.rows.size == before.rows.size
    and after.curtains.size == before.curtains.size
    and (not before.desk.is_fixed or identical(after.desk, before.desk))
    and (every at, row in before.rows { not row.is_fixed or after.rows[at] == row })
    and (every at, curtain in before.curtains {
      not curtain.is_fixed or after.curtains[at] == curtain
    })
}

// How many times the family is told to move a row.
pub spec fn rows_listed(changes: [Change]) -> Int {
  changes.count(change => change is :move_row(_, _))
}

// How many rows aren't as they were.
pub spec fn rows_displaced(before: [Row], after: [Row]) -> Int {
  range_list(0, before.size).count(at => after.get(at) != before.get(at))
}

spec fn is_within(area: Area, point: Point) -> Bool {
  area.low.x < point.x < area.high.x and area.low.y < point.y < area.high.y
}

spec fn has_same_seats_within(area: Area, row: Row, moved: Row) -> Bool {
  moved.seats == row.seats and every seat in 0..row.seats {
    is_within(area, moved.seat_at(seat)) == is_within(area, row.seat_at(seat))
  }
}

// The areas are as they were, and neither the desk nor any seat has gone into or out of one.
spec fn keeps_to_areas(before: Layout, after: Layout) -> Bool {
  after.areas == before.areas
    and after.rows.size == before.rows.size
    and every area in before.areas {
      is_within(area, after.desk.at) == is_within(area, before.desk.at)
        and every at, row in before.rows { has_same_seats_within(area, row, after.rows[at]) }
    }
}

fn seats_keep_to_area(area: Area, row: Row, line: Line) -> Bool {
  claim result == has_same_seats_within(area, row, Row { ..row, line })

  // Most areas are nowhere near, and a large hall asks this millions of times.
  if area.is_beside(row.line) and area.is_beside(line) { return true }
  moved = Row { ..row, line }
  for seat in 0..row.seats {
    if area.contains(moved.seat_at(seat)) != area.contains(row.seat_at(seat)) { return false }
  }

  true
}

fn is_allowed(layout: Layout, change: Change) -> Bool {
  match change {
    :close_curtain(at) | :open_curtain(at) => layout.curtains.get(at)?.is_fixed == false
    :move_row(at, to) => layout.rows.get(at) is some(row)
      and not row.is_fixed
      and layout.areas.all(area => seats_keep_to_area(area, row, to))
    :move_desk(to) => not layout.desk.is_fixed
      and layout.areas.all(area => area.contains(to) == area.contains(layout.desk.at))
    :seat_guests(_) => true
  }
}

// The choice to leave everything as it is.
pub fn Choice.new(layout: Layout) -> Choice {
  claim identical(result.before, layout) and identical(result.after, layout)
  claim result.changes.is_empty()

  Choice { before: copy layout, after: copy layout, changes: [] }
}

// Whether it moves the desk, a row or the guests, and doesn't just draw curtains.
pub fn Choice.has_move(self) -> Bool {
  @changes.any(change => change is :move_row(_, _) | :move_desk(_) | :seat_guests(_))
}

pub fn Choice.row_moves(self) -> Int { @changes.count(change => change is :move_row(_, _)) }

// Makes the change, unless it would move something that's fixed, or into or out of an area.
pub fn Choice.propose(edit self, change: Change) {
  claim identical(@before, old @before)
  claim if is_allowed(@before, change) {
    @changes == old @changes + [change]
  } else {
    identical(self, old self)
  }

  if not is_allowed(@before, change) { return }
  match change {
    :close_curtain(at) => @after.curtains[at].is_closed = true
    :open_curtain(at) => @after.curtains[at].is_closed = false
    :move_row(at, to) => @after.rows[at].line = to
    :move_desk(to) => @after.desk.at = to
    :seat_guests(seating) => @after.seating = seating
  }

  @changes.push(change)
}

// The same choice, with the change at this position struck out.
pub fn Choice.without(self, struck: Size) -> Choice {
  require struck < @changes.size

  claim identical(result.before, @before)
  claim result.changes == @changes[..struck] + @changes[struck + 1..]

  var rest = Choice(@before)
  for change in @changes[..struck] + @changes[struck + 1..] { rest.propose(change) }
  rest
}
