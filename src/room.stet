// A sanctuary, and what makes its furniture fit in it.
import ./area { Area }
import ./layout { Curtain, Layout, Row }
import ./materials { Absorption }
import ./plan { Length, Point }
import ./units { Units }
import ./walls { Enclosure }

// These are in millimetres.
pub const ear_height = 1200
const narrowest_seat = 300.0
const nearest_listener = 600.0

pub data Room {
  enclosure: Enclosure,
  height: Length,
  floor_absorbs: Absorption,
  ceiling_absorbs: Absorption,
  layout: Layout,
  people: Size,  // How many of the seats the congregation takes.
  units: Units = :metres,
}

pub type Misfit =
  | low_ceiling
  | desk_outside
  | no_seats
  | too_many_people(seats: Int)
  | narrow_seats(row: Text)
  | row_outside(row: Text)
  | row_at_desk(row: Text)
  | rows_overlap(row: Text, other: Text)
  | row_walled_off(row: Text)
  | curtain_off_wall(curtain: Text)
  | area_without_floor(area: Text)
  | desk_in_clear_area(area: Text)
  | row_in_clear_area(row: Text, area: Text)
  | row_partly_in_area(row: Text, area: Text)
  | row_in_two_sections(row: Text)
  | too_few_seats(area: Text)
  | counts_dont_fit

// A row's own ends may be on a wall, as a pew's often are, but its seats can't be.
pub fn holds(enclosure: Enclosure, row: Row) -> Bool {
  heads = row.heads()
  enclosure.contains(heads.from) and not enclosure.walls.any(wall => wall.line.touches(heads))
}

// For a row that the walls hold. None runs between its seats, so the first stands for them all.
pub fn walls_off(enclosure: Enclosure, desk: Point, row: Row) -> Bool {
  enclosure.separates(desk, row.seat_at(0))
}

fn Room.check_row(self, row: Row, others: [Row]) {
  if row.line.length() < narrowest_seat * F64(row.seats) { fail Misfit.narrow_seats(row.name) }
  if not holds(@enclosure, row) { fail Misfit.row_outside(row.name) }
  heads = row.heads()
  if heads.distance_to(@layout.desk.at) < nearest_listener { fail Misfit.row_at_desk(row.name) }
  if others.first_where(other => other.heads().clearance(heads) < narrowest_seat) is some(other) {
    fail Misfit.rows_overlap(other.name, row.name)
  }
}

fn Room.has_wall_for(self, curtain: Curtain) -> Bool {
  wall = @enclosure.walls.get(curtain.wall) else return false

  // The wall's two ends and the curtain's were each rounded to a millimetre.
  is_on_wall = curtain.start < curtain.end and F64(curtain.end) <= wall.line.length() + 2.0
  is_on_wall and 0 < curtain.top <= @height
}

fn Room.check_area(self, area: Area) {
  if not area.has_floor() { fail Misfit.area_without_floor(area.name) }
  is_clear = area.purpose is :clear
  if is_clear and area.contains(@layout.desk.at) { fail Misfit.desk_in_clear_area(area.name) }
  for row in @layout.rows {
    if not row.has_seat_in(area) { continue }
    if is_clear { fail Misfit.row_in_clear_area(row.name, area.name) }
    if not row.is_in(area) { fail Misfit.row_partly_in_area(row.name, area.name) }
  }
}

// A section is an area with guests. No row is partly in one, by now.
fn Room.check_sections(self, seats: Int) {
  Layout { rows, areas, .. } = @layout
  for row in rows {
    if areas.count(area => area.has_guests() and row.is_in(area)) > 1 {
      fail Misfit.row_in_two_sections(row.name)
    }
  }

  var other_people: Int = @people, other_seats = seats
  for area in areas {
    :guests(count) = area.purpose else continue
    own = rows.sum(row => if row.is_in(area) { Int(row.seats) } else { 0 })
    if count > own { fail Misfit.too_few_seats(area.name) }
    other_people -= count
    other_seats -= own
  }

  if not (0 <= other_people <= other_seats) { fail Misfit.counts_dont_fit }
}

// Fails with the first thing that doesn't fit.
pub fn Room.check_fit(self) {
  Layout { desk, rows, curtains, areas, .. } = @layout
  if @height <= max(ear_height, desk.mouth_height) { fail Misfit.low_ceiling }
  if not @enclosure.contains(desk.at) { fail Misfit.desk_outside }
  if rows.is_empty() { fail Misfit.no_seats }
  for at, row in rows { @check_row(row, rows[..at]) }
  for curtain in curtains {
    if not @has_wall_for(curtain) { fail Misfit.curtain_off_wall(curtain.name) }
  }

  seats = rows.sum(row => row.seats)
  if @people > seats { fail Misfit.too_many_people(seats) }
  for area in areas { @check_area(area) }
  @check_sections(seats)
  if rows.first_where(row => walls_off(@enclosure, desk.at, row)) is some(row) {
    fail Misfit.row_walled_off(row.name)
  }
}
