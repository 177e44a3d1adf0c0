// What's in the room and could be arranged another way: the desk, seats, curtains and guests,
// and the areas that they keep to.
part proofs/layout

import ./area { Area, Strip }
import ./materials { Absorption }
import ./plan { Length, Line, Offset, Point }

pub type SeatCount = Int where 1 <= it <= 10_000  // More than the longest row has room for.

// A row of seats covers the floor for this many millimetres in front of its line, and as far
// behind.
pub const half_row_depth = 450

pub data Desk {
  at: Point,
  facing: Offset,  // From the desk to the point that the reader faces, which so moves with it.
  mouth_height: Length,
  is_fixed: Bool,
}

// The seats share the line's length equally.
pub data Row { name: Text, line: Line, seats: SeatCount, absorbs: Absorption, is_fixed: Bool }

pub data Curtain {
  name: Text,
  wall: Size,     // Its position in the room's walls.
  start: Length,  // `start` and `end` are measured along the wall, from its first end.
  end: Length,
  top: Length,  // It hangs from here to the floor.
  absorbs: Absorption,
  is_closed: Bool,
  is_fixed: Bool,
}

// Where the congregation sits when there are seats to spare.
pub table Seating | description: Str {
  spread          | "spread through the room"
  front           | "nearest the desk"
  back            | "farthest from the desk"
}

pub data Layout {
  desk: Desk,
  rows: List<Row>,
  curtains: List<Curtain>,
  seating: Seating,
  areas: List<Area> = [],
}

// Seats are numbered from 0 at the row's first end.
pub fn Row.seat_at(self, number: Int) -> Point {
  require 0 <= number < @seats

  @line.point_along(2 * number + 1, 2 * @seats)
}

// The line from the middle of the first seat to the middle of the last.
pub fn Row.heads(self) -> Line { Line { from: @seat_at(0), to: @seat_at(@seats - 1) } }

pub fn Row.cover(self) -> Strip { Strip { line: @line, depth: F64(half_row_depth) } }

// Whether all its seats are in the area. The others are between the first and the last.
pub fn Row.is_in(self, area: Area) -> Bool {
  area.contains(@seat_at(0)) and area.contains(@seat_at(@seats - 1))
}

pub fn Row.has_seat_in(self, area: Area) -> Bool {
  for number in 0..@seats {
    if area.contains(@seat_at(number)) { return true }
  }

  false
}

// The middle of each seat, row by row. Every list with an item for each seat has this order.
pub fn Layout.seats(self) -> List<Point> {
  @rows.flat_map(row => List.filled_by(row.seats, number => row.seat_at(number)))
}

// The seat that's nearest the middle of these.
fn central(seats: [Point], patch: [Int]) -> Int {
  middle = plan.middle(patch.map(seat => seats[seat]))
  patch.min_by(seat => (middle.distance_to(seats[seat]), seats[seat]))
    else panic("a patch has a seat")
}

// Cuts a patch of seats in two, by x and by y in turn, until each guest has a like share of it to
// sit in the middle of. Returns their seats.
fn spread_over(seats: [Point], patch: [Int], people: Size, is_cut_by_x: Bool) -> List<Int> {
  require people <= patch.size

  claim is_drawn_from(result, patch, people)

  if people == 0 { return [] }
  if people == 1 { return [central(seats, patch)] }
  in_order = patch.sorted_by(seat => {
    Point { x, y } = seats[seat]
    if is_cut_by_x { (x, y) } else { (y, x) }
  })

  half = people / 2
  cut = patch.size * half / people
  spread_over(seats, in_order[..cut], half, not is_cut_by_x)
    + spread_over(seats, in_order[cut..], people - half, not is_cut_by_x)
}

// The seats that a group takes, out of its own. Those are listed from the nearest to the desk.
fn Seating.choose(self, seats: [Point], own: [Int], people: Size) -> List<Int> {
  claim is_drawn_from(result, own, people)

  match self {
    :spread => spread_over(seats, own, people, is_cut_by_x: true)
    :front => copy own[..people]
    :back => copy own[own.size - people..]
  }
}

// The guests of each area take their seats, and then the others take theirs.
fn Layout.choose_seats(self, seats: [Point], people: Size) -> List<Int> {
  claim result.size == people
  claim every seat: Int { result.count_of(seat) <= 1 }
  claim if are_apart(@areas, seats) {
    every area in @areas { has_its_guests(area, seats, result) }
  }

  var taken = List<Int>()
  var free = List
    .filled_by(seats.size, seat => seat)
    .sorted_by(seat => (@desk.at.distance_to(seats[seat]), seats[seat]))
  for at, area in @areas {
    invariant every seat: Int { taken.count_of(seat) + free.count_of(seat) <= 1 }
    invariant every seat in free {
      every done in @areas[..at] { not (done.has_guests() and is_seat_in(done, seats, seat)) }
    }

    invariant every seat in taken {
      any done in @areas[..at] { done.has_guests() and is_seat_in(done, seats, seat) }
    }

    invariant if are_apart(@areas, seats) {
      every done in @areas[..at] { has_its_guests(done, seats, taken) }
    }

    :guests(count) = area.purpose else continue
    own = free.filter(seat => area.contains(seats[seat]))
    chosen = @seating.choose(seats, own, count)
    prove every seat in chosen { free.has(seat) and is_seat_in(area, seats, seat) }
    prove chosen.count(seat => is_seat_in(area, seats, seat)) == count
    prove if are_apart(@areas, seats) { taken.count(seat => is_seat_in(area, seats, seat)) == 0 }

    taken.extend(chosen)
    free.retain(seat => not area.contains(seats[seat]))
  }

  others = @seating.choose(seats, free, people - taken.size)
  prove every seat in others { free.has(seat) }
  prove every done in @areas {
    not done.has_guests() or others.count(seat => is_seat_in(done, seats, seat)) == 0
  }

  taken + others
}

// Says of each seat whether one of this many people sits in it. That's either the congregation, or
// 0 for the empty room, which has no guests in any area.
pub fn Layout.taken_seats(self, people: Size) -> List<Bool> {
  claim result.count(is_taken => is_taken) == people
  claim if people > 0 and are_apart(@areas, @seats()) {
    every area in @areas {
      if area.purpose is :guests(count) { guests_in(area, @seats(), result) == count }
    }
  }

  seats = @seats()
  var is_taken = List.filled(seats.size, false)
  if people == 0 { return is_taken }
  taken = @choose_seats(seats, people)
  for at, seat in taken {
    invariant is_taken.size == seats.size and is_taken.count(each => each) == at
    invariant every each in 0..seats.size { is_taken[each] == taken[..at].has(each) }
    invariant every area in @areas {
      guests_in(area, seats, is_taken) == taken[..at].count(each => is_seat_in(area, seats, each))
    }

    spec before = is_taken
    is_taken[seat] = true
    prove every area in @areas {
      guests_in(area, seats, is_taken)
        == guests_in(area, seats, before) + Int(is_seat_in(area, seats, seat))
    } by {
      one_more_guest(area, seats, before, seat)
    }
  }

  is_taken
}

// Where this many people sit on the plan.
pub fn Layout.guests(self, people: Size) -> List<Point> {
  seats = @seats()
  var guests = List<Point>()
  for seat, is_taken in @taken_seats(people) {
    if is_taken { guests.push(seats[seat]) }
  }

  guests
}
