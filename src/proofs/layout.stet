// The terms of the claim that an area with guests seats exactly that many, and a step of its proof.
part of layout

// No seat is in two areas with guests. A room is refused if one is.
spec fn are_apart(areas: [Area], seats: [Point]) -> Bool {
  every at, area in areas {
    every earlier in 0..at {
      every seat in seats {
        not (area.has_guests()
          and areas[earlier].has_guests()
          and area.contains(seat)
          and areas[earlier].contains(seat))
      }
    }
  }
}

spec fn is_seat_in(area: Area, seats: [Point], seat: Int) -> Bool {
  seats.get(seat) is some(point) and area.contains(point)
}

spec fn guests_in(area: Area, seats: [Point], is_taken: [Bool]) -> Int {
  range_list(0, is_taken.size)
    .count(seat => is_taken.get(seat) == true and is_seat_in(area, seats, seat))
}

spec fn has_its_guests(area: Area, seats: [Point], taken: [Int]) -> Bool {
  if area.purpose is :guests(count) {
    taken.count(seat => is_seat_in(area, seats, seat)) == count
  } else {
    true
  }
}

// There are so many of these seats, and none is listed more often than it is in the patch.
spec fn is_drawn_from(chosen: [Int], patch: [Int], people: Int) -> Bool {
  chosen.size == people and every seat: Int { chosen.count_of(seat) <= patch.count_of(seat) }
}

proof fn one_more_guest(area: Area, seats: [Point], is_taken: [Bool], seat: Int) {
  require 0 <= seat < is_taken.size, not is_taken[seat]

  claim guests_in(area, seats, is_taken.with_item_at(seat, true))
    == guests_in(area, seats, is_taken) + Int(is_seat_in(area, seats, seat))

  after = is_taken.with_item_at(seat, true)
  count_differs_at(
    range_list(0, is_taken.size),
    seat,
    each => after.get(each) == true and is_seat_in(area, seats, each),
    each => is_taken.get(each) == true and is_seat_in(area, seats, each),
  )
}
