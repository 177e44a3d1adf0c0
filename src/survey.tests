import ./samples { chapel }

// With no echo, these rate the first row and no other.
const settings = Settings { rays: 20_000, seed: 1, limit_micros: 1_000_000 }

test "the audience is the guests' seats, or every seat if there are no guests" {
  var room = Room { ..chapel(absorbs: 100), people: 5 }
  room.layout.seating = each(:front, :back)
  [empty, attended] = empty_and_attended(room, settings) else panic("not two surveys")
  expect empty.title == "empty" and empty.audience == empty.seats and empty.unrated() == 8
  expect attended.title == "5 guests" and attended.audience.size == 5
  expect attended.unrated() == if room.layout.seating == :front { 1 } else { 5 }
}
