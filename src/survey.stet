// How a room sounds, with and without its congregation.
import ./rating { Rating }
import ./rays { Settings, Tally }
import ./recording
import ./room { Room }

pub data Survey {
  title: Text,
  tally: Tally,
  is_cut_short: Bool,
  seats: List<Rating?>,
  // The ratings of the seats that people are in, or of every seat if the room is empty.
  audience: List<Rating?>,
}

// The ratings of the seats that are taken, or of them all if nobody has come.
spec fn listeners(seats: [Rating?], is_taken: [Bool], people: Int) -> [Rating?] {
  range_list(0, seats.size)
    .filter(at => people == 0 or is_taken.get(at) == true)
    .map(at => seats[at])
}

pub fn Survey.new(room: Room, people: Size, settings: Settings) -> Survey {
  claim result.tally.accounts_for(0, settings.rays, settings.limit_micros)
  claim identical(result.seats, rating.rate_seats(recording.record(room, people, settings)))
  claim identical(result.audience, listeners(result.seats, room.layout.taken_seats(people), people))

  recorded = recording.record(room, people, settings)
  seats = rating.rate_seats(recorded)
  is_taken = room.layout.taken_seats(people)
  var audience = List<Rating?>()
  for seat, each in seats {
    invariant identical(audience, listeners(seats[..seat], is_taken, people))

    if people == 0 or is_taken[seat] { audience.push(each) }
  }

  Survey {
    title: if people == 0 { "empty" } else { people.with_noun("guest", "guests") },
    tally: recorded.tally,
    is_cut_short: rating.is_cut_short(recorded),
    seats,
    audience,
  }
}

pub fn Survey.unrated(self) -> Int { @audience.count(seat => seat is none) }

pub fn empty_and_attended(room: Room, settings: Settings) -> List<Survey> {
  [Survey(room, 0, settings), Survey(room, room.people, settings)]
}
