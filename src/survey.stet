// How a room sounds, with and without its congregation.
import ./rating { Rating }
import ./rays { Settings, Tally }
import ./recording
import ./room { Room }

pub data Survey {
  title: Text,
  tally: Tally,
  is_cut_short: Bool,
  seats: List<Rating?>,
  // The ratings of the seats that people are in, or of every seat if the room is empty.
  audience: List<Rating?>,
}

pub fn Survey.new(room: Room, people: Size, settings: Settings) -> Survey {
  claim result.tally.absorbed + result.tally.timed_out == settings.rays

  heard = recording.record(room, people, settings)
  seats = rating.rate_seats(heard)
  is_taken = room.layout.taken_seats(people)
  var audience = List<Rating?>()
  for seat, each in seats {
    if people == 0 or is_taken[seat] { audience.push(each) }
  }

  Survey {
    title: if people == 0 { "empty" } else { people.with_noun("guest", "guests") },
    tally: heard.tally,
    is_cut_short: rating.is_cut_short(heard),
    seats,
    audience,
  }
}

pub fn Survey.unrated(self) -> Int { @audience.count(seat => seat is none) }

pub fn empty_and_attended(room: Room, settings: Settings) -> List<Survey> {
  [Survey(room, 0, settings), Survey(room, room.people, settings)]
}
