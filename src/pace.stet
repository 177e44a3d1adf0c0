// How much each syllable overlaps the next. Each is taken to sound evenly for three quarters of its
// beat, and its overlap is the share of that sound which arrives after the next beat has begun.
import ./rating { Permille, Rating }
import ./recording { slice_ms }

pub type Pace = Int where 30 <= it <= 600  // Syllables a minute.

// Milliseconds times a pace, so that a beat has the same length at any pace.
const beat = 60_000
const voiced = beat * 3 / 4

// A rule of thumb for how much overlap a listener can follow with ease.
pub const comfortable_overlap = 250

// How much of a syllable's echo runs past the end of the beat, out of `voiced`.
fn spill(delay_ms: u32, pace: Pace) -> Int {
  claim 0 <= result <= voiced
  claim if delay_ms == 0 { result == 0 }
  claim if delay_ms * pace >= 60_000 { result == voiced }

  (Int(delay_ms) * pace + voiced - beat).clamp(0, voiced)
}

pub proof fn slower_never_spills_more(delay_ms: u32, slower: Pace, faster: Pace) {
  require slower <= faster

  claim spill(delay_ms, slower) <= spill(delay_ms, faster)
}

pub fn overlap(seat: Rating, pace: Pace) -> Permille {
  var spilled = 0.0
  for at, share in seat.shares {
    spilled += share * F64(spill(u32(at * slice_ms + slice_ms / 2), pace))
  }

  (1000.0 * spilled / F64(voiced)).round().to_int(0, 1000) else panic("a seat's shares add up to 1")
}

// The fastest pace, in steps of 10, that's comfortable at all of these seats.
pub fn fastest_comfortable(seats: [Rating]) -> Pace? {
  for tens in reverse 3..=60 {
    if seats.all(seat => overlap(seat, 10 * tens) <= comfortable_overlap) { return 10 * tens }
  }

  none
}
