// How much each syllable overlaps the next. Each is taken to sound evenly for three quarters of its
// beat, and its overlap is the share of that sound which arrives after the next beat has begun.
part proofs/pace

import ./rating { Permille, Rating, Share, is_mean, rated, rated_count }
import ./recording { slice_ms }

pub type Pace = Int where 30 <= it <= 600  // Syllables a minute.

// Milliseconds times a pace, so that a beat has the same length at any pace.
const beat = 60_000
const voiced = beat * 3 / 4

// A rule of thumb for how much overlap a listener can follow with ease.
pub const comfortable_overlap = 250

// How much of a syllable's echo runs past the end of the beat, out of `voiced`.
fn spill(delay_ms: u32, pace: Pace) -> Int {
  claim 0 <= result <= voiced
  claim if delay_ms == 0 { result == 0 }
  claim if delay_ms * pace >= 60_000 { result == voiced }

  (Int(delay_ms) * pace + voiced - beat).clamp(0, voiced)
}

// The spill of the echo in a seat's 5 ms slice at this position.
spec fn slice_spill(at: Int, pace: Pace) -> Int {
  min(max((5 * at + 2) * pace - 15_000, 0), 45_000)
}

// The sum of each slice's share times its spill, rounded at each step as floats are.
spec fn total_spill(shares: [Share], pace: Pace) -> F64 {
  last = shares.last() else return 0.0
  total_spill(shares[..shares.size - 1], pace) + last * F64(slice_spill(shares.size - 1, pace))
}

spec fn as_permille(spilled: F64) -> Int {
  (1000.0 * spilled / 45_000.0).round().to_int_clamped(0, 1000)
}

pub spec fn overlap_at(seat: Rating, pace: Pace) -> Int {
  as_permille(total_spill(seat.shares, pace))
}

pub proof fn slower_never_overlaps_more(seat: Rating, slower: Pace, faster: Pace) {
  require slower <= faster

  claim overlap_at(seat, slower) <= overlap_at(seat, faster)

  slower_never_spills_more_in_all(seat.shares, slower, faster)
  rounding_keeps_order(total_spill(seat.shares, slower), total_spill(seat.shares, faster))
}

pub fn overlap(seat: Rating, pace: Pace) -> Permille {
  claim result == overlap_at(seat, pace)

  var spilled = 0.0
  for at, share in seat.shares {
    invariant identical(spilled, total_spill(seat.shares[..at], pace))

    spilled += share * F64(spill(u32(at * slice_ms + slice_ms / 2), pace))
  }

  (1000.0 * spilled / F64(voiced)).round().to_int(0, 1000) else panic("a seat's shares add up to 1")
}

// The overlap at the average seat, and at the worst.
pub data Overlaps { average: Permille, worst: Permille }

spec fn overlap_if_rated(seat: Rating?, pace: Pace) -> Int {
  if seat is some(known) { overlap_at(known, pace) } else { 0 }
}

// An unrated seat adds to neither the total nor its divisor, and is never the worst.
pub spec fn are_overlaps_of(found: Overlaps, seats: [Rating?], pace: Pace) -> Bool {
  is_mean(found.average, seats.sum(seat => overlap_if_rated(seat, pace)), rated_count(seats))
    and (every seat in seats { overlap_if_rated(seat, pace) <= found.worst })
    and (any seat in seats {
      seat is some(known) and overlap_at(known, pace) == found.worst
    })
}

// Returns none if no seat is rated.
pub fn overlaps(seats: [Rating?], pace: Pace) -> Overlaps? {
  claim (result is none) == (rated_count(seats) == 0)
  claim if result is some(found) { are_overlaps_of(found, seats, pace) }

  each_seat = rated(seats).map(seat => overlap(seat, pace))
  worst = try each_seat.max()
  proof only_the_rated_overlap(seats, pace)
  prove each_seat.sum() == seats.filter_map(seat => seat).sum(seat => overlap_at(seat, pace))
  Overlaps { average: rating.mean(each_seat), worst }
}

pub proof fn slower_is_never_worse(seats: [Rating?], slower: Pace, faster: Pace) {
  require slower <= faster

  claim if overlaps(seats, slower) is some(slow) and overlaps(seats, faster) is some(fast) {
    slow.average <= fast.average and slow.worst <= fast.worst
  }

  prove every seat in seats {
    overlap_if_rated(seat, slower) <= overlap_if_rated(seat, faster)
  } by {
    if seat is some(known) { slower_never_overlaps_more(known, slower, faster) }
  }
}

// No rated seat's overlap is above 25%.
pub spec fn is_comfortable(seats: [Rating?], pace: Pace) -> Bool {
  every seat in seats { overlap_if_rated(seat, pace) <= 250 }
}

// The reader may go at this pace or any slower one, but not a step faster.
pub spec fn is_right_advice(seats: [Rating?], advised: Pace) -> Bool {
  rated_count(seats) > 0
    and advised % 10 == 0
    and (every pace: Pace { pace > advised or is_comfortable(seats, pace) })
    and (every pace: Pace { pace < advised + 10 or not is_comfortable(seats, pace) })
}

// The fastest pace, in steps of 10, that's comfortable at all of these seats that are rated.
// Returns none if no pace is, or if none of them is rated.
pub fn fastest_comfortable(seats: [Rating?]) -> Pace? {
  claim if result is some(advised) {
    is_right_advice(seats, advised)
  } else {
    rated_count(seats) == 0 or every pace: Pace { not is_comfortable(seats, pace) }
  }

  if seats.all(seat => seat is none) { return none }
  for tens in reverse 3..61 {
    invariant tens == 61 or not is_comfortable(seats, 10 * tens)

    if suits_all(seats, 10 * tens) {
      // This pace settles every slower one, and the step above it settles every faster one.
      proof comfort_has_one_limit(seats, 10 * tens)

      // That step was tried last, and failed.
      proof if tens < 60 { comfort_has_one_limit(seats, 10 * tens + 10) }
      return 10 * tens
    }
  }

  none
}

fn suits_all(seats: [Rating?], pace: Pace) -> Bool {
  claim result == is_comfortable(seats, pace)

  not seats.any(seat => seat is some(known) and overlap(known, pace) > comfortable_overlap)
}
