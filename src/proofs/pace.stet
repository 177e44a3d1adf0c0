// Each step of working out an overlap keeps two numbers in order, even though it rounds them.
part of pace

proof fn product_keeps_order(share: Share, less: Int, more: Int) {
  require 0 <= less <= more <= 45_000

  claim 0.0 <= share * F64(less) <= share * F64(more) <= 45_001.0
}

proof fn sum_keeps_order(a: F64, b: F64, c: F64, d: F64) {
  require 0.0 <= a <= b <= 1e30, 0.0 <= c <= d <= 45_001.0

  claim 0.0 <= a + c <= b + d
}

proof fn rounding_keeps_order(less: F64, more: F64) {
  require 0.0 <= less <= more <= 1e30

  claim as_permille(less) <= as_permille(more)

  prove 0.0 <= 1000.0 * less / 45_000.0 <= 1000.0 * more / 45_000.0
  prove 0.0 <= (1000.0 * less / 45_000.0).round() <= (1000.0 * more / 45_000.0).round()
}

// The bound is loose, since it only has to rule out an overflow.
proof fn sum_stays_finite(total: F64, part: F64, count: Int) {
  require 0 <= count < 1 << 48, 0.0 <= total <= F64(count) * 1e6, 0.0 <= part <= 45_001.0

  claim total <= 1e30 and total + part <= F64(count + 1) * 1e6
}

proof fn slower_never_spills_more_in_all(shares: [Share], slower: Pace, faster: Pace) {
  require slower <= faster, shares.size <= 1 << 48

  claim 0.0 <= total_spill(shares, slower) <= total_spill(shares, faster) <= F64(shares.size) * 1e6

  if shares.last() is some(last) {
    earlier = shares[..shares.size - 1]
    (less, more) = (slice_spill(earlier.size, slower), slice_spill(earlier.size, faster))
    slower_never_spills_more_in_all(earlier, slower, faster)
    product_keeps_order(last, less, more)
    sum_stays_finite(total_spill(earlier, faster), last * F64(more), earlier.size)
    sum_keeps_order(
      total_spill(earlier, slower),
      total_spill(earlier, faster),
      last * F64(less),
      last * F64(more),
    )
  }
}

proof fn only_the_rated_overlap(seats: [Rating?], pace: Pace) {
  claim seats.filter_map(seat => seat).sum(seat => overlap_at(seat, pace))
    == seats.sum(seat => overlap_if_rated(seat, pace))

  if seats.size > 0 { only_the_rated_overlap(seats[..seats.size - 1], pace) }
}

proof fn slower_stays_comfortable(seats: [Rating?], slower: Pace, faster: Pace) {
  require slower <= faster

  claim if is_comfortable(seats, faster) { is_comfortable(seats, slower) }

  prove every seat in seats {
    overlap_if_rated(seat, slower) <= overlap_if_rated(seat, faster)
  } by {
    if seat is some(known) { slower_never_overlaps_more(known, slower, faster) }
  }
}

// One pace settles all that are slower, or else all that are faster.
proof fn comfort_has_one_limit(seats: [Rating?], tried: Pace) {
  claim every pace: Pace {
    if is_comfortable(seats, tried) {
      pace > tried or is_comfortable(seats, pace)
    } else {
      pace < tried or not is_comfortable(seats, pace)
    }
  } by {
    slower_stays_comfortable(seats, min(pace, tried), max(pace, tried))
  }
}
