// Rates a seat by what it heard. Reports know a seat only by its Rating, so one that has none can't
// find its way into an average.
import ./recording { Echogram, Recording, Slice, slice_ms }

// With this many, chance moves a seat's clarity by about three points.
pub const least_rays = 100

// The ear joins the first 50 ms of a sound into one. What comes later blurs the next sound.
const early_slices = 50 / slice_ms

pub type Permille = Int where 0 <= it <= 1000
pub type Share = F64 where 0.0 <= it <= 1.0

pub type Rating {
  pub readonly first_sound_ms: F64,
  // The share of the energy that arrives in each slice of time, from the first sound on.
  pub readonly shares: List<Share>,
  // The share that arrives in the first 50 ms. ISO 3382 calls it D50.
  pub readonly clarity: Permille,
  // How long the echo takes to fade by 60 dB, or none if there's too little echo to measure.
  pub readonly decay_seconds: F64?,
}

// It has under a hundredth of the energy of some other slice.
spec fn is_trickle(slice: Slice, slices: [Slice]) -> Bool {
  any louder in slices { 100.0 * slice.energy < louder.energy }
}

spec fn first_after_trickle(slices: [Slice]) -> Int? {
  slices.find_where(slice => not is_trickle(slice, slices))
}

// How many new rays arrived in the sound's first 50 ms.
spec fn early_rays(slices: [Slice]) -> Int {
  first = first_after_trickle(slices) else return 0
  slices[first..min(first + 10, slices.size)].sum(slice => slice.new_rays)
}

// Returns the slope of the straight line that fits the points best.
fn slope(points: [(F64, F64)]) -> F64 {
  mean_x = points.sum(point => point.0) / F64(points.size)
  points.sum(((x, y)) => (x - mean_x) * y) / points.sum(((x, _)) => (x - mean_x) * (x - mean_x))
}

// This is T20 in ISO 3382: fit a line to the energy that's still to come, from 5 to 25 dB down.
fn decay_seconds(shares: [Share]) -> F64? {
  var to_come = 0.0, points = List<(F64, F64)>()
  for at, share in reverse shares {
    to_come += share
    level = 10.0 * to_come.log10()
    if -25.0 <= level <= -5.0 { points.push((F64(at * slice_ms) / 1000.0, level)) }
  }

  // A strong direct sound can take the level past most of that range in one step.
  if points.size < 4 or points[points.size - 1].1 - points[0].1 < 10.0 { return none }
  -60.0 / slope(points)
}

fn Rating.new(first_sound_ms: F64, slices: [Slice]) -> Rating {
  total = slices.sum(slice => slice.energy)
  shares = slices.map(slice => Share(slice.energy / total))
  clarity = (1000.0 * shares.first_items(early_slices).sum()).round().to_int(0, 1000)
    else panic("rays reached a seat with no energy")
  Rating { first_sound_ms, shares, clarity, decay_seconds: decay_seconds(shares) }
}

// The slice in which a sound begins. By ISO 3382, that's the first within 20 dB of the loudest. The
// very first ray won't do, since around a corner it comes ever earlier as more are sent.
fn onset(slices: [Slice]) -> Int? {
  claim result == first_after_trickle(slices)

  loudest = try slices.map(slice => slice.energy).max()
  slices.find_where(slice => 100.0 * slice.energy >= loudest)
}

// Late rays don't count toward the minimum. In a live room nearly any ray gets to every seat in the
// end, while clarity would still rest on a handful.
pub fn rate(echogram: Echogram) -> Rating? {
  claim (result is not none) == (early_rays(echogram.slices) >= 100)

  // A trickle never starts the sound, and no figure is made from what came before the start.
  claim if result is some(rating) {
    first_after_trickle(echogram.slices) is some(start)
      and identical(rating, Rating(echogram.direct_ms + F64(start * 5), echogram.slices[start..]))
  }

  first = try onset(echogram.slices)
  early = echogram.slices[first..].first_items(early_slices)
  if early.sum(slice => slice.new_rays) < least_rays { return none }
  Rating(echogram.direct_ms + F64(first * slice_ms), echogram.slices[first..])
}

// Whether the time ran out before the sound had faded by 40 dB. The missing echo would then make
// every seat seem clearer than it is.
pub fn is_cut_short(recording: Recording) -> Bool {
  tally = recording.tally
  tally.energy_left > 1e-4 * F64(tally.absorbed + tally.timed_out)
}

pub fn rate_seats(recording: Recording) -> List<Rating?> {
  claim result.size == recording.seats.size
  claim every seat, rating in result {
    (rating is not none)
      == (early_rays(recording.seats[seat].slices) >= 100 and not is_cut_short(recording))
  }

  recording.seats.map(echogram => if is_cut_short(recording) { none } else { rate(echogram) })
}

// How a group of seats does, leaving out those that are unrated.
pub data Summary { clarity: Permille, worst_clarity: Permille, decay_seconds: F64?, unrated: Size }

pub spec fn rated_count(ratings: [Rating?]) -> Int { ratings.count(rating => rating is not none) }

pub fn rated(ratings: [Rating?]) -> List<Rating> {
  claim result.size == rated_count(ratings)
  claim every rating in ratings {
    if rating is some(known) {
      any each in result { identical(each, known) }
    }
  }

  claim every known in result {
    any rating in ratings { rating is some(each) and identical(each, known) }
  }

  ratings.filter_map(rating => rating)
}

// Whether `mean` is `total / count`, to the nearest whole number.
pub spec fn is_mean(mean: Int, total: Int, count: Int) -> Bool {
  -count < 2 * (mean * count - total) <= count
}

pub fn mean(shares: [Permille]) -> Permille {
  require shares.size > 0

  claim is_mean(result, shares.sum(), shares.size)

  (shares.sum(share => Int(share)) + shares.size / 2) / shares.size
}

fn mean_time(seconds: [F64]) -> F64? {
  if seconds.is_empty() { none } else { seconds.sum() / F64(seconds.size) }
}

// Dropping the unrated seats first comes to the same as skipping each of them.
proof fn only_the_rated_count(ratings: [Rating?]) {
  spec known = ratings.filter_map(rating => rating)
  claim known.map(rating => rating.clarity).sum() == ratings.sum(rating => rating?.clarity else 0)
  claim identical(
    known.filter_map(rating => rating.decay_seconds),
    ratings.filter_map(rating => rating?.decay_seconds),
  )

  if ratings.size > 0 { only_the_rated_count(ratings[..ratings.size - 1]) }
}

// Returns none if no seat is rated.
pub fn summarize(ratings: [Rating?]) -> Summary? {
  // An unrated seat is counted as unrated, and adds to neither the totals nor their divisors.
  claim (result is none) == (rated_count(ratings) == 0)
  claim if result is some(summary) { summary.unrated == ratings.count(rating => rating is none) }
  claim if result is some(summary) {
    is_mean(summary.clarity, ratings.sum(rating => rating?.clarity else 0), rated_count(ratings))
  }

  claim if result is some(summary) {
    (any rating in ratings { rating?.clarity == summary.worst_clarity })
      and every rating in ratings {
        if rating is some(known) { summary.worst_clarity <= known.clarity }
      }
  }

  claim if result is some(summary) {
    identical(summary.decay_seconds, mean_time(ratings.filter_map(rating => rating?.decay_seconds)))
  }

  known = rated(ratings)
  clarities = known.map(rating => rating.clarity)
  worst_clarity = try clarities.min()
  proof only_the_rated_count(ratings)
  Summary {
    clarity: mean(clarities),
    worst_clarity,
    decay_seconds: mean_time(known.filter_map(rating => rating.decay_seconds)),
    unrated: ratings.size - known.size,
  }
}
