import ./rays { Settings }
import ./recording { record }
import ./samples { chapel, steady_decay }

// Each pair has a slice's position, and how many new rays bring it an energy of 1 each.
fn arrivals(pairs: [(Size, Size)]) -> Echogram {
  var slices = List.filled(40, Slice {})
  for (at, count) in pairs { slices[at] = Slice { energy: F64(count), new_rays: count } }
  Echogram { direct_ms: 10.0, slices }
}

test "a seat needs 100 rays in its first 50 ms" {
  expect rate(Echogram { direct_ms: 10.0 }) is none
  expect rate(arrivals([(0, 99)])) is none
  expect rate(arrivals([(0, 99), (10, 5000)])) is none
  expect rate(arrivals([(0, 99), (9, 1)]))?.clarity == 1000
}

test "around a corner, the 50 ms begin when the sound gets there" {
  rating = rate(arrivals([(20, 100), (29, 200), (30, 100)])) else panic("unrated")
  expect rating.first_sound_ms == 110.0
  expect rating.clarity == 750
}

test "a sound begins with the first slice that has a hundredth of the loudest slice's energy" {
  (trickle, first_ms, clarity) = each((9, 110.0, 750), (10, 85.0, 502))
  rating = rate(arrivals([(15, trickle), (20, 1000), (29, 500), (30, 500)])) else panic("unrated")
  expect (rating.first_sound_ms, rating.clarity) == (first_ms, clarity)
}

test "the 100 rays are counted from where the sound begins" {
  expect rate(arrivals([(0, 1), (20, 101)]))?.clarity == 1000
  expect rate(arrivals([(0, 60), (1, 60), (5, 99), (20, 9900)])) is none
}

test "a steady decay is measured exactly" {
  seconds = each(0.3, 1.0, 4.0)
  rating = rate(steady_decay(seconds)) else panic("unrated")
  expect rating.decay_seconds is some(measured) and measured.is_near(seconds, 1e-6)
  expect F64(rating.clarity).is_near(1000.0 * (1.0 - 1e-6.pow(0.05 / seconds)), 0.5)
}

test "a sound with no echo, or just one, has no decay time" {
  rating = rate(arrivals([(0, 1000), (30, each(0, 50))])) else panic("unrated")
  expect rating.decay_seconds is none
}

test "unrated seats count toward no average" {
  (clear, blurred) = (rate(arrivals([(0, 100)])), rate(arrivals([(0, 100), (10, 400)])))
  expect summarize([none, clear, none, blurred])
    == Summary { clarity: 600, worst_clarity: 200, decay_seconds: none, unrated: 2 }
  expect summarize([none, none]) is none
}

test "no seat is rated if the time ran out while the room still rang" {
  recording = record(chapel(), 0, Settings { rays: 2000, seed: 1, limit_micros: 100_000 })
  expect recording.seats.all(echogram => rate(echogram) is not none)
  expect rate_seats(recording).all(rating => rating is none)
}

// Every surface of this room takes half, and a ray strikes one about every 11 ms.
test "the time has run out too soon just if the sound hasn't faded by 40 dB" {
  recordings = List.filled_by(30, at => {
    record(chapel(absorbs: 50), 0, Settings {
      rays: 200,
      seed: 1,
      limit_micros: 130_000 + 2000 * at,
    })
  })

  for recording in recordings {
    faded_db = -10.0 * (recording.tally.energy_left / 200.0).log10()
    expect is_cut_short(recording) == (faded_db < 40.0)
  }

  expect is_cut_short(recordings[0]) and not is_cut_short(recordings[29])
}

test "the echo time is the mean of the seats that have one" {
  seats = [rate(steady_decay(1.0)), none, rate(arrivals([(0, 100)])), rate(steady_decay(2.0))]
  expect summarize(seats)?.decay_seconds is some(seconds) and seconds.is_near(1.5, 1e-6)
}

// The formulas are for a room where sound is evenly mixed, as it nearly is in a plain box.
test "a plain box agrees with Eyring's decay time and Barron's clarity" {
  absorbs = each(10, 20)
  recording = record(chapel(absorbs), 0, Settings { rays: 3000, seed: 1, limit_micros: 5_000_000 })
  ratings = rate_seats(recording)
  (volume, surface) = (216.0, 228.0)
  eyring = 0.161 * volume / (-surface * (1.0 - F64(absorbs) / 100.0).ln() + 4.0 * 0.0012 * volume)
  expect summarize(ratings)?.decay_seconds is some(seconds)
    and (seconds / eyring).is_near(1.0, 0.07)

  // The middle row is about 5.5 m in front of the reader.
  direct = 1.7 * 100.0 / (5.5 * 5.5)
  reflected = 31_200.0 * eyring / volume * (-0.04 * 5.5 / eyring).exp()
  late = reflected * (-0.691 / eyring).exp()
  barron = 1000.0 * (1.0 - late / (direct + reflected))
  expect summarize(ratings[4..8]) is some(row) and F64(row.clarity).is_near(barron, 40.0)
}
