import ./recording { Echogram, Slice }
import ./samples { steady_decay }

// A seat that hears a direct sound with an energy of 1, and then these in the slices after it.
fn seat_hearing(echoes: [u8]) -> Rating {
  direct: List<Slice> = [Slice { energy: 1.0, new_rays: 100 }]
  slices = direct + echoes.map(energy => Slice { energy: F64(energy), new_rays: 100 })
  rating.rate(Echogram { direct_ms: 10.0, slices }) else panic("unrated")
}

fn steady_seat(seconds: F64) -> Rating { rating.rate(steady_decay(seconds)) else panic("unrated") }

test "with no echo there's no overlap" (pace: Pace) { expect overlap(seat_hearing([]), pace) == 0 }

test "an echo a whole beat late falls entirely on later syllables" {
  seat = seat_hearing(List.filled(99, u8(0)) + [3])
  expect overlap(seat, 120) == 750
  expect overlap(seat, 30) == 1
}

test "a steady decay gives the overlap that calculus does" {
  (seconds, pace) = (each(0.5, 2.0), each(60, 180, 400))
  (rate, beat_seconds) = (1e6.ln() / seconds, 60.0 / F64(pace))
  exact = ((-rate * beat_seconds / 4.0).exp() - (-rate * beat_seconds).exp())
    / (rate * beat_seconds * 0.75)
  expect F64(overlap(steady_seat(seconds), pace)).is_near(1000.0 * exact, 3.0)
}

test "slowing down never adds overlap" (echoes: List<u8>, stretch: u8, a: Pace, b: Pace) {
  seat = seat_hearing(echoes.flat_map(energy => List.filled(Int(stretch) % 40 + 1, energy)))
  expect overlap(seat, min(a, b)) <= overlap(seat, max(a, b))
}

test "the worst seat sets the comfortable pace" {
  worst = steady_seat(2.0)
  pace = fastest_comfortable([steady_seat(0.5), worst]) else panic("none is comfortable")
  expect overlap(worst, pace) <= 250 and overlap(worst, pace + 10) > 250
  expect fastest_comfortable([seat_hearing([])]) == 600
  expect fastest_comfortable([steady_seat(30.0)]) is none
}

test "unrated seats neither lower the advised pace nor let any pace pass" {
  expect fastest_comfortable([none, steady_seat(2.0), none]) == 170
  expect fastest_comfortable([none]) is none
}

test "the average and the worst overlap leave out unrated seats" {
  (dry, late) = (seat_hearing([]), seat_hearing(List.filled(99, u8(0)) + [3]))
  expect overlaps([none, dry, none, late], 120) == Overlaps { average: 375, worst: 750 }
  expect overlaps([none], 120) is none
}
