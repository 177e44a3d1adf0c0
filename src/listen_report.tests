import ./samples { chapel, ring, steady_decay }
import ./walls

const few_rays = Settings { rays: 2000, seed: 1, limit_micros: 5_000_000 }

// The words of each line that begins with this one.
fn lines_of(report: Str, first_word: Str) -> List<Text> {
  report.lines()
    .filter(line => line.words().first() == first_word)
    .map(line => line.words().list().join(" "))
}

test "a grade goes by the percentage that's shown" {
  clarity = each(0..=1000)
  shown = percent(clarity).trim_suffix("%").to_int() else panic("not a number")
  expect grade(clarity)
    == if shown < 40 { "blurred" } else if shown < 60 { "fair" } else { "clear" }
}

test "a row's arrivals leave out its unrated seats" {
  expect arrivals([none, rating.rate(steady_decay(1.05))])
    == ["10 ms", "48%", "45%", "7%", "█▇▆▅▄▄▃▂▁···········"]
  expect arrivals([none, none]) == ["-"]
}

test "seats that no sound reaches are shown as unrated, with the reason" {
  var room = chapel(absorbs: 50)
  booth = ring([(1000, 7500), (5000, 7500), (5000, 8500), (1000, 8500)])
  lining = ring([(1100, 7600), (4900, 7600), (4900, 8400), (1100, 8400)])
  room.enclosure = walls.enclose(room.enclosure.walls + booth + lining)
  report = write(room, Settings { ..few_rays, rays: 4000 })
  expect lines_of(report, "C") == ["C empty -", "C empty - - - -", "C empty - - - -"]
  expect lines_of(report, "B").all(line => not line.contains("-"))
  expect report.contains("Try more --rays") and not report.contains("--limit")
}

test "a room with no echo is perfectly clear" {
  report = write(chapel(absorbs: 100), Settings { ..few_rays, rays: 60_000 })
  expect lines_of(report, "empty") == ["empty clear 100% 100% - 0 60,000 0"]
  expect report.contains("too little echo to measure")
}

test "rays that time out are counted, and leave the seats unrated" {
  report = write(chapel(), Settings { ..few_rays, limit_micros: 50_000 })
  expect lines_of(report, "empty") == ["empty - - - - 12 0 2,000"]
  expect report.contains("longer --limit") and not report.contains("--rays")
}

test "a row's arrivals are the mean of its rated seats, and begin with the earliest" {
  later = recording.Echogram { ..steady_decay(2.0), direct_ms: 30.0 }
  cells = arrivals([rating.rate(later), none, rating.rate(steady_decay(1.0))])
  expect cells[..4] == ["10 ms", "40%", "45%", "16%"]
}

test "the overview is of the guests' seats that are rated" {
  (near, far) = (rating.rate(steady_decay(1.0)), rating.rate(steady_decay(2.0)))
  surveyed = Survey {
    ..Survey(chapel(), 3, Settings { ..few_rays, rays: 1 }),
    seats: [near, none, far, none, rating.rate(steady_decay(4.0))],
    audience: [near, none, far],
  }

  expect lines_of(overview([surveyed]), "3") == ["3 guests fair 40% 29% 1.50 s 1 1 0"]
}

test "each seat's figures are in its own place, empty and attended" {
  room = chapel(absorbs: 10)
  report = write(room, few_rays)

  // Each of the three tables has a line for every row, and row B is the second.
  (empty, attended) =
    (lines_of(report, "B"), lines_of(report, "8")[1..].chunks(3).map(rows => rows[1]))
  (people, title, lines) = each((0, "B empty", empty), (8, "8 guests", attended))
  row = Survey(room, people, few_rays).seats[4..8].map(seat => seat else panic("unrated"))
  echoes = row.map(seat => (seat.decay_seconds else panic("no echo")).to_fixed(2))
  expect lines[1] == "{title} {row.map(seat => percent(seat.clarity)).join(" ")}"
  expect lines[2] == "{title} {echoes.join(" ")}"
}
