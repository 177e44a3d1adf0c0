import ./samples { chapel, steady_decay }

fn report(absorbs: u8, settings: Settings) -> Text {
  write(chapel(absorbs), settings, [120]).words().list().join(" ")
}

test "a dry room allows any pace" {
  text = report(100, Settings { rays: 20_000, seed: 1, limit_micros: 1_000_000 })
  expect text.contains("120 500 ms 0% 0% 0% 0%")
  expect text.contains("With 8 guests, reading at up to 600 syllables a minute")
}

test "no pace is advised from unrated seats" {
  text = report(50, Settings { rays: 50, seed: 1, limit_micros: 1_000_000 })
  expect text.contains("120 500 ms - - - -")
  expect text.count("there's no advice") == 2
}

test "advice that leaves some listeners out says so" {
  text = report(100, Settings { rays: 60_000, seed: 1, limit_micros: 1_000_000 })
  expect text.count("for every listener.") == 2

  // About 130 of these go straight to each seat in the first row, and 70 in the second.
  fewer = report(100, Settings { rays: 20_000, seed: 1, limit_micros: 1_000_000 })
  expect fewer.contains("for every rated listener (4 of 12).")
}

test "each column and each piece of advice is about its own listeners" {
  settings = Settings { rays: 3000, seed: 1, limit_micros: 5_000_000 }
  (empty, attended) = (Survey(chapel(3), 0, settings), Survey(chapel(3), 8, settings))
  cells = overlaps(empty, 120) + overlaps(attended, 120)
  expect Set.of(cells).size == 4  // So that a swap of any two would show.

  text = report(3, settings)
  expect text.contains("Empty Worst seat 8 guests Worst seat 120 500 ms {cells.join(" ")} ")
  expect text.contains(advice(empty, "In the empty room"))
  expect text.contains(advice(attended, "With 8 guests"))
  expect advice(empty, "") != advice(attended, "")
}

test "where even the slowest pace blurs, none is advised" {
  surveyed = Survey(chapel(), 0, Settings { rays: 1, seed: 1, limit_micros: 1 })
  expect advice(Survey { ..surveyed, audience: [rating.rate(steady_decay(30.0))] }, "Here")
    == "Here, no pace keeps the overlap within 25% for every listener."
}
