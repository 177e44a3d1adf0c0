import ./samples { chapel }

fn report(absorbs: u8, settings: Settings) -> Text {
  write(chapel(absorbs), settings, [120]).words().list().join(" ")
}

test "a dry room allows any pace" {
  text = report(100, Settings { rays: 20_000, seed: 1, limit_micros: 1_000_000 })
  expect text.contains("120 500 ms 0% 0% 0% 0%")
  expect text.contains("With 8 guests, reading at up to 600 syllables a minute")
}

test "no pace is advised from unrated seats" {
  text = report(50, Settings { rays: 50, seed: 1, limit_micros: 1_000_000 })
  expect text.contains("120 500 ms - - - -")
  expect text.count("there's no advice") == 2
}

test "advice that leaves some listeners out says so" {
  text = report(100, Settings { rays: 60_000, seed: 1, limit_micros: 1_000_000 })
  expect text.count("for every listener.") == 2

  // About 130 of these go straight to each seat in the first row, and 70 in the second.
  fewer = report(100, Settings { rays: 20_000, seed: 1, limit_micros: 1_000_000 })
  expect fewer.contains("for every rated listener (4 of 12).")
}
