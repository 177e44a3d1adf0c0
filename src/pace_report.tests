import ./samples { chapel }

fn report(absorbs: u8, settings: Settings) -> Text {
  write(chapel(absorbs), settings, [120]).words().list().join(" ")
}

test "a dry room allows any pace" {
  text = report(100, Settings { rays: 20_000, seed: 1, limit_micros: 1_000_000 })
  expect text.contains("120 500 ms 0% 0% 0% 0%")
  expect text.contains("With 8 guests, reading at up to 600 syllables a minute")
}

test "no pace is advised from unrated seats" {
  text = report(50, Settings { rays: 50, seed: 1, limit_micros: 1_000_000 })
  expect text.contains("120 500 ms - - - -")
  expect text.count("there's no advice") == 2
}
