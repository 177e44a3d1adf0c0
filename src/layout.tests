import ./samples { chapel, point, row_at }

test "seats share their row equally" {
  expect row_at("A", 5000).heads() == Line { from: point(2100, 5000), to: point(3900, 5000) }
}

test "everyone gets a seat of their own" {
  layout = Layout { ..chapel().layout, seating: each(Seating.all) }
  people = each(0..=12)
  expect layout.taken_seats(people).count(is_taken => is_taken) == people
}

fn seats_of_three(seating: Seating) -> Text {
  layout = Layout { ..chapel().layout, seating }
  layout.taken_seats(3).map(is_taken => if is_taken { "x" } else { "." }).join("")
}

test seats_of_three {
  :spread => "..x...x...x."
  :front  => "xxx........."
  :back   => "........x.xx"
}
