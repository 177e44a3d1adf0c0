import ./samples { chapel, point, row_at }

test "seats share their row equally" {
  expect row_at("A", 5000).heads() == Line { from: point(2100, 5000), to: point(3900, 5000) }
}

test "everyone gets a seat of their own" {
  layout = Layout { ..chapel().layout, seating: each(Seating.all) }
  people = each(0..=12)
  expect layout.taken_seats(people).count(is_taken => is_taken) == people
}

fn seats_of_three(seating: Seating) -> Text {
  layout = Layout { ..chapel().layout, seating }
  layout.taken_seats(3).map(is_taken => if is_taken { "x" } else { "." }).join("")
}

test seats_of_three {
  :spread => "..x...x...x."
  :front  => "xxx........."
  :back   => "........x.xx"
}

// Two blocks of pews with an aisle between them at x = 0, listed left, right, left, right.
fn two_blocks(rows_deep: Int, seats: SeatCount) -> Layout {
  rows = List.filled_by(2 * rows_deep, at => {
    (side, y) = (if at % 2 == 0 { -1 } else { 1 }, 4000 + 1000 * (at / 2))
    line = Line { from: point(side * 1000, y), to: point(side * (1000 + 600 * seats), y) }
    Row { ..row_at("{at}", 0), line, seats }
  })

  Layout { ..chapel().layout, rows, seating: :spread }
}

fn Layout.guests(self, people: Size) -> List<Point> {
  seats = @seats()
  var guests = List<Point>()
  for seat, is_taken in @taken_seats(people) {
    if is_taken { guests.push(seats[seat]) }
  }

  guests
}

test "ten guests who are spread out sit on both sides of the aisle" {
  expect two_blocks(10, 8).guests(10).count(guest => guest.x < 0) == 5
}
