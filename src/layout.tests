import ./samples { chapel, point, row_at }

test "seats share their row equally" {
  expect row_at("A", 5000).heads() == Line { from: point(2100, 5000), to: point(3900, 5000) }
}

test "everyone gets a seat of their own" {
  layout = Layout { ..chapel().layout, seating: each(Seating.all) }
  people = each(0..=12)
  expect layout.taken_seats(people).count(is_taken => is_taken) == people
}

fn seats_of_three(seating: Seating) -> Text {
  layout = Layout { ..chapel().layout, seating }
  layout.taken_seats(3).map(is_taken => if is_taken { "x" } else { "." }).join("")
}

test seats_of_three {
  :spread => "..x.x.....x."
  :front  => "xxx........."
  :back   => "........x.xx"
}

// Two blocks of pews with an aisle between them at x = 0, listed left, right, left, right.
fn two_blocks(rows_deep: Int, seats: SeatCount) -> Layout {
  rows = List.filled_by(2 * rows_deep, at => {
    (side, y) = (if at % 2 == 0 { -1 } else { 1 }, 4000 + 1000 * (at / 2))
    line = Line { from: point(side * 1000, y), to: point(side * (1000 + 600 * seats), y) }
    Row { ..row_at("{at}", 0), line, seats }
  })

  Layout { ..chapel().layout, rows, seating: :spread }
}

test "ten guests who are spread out sit on both sides of the aisle" {
  expect two_blocks(10, 8).guests(10).count(guest => guest.x < 0) == 5
}

type UpTo30 = Int where 1 <= it <= 30

// On an even grid of guests, a line across the room would pass through `people.sqrt()` of them.
test "each side of any line across or down the room has its share of spread guests" (
  rows_deep: UpTo30,
  row_seats: UpTo30,
  seats_each: UpTo30,
) {
  layout = two_blocks(rows_deep, row_seats)
  seats = layout.seats()
  people = seats.size.ceil_div(seats_each)
  guests = layout.guests(people)
  expect guests.size == people

  for is_across in [true, false] {
    seats_at = seats.map(seat => if is_across { seat.y } else { seat.x })
    guests_at = guests.map(guest => if is_across { guest.y } else { guest.x })
    for edge in Set.of(seats_at) {
      share = F64(people * seats_at.count(at => at <= edge)) / F64(seats.size)
      expect F64(guests_at.count(at => at <= edge)).is_near(share, F64(people).sqrt())
    }
  }
}
