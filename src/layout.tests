import random
import ./samples { chapel, point, row_at }

test "seats share their row equally" {
  expect row_at("A", 5000).heads() == Line { from: point(2100, 5000), to: point(3900, 5000) }
}

test "everyone gets a seat of their own" {
  layout = Layout { ..chapel().layout, seating: each(Seating.all) }
  people = each(0..=12)
  expect layout.taken_seats(people).count(is_taken => is_taken) == people
}

fn seats_of_three(seating: Seating) -> Text {
  layout = Layout { ..chapel().layout, seating }
  layout.taken_seats(3).map(is_taken => if is_taken { "x" } else { "." }).join("")
}

test seats_of_three {
  :spread => "..x.x.....x."
  :front  => "xxx........."
  :back   => "........x.xx"
}

// Two blocks of pews with an aisle between them at x = 0, listed left, right, left, right.
fn two_blocks(rows_deep: Int, seats: SeatCount) -> Layout {
  rows = List.filled_by(2 * rows_deep, at => {
    (side, y) = (if at % 2 == 0 { -1 } else { 1 }, 4000 + 1000 * (at / 2))
    line = Line { from: point(side * 1000, y), to: point(side * (1000 + 600 * seats), y) }
    Row { ..row_at("{at}", 0), line, seats }
  })

  Layout { ..chapel().layout, rows, seating: :spread }
}

test "ten guests who are spread out sit on both sides of the aisle" {
  expect two_blocks(10, 8).guests(10).count(guest => guest.x < 0) == 5
}

type UpTo30 = Int where 1 <= it <= 30

// On an even grid of guests, a line across the room would pass through `people.sqrt()` of them.
test "each side of any line across or down the room has its share of spread guests" (
  rows_deep: UpTo30,
  row_seats: UpTo30,
  seats_each: UpTo30,
) {
  layout = two_blocks(rows_deep, row_seats)
  seats = layout.seats()
  people = seats.size.ceil_div(seats_each)
  guests = layout.guests(people)
  expect guests.size == people

  for is_across in [true, false] {
    seats_at = seats.map(seat => if is_across { seat.y } else { seat.x })
    guests_at = guests.map(guest => if is_across { guest.y } else { guest.x })
    for edge in Set.of(seats_at) {
      share = F64(people * seats_at.count(at => at <= edge)) / F64(seats.size)
      expect F64(guests_at.count(at => at <= edge)).is_near(share, F64(people).sqrt())
    }
  }
}

test "each group sits as if its rows were the only ones, and the empty room has nobody" (
  seed: u32,
) {
  var rng = random.new(seed), layout = two_blocks(6, rng.between(1, 7))
  layout.seating = Seating.all[rng.below(3)]

  // The rows are in the left section, the back right one, or neither. The bimah changes nothing.
  groups = layout.rows.group_by(row => {
    if row.line.from.x < 0 { "left" } else if row.line.from.y > 6500 { "right" } else { "rest" }
  })

  var counts = Map<Text, Size>(), expected = Set<Point>()
  for name, rows in groups {
    alone = Layout { ..layout, rows }
    counts[name] = rng.between(0, alone.seats().size)
    expected.extend(alone.guests(counts[name]))
  }

  layout.areas = [
    Area("left", point(-9000, 0), point(500, 20_000), :guests(counts["left"])),
    Area("right", point(-500, 6500), point(9000, 20_000), :guests(counts["right"])),
    Area("bimah", point(-9000, 0), point(9000, 5500), :plain),
  ]

  rng.shuffle(edit layout.areas)
  rng.shuffle(edit layout.rows)
  expect Set.of(layout.guests(counts.values().sum())) == expected
  expect layout.guests(0).is_empty()
}
