// What the listen command prints.
import ./rating { Permille, Rating, rated, summarize }
import ./rays { Settings }
import ./recording { slice_ms }
import ./room { Room }
import ./survey { Survey }
import ./wording { columns, paragraph, percent, seconds, unknown }

// The usual bands for speech, which are about 2 dB either side of an even split.
table grade(clarity: Permille) -> Str {
  0..=394   => "blurred"
  395..=594 => "fair"
  else      => "clear"
}

fn overview(surveys: [Survey]) -> Text {
  var rows: List<List<Text>> = [
    ["Room", "Words are", "Clarity", "Worst", "Echo", "Unrated", "Rays absorbed", "Timed out"],
  ]
  for each in surveys {
    summary = summarize(each.audience)
    rows.push([
      each.title,
      if summary is some(known) { grade(known.clarity) } else { unknown },
      percent(summary?.clarity),
      percent(summary?.worst_clarity),
      seconds(summary?.decay_seconds),
      each.unrated().with_commas(),
      each.tally.absorbed.with_commas(),
      each.tally.timed_out.with_commas(),
    ])
  }

  columns(rows, labels: 2)
}

// A table with a line for each row of seats in each survey.
fn by_row(
  room: Room,
  surveys: [Survey],
  heading: [Text],
  cells: fn([Rating?]) -> List<Text>,
) -> Text {
  var lines: List<List<Text>> = [["Row", "Room"]], first_seat = 0
  lines[0].extend(heading)
  for row in room.layout.rows {
    for at, each in surveys {
      labels: List<Text> = [if at == 0 { row.name } else { "" }, each.title]
      lines.push(labels + cells(each.seats[first_seat..first_seat + row.seats]))
    }

    first_seat += row.seats
  }

  columns(lines, labels: 2)
}

fn by_seat(room: Room, surveys: [Survey], cell: fn(Rating?) -> Text) -> Text {
  longest = room.layout.rows.map(row => row.seats).max() else panic("a room has rows")
  by_row(
    room,
    surveys,
    List.filled_by(longest, at => "{at + 1}"),
    seats => seats.map(seat => cell(seat)),
  )
}

// The share of these seats' sound that comes from `start` to `end` ms after their first sound.
fn share_between(seats: [Rating], start: Size, end: Size) -> F64 {
  total = seats.sum(seat => {
    so_far = seat.shares.first_items(end / slice_ms)
    so_far[min(start / slice_ms, so_far.size)..].sum()
  })

  total / F64(seats.size)
}

const bars: List<Text> = ["█", "▇", "▆", "▅", "▄", "▃", "▂", "▁"]

// A bar for each tenth of a second, which is one step lower for each 6 dB.
fn fading(seats: [Rating]) -> Text {
  List
    .filled_by(20, at => {
      steps_down = -10.0 * share_between(seats, 100 * at, 100 * (at + 1)).log10() / 6.0
      if steps_down.to_int(0, bars.size - 1) is some(steps) { bars[steps] } else { "·" }
    })
    .join("")
}

fn arrivals(row: [Rating?]) -> List<Text> {
  seats = rated(row)
  first_ms = seats.min_by(seat => seat.first_sound_ms)?.first_sound_ms else return [unknown]
  shares = [(0, 50), (50, 200), (200, Size.largest())].map(
    ((start, end)) => "{(100.0 * share_between(seats, start, end)).to_fixed(0)}%"
  )
  ["{first_ms.to_fixed(0)} ms"] + shares + [fading(seats)]
}

pub fn write(room: Room, settings: Settings) -> Text uses nothing {
  surveys = survey.empty_and_attended(room, settings)
  var parts: List<Text> = [
    paragraph(
      "Followed {wording.rays_sent(settings)}. Clarity is the share of a sound that arrives within "
        + "50 ms. The rest blurs what comes next. Echo is the time that a sound takes to fade by 60 dB."
    ),
    overview(surveys),
    "When a sound reaches each row, and how its energy is spread over the next ms\n" + by_row(
      room,
      surveys,
      ["First", "0-50", "50-200", "Later", "Two seconds' fading"],
      arrivals,
    ),
    "Clarity by seat\n" + by_seat(room, surveys, seat => percent(seat?.clarity)),
    "Echo by seat, in seconds\n"
      + by_seat(room, surveys, seat => seconds(seat?.decay_seconds).trim_suffix(" s")),
  ]

  if surveys.any(each => rated(each.seats).any(seat => seat.decay_seconds is none)) {
    parts.push("A seat with a clarity but no echo time has too little echo to measure.\n")
  }

  (parts + wording.unrated_notes(surveys)).join("\n")
}
