import ./area { Area, Purpose }
import ./choice
import ./layout { Seating }
import ./room_file
import ./samples { chapel, point, row_at }
import ./survey

const settings = Settings { rays: 3000, seed: 1, limit_micros: 5_000_000 }

fn told(change: Change) -> Text { instruction(change, chapel()) }

test told {
  :close_curtain(0)                    => "Close curtain back."
  :open_curtain(0)                     => "Open curtain back."
  :move_row(1, row_at("B", 3900).line) => "Move row B 2.6 m, to run from 1.8 3.9 to 4.2 3.9."
  :move_desk(point(3000, 2500))        => "Move the desk 1.5 m, to 3 2.5, facing 3 10.5."
  :seat_guests(:front)                 => "Ask the guests to sit nearest the desk."
}

test "guests are asked to keep to their areas just if any area has guests" {
  var room = chapel()
  purpose = each(Purpose.plain, :clear, :guests(0))
  room.layout.areas.push(Area("porch", point(0, 0), point(1000, 1000), purpose))
  ending = if purpose == :guests(0) { ", keeping to their areas." } else { "." }
  expect instruction(:seat_guests(:back), room)
    == "Ask the guests to sit farthest from the desk{ending}"
}

test "the suggestion names only what's free to move" {
  var room = chapel(absorbs: 25)
  room.people = 12
  room.layout.desk.is_fixed = true
  room.layout.rows[0].is_fixed = true
  room.layout.rows[1].is_fixed = true
  expect write(room, settings).ends_with("""

    Suggestion:
      Close curtain back.
      Move row C 5.0 m, to run from 1.8 3 to 4.2 3.

    Marked as fixed: the desk, row A, row B.

    """)
}

test "when there's no suggestion, the report says why" {
  var room = Room { ..chapel(absorbs: 40), people: 12 }
  expect write(room, Settings { ..settings, rays: 20 }).contains("No guest's seat is rated")

  room.layout.desk.is_fixed = true
  for edit row in room.layout.rows { row.is_fixed = true }
  room.layout.curtains[0].is_closed = true
  expect write(room, settings).contains("No choice is clearly better")

  room.layout.curtains[0].is_fixed = true
  expect write(room, settings).contains("Nothing is free to move")
}

// No row is square to the walls, so a move ends at odd lengths.
const crooked_in_feet = """
  units feet
  material panel absorbs 25
  floor panel
  ceiling panel at 12
  wall a panel from 0 0 to 19 0
  wall b panel from 19 0 to 20 27
  wall c panel from 20 27 to 0 28
  wall d panel from 0 28 to 0 0
  desk at 9 3 facing 9 28 mouth 5
  row A pew from 5 17 to 13 17.7 seats 4
  row B pew from 5 23 to 13 22.1 seats 4
  curtain drapes velvet on c from 0 to 20 top 12 open
  congregation 5 back
  """

const bolted_in_metres = """
  material panel absorbs 35
  floor panel
  ceiling panel at 3.5
  wall a panel from 0 0 to 6 0
  wall b panel from 6 0 to 6 8
  wall c panel from 6 8 to 0 8
  wall d panel from 0 8 to 0 0
  desk at 1 1 facing 1 8 mouth 1.5
  row A pew from 2 5.5 to 4.4 5.5 seats 4 fixed
  row B pew from 2 7 to 4.4 7 seats 4 fixed
  curtain drapes velvet on c from 0 to 6 top 3 open
  """

// Replaces some words, from `at` on, in the file's line that begins with `start`.
fn rewrite(edit lines: List<Text>, start: Str, at: Size, written: [Str]) {
  edit line = lines.first_where(each => each.starts_with("{start} ")) else panic("no {start}")
  var words = line.words().map(word => Text(word))
  for offset, word in written { words[at + offset] = word }
  line = words.join(" ")
}

// Edits a room's file as a family would, going only by the printed words.
fn obeyed(file: Str, instructions: [Str]) -> Text {
  var lines = file.lines().map(line => Text(line))
  for sentence in instructions {
    plain = sentence.trim_suffix(".").trim_suffix(", keeping to their areas").replace(",", "")
    match plain.words().list() {
      ["Close", "curtain", name] => rewrite(edit lines, "curtain {name}", 11, ["closed"])
      ["Move", "row", name, _, _, "to", "run", "from", x1, y1, "to", x2, y2] =>
        rewrite(edit lines, "row {name}", 4, [x1, y1, "to", x2, y2])
      ["Move", "the", "desk", _, _, "to", x1, y1, "facing", x2, y2] =>
        rewrite(edit lines, "desk", 2, [x1, y1, "facing", x2, y2])
      ["Ask", "the", "guests", "to", "sit", "nearest", "the", "desk"] =>
        rewrite(edit lines, "congregation", 2, ["front"])
      ["Ask", "the", "guests", "to", "sit", "spread", "through", "the", "room"] =>
        rewrite(edit lines, "congregation", 2, ["spread"])
      else => panic("can't follow: {sentence}")
    }
  }

  lines.join("\n")
}

// The figures on a line of the table, apart from the gain.
fn figures(report: Str, choice: Str) -> List<Text> {
  line = report.lines().first_where(each => each.starts_with(choice)) else panic("no {choice}")
  var cells = line.trim_prefix(choice).words().map(word => Text(word))
  _ = cells.remove(1)
  cells
}

test "a family that does as it's told gets the figures on the suggestion's line" {
  (file, moves) = each(
    (crooked_in_feet, "Move row B"),
    (bolted_in_metres, "Move the desk"),
    (bolted_in_metres.replace("facing 1 8", "facing 1000 1000"), "Move the desk"),
    (crooked_in_feet.replace("5 back", "3 front"), "Move row A"),  // Row B's move is idle.
    (crooked_in_feet + "\narea women from 0 13 to 20 28 guests 5", "Ask the guests"),
    (
      crooked_in_feet.replace("mouth 5", "mouth 5 fixed")
        + "\narea women from 0 19.5 to 20 28 guests 2",
      "Move row A",
    ),
    (crooked_in_feet + "\narea bimah from 0 0 to 20 13", "Move the desk"),
  )

  check_obeying(file, moves, carry: none)
}

test "a family that can carry only one row gets the figures on the suggestion's line" {
  check_obeying(crooked_in_feet.replace("mouth 5", "mouth 5 fixed"), "Move row B", carry: 1)
}

fn check_obeying(file: Str, moves: Str, carry: Carry?) {
  report = write(room_file.parse(file), settings, carry)
  instructions = report.lines().filter(line => line.starts_with("  ")).map(line => line.trim())
  expect instructions.any(line => line.starts_with(moves))

  afterward = write(room_file.parse(obeyed(file, instructions)), settings)
  expect figures(afterward, "As it is") == figures(report, "Those that help, together")
  expect figures(afterward, "As it is") != figures(report, "As it is")
}

type Thousandths = Int where 0 <= it <= 9000

test "a desk in feet that's moved as it's told isn't turned at all" (
  x: Thousandths,
  y: Thousandths,
  to_x: Thousandths,
  to_y: Thousandths,
) {
  file = crooked_in_feet.replace("facing 9 28", "facing {F64(x) / 1000.0} {4.0 + F64(y) / 1000.0}")
  (room, at) = (room_file.parse(file), point(500 + to_x / 2, 500 + to_y / 4))
  moved = room_file.parse(obeyed(file, [instruction(:move_desk(at), room)]))
  expect moved.layout.desk == layout.Desk { ..room.layout.desk, at }
}

test "each figure is in its own column, and is over the guests' seats alone" {
  (near, far) = (rating.rate(samples.steady_decay(1.0)), rating.rate(samples.steady_decay(2.0)))
  audience = [near, none, far]
  surveyed = survey.Survey {
    ..survey.Survey(chapel(), 3, Settings { ..settings, rays: 1 }),
    audience,
  }

  trial = Trial {
    ideas: [:draw_curtain(0)],
    choice: choice.Choice(chapel().layout),
    survey: Frozen.of(surveyed),
    summary: rating.summarize(audience),
  }

  // By calculus, a 2 s echo overlaps by 24.95% at 170 syllables a minute.
  expect table_row(trial, rating.summarize([far]))
    == ["Curtain back closed", "40%", "+11", "29%", "1.50 s", "170", "1"]
}

test "each line is named for its choice, and its gain is over the room as it is" {
  var room = chapel(absorbs: 25)
  room.layout.curtains[0].is_closed = true
  lines = write(room, settings).lines().filter(line => line.contains(" s  "))
  rows = lines.map(
    line => line.split_text("  ").filter(cell => not cell.is_empty()).map(cell => cell.trim())
  )
  expect rows.map(cells => cells[0])[..6] == [
    "As it is",
    "Curtain back open",
    "Guests nearest the desk",
    "Guests farthest from the desk",
    "Rows nearer the desk",
    "Desk nearer the seats",
  ]

  clarities = rows.map(cells => cells[1].trim_suffix("%").to_int() else panic("no clarity"))
  for at, cells in rows { expect cells[2].to_int() == clarities[at] - clarities[0] }
  expect clarities[1] < clarities[0]
}

// The lines of a comparison's table and suggestion, whatever order they're printed in.
fn findings(file: Str) -> List<Text> {
  report = write(room_file.parse(file), settings)
  report.cut_text("Marked as fixed").0.lines().map(line => Text(line)).sorted()
}

// The aisle is too narrow for both rows to come right forward, and they're as near as each other.
const unlike_twins = """
  material panel absorbs 30
  floor panel
  ceiling panel at 3.5
  wall a panel from 0 0 to 7 0
  wall b panel from 7 0 to 7 8
  wall c panel from 7 8 to 0 8
  wall d panel from 0 8 to 0 0
  desk at 3.5 1 facing 3.5 8 mouth 1.5 fixed
  row left pew from 0.7 6.5 to 3.1 6.5 seats 2
  row right upholstered from 3.9 6.5 to 6.3 6.5 seats 6
  """

test "the same room with its lines reversed gets the same figures and suggestion" {
  expect findings(unlike_twins.lines().reversed().join("\n")) == findings(unlike_twins)
}

// The chapel with every seat taken, and its rows already as near the desk as they may come.
fn close_quarters() -> Room {
  var room = Room { ..chapel(absorbs: 40), people: 12 }
  room.layout.rows = [row_at("A", 3000), row_at("B", 3900), row_at("C", 4800)]
  room.layout.curtains.clear()
  room
}

test "furniture that has nowhere to go isn't said to be fixed" {
  report = write(close_quarters(), settings)
  expect not report.contains("Nothing is free to move")
  expect report.contains("There's no space to bring the desk and the rows any nearer")
}

test "nothing is said to be free to move just when everything is marked as fixed" {
  var room = close_quarters()
  room.layout.desk.is_fixed = each(true, false)
  for edit row in room.layout.rows { row.is_fixed = each(true, false) }
  room.layout.curtains = chapel().layout.curtains
  room.layout.curtains[0].is_fixed = each(true, false)

  Layout { desk, rows, curtains, .. } = room.layout
  expect write(room, settings).contains("Nothing is free to move")
    == (desk.is_fixed and rows.all(row => row.is_fixed) and curtains[0].is_fixed)
}

// With 1,600 rays only part of this room is rated, and with 3,000 all of it is.
test "a suggestion says how many guests it can't speak for, just when there are any" {
  var room = chapel(absorbs: 25)
  room.layout.seating = each(Seating.all)
  room.people = each(8, 12)
  chosen = Settings { ..settings, rays: each(1600, 3000) }
  unrated = survey.Survey(room, room.people, chosen).unrated()
  expect (unrated == 0) == (chosen.rays == 3000)

  report = write(room, chosen)
  expect report.contains("Suggestion:")
  expect report.contains("may be worse") == (unrated > 0)
  if unrated > 0 {
    expect report.contains("worse for the {unrated} of {room.people} guests")
  }

  expect report.contains("act on it.\n\n{moves_withheld}\nMarked as fixed") == (unrated > 0)
  expect (report.contains("\n  Move ") or report.contains("\n  Ask ")) == (unrated == 0)
}

test "with guests unrated, moves are said to be withheld just when the table has one" {
  var room = chapel(absorbs: 25)
  (movable, is_closed) = (each("nothing", "desk", "row", "guests"), each(true, false))
  room.layout.desk.is_fixed = movable != "desk"
  for edit row in room.layout.rows { row.is_fixed = movable != "row" }
  room.people = if movable == "guests" { 8 } else { 12 }
  room.layout.curtains[0].is_closed = is_closed

  report = write(room, Settings { ..settings, rays: 1600 })
  expect report.contains(moves_withheld) == (movable != "nothing")
  expect report.contains("Suggestion:\n  Close curtain back.\n\nIt may be worse") == not is_closed
  expect report.contains("No choice is clearly better") == (is_closed and movable == "nothing")

  unheard = write(room, Settings { ..settings, rays: 20 })
  expect unheard.contains("\n\nNo guest's seat is rated, so there's no suggestion.\n\nMarked as")
}
