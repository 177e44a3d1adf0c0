import random
import ./samples { chapel, point }

const chapel_file = """
  # The same room as `chapel`.
  material even absorbs 20%
  material bare absorbs 0
  floor even
  ceiling even at 4
  wall 0 even from 0 0 to 6 0
  wall 1 even from 6 0 to 6 9
  wall 2 even from 6 9 to 0 9
  wall 3 even from 0 9 to 0 0

  desk at 3 1 facing 3 9 mouth 1.4
  row A bare from 1.8 5 to 4.2 5 seats 4
  row B bare from 1.8 6.5 to 4.2 6.5 seats 4
  row C bare from 1.8 8 to 4.2 8 seats 4
  curtain back velvet on 2 from 0 to 6 top 4 open
  congregation 8 spread  # It's a small one.
  """

expect parse(chapel_file) == chapel()
expect parse("\u{feff}" + chapel_file.replace("\n", "\r\n")) == chapel()

test "lines may come in any order" (seed: u16) {
  var lines = chapel_file.lines(), rng = random.new(seed)
  rng.shuffle(edit lines)
  shuffled = parse(lines.join("\n"))
  expect shuffled.enclosure.walls[shuffled.layout.curtains[0].wall].name == "2"
  expect shuffled.layout.rows.sorted_by(row => row.name[..]) == chapel().layout.rows
}

test "a mark fixes just the thing that it's on" {
  marked = each("mouth 1.4", "6.5 seats 4", "open")
  layout = parse(chapel_file.replace(marked, "{marked} fixed")).layout
  expect layout.desk.is_fixed == (marked == "mouth 1.4")
  expect layout.rows.map(row => row.is_fixed) == [false, marked == "6.5 seats 4", false]
  expect layout.curtains[0].is_fixed == (marked == "open")

  expect parse(chapel_file.replace(marked, "{marked} fixd")) fails Mistake { line: some(_), .. }
}

test "each material and measurement goes to the thing that it's written on" {
  file = chapel_file
    .replace("floor even", "floor carpet")
    .replace("ceiling even", "ceiling plaster")
    .replace("1 even", "1 brick")
    .replace("B bare", "B cushioned")
    .replace("from 0 to 6 top 4", "from 1 to 5 top 3")
  room = parse(file)
  expect room.floor_absorbs == 30 and room.ceiling_absorbs == 5
  expect room.enclosure.walls.map(wall => wall.absorbs) == [20, 4, 20, 20]
  expect room.layout.rows.map(row => row.absorbs) == [0, 40, 0]
  expect room.layout.curtains[0] is Curtain { start: 1000, end: 5000, top: 3000, .. }
}

test "the reader faces the second point on the desk's line" {
  (toward, x, y) = each(("5 1", 2, 0), ("1 3", -2, 2), ("3 0", 0, -1), ("2 0", -1, -1))
  desk = parse(chapel_file.replace("facing 3 9", "facing {toward}")).layout.desk
  expect desk.facing == Offset { x: 1000 * x, y: 1000 * y }
}

test "a material that the file defines replaces a built-in one" {
  expect parse(chapel_file + "\nmaterial velvet absorbs 12").layout.curtains[0].absorbs == 12
}

test "a curtain and the congregation are read as they're written" {
  seating = each(Seating.all)
  layout = parse(chapel_file.replace("open", "closed").replace("spread", seating.name)).layout
  expect layout.curtains[0].is_closed and layout.seating == seating
}

test "a line that lacks any one word is refused, by its number" {
  var lines = chapel_file.replace("  # It's a small one.", "").lines().map(line => Text(line))
  at = each(1..lines.size)
  whole = lines[at].words().map(word => Text(word))
  for missing in 0..whole.size {
    lines[at] = (whole[..missing] + whole[missing + 1..]).join(" ")
    expect parse(lines.join("\n")) fails Mistake { line: some(line), .. } and line == at + 1
  }
}

test "lengths may be in feet" {
  file = chapel_file.replace("seats 4", "seats 2").replace("congregation 8 spread", "units feet")
  in_feet = parse(file.replace("even at 4", "even at 10"))
  expect in_feet.height == 3048 and in_feet.layout.desk.at == point(914, 305)
  expect in_feet.people == 6
}

test "a name keeps its spaces and marks, and a comment is left out" {
  expect split_words("\t a  b\t") == ["a", "b"]
  expect split_words(`"Row #1" 'the "old" pew' "" Women's`)
    == ["Row #1", `the "old" pew`, "", "Women's"]
  expect split_words(`a#b "c" #d it's "open`) == ["a#b", "c"]
  expect split_words(`שורה ת"ת "א' ב'"`) == ["שורה", `ת"ת`, "א' ב'"]
}

// Says what's wrong with the chapel's file after an edit.
fn complaint(written: Str, edited: Str) -> Text {
  _ = parse(chapel_file.replace(written, edited)) catch found {
    return if found.line is some(line) { "{line}: {found.message}" } else { found.message }
  }

  "accepted"
}

test complaint {
  "to 0 0", "to 0 0.001"            => `the room has a gap: wall "0" ends at 0 0, and no other wall does`
  "floor even", ""                  => "the room has a gap: it has no floor"
  "ceiling even at 4", ""           => "the room has a gap: it has no ceiling"
  "desk", "# desk"                  => "the room has no desk"
  "floor even", "floor"             => "4: expected: floor MATERIAL"
  "ceiling even at 4", "floor even" => "5: floor is already on line 4"
  "row B", "row A"                  => `13: row "A" is already on line 12`
  "row B", `row "Women's side"`     => "accepted"
  "row B", "row Women's"            => "accepted"
  "row B", `row "Women's side`      => "13: a quote isn't closed"
  "at 4", `at "4"0`                 => "5: a closing quote needs a space after it"
  "row B", "row \u{1b}"             => "13: there's a control character"
  "at 4", "at four"                 => `5: "four" isn't a number`
  "at 4", "at 1e300"                => "5: 1e300 is more than a kilometre"
  "at 4", "at -4"                   => "5: -4 can't be below 0"
  "20%", "101%"                     => "2: a material absorbs from 0 to 100 percent"
  "20%", "0.2"                      => `2: "0.2" isn't a whole number`
  "facing 3 9", "facing 3 1"        => "11: the reader has to face some point away from the desk"
  "facing 3 9", "facing 3 2001"     => "accepted"
  "facing 3 9", "facing 3 2001.001" => "11: 2001.001 is more than a kilometre"
  "mouth 1.4", "mouth 0"            => "11: the reader's mouth has to be above the floor"
  "seats 4", "seats 0"              => "12: a row has from 1 to 10,000 seats"
  "on 2", "on south"                => `15: there's no wall named "south"`
  "8 spread", "0 spread"            => "16: a congregation has at least one person"
  "8 spread", "8 middle"            => "16: expected: congregation PEOPLE spread|front|back"
  "mouth 1.4", "mouth 4"            => "the ceiling has to be above the reader's mouth and the listeners' ears"
  "at 3 1", "at 7 1"                => "the desk isn't inside the room"
  "at 3 1", "at 3 4.5"              => `row "A" is too close to the desk`
  "seats 4", "seats 9"              => `row "A" is too short for so many seats`
  "4.2 8 seats", "9 8 seats"        => `row "C" is outside the room, or runs through a wall`
  "6.5", "5.2"                      => `rows "A" and "B" overlap`
  "to 6 top", "to 7 top"            => `curtain "back" doesn't fit on its wall`
  "0 9", "9 5"                      => `walls "1" and "3" run into each other`
  "8 spread", "13 spread"           => "the congregation doesn't fit in 12 seats"
}

expect complaint("open", "ajar").starts_with("15: expected: curtain ")
expect complaint("floor even", "floor lava").starts_with(`4: "lava" isn't one of the materials: `)
expect complaint("floor even", "flor even").starts_with("4: a line has to begin with one of: ")

test "inches that are written with marks aren't taken for a larger length" {
  expect complaint("top 4", "top 3''") == `15: "3''" isn't a number`
  expect complaint("at 4", "at 6'5'") == `5: "6'5'" isn't a number`
}

test "no number is accepted with a stray mark in it or after it" {
  mark = each(["'", "''", `"`, `""`, `\`, "'0'", `"0"`, "#", ",", "/", "ft"])
  var lines = chapel_file.lines().map(line => Text(line.cut('#').0))
  for at, line in copy lines {
    words = line.words().map(word => Text(word))
    for position, word in words {
      // A line's second word is a name, and so is the wall that a curtain is on.
      is_name = (position == 1 and words[0] != "congregation") or words.get(position - 1) == "on"
      if is_name or word.to_float() is none { continue }
      for cut in 1..=word.size {
        var marked = copy words
        marked[position].insert(cut, mark)
        lines[at] = marked.join(" ")
        expect parse(lines.join("\n")) fails Mistake { line: some(found), .. } and found == at + 1
      }
    }

    lines[at] = line
  }
}

test "an area's points are any opposite corners" {
  corners = each("-1 2 to 7 3", "7 3 to -1 2", "-1 3 to 7 2", "7 2 to -1 3")
  (mark, purpose) =
    each(("", Purpose.plain), ("clear", Purpose.clear), ("guests 0", Purpose.guests(0)))
  expect parse("area \"cross aisle\" from {corners} {mark}\n{chapel_file}").layout.areas
    == [Area { name: "cross aisle", low: point(-1000, 2000), high: point(7000, 3000), purpose }]
}

fn with_areas(lines: Str) -> Text { complaint("# It's a small one.", "\n{lines}") }

// The desk is at 3 1. The rows are at y = 5, 6.5 and 8, with seats at x = 2.1, 2.7, 3.3 and 3.9.
test with_areas {
  "area a from 1 2 to 1 3"                             => `area "a" has no floor`
  "area a from 1 2 to 4 2.0004 clear"                  => `area "a" has no floor`
  "area a from 1 2 to 4 2.001"                         => "accepted"
  "area a from 0 0 to 6 1 clear"                       => "accepted"
  "area a from 0 0 to 6 1.001 clear"                   => `the desk is in area "a", which has to stay clear`
  "area a from 0 5 to 6 6.5 clear"                     => "accepted"
  "area a from 0 5 to 6 6.501 clear"                   => `row "B" is in area "a", which has to stay clear`
  "area a from 2.7 4 to 3.3 9 clear"                   => "accepted"
  "area a from 2.699 4 to 3.3 9 clear"                 => `row "A" is in area "a", which has to stay clear`
  "area a from 2.7 4 to 3.301 9"                       => `row "A" is partly in area "a"`
  "area a from 2.1 7 to 6 9"                           => `row "C" is partly in area "a"`
  "area a from 0 7 to 3.9 9"                           => `row "C" is partly in area "a"`
  "area a from 2.099 7 to 3.901 9"                     => "accepted"
  "area a from -9 -9 to 99 99\narea b from 0 0 to 6 6" => "accepted"
  "area a from 0 0 to 1 1\narea a from 0 0 to 2 2"     => `18: area "a" is already on line 17`
  "area a from 0 0 to 1 1001"                          => "17: 1001 is more than a kilometre"
}

// Eight people come, and each row has four seats. Area a has row A, and b has rows B and C.
fn with_counts(a: Str, b: Str) -> Text {
  with_areas("area a from 0 0 to 6 6 {a}\narea b from 0 6 to 6 9 {b}")
}

test with_counts {
  "guests 0", ""                           => "accepted"
  "guests 4", ""                           => "accepted"
  "guests 5", ""                           => `area "a" has too few seats`
  "", "guests 4"                           => "accepted"
  "", "guests 3"                           => "the areas' guests don't fit the congregation"
  "guests 1", "guests 7"                   => "accepted"
  "guests 1", "guests 6"                   => "the areas' guests don't fit the congregation"
  "guests 1", "guests 8"                   => "the areas' guests don't fit the congregation"
  "guests 1", "guests 9223372036854775807" => `area "b" has too few seats`
  "guests -1", ""                          => "17: an area has 0 or more guests"
  "guests 1.5", ""                         => `17: "1.5" isn't a whole number`
}

test "areas with guests may overlap, but not share a row" {
  sections = "area a from 0 0 to 6 6.5 guests 4\narea b from 0 5 to 6 9 guests 4"
  expect with_areas("{sections}\narea all from 0 0 to 6 9") == "accepted"
  expect with_areas("{sections}\narea c from 0 7 to 6 9 guests 0")
    == `row "C" is in two areas with guests`
}

test "with no congregation line, every seat has to be taken" {
  expect complaint("congregation 8 spread", "area a from 0 0 to 6 6 guests 4") == "accepted"
  expect complaint("congregation 8 spread", "area a from 0 0 to 6 6 guests 3")
    == "the areas' guests don't fit the congregation"
}

test "an area with a word missing, or any other mark, is refused" {
  ending = each(
    "1",
    "1 1 claer",
    "1 1 fixed",
    "1 1 clear clear",
    "1 1 guests",
    "1 1 clear guests 0",
    "1 1 guests 0 clear",
  )
  expect with_areas("area a from 0 0 to {ending}").starts_with("17: expected: area NAME from ")
}

// Whether a room is accepted if its second wall ends at y = `end`, and its third starts at `start`.
fn meet(units: Str, end: Str, start: Str) -> Bool {
  file = """
    units {units}
    floor wood
    ceiling wood at 9
    wall a wood from 0 -20 to 20 -20
    wall b wood from 20 -20 to 20 {end}
    wall c wood from 20 {start} to 0 -20
    desk at 10 -19 facing 10 0 mouth 2
    row A pew from 15 -15 to 19 -15 seats 1
    """
  _ = parse(file) catch found {
    if not found.message.starts_with("the room has a gap: ") { panic("{found.message}") }
    return false
  }

  true
}

// 12 ft is 3657.6 mm, so it shares a millimetre with all from 3657.5 mm up to 3658.5 mm.
test meet {
  "metres", "12", "12.0004"      => true
  "metres", "12", "12.000499"    => true
  "metres", "12", "12.0005"      => false
  "metres", "12", "11.9995"      => true
  "metres", "12", "11.999499"    => false
  "metres", "12.0004", "12.0006" => false
  "metres", "-2", "-2.0004"      => true
  "metres", "-2", "-2.0005"      => false
  "metres", "2.0025", "2.0035"   => false
  "metres", "-0.0005", "0.0005"  => false
  "feet", "12", "12.0029"        => true
  "feet", "12", "12.003"         => false
  "feet", "12", "11.9997"        => true
  "feet", "12", "11.9996"        => false
  "feet", "-2", "-2.0029"        => true
  "feet", "-2", "-2.003"         => false
  // 0.625 ft is exactly 190.5 mm, and 1.875 ft is 571.5 mm.
  "feet", "0.625", "0.626"       => true
  "feet", "0.625", "0.624999"    => false
  "feet", "1.875", "1.876"       => true
  "feet", "1.875", "1.874999"    => false
}

fn half_past(millimetres: Int) -> Text {
  "{millimetres / 1000}.{(millimetres % 1000).zero_pad(3)}5"
}

test "a gap of a whole millimetre is refused, even between two that end in a half" {
  at = each(490..530)
  expect not meet("metres", half_past(at), half_past(at + 1))
}
