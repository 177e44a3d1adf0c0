// Reads the file that describes a room. README.md has its format.
import ./area { Area, GuestCount, Purpose }
import ./layout { Curtain, Desk, Layout, Row, SeatCount, Seating }
import ./materials { Absorption, Material }
import ./plan { Coordinate, Difference, Length, Line, Offset, Point }
import ./room { Misfit, Room }
import ./units { Units }
import ./walls { Flaw, Wall }

// `line` is none if no one line is at fault.
pub data Mistake { line: Int? = none, message: Text }

// A file's lines may be in any order. They're read in this one, since later kinds use earlier ones.
table Keyword  | repeats: Bool | form: Str {
  units        | false         | "units metres|feet"
  material     | true          | "material NAME absorbs PERCENT"
  floor        | false         | "floor MATERIAL"
  ceiling      | false         | "ceiling MATERIAL at HEIGHT"
  wall         | true          | "wall NAME MATERIAL from X Y to X Y"
  desk         | false         | "desk at X Y facing X Y mouth HEIGHT [fixed]"
  row          | true          | "row NAME MATERIAL from X Y to X Y seats COUNT [fixed]"
  curtain      | true          | "curtain NAME MATERIAL on WALL from DISTANCE to DISTANCE top HEIGHT open|closed [fixed]"
  congregation | false         | "congregation PEOPLE spread|front|back"
  area         | true          | "area NAME from X Y to X Y [clear | guests COUNT]"
}

data Statement { line: Int, keyword: Keyword, words: List<Text> }

// What the statements have said so far.
type Draft {
  units: Units = :metres,
  materials: Map<Text, Absorption>,
  floor_absorbs: Absorption? = none,
  ceiling: (Absorption, Length)? = none,
  walls: List<Wall> = [],
  desk: Desk? = none,
  rows: List<Row> = [],
  curtains: List<Curtain> = [],
  people: Size? = none,
  seating: Seating = :spread,
  areas: List<Area> = [],
}

fn mistake(take message: Text) -> Mistake { Mistake { message } }

fn Keyword.misused(self) -> Mistake { mistake("expected: {@form}") }

fn whole_number(word: Str) -> Int {
  word.to_int() else fail mistake("\"{word}\" isn't a whole number")
}

fn number(word: Str) -> F64 {
  word.to_float() else fail mistake("\"{word}\" isn't a number")
}

fn too_far(word: Str) -> Mistake { mistake("{word} is more than a kilometre") }

fn Draft.coordinate(self, word: Str) -> Coordinate {
  @units.coordinate(number(word)) else fail too_far(word)
}

fn Draft.difference(self, start: Coordinate, word: Str) -> Difference {
  @units.difference(start, number(word)) else fail too_far(word)
}

fn Draft.length(self, word: Str) -> Length {
  Length.of(@coordinate(word)) else fail mistake("{word} can't be below 0")
}

fn Draft.point(self, x: Str, y: Str) -> Point { Point { x: @coordinate(x), y: @coordinate(y) } }

fn Draft.absorption(self, material: Str) -> Absorption {
  @materials.get(material)
    else fail mistake("\"{material}\" isn't one of the materials: {@materials.keys().join(", ")}")
}

// Any other last word is refused, so that a misspelled mark can't leave something free to move.
fn is_marked_fixed(last_words: [Text], keyword: Keyword) -> Bool {
  match last_words {
    [] => false
    ["fixed"] => true
    else => fail keyword.misused()
  }
}

fn Draft.read_material(edit self, words: [Text]) {
  [name, "absorbs", percent] = words else fail Keyword.material.misused()
  @materials[name] = Absorption.of(whole_number(percent.trim_suffix("%")))
    else fail mistake("a material absorbs from 0 to 100 percent")
}

fn Draft.read_wall(edit self, words: [Text]) {
  [name, material, "from", x1, y1, "to", x2, y2] = words else fail Keyword.wall.misused()
  line = Line { from: @point(x1, y1), to: @point(x2, y2) }
  @walls.push(Wall { name, line, absorbs: @absorption(material) })
}

fn Draft.read_desk(edit self, words: [Text]) {
  ["at", x1, y1, "facing", x2, y2, "mouth", height, ..] = words else fail Keyword.desk.misused()
  at = @point(x1, y1)

  // A suggestion moves the second point with the first, and may take it past a kilometre.
  facing = Offset { x: @difference(at.x, x2), y: @difference(at.y, y2) }
  if facing.x == 0 and facing.y == 0 {
    fail mistake("the reader has to face some point away from the desk")
  }

  mouth_height = @length(height)
  if mouth_height == 0 { fail mistake("the reader's mouth has to be above the floor") }
  @desk = Desk { at, facing, mouth_height, is_fixed: is_marked_fixed(words[8..], :desk) }
}

fn Draft.read_row(edit self, words: [Text]) {
  [name, material, "from", x1, y1, "to", x2, y2, "seats", count, ..] =
    words else fail Keyword.row.misused()
  seats = SeatCount.of(whole_number(count)) else fail mistake("a row has from 1 to 10,000 seats")
  @rows.push(Row {
    name,
    line: Line { from: @point(x1, y1), to: @point(x2, y2) },
    seats,
    absorbs: @absorption(material),
    is_fixed: is_marked_fixed(words[10..], :row),
  })
}

fn Draft.read_curtain(edit self, words: [Text]) {
  [name, material, "on", wall_name, "from", start, "to", end, "top", top, state, ..] =
    words else fail Keyword.curtain.misused()
  if state != "open" and state != "closed" { fail Keyword.curtain.misused() }
  wall = @walls.find_where(wall => wall.name == wall_name)
    else fail mistake("there's no wall named \"{wall_name}\"")
  @curtains.push(Curtain {
    name,
    wall,
    start: @length(start),
    end: @length(end),
    top: @length(top),
    absorbs: @absorption(material),
    is_closed: state == "closed",
    is_fixed: is_marked_fixed(words[11..], :curtain),
  })
}

fn Draft.read_congregation(edit self, words: [Text]) {
  [count, seating] = words else fail Keyword.congregation.misused()
  @seating = Seating.from_name(seating) else fail Keyword.congregation.misused()
  people = whole_number(count)
  if people < 1 { fail mistake("a congregation has at least one person") }
  @people = Size.of(people) else fail mistake("no room has seats for so many people")
}

fn Draft.read_area(edit self, words: [Text]) {
  [name, "from", x1, y1, "to", x2, y2, ..] = words else fail Keyword.area.misused()
  purpose: Purpose = match words[7..] {
    [] => :plain
    ["clear"] => :clear
    ["guests", count] =>
      :guests(GuestCount.of(whole_number(count)) else fail mistake("an area has 0 or more guests"))
    else => fail Keyword.area.misused()
  }

  @areas.push(Area(name, @point(x1, y1), @point(x2, y2), purpose))
}

fn Draft.read(edit self, keyword: Keyword, words: [Text]) {
  match keyword {
    :units => @units = match words {
      ["metres"] | ["meters"] => :metres
      ["feet"] => :feet
      else => fail keyword.misused()
    }
    :material => @read_material(words)
    :floor => {
      [material] = words else fail keyword.misused()
      @floor_absorbs = @absorption(material)
    }
    :ceiling => {
      [material, "at", height] = words else fail keyword.misused()
      @ceiling = (@absorption(material), @length(height))
    }
    :wall => @read_wall(words)
    :desk => @read_desk(words)
    :row => @read_row(words)
    :curtain => @read_curtain(words)
    :congregation => @read_congregation(words)
    :area => @read_area(words)
  }
}

// Returns the words that come before any comment. A quote is special only at the start of a word,
// so the marks in 5'6" stay where they are, and it can't pass for 56.
fn split_words(line: Str) -> List<Text> {
  var words = List<Text>(), rest = line.trim()
  while rest.words().first() is some(word) and not word.starts_with("#") {
    if word[0] is '"' | '\'' {
      (quoted, some(after)) =
        rest[1..].cut_text(word[..1]) else fail mistake("a quote isn't closed")
      if after.get(0) is some(next) and not next.is_space() {
        fail mistake("a closing quote needs a space after it")
      }

      words.push(quoted)
      rest = after.trim_start()
    } else {
      words.push(word)
      rest = rest[word.size..].trim_start()
    }
  }

  words
}

fn split_statements(text: Str) -> List<Statement> {
  var statements = List<Statement>(), seen = Map<Text, Int>()
  for index, written in text.trim_prefix("\u{feff}").lines() {
    line = index + 1
    words = split_words(written) catch found { fail Mistake { ..found, line } }
    first = words.first() else continue
    if words.any(word => word.chars.any(c => c.is_unsafe_to_print())) {
      fail Mistake { line, message: "there's a control character" }
    }

    keyword = Keyword.from_name(first) else {
      keywords = Keyword.all.map(each => each.name).join(", ")
      fail Mistake { line, message: "a line has to begin with one of: {keywords}" }
    }

    subject = if keyword.repeats and words.size > 1 { "{first} \"{words[1]}\"" } else { first }
    if seen.get(subject) is some(earlier) {
      fail Mistake { line, message: "{subject} is already on line {earlier}" }
    }

    seen[subject] = line
    statements.push(Statement { line, keyword, words: copy words[1..] })
  }

  statements
}

fn explain_flaw(flaw: Flaw, units: Units) -> Text {
  match flaw {
    :no_walls => "the room has a gap: it has no walls"
    :no_length(wall) => "wall \"{wall}\" ends where it starts"
    :gap(wall, at) =>
      "the room has a gap: wall \"{wall}\" ends at {units.point(at)}, and no other wall does"
    :crowded_corner(at) => "more than two walls end at {units.point(at)}"
    :crossing(wall, other) => "walls \"{wall}\" and \"{other}\" run into each other"
  }
}

fn explain_misfit(misfit: Misfit) -> Text {
  match misfit {
    :low_ceiling => "the ceiling has to be above the reader's mouth and the listeners' ears"
    :desk_outside => "the desk isn't inside the room"
    :no_seats => "the room has no rows of seats"
    :too_many_people(seats) => "the congregation doesn't fit in {seats.with_noun("seat", "seats")}"
    :narrow_seats(row) => "row \"{row}\" is too short for so many seats"
    :row_outside(row) => "row \"{row}\" is outside the room, or runs through a wall"
    :row_at_desk(row) => "row \"{row}\" is too close to the desk"
    :rows_overlap(row, other) => "rows \"{row}\" and \"{other}\" overlap"
    :row_walled_off(row) => "row \"{row}\" is walled off from the desk"
    :curtain_off_wall(curtain) => "curtain \"{curtain}\" doesn't fit on its wall"
    :area_without_floor(area) => "area \"{area}\" has no floor"
    :desk_in_clear_area(area) => "the desk is in area \"{area}\", which has to stay clear"
    :row_in_clear_area(row, area) => "row \"{row}\" is in area \"{area}\", which has to stay clear"
    :row_partly_in_area(row, area) => "row \"{row}\" is partly in area \"{area}\""
    :row_in_two_sections(row) => "row \"{row}\" is in two areas with guests"
    :too_few_seats(area) => "area \"{area}\" has too few seats"
    :counts_dont_fit => "the areas' guests don't fit the congregation"
  }
}

fn Draft.finish(self) -> Room {
  enclosure = walls.enclose(@walls) catch flaw { fail mistake(explain_flaw(flaw, @units)) }
  floor_absorbs = @floor_absorbs else fail mistake("the room has a gap: it has no floor")
  (ceiling_absorbs, height) = @ceiling else fail mistake("the room has a gap: it has no ceiling")
  desk = @desk else fail mistake("the room has no desk")
  described = Room {
    enclosure,
    height,
    floor_absorbs,
    ceiling_absorbs,
    layout: Layout { desk, rows: @rows, curtains: @curtains, seating: @seating, areas: @areas },
    people: @people else @rows.sum(row => row.seats),
    units: @units,
  }

  described.check_fit() catch misfit { fail mistake(explain_misfit(misfit)) }
  described
}

pub fn parse(text: Str) -> Room fails Mistake {
  var draft = Draft { materials: Map.of(Material.all, each => (Text(each.name), each.absorbs)) }
  for statement in split_statements(text).sorted_by(each => Int(each.keyword)) {
    draft.read(statement.keyword, statement.words) catch found {
      fail Mistake { ..found, line: statement.line }
    }
  }

  draft.finish()
}
