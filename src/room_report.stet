// What the check and materials commands print.
import unicode
import ./area { Area }
import ./materials { Material }
import ./room { Room }
import ./sketch
import ./wording { paragraph }

fn fixed_things(room: Room) -> List<Text> {
  layout = room.layout
  desk: List<Text> = if layout.desk.is_fixed { ["the desk"] } else { [] }
  desk
    + layout.rows.filter(row => row.is_fixed).map(row => "row {row.name}")
    + layout.curtains.filter(curtain => curtain.is_fixed).map(curtain => "curtain {curtain.name}")
}

fn things_in(area: Area, room: Room) -> List<Text> {
  desk: List<Text> = if area.contains(room.layout.desk.at) { ["the desk"] } else { [] }
  desk + room.layout.rows.filter(row => row.is_in(area)).map(row => "row {row.name}")
}

fn list(heading: Str, things: [Text]) -> Text {
  paragraph("{heading}: {if things.is_empty() { "nothing" } else { things.join(", ") }}.")
}

pub fn list_fixed(room: Room) -> Text { list("Marked as fixed", fixed_things(room)) }

fn list_areas(room: Room) -> Text {
  room.layout.areas.map(area => list("In area {area.name}", things_in(area, room))).join("")
}

pub fn describe(room: Room) -> Text {
  summary = "The room is closed, with {room.enclosure.walls.size} walls and a ceiling at "
    + "{room.units.length(F64(room.height))}. It has {room.layout.seats().size.with_noun("seat", "seats")} "
    + "in {room.layout.rows.size.with_noun("row", "rows")}, and a congregation of {room.people}."
  var parts: List<Text> = [paragraph(summary), sketch.draw(room), list_fixed(room)]
  if not room.layout.areas.is_empty() { parts.push(list_areas(room)) }
  parts.join("\n")
}

pub fn list_materials() -> Text {
  heading: List<List<Text>> = [["Material", "Absorbs", "For"]]
  rows = Material.all.map(each => {
    cells: List<Text> = [each.name, "{each.absorbs}%", each.description]
    cells
  })

  unicode.format_table(heading + rows, [:left, :right])
}
