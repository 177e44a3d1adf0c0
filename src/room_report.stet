// What the check and materials commands print.
import unicode
import ./materials { Material }
import ./room { Room }
import ./sketch
import ./wording { paragraph }

fn fixed_things(room: Room) -> List<Text> {
  layout = room.layout
  desk: List<Text> = if layout.desk.is_fixed { ["the desk"] } else { [] }
  desk
    + layout.rows.filter(row => row.is_fixed).map(row => "row {row.name}")
    + layout.curtains.filter(curtain => curtain.is_fixed).map(curtain => "curtain {curtain.name}")
}

pub fn list_fixed(room: Room) -> Text {
  fixed = fixed_things(room)
  paragraph("Marked as fixed: {if fixed.is_empty() { "nothing" } else { fixed.join(", ") }}.")
}

pub fn describe(room: Room) -> Text {
  summary = "The room is closed, with {room.enclosure.walls.size} walls and a ceiling at "
    + "{room.units.length(F64(room.height))}. It has {room.layout.seats().size.with_noun("seat", "seats")} "
    + "in {room.layout.rows.size.with_noun("row", "rows")}, and a congregation of {room.people}."
  [paragraph(summary), sketch.draw(room), list_fixed(room)].join("\n")
}

pub fn list_materials() -> Text {
  heading: List<List<Text>> = [["Material", "Absorbs", "For"]]
  rows = Material.all.map(each => {
    cells: List<Text> = [each.name, "{each.absorbs}%", each.description]
    cells
  })

  unicode.format_table(heading + rows, [:left, :right])
}
