import ./plan { Coordinate }
import ./samples { chapel, point }

fn draw_with(area: Area) -> Text {
  var room = chapel()
  room.layout.areas.push(area)
  draw(room)
}

test "a clear area is shaded beneath every other mark, and no farther than the walls" {
  var room = chapel()
  room.layout.areas = [
    Area("aisle", point(2700, 1000), point(3300, 12_000), :clear),
    Area("exit", point(5000, 2000), point(9000, 3000), :clear),
    Area("bimah", point(1000, 0), point(5000, 2000), :plain),
  ]
  expect draw(room) == """
    :::::::::::::::::::::::::::::::::
    #             xxxxx             #
    #             xxxxx             #
    #          o  .xxxo  .          #
    #             xxxxx             #
    #             xxxxx             #
    #             xxxxx             #
    #          o  oxxxo  o          #
    #             xxxxx             #
    #             xxxxx             #
    #             xxxxx             #
    #          o  .xxxo  .          #
    #             xxxxx             #
    #             xxxxx             #
    #             xxxxx             #
    #             xxxxx             #
    #             xxxxx        xxxxx#
    #             xxxxx        xxxxx#
    #             xxxxx        xxxxx#
    #             xxxxx        xxxxx#
    #             xxxxx             #
    #             xxDxx             #
    #                               #
    #                               #
    #################################

    # wall   ~ closed curtain   : open curtain   D desk   o guest   . empty seat   x keep clear

    """
}

test "the shading hides nothing, wherever the area is" (from: Point, to: Point) {
  // This brings the corners to within 10 m of the chapel's.
  [near, far] = [from, to].map(at => point(at.x % 10_000, at.y % 10_000)) else panic("two corners")
  shaded = draw_with(Area("any", near, far, :clear))
  expect shaded.replace("   x keep clear", "").replace("x", " ") == draw(chapel())
}

fn shaded_cells(x1: Coordinate, y1: Coordinate, x2: Coordinate, y2: Coordinate) -> Int {
  draw_with(Area("any", point(x1, y1), point(x2, y2), :clear)).cut_text("\n\n").0.count("x")
}

test shaded_cells {
  1000, 2000, 1001, 2001 => 1
  1000, -500, 1001, 9500 => 23
  6000, 2000, 7000, 3000 => 0
  -9000, -9000, -1, -1   => 0
}

test "any other area leaves the plan and its key alone" {
  expect draw_with(Area("bimah", point(1000, 0), point(5000, 2000), :plain)) == draw(chapel())
}
