// Draws the floor plan in text, so that the family can see whether they entered what they meant.
import ./area { Area }
import ./layout { Curtain }
import ./plan { Line, Point }
import ./room { Room }

// The longer side takes this many lines, or twice as many columns, since characters are tall.
const lines_across = 24

type Canvas { corner: Point, far_corner: Point, span: Int, cells: List<List<u8>> }

fn Canvas.new(room: Room) -> Canvas {
  corners = room.enclosure.walls.flat_map(wall => [wall.line.from, wall.line.to])
  (xs, ys) = (corners.map(point => point.x).sorted(), corners.map(point => point.y).sorted())
  Canvas {
    corner: Point { x: xs[0], y: ys[0] },
    far_corner: Point { x: xs[xs.size - 1], y: ys[ys.size - 1] },
    span: max(xs[xs.size - 1] - xs[0], ys[ys.size - 1] - ys[0]),
    cells: List.filled(lines_across + 1, List.filled(2 * lines_across + 1, u8(' '))),
  }
}

fn Canvas.column(self, x: Int) -> Int { ((x - @corner.x) * 2 * lines_across + @span / 2) / @span }

// Lines are counted from the top.
fn Canvas.line(self, y: Int) -> Int {
  lines_across - ((y - @corner.y) * lines_across + @span / 2) / @span
}

fn Canvas.mark(edit self, point: Point, symbol: u8) {
  (line, column) = (@line(point.y), @column(point.x))
  @cells[line][column] = symbol
}

// Marks every cell that the area reaches, so that a narrow one shows. It stops where the plan does.
fn Canvas.shade(edit self, area: Area) {
  (left, right) = (max(area.low.x, @corner.x), min(area.high.x, @far_corner.x))
  (bottom, top) = (max(area.low.y, @corner.y), min(area.high.y, @far_corner.y))
  if left >= right or bottom >= top { return }
  for line in @line(top)..=@line(bottom) {
    for column in @column(left)..=@column(right) { @cells[line][column] = 'x' }
  }
}

// Marks the part of the line that's from `start` to `end` millimetres along it.
fn Canvas.stroke(edit self, line: Line, start: F64, end: F64, symbol: u8) {
  steps = 8 * lines_across
  for step in 0..=steps {
    point = line.point_along(step, steps)
    if start <= line.from.distance_to(point) <= end { @mark(point, symbol) }
  }
}

fn Canvas.hang(edit self, curtain: Curtain, wall: Line) {
  @stroke(wall, F64(curtain.start), F64(curtain.end), if curtain.is_closed { '~' } else { ':' })
}

pub fn draw(room: Room) -> Text {
  walls = room.enclosure.walls
  clear_areas = room.layout.areas.filter(area => area.purpose is :clear)
  var canvas = Canvas(room)
  for area in clear_areas { canvas.shade(area) }
  for wall in walls { canvas.stroke(wall.line, 0.0, wall.line.length(), '#') }
  for curtain in room.layout.curtains { canvas.hang(curtain, walls[curtain.wall].line) }

  is_taken = room.layout.taken_seats(room.people)
  for number, seat in room.layout.seats() {
    canvas.mark(seat, if is_taken[number] { 'o' } else { '.' })
  }

  canvas.mark(room.layout.desk.at, 'D')
  picture = canvas.cells.map(cells => "{cells.utf8_lossy().trim_end()}\n").join("")
  picture.trim_chars("\n")
    + "\n\n# wall   ~ closed curtain   : open curtain   D desk   o guest   . empty seat"
    + if clear_areas.is_empty() { "\n" } else { "   x keep clear\n" }
}
