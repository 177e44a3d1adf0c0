// A marked part of the floor, such as an aisle, a bimah or one side of a mechitza. Sound ignores
// it.
import ./plan { Line, Point }

pub type GuestCount = Int where it >= 0
pub type Purpose = plain | clear | guests(GuestCount)

// A rectangle with sides along x and y. `low` is the corner where both are least.
pub data Area { name: Text, low: Point, high: Point, purpose: Purpose }

// The points are any opposite corners.
pub fn Area.new(name: Str, from: Point, to: Point, purpose: Purpose) -> Area {
  Area {
    name,
    low: Point { x: min(from.x, to.x), y: min(from.y, to.y) },
    high: Point { x: max(from.x, to.x), y: max(from.y, to.y) },
    purpose,
  }
}

pub fn Area.has_guests(self) -> Bool { @purpose is :guests(_) }

pub fn Area.has_floor(self) -> Bool { @low.x < @high.x and @low.y < @high.y }

// A point on an edge isn't in the area.
pub fn Area.contains(self, point: Point) -> Bool {
  @low.x < point.x < @high.x and @low.y < point.y < @high.y
}

// Whether the whole line is past one of the edges.
pub fn Area.is_beside(self, line: Line) -> Bool {
  Line { from, to } = line
  max(from.x, to.x) <= @low.x
    or @high.x <= min(from.x, to.x)
    or max(from.y, to.y) <= @low.y
    or @high.y <= min(from.y, to.y)
}

fn Area.corners(self) -> [Point; 4] {
  [@low, Point { x: @high.x, y: @low.y }, @high, Point { x: @low.x, y: @high.y }]
}

pub fn Area.edges(self) -> [Line; 4] {
  [a, b, c, d] = @corners()
  [
    Line { from: a, to: b },
    Line { from: b, to: c },
    Line { from: c, to: d },
    Line { from: d, to: a },
  ]
}

// If the way starts on any edges and leads into the area, returns the point of each of those edges
// that's nearest the way's end.
pub fn Area.along_edges(self, way: Line) -> List<Point> {
  if @is_beside(way) { return [] }
  @edges().filter(edge => edge.passes_through(way.from)).map(edge => {
    Line { from, to } = edge
    Point {
      x: way.to.x.clamp(min(from.x, to.x), max(from.x, to.x)),
      y: way.to.y.clamp(min(from.y, to.y), max(from.y, to.y)),
    }
  })
}

// The floor for `depth` millimetres on each side of a line, and none past its ends.
pub data Strip { line: Line, depth: F64 }

data Bounds { left: F64, right: F64, bottom: F64, top: F64 }

fn Strip.bounds(self) -> Bounds {
  Line { from, to } = @line
  reach_x = @depth * F64((to.y - from.y).abs()) / @line.length()
  reach_y = @depth * F64((to.x - from.x).abs()) / @line.length()
  Bounds {
    left: F64(min(from.x, to.x)) - reach_x,
    right: F64(max(from.x, to.x)) + reach_x,
    bottom: F64(min(from.y, to.y)) - reach_y,
    top: F64(max(from.y, to.y)) + reach_y,
  }
}

// It may touch the edges.
pub fn Strip.is_inside(self, area: Area) -> Bool {
  Bounds { left, right, bottom, top } = @bounds()
  F64(area.low.x) <= left
    and right <= F64(area.high.x)
    and F64(area.low.y) <= bottom
    and top <= F64(area.high.y)
}

// It may touch the edges. Two rectangles are apart just if one is wholly past a side of the other.
pub fn Strip.is_outside(self, area: Area) -> Bool {
  Bounds { left, right, bottom, top } = @bounds()
  if right <= F64(area.low.x) or F64(area.high.x) <= left { return true }
  if top <= F64(area.low.y) or F64(area.high.y) <= bottom { return true }

  // These distances are multiplied by the line's length, which keeps them whole.
  Line { from, to } = @line
  (run, rise) = (to.x - from.x, to.y - from.y)
  along = area.corners().map(corner => run * (corner.x - from.x) + rise * (corner.y - from.y))
  across = area.corners().map(corner => run * (corner.y - from.y) - rise * (corner.x - from.x))
  depth = @depth * @line.length()
  along.all(each => each <= 0)
    or along.all(each => each >= run * run + rise * rise)
    or across.all(each => F64(each) >= depth)
    or across.all(each => F64(each) <= -depth)
}
