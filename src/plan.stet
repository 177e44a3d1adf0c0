// Points and lines on the floor plan. They're in whole millimetres, so whether two walls meet or
// cross is decided exactly.

// A kilometre each way holds any building, and keeps the products below from overflowing.
pub type Coordinate = Int where -1_000_000 <= it <= 1_000_000
pub type Length = Int where 0 <= it <= 1_000_000

pub data Point { x: Coordinate, y: Coordinate }
pub data Line { from: Point, to: Point }

// The way from one point to another.
pub type Difference = Int where -2_000_000 <= it <= 2_000_000
pub data Offset { x: Difference, y: Difference }

// By x, and then by y. Ties go by this order, so that the order of a file's lines settles nothing.
pub Point is Ordered

// In millimetres.
pub fn Point.distance_to(self, other: Point) -> F64 {
  (across, along) = (other.x - @x, other.y - @y)
  F64(across * across + along * along).sqrt()
}

// The average of these points, to within a millimetre.
pub fn middle(points: [Point]) -> Point {
  require points.size > 0

  Point {
    x: points.sum(point => Int(point.x)) / points.size,
    y: points.sum(point => Int(point.y)) / points.size,
  }
}

pub fn Line.length(self) -> F64 { @from.distance_to(@to) }

// Returns 1 if the point is to the left of the line, -1 if it's to the right, and 0 if it's in
// line.
pub fn Line.side_of(self, point: Point) -> Int {
  ((@to.x - @from.x) * (point.y - @from.y) - (@to.y - @from.y) * (point.x - @from.x)).sign()
}

pub fn Line.has_end(self, point: Point) -> Bool { point == @from or point == @to }

pub fn Line.passes_through(self, point: Point) -> Bool {
  @side_of(point) == 0
    and min(@from.x, @to.x) <= point.x <= max(@from.x, @to.x)
    and min(@from.y, @to.y) <= point.y <= max(@from.y, @to.y)
}

// Whether each line has its ends on opposite sides of the other.
pub fn Line.crosses(self, other: Line) -> Bool {
  @side_of(other.from) * @side_of(other.to) < 0 and other.side_of(@from) * other.side_of(@to) < 0
}

// Whether the lines have any point in common.
pub fn Line.touches(self, other: Line) -> Bool {
  @crosses(other)
    or @passes_through(other.from)
    or @passes_through(other.to)
    or other.passes_through(@from)
    or other.passes_through(@to)
}

// The distance from the nearest part of the line, in millimetres.
pub fn Line.distance_to(self, point: Point) -> F64 {
  (run, rise) = (@to.x - @from.x, @to.y - @from.y)
  (x, y) = (point.x - @from.x, point.y - @from.y)
  along = run * x + rise * y
  if along <= 0 { return @from.distance_to(point) }
  if along >= run * run + rise * rise { return @to.distance_to(point) }
  F64(run * y - rise * x).abs() / @length()
}

// The square of that distance, in whole square millimetres. Lines that are equally far always get
// the same answer, which floats don't give if they slant.
pub fn Line.squared_distance_to(self, point: Point) -> Int {
  (run, rise) = (@to.x - @from.x, @to.y - @from.y)
  (x, y) = (point.x - @from.x, point.y - @from.y)
  along = run * x + rise * y
  if along <= 0 { return x * x + y * y }
  if along >= run * run + rise * rise { return (x - run) * (x - run) + (y - rise) * (y - rise) }
  across = i128(run * y - rise * x)
  Int(across * across / (run * run + rise * rise))
}

// The width of the narrowest space between two lines, in millimetres.
pub fn Line.clearance(self, other: Line) -> F64 {
  if @crosses(other) { return 0.0 }
  min(
    min(@distance_to(other.from), @distance_to(other.to)),
    min(other.distance_to(@from), other.distance_to(@to)),
  )
}

// Returns the point that's `part / whole` of the way along, to within a millimetre.
pub fn Line.point_along(self, part: Int, whole: Int) -> Point {
  require 0 <= part <= whole, whole > 0

  claim min(@from.x, @to.x) <= result.x <= max(@from.x, @to.x)
  claim min(@from.y, @to.y) <= result.y <= max(@from.y, @to.y)

  Point {
    x: @from.x + (@to.x - @from.x) * part / whole,
    y: @from.y + (@to.y - @from.y) * part / whole,
  }
}

test "distances are measured from the nearest part of a line" {
  line = Line { from: Point { x: 0, y: 0 }, to: Point { x: 10, y: 0 } }
  expect line.distance_to(Point { x: 4, y: -7 }) == 7.0
  expect line.distance_to(Point { x: -3, y: 4 }) == 5.0
  expect line.distance_to(Point { x: 13, y: 4 }) == 5.0
  expect line.clearance(Line { from: Point { x: 5, y: 2 }, to: Point { x: 5, y: 9 } }) == 2.0
  expect line.clearance(Line { from: Point { x: 5, y: -2 }, to: Point { x: 5, y: 9 } }) == 0.0
}

test "a squared distance is the distance's square, rounded down" (line: Line, point: Point) {
  distance = line.distance_to(point)
  expect -0.01 < distance * distance - F64(line.squared_distance_to(point)) < 1.01
}
