// Points and lines on the floor plan. They're in whole millimetres, so whether two walls meet or
// cross is decided exactly.

// A kilometre each way holds any building, and keeps the products below from overflowing.
pub type Coordinate = Int where -1_000_000 <= it <= 1_000_000

pub data Point { x: Coordinate, y: Coordinate }
pub data Line { from: Point, to: Point }

// In millimetres.
pub fn Point.distance_to(self, other: Point) -> F64 {
  (across, along) = (other.x - @x, other.y - @y)
  F64(across * across + along * along).sqrt()
}

pub fn Line.length(self) -> F64 { @from.distance_to(@to) }

// Returns 1 if the point is to the left of the line, -1 if it's to the right, and 0 if it's in
// line.
pub fn Line.side_of(self, point: Point) -> Int {
  ((@to.x - @from.x) * (point.y - @from.y) - (@to.y - @from.y) * (point.x - @from.x)).sign()
}

pub fn Line.has_end(self, point: Point) -> Bool { point == @from or point == @to }

pub fn Line.passes_through(self, point: Point) -> Bool {
  @side_of(point) == 0
    and min(@from.x, @to.x) <= point.x <= max(@from.x, @to.x)
    and min(@from.y, @to.y) <= point.y <= max(@from.y, @to.y)
}

// Whether each line has its ends on opposite sides of the other.
pub fn Line.crosses(self, other: Line) -> Bool {
  @side_of(other.from) * @side_of(other.to) < 0 and other.side_of(@from) * other.side_of(@to) < 0
}
