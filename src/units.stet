// The units that the family measured in. Their reports use the same ones.
import ./plan { Coordinate, Difference, Offset, Point }

pub table Units | micrometres: Int | symbol: Str {
  metres        | 1_000_000        | "m"
  feet          | 304_800          | "ft"
}

// A number from a room's file, to nine decimal places. The farthest is a point that the desk faces,
// at 3 km, which is under 10,000 feet.
type Billionths = Int where -10_000_000_000_000 <= it <= 10_000_000_000_000

// A trillion of these make a millimetre.
spec fn exact_length(units: Units, written: Billionths) -> Int {
  match units {
    :metres => written * 1_000_000
    :feet => written * 304_800
  }
}

const trillion = 1_000_000_000_000

// A half goes away from 0. Floats would send some halves each way, and so hide a millimetre's gap.
fn Units.nearest_millimetre(self, written: Billionths) -> Int {
  claim 2 * (result * trillion - exact_length(self, written)).abs() <= trillion

  exact = i128(written) * @micrometres
  rounded = Int((exact.abs() + trillion / 2) / trillion)
  if exact < 0 { -rounded } else { rounded }
}

pub proof fn rounding_hides_under_a_millimetre(units: Units, a: Billionths, b: Billionths) {
  require exact_length(units, b) - exact_length(units, a) >= trillion

  claim units.nearest_millimetre(a) != units.nearest_millimetre(b)
}

fn Units.read(self, number: F64) -> Int? {
  @nearest_millimetre(try Billionths.of(try (number * 1e9).round().to_int()))
}

// Returns none if the length is more than a kilometre.
pub fn Units.coordinate(self, number: F64) -> Coordinate? { Coordinate.of(try @read(number)) }

// How far the number is past `start`. Returns none if that's more than two kilometres.
pub fn Units.difference(self, start: Coordinate, number: F64) -> Difference? {
  Difference.of((try @read(number)) - start)
}

fn Units.millimetres(self) -> F64 { F64(@micrometres) / 1000.0 }

// Uses the fewest decimal places that would read back as the same millimetre.
fn Units.number(self, millimetres: Int) -> Text {
  exact = F64(millimetres) / @millimetres()
  places =
    [0, 1, 2].first_where(n => (exact.round_to(n) * @millimetres()).round() == F64(millimetres))
  "{exact.round_to(places else 3)}"
}

// Writes a point as a room's file would.
pub fn Units.point(self, point: Point) -> Text { "{@number(point.x)} {@number(point.y)}" }

pub fn Units.point_past(self, start: Point, offset: Offset) -> Text {
  "{@number(start.x + offset.x)} {@number(start.y + offset.y)}"
}

pub fn Units.length(self, millimetres: F64) -> Text {
  "{(millimetres / @millimetres()).to_fixed(1)} {@symbol}"
}

expect Units.metres.point(Point { x: 12_000, y: -1 }) == "12 -0.001"
expect Units.feet.point(Point { x: 305, y: 306 }) == "1 1.004"
expect Units.feet.length(3048.0) == "10.0 ft"

test "a printed length reads back as the same millimetre" (units: Units, length: Coordinate) {
  expect units.coordinate(units.number(length).to_float() else panic("not a number")) == length
}

test "a printed point to face reads back the same, wherever the desk is" (
  units: Units,
  start: Coordinate,
  difference: Difference,
) {
  number = units.number(start + difference).to_float() else panic("not a number")
  expect units.difference(start, number) == difference
}

test "a length may be up to a kilometre either way" {
  sign = each(-1, 1)
  expect Units.metres.coordinate(F64(sign) * 1000.0) == sign * 1_000_000
  expect Units.feet.coordinate(F64(sign) * 3280.84) == sign * 1_000_000
  expect Units.metres.coordinate(F64(sign) * 1000.001) is none
  expect Units.feet.coordinate(F64(sign) * 3280.843) is none
}
