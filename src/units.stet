// The units that the family measured in. Their reports use the same ones.
import ./plan { Point }

pub table Units | millimetres: F64 | symbol: Str {
  metres        | 1000.0           | "m"
  feet          | 304.8            | "ft"
}

// Uses the fewest decimal places that would read back as the same millimetre.
fn Units.number(self, millimetres: Int) -> Text {
  exact = F64(millimetres) / @millimetres
  places =
    [0, 1, 2].first_where(n => (exact.round_to(n) * @millimetres).round() == F64(millimetres))
  "{exact.round_to(places else 3)}"
}

// Writes a point as a room's file would.
pub fn Units.point(self, point: Point) -> Text { "{@number(point.x)} {@number(point.y)}" }

pub fn Units.length(self, millimetres: F64) -> Text {
  "{(millimetres / @millimetres).to_fixed(1)} {@symbol}"
}

expect Units.metres.point(Point { x: 12_000, y: -1 }) == "12 -0.001"
expect Units.feet.point(Point { x: 305, y: 306 }) == "1 1.004"
expect Units.feet.length(3048.0) == "10.0 ft"
