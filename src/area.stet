// A marked part of the floor, such as an aisle, a bimah or one side of a mechitza. Sound ignores
// it.
import ./plan { Point }

pub type Purpose = plain | clear

// A rectangle with sides along x and y. `low` is the corner where both are least.
pub data Area { name: Text, low: Point, high: Point, purpose: Purpose }

// The points are any opposite corners.
pub fn Area.new(name: Str, from: Point, to: Point, purpose: Purpose) -> Area {
  Area {
    name,
    low: Point { x: min(from.x, to.x), y: min(from.y, to.y) },
    high: Point { x: max(from.x, to.x), y: max(from.y, to.y) },
    purpose,
  }
}

pub fn Area.has_floor(self) -> Bool { @low.x < @high.x and @low.y < @high.y }

// A point on an edge isn't in the area.
pub fn Area.contains(self, point: Point) -> Bool {
  @low.x < point.x < @high.x and @low.y < point.y < @high.y
}
