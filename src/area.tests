import random
import vectors { vec2 }
import ./samples { point }
import ./scene { Flat }

fn place(at: Point) -> Flat { vec2(F64(at.x), F64(at.y)) }

// Cuts away the part of a polygon that's farther than `limit` in this direction.
fn clip(polygon: [Flat], direction: Flat, limit: F64) -> List<Flat> {
  var kept = List<Flat>()
  for at, corner in polygon {
    next = polygon[(at + 1) % polygon.size]
    (over, next_over) = (direction.dot(corner) - limit, direction.dot(next) - limit)
    if over <= 0.0 { kept.push(corner) }
    if over * next_over < 0.0 { kept.push(corner.mix(next, over / (over - next_over))) }
  }

  kept
}

// The share of the strip's floor that's in the area, found by cutting the rest away.
fn share_inside(strip: Strip, area: Area) -> F64 {
  (from, to) = (place(strip.line.from), place(strip.line.to))
  side = (to - from).perpendicular().normalize_or_zero() * strip.depth
  var left: List<Flat> = [from - side, to - side, to + side, from + side]
  for axis in [vec2(1.0, 0.0), vec2(0.0, 1.0)] {
    left = clip(left, axis, axis.dot(place(area.high)))
    left = clip(left, -axis, -axis.dot(place(area.low)))
  }

  twice = List.filled_by(left.size, at => left[at].cross(left[(at + 1) % left.size])).sum()
  twice.abs() / (4.0 * strip.depth * (to - from).length())
}

// The points are on a coarse grid, so that edges often just touch.
test "a strip at any angle is inside or outside an area just when all of its floor is" {
  var rng = random.new(1), inside = 0, outside = 0
  for _ in 0..20_000 {
    at = List.filled_by(4, _ => point(150 * rng.between(-12, 12), 150 * rng.between(-12, 12)))
    (strip, area) = (
      Strip { line: Line { from: at[0], to: at[1] }, depth: 450.0 },
      Area("any", at[2], at[3], :plain),
    )
    if at[0] == at[1] or not area.has_floor() { continue }

    share = share_inside(strip, area)
    expect strip.is_inside(area) == (share > 1.0 - 1e-12)
    expect strip.is_outside(area) == (share < 1e-12)
    if strip.is_inside(area) { inside += 1 }
    if strip.is_outside(area) { outside += 1 }
  }

  expect inside > 100 and outside > 1000
}

// Its corners are at 270 -360, 4270 2640, 3730 3360 and -270 360.
const slanted = Strip { line: Line { from: point(0, 0), to: point(4000, 3000) }, depth: 450.0 }

test "a slanted strip may touch an area with a corner, a side or an end, but not by a millimetre more" {
  over = each(0, 1)
  for area in [
    Area("at its corner", point(4270 - over, 0), point(9000, 9000), :plain),
    Area("at its side", point(2270 - over, 1140), point(9000, -9000), :plain),
    Area("at its end", point(4000 - over, 3000), point(9000, 9000), :plain),
  ] {
    expect slanted.is_outside(area) == (over == 0)
  }

  expect slanted.is_inside(Area("around", point(-270, -360), point(4270, 3360 - over), :plain))
    == (over == 0)
}
