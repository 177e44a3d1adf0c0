import random
import ./samples { point, ring }

fn l_shape() -> List<Wall> {
  ring([(0, 0), (80, 0), (80, 40), (40, 40), (40, 90), (0, 90)])
}

test "walls may come in any order, and run either way" (seed: u16) {
  var rng = random.new(seed), walls = l_shape()
  rng.shuffle(edit walls)
  for edit wall in walls {
    if rng.chance(0.5) { wall.line = Line { from: wall.line.to, to: wall.line.from } }
  }

  expect enclose(walls).contains(point(10, 10))
}

test "a room that lacks any one wall is refused" {
  var walls = l_shape()
  _ = walls.remove(each(0..6))
  expect enclose(walls) fails :gap(_, _)
}

test "a gap of a millimetre at any corner is refused" {
  var walls = l_shape()
  walls[each(0..6)].line.to.x += each(-1, 1)
  expect enclose(walls) fails :gap(_, _)
}

test "walls that enclose nothing are refused" {
  expect enclose([]) fails :no_walls
  expect enclose(ring([(5, 5)])) fails :no_length("0")
  expect enclose(ring([(0, 0), (9, 0)])) fails :crossing("0", "1")
  expect enclose(ring([(0, 0), (9, 0), (4, 0)])) fails :crossing("0", "1")
}

test "walls that cross, touch or branch are refused" {
  expect enclose(ring([(0, 0), (9, 9), (9, 0), (0, 9)])) fails :crossing("0", "2")
  expect enclose(ring([(0, 0), (8, 0), (8, 8), (4, 0), (0, 8)])) fails :crossing("0", "2")
  expect enclose(l_shape() + ring([(0, 0), (9, 5), (5, 9)])) fails :crowded_corner(_)
}

test "the inside is the floor, without the walls and pillars" {
  enclosure = enclose(l_shape() + ring([(10, 10), (20, 10), (20, 20), (10, 20)]))
  for x in -5..=95 by 5 {
    for y in -5..=95 by 5 {
      is_on_floor = (0 < x < 80 and 0 < y < 40) or (0 < x < 40 and 0 < y < 90)
      is_in_pillar = 10 <= x <= 20 and 10 <= y <= 20
      expect enclosure.contains(point(x, y)) == (is_on_floor and not is_in_pillar)
    }
  }
}

// The corners that are left once straight pieces are joined, by x and then by y.
fn corners_of(walls: [Wall]) -> List<(Int, Int)> {
  enclose(walls).joined_walls.map(joined => (Int(joined.from.x), Int(joined.from.y))).sorted()
}

// The corners of a triangle whose base, from 0 0 to 9000 0, has these joints.
fn corners_with(joints: [(plan.Coordinate, plan.Coordinate)]) -> List<(Int, Int)> {
  corners_of(ring(joints + [(9000, 0), (4000, 5000), (0, 0)]))
}

test "pieces are joined if all their joints are within 2 mm of a straight line" {
  plain = corners_with([])
  expect plain == [(0, 0), (4000, 5000), (9000, 0)]
  expect corners_with([(3000, 0), (3001, 0)]) == plain
  expect corners_with([(3000, 2), (3010, -2), (3020, 2)]) == plain
  expect corners_with([(3000, 3)]) == [(0, 0), (3000, 3), (4000, 5000), (9000, 0)]
}

test "a joint that's by a slight bend doesn't take the bend's place" {
  expect corners_with([(2970, 99), (3000, 100)]) == corners_with([(3000, 100)])
}

test "a round room stays round, in whatever order its walls come" (seed: u16) {
  var rng = random.new(seed)
  var walls = ring(List.filled_by(120, at => {
    angle = F64(3 * at).to_radians()
    (
      (500.0 * angle.cos()).to_int_clamped(-500, 500),
      (500.0 * angle.sin()).to_int_clamped(-500, 500),
    )
  }))

  (corners, joined_walls) = (corners_of(walls), enclose(walls).joined_walls)
  expect joined_walls.size < walls.size
  expect walls.all(wall => joined_walls.any(joined => {
    joined.distance_to(wall.line.from) <= 2.0 and joined.distance_to(wall.line.to) <= 2.0
  }))

  rng.shuffle(edit walls)
  for edit wall in walls {
    if rng.chance(0.5) { wall.line = Line { from: wall.line.to, to: wall.line.from } }
  }

  expect corners_of(walls) == corners
}
