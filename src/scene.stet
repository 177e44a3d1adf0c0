// A room as a ray meets it: in metres, with x and y on the plan and z pointing up.
import vectors { Vec2, Vec3, vec2, vec3 }
import ./layout { Curtain, Row }
import ./materials { Absorption }
import ./plan { Point }
import ./room { Room }
import ./walls { Wall }

pub type Flat = Vec2<F64>
pub type Space = Vec3<F64>

const half_row_depth = metres(layout.half_row_depth)

// A seated person absorbs this much of the sound that falls on their seat.
const person_absorbs = 75

// The chances that a surface scatters a ray, and doesn't reflect it as a mirror would.
const plain_scatter = 0.3
const seat_scatter = 0.7

// In these, `keeps` is the share of a ray's energy that's left after it strikes.
data Drape { start: F64, end: F64, top: F64, keeps: F64 }
data Face { from: Flat, to: Flat, length: F64, normal: Flat, keeps: F64, drapes: List<Drape> }

// A row, with directions of its own: `along` it from its first end, and across it.
pub data Bench { from: Flat, along: Flat, seat_width: F64, first_seat: Size, seats: Size }

pub type Scene {
  faces: List<Face>,
  height: F64,
  floor_keeps: F64,
  ceiling_keeps: F64,
  seat_keeps: List<F64>,
  pub readonly benches: List<Bench>,
}

// Where a ray next strikes. `normal` points back into the room.
pub data Strike { distance: F64, normal: Space, keeps: F64, scatter: F64 }

pub fn metres(millimetres: Int) -> F64 { F64(millimetres) / 1000.0 }
pub fn flat(point: Point) -> Flat { vec2(metres(point.x), metres(point.y)) }

fn share_kept(absorbs: Absorption) -> F64 { F64(100 - absorbs) / 100.0 }

fn Drape.new(curtain: Curtain) -> Drape {
  Drape {
    start: metres(curtain.start),
    end: metres(curtain.end),
    top: metres(curtain.top),
    keeps: share_kept(curtain.absorbs),
  }
}

fn Face.new(wall: Wall, closed_curtains: [Curtain]) -> Face {
  (from, to) = (flat(wall.line.from), flat(wall.line.to))
  length = (to - from).length()
  normal = (to - from).perpendicular() / length
  Face {
    from,
    to,
    length,
    normal,
    keeps: share_kept(wall.absorbs),
    drapes: closed_curtains.map(each => Drape(each)),
  }
}

fn Bench.new(row: Row, first_seat: Size) -> Bench {
  (from, to) = (flat(row.line.from), flat(row.line.to))
  length = (to - from).length()
  Bench {
    from,
    along: (to - from) / length,
    seat_width: length / F64(row.seats),
    first_seat,
    seats: row.seats,
  }
}

// Returns how far along the row a point is, and how far across.
pub fn Bench.locate(self, point: Flat) -> Flat {
  vec2(@along.dot(point - @from), @along.cross(point - @from))
}

// `is_taken` says of each seat whether someone is in it.
pub fn Scene.new(room: Room, is_taken: [Bool]) -> Scene {
  var faces = List<Face>(), benches = List<Bench>(), seat_keeps = List<F64>()
  for at, wall in room.enclosure.walls {
    faces.push(Face(wall, room.layout.curtains.filter(each => each.wall == at and each.is_closed)))
  }

  for row in room.layout.rows {
    benches.push(Bench(row, seat_keeps.size))
    for _ in 0..row.seats {
      sitter_keeps = if is_taken[seat_keeps.size] { share_kept(person_absorbs) } else { 1.0 }
      seat_keeps.push(share_kept(row.absorbs) * sitter_keeps)
    }
  }

  Scene {
    faces,
    height: metres(room.height),
    floor_keeps: share_kept(room.floor_absorbs),
    ceiling_keeps: share_kept(room.ceiling_absorbs),
    seat_keeps,
    benches,
  }
}

// Where two rows cover the same floor, it belongs to the nearer seat.
fn Scene.seat_over(self, point: Flat) -> Int? {
  var nearest: Int? = none, least = F64.infinity()
  for bench in @benches {
    place = bench.locate(point)
    if place.y.abs() > half_row_depth { continue }
    number = (place.x / bench.seat_width).floor().to_int(0, bench.seats - 1) else continue
    away = (place - vec2((F64(number) + 0.5) * bench.seat_width, 0.0)).length_squared()
    if away < least {
      nearest = bench.first_seat + number
      least = away
    }
  }

  nearest
}

fn Scene.strike_floor(self, distance: F64, point: Flat) -> Strike {
  bare = Strike {
    distance,
    normal: vec3(0.0, 0.0, 1.0),
    keeps: @floor_keeps,
    scatter: plain_scatter,
  }

  seat = @seat_over(point) else return bare
  Strike { ..bare, keeps: bare.keeps * @seat_keeps[seat], scatter: seat_scatter }
}

// A wall in a ray's way, and the share of its length at which the ray would meet it.
data Meeting { face: Size, share: F64, distance: F64 }

// A ray meets a wall if the wall's ends are on opposite sides of it. Both walls at a corner work
// out the same side for that corner, so no rounding lets a ray slip between them.
fn Scene.nearest_wall(self, from: Flat, heading: Flat) -> Meeting? {
  var nearest: Meeting? = none
  for at, face in @faces {
    (first, second) = (heading.cross(face.from - from), heading.cross(face.to - from))
    if (first > 0.0) == (second > 0.0) { continue }
    share = first / (first - second)
    distance = (face.from.mix(face.to, share) - from).dot(heading) / heading.length_squared()
    if 0.0 < distance < (nearest?.distance else F64.infinity()) {
      nearest = Meeting { face: at, share, distance }
    }
  }

  nearest
}

fn Face.keeps_at(self, along: F64, height: F64) -> F64 {
  var keeps = @keeps
  for drape in @drapes {
    if drape.start <= along <= drape.end and height <= drape.top { keeps *= drape.keeps }
  }

  keeps
}

// `from` is inside the room, and `direction` has a length of 1.
pub fn Scene.next_strike(self, from: Space, direction: Space) -> Strike {
  heading = direction.xy()
  climb = if direction.z > 0.0 { @height - from.z } else { from.z }
  to_level = climb / direction.z.abs()
  if heading.length_squared() > 0.0 {
    meeting = @nearest_wall(from.xy(), heading) else panic("a ray is outside the closed room")
    Meeting { face: at, share, distance } = meeting
    if distance <= to_level {
      face = @faces[at]
      inward = if face.normal.dot(heading) < 0.0 { face.normal } else { -face.normal }
      keeps = face.keeps_at(share * face.length, from.z + direction.z * distance)
      return Strike { distance, normal: Vec3.of(inward, 0.0), keeps, scatter: plain_scatter }
    }
  }

  if direction.z < 0.0 {
    return @strike_floor(to_level, from.xy() + heading * to_level)
  }

  Strike {
    distance: to_level,
    normal: vec3(0.0, 0.0, -1.0),
    keeps: @ceiling_keeps,
    scatter: plain_scatter,
  }
}
