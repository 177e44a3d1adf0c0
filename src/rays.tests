import ./plan { Coordinate, Offset }
import ./room { Room }
import ./samples { chapel, point, ring }
import ./walls

fn send_all(room: Room, settings: Settings, fly: fn(Int, Ray, F64)) -> Tally {
  scene = Scene(room, List.filled(12, false))
  send(scene, room.layout.desk, settings, 0, settings.rays, fly)
}

test "in a room that absorbs everything, each ray flies once" {
  var flights = List<Int>()
  settings = Settings { rays: 50, seed: 1, limit_micros: 1_000_000 }
  tally = send_all(chapel(absorbs: 100), settings, (number, _, _) => flights.push(number))
  expect tally.absorbed == 50 and tally.timed_out == 0 and tally.energy_left == 0.0
  expect flights == List.filled_by(50, number => number)
}

test "in a room that absorbs nothing, each ray flies until the time is up" {
  var flown = 0.0
  settings = Settings { rays: 50, seed: 1, limit_micros: 1_000_000 }
  tally = send_all(chapel(absorbs: 0), settings, (_, _, length) => { flown += length })
  expect tally.timed_out == 50
  expect (flown / 50.0).is_near(343.0, 0.1)
  expect (tally.energy_left / 50.0).is_near((-0.0012 * 343.0).exp(), 0.001)
}

test "the air absorbs every ray within the longest time limit" {
  settings = Settings { rays: 3, seed: 1, limit_micros: 60_000_000 }
  expect send_all(chapel(absorbs: 0), settings, (_, _, _) => {}).absorbed == 3
}

test "the mean flight is four times the volume over the surface, as theory says" {
  var flown = 0.0, flights = 0
  settings = Settings { rays: 300, seed: 1, limit_micros: 10_000_000 }
  _ = send_all(chapel(absorbs: 5), settings, (_, _, length) => {
    flown += length
    flights += 1
  })

  expect (flown / F64(flights)).is_near(4.0 * 216.0 / 228.0, 0.05)
}

test "the voice goes mostly where the reader faces" {
  var sum = vec3(0.0, 0.0, 0.0), room = chapel(absorbs: 100)
  (x, y) = each((0, 8000), (2000, 0), (-2000, 2000), (0, -1000), (-1000, -1000))
  room.layout.desk.facing = Offset { x, y }
  settings = Settings { rays: 2000, seed: 1, limit_micros: 1_000_000 }
  _ = send_all(room, settings, (_, ray, _) => { sum += ray.direction })
  ahead = vec3(F64(x), F64(y), 0.0).normalize_or_zero()
  expect (sum / 2000.0 - ahead * (0.7 / 3.0)).length() < 0.005
}

// How far forward a ray starts is the first thing that it draws.
test "each seed gives a ray its own chances" {
  forward = [1, 2].map(seed => {
    var ahead = 0.0
    settings = Settings { rays: 1, seed: u64(seed), limit_micros: 1 }
    _ = send_all(chapel(), settings, (_, ray, _) => { ahead = ray.direction.y })
    ahead
  })

  expect (forward[0] - forward[1]).abs() > 1e-6
}

// Between 3 and 12 corners, at uneven distances from the middle, which makes sharp spikes.
fn star(middle: Coordinate, edit rng: Rng) -> List<(Coordinate, Coordinate)> {
  count = rng.between(3, 12)
  var corners = List<(Coordinate, Coordinate)>()
  for at in 0..count {
    (angle, reach) = (tau * F64(at) / F64(count), if rng.chance(0.5) { 900.0 } else { 15_000.0 })
    (x, y) = ((reach * angle.cos()).to_int_clamped(), (reach * angle.sin()).to_int_clamped())
    corners.push((middle + x, middle + y))
  }

  corners
}

// Counts the walls that a walk from the point goes through, with none of the tracer's code.
fn is_inside(room: Room, at: Space) -> Bool {
  walked_through = room.enclosure.walls.count(wall => {
    (a, b) = (flat(wall.line.from), flat(wall.line.to))
    (a.y > at.y) != (b.y > at.y) and at.x < a.x + (at.y - a.y) / (b.y - a.y) * (b.x - a.x)
  })

  walked_through % 2 == 1 and 0.0 < at.z < metres(room.height)
}

test "no ray leaves a room, whatever its shape" (seed: u32, is_far_off: Bool) {
  var rng = random.new(seed), room = chapel(absorbs: 5)
  middle = if is_far_off { 980_000 } else { 0 }
  pillar = ring([(middle + 50, middle), (middle + 150, middle), (middle + 90, middle + 90)])
  room.enclosure = walls.enclose(ring(star(middle, edit rng)) + pillar)
  room.layout.desk.at = point(middle, middle)

  var strays = 0
  _ = send_all(room, Settings { rays: 8, seed, limit_micros: 500_000 }, (_, ray, length) => {
    if not is_inside(room, ray.from) { strays += 1 }
    if not is_inside(room, ray.from + ray.direction * (length / 2.0)) { strays += 1 }
  })

  expect strays == 0
}

test "a ray that fades by 60 dB in the air, in the flight that time cuts short, is absorbed" {
  var rng = random.new(1)
  scene = Scene(chapel(), List.filled(12, false))
  ray = Ray { from: vec3(3.0, 1.0, 2.0), direction: vec3(0.0, 1.0, 0.0), energy: 1.001e-6 }

  // The air takes a thousandth of it in 2.4 ms, and the wall is 23 ms away.
  expect follow(scene, ray, 2000, edit rng, (_, _) => {}) is :timed_out(_)
  expect follow(scene, ray, 3000, edit rng, (_, _) => {}) is :absorbed(_)
}
