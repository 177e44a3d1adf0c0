// Records when the rays' energy reaches each seat.
import math { pi }
import parallel
import vectors { Vec3, vec2 }
import ./plan { Point }
import ./rays { Ray, Settings, Tally, TimeLimit, sound_speed }
import ./room { Room, ear_height }
import ./scene { Bench, Scene, Space, flat, metres }

pub const slice_ms = 5

// A listener hears the rays that pass within this many metres of their head.
const hearing_radius = 0.5

// The rays go out in this many batches, however many cores there are, so that every machine adds up
// the same floats in the same order.
const batches = 8

pub type Energy = F64 where it >= 0.0

pub data Slice {
  energy: Energy = 0.0,  // For each square metre, where a ray starts with 1.
  new_rays: Size = 0,    // The rays that reached the seat now, and hadn't before.
}

// What one seat hears of a single clap, in slices of time. The first slice begins when sound would
// reach the seat in a straight line, even if a wall is in the way.
pub data Echogram { direct_ms: F64, slices: List<Slice> = [] }

pub data Recording { seats: List<Echogram>, tally: Tally }

type Listener { head: Space, radius: F64, echogram: Echogram, last_ray: Int? = none }

// Next to a wall the listener's reach shrinks, so that nobody hears through one.
fn Listener.new(room: Room, seat: Point) -> Listener {
  var radius = min(hearing_radius, metres(room.height - ear_height))
  for wall in room.enclosure.walls { radius = min(radius, wall.line.distance_to(seat) / 1000.0) }
  head = Vec3.of(flat(seat), metres(ear_height))
  mouth = Vec3.of(flat(room.layout.desk.at), metres(room.layout.desk.mouth_height))
  Listener {
    head,
    radius,
    echogram: Echogram { direct_ms: (head - mouth).length() / sound_speed * 1000.0 },
  }
}

spec fn Listener.rays_heard(self) -> Int { @echogram.slices.sum(slice => slice.new_rays) }

// A flight counts by how much of it is within the listener's reach.
fn Listener.hear(edit self, number: Int, ray: Ray, length: F64) {
  // A ray that comes by again isn't counted again.
  claim @last_ray == old @last_ray or @last_ray == number
  claim @rays_heard() == (old self).rays_heard() + if @last_ray == old @last_ray { 0 } else { 1 }

  offset = @head - ray.from
  closest = offset.dot(ray.direction)
  half_chord_squared = @radius * @radius - (offset.length_squared() - closest * closest)
  if half_chord_squared <= 0.0 { return }
  half_chord = half_chord_squared.sqrt()
  (enters, leaves) = (max(closest - half_chord, 0.0), min(closest + half_chord, length))
  if leaves <= enters { return }

  // A direct ray that passes to one side does so a moment before it would have reached the head.
  middle = (enters + leaves) / 2.0
  delay_ms =
    max(F64(ray.micros) / 1000.0 + middle / sound_speed * 1000.0 - @echogram.direct_ms, 0.0)
  at = (delay_ms / F64(slice_ms)).to_int() else panic("a ray's time isn't finite")
  @echogram.slices.grow_to(at + 1, Slice {})
  edit slice = @echogram.slices[at]
  slice.energy += ray.energy_after(middle) * (leaves - enters) / (4.0 / 3.0 * pi * @radius.powi(3))
  if @last_ray != number { slice.new_rays += 1 }
  @last_ray = number
}

// A part of a flight, in metres from its start.
data Stretch { start: F64, end: F64 }

// A little over the hearing radius, since seats are placed to the nearest millimetre or two.
const search_radius = hearing_radius + 0.01

// Returns the part in which a quantity that changes steadily is within `search_radius` of 0.
fn Stretch.near_zero(self, initial: F64, slope: F64) -> Stretch? {
  if slope == 0.0 {
    return if initial.abs() <= search_radius { self } else { none }
  }

  (crossing, margin) = (-initial / slope, search_radius / slope.abs())
  (start, end) = (max(@start, crossing - margin), min(@end, crossing + margin))
  if start <= end { Stretch { start, end } } else { none }
}

// Lets every listener hear a flight, but tries only those whom it passes closely.
fn pass_by(edit listeners: [Listener], benches: [Bench], number: Int, ray: Ray, length: F64) {
  whole = Stretch { start: 0.0, end: length }
  at_ear_height = whole.near_zero(ray.from.z - metres(ear_height), ray.direction.z) else return
  for bench in benches {
    from = bench.locate(ray.from.xy())
    heading = vec2(bench.along.dot(ray.direction.xy()), bench.along.cross(ray.direction.xy()))
    over_row = at_ear_height.near_zero(from.y, heading.y) else continue
    (a, b) = (from.x + heading.x * over_row.start, from.x + heading.x * over_row.end)
    first = ((min(a, b) - search_radius) / bench.seat_width).to_int_clamped(0, bench.seats)
    end = ((max(a, b) + search_radius) / bench.seat_width + 1.0).to_int_clamped(0, bench.seats)
    for seat in first..end { listeners[bench.first_seat + seat].hear(number, ray, length) }
  }
}

fn record_batch(room: Room, scene: Scene, settings: Settings, first: Size, end: Size) -> Recording {
  require first <= end

  claim result.tally.accounts_for(first, end, settings.limit_micros)

  var listeners = room.layout.seats().map(seat => Listener(room, seat))
  tally = rays.send(scene, room.layout.desk, settings, first, end, (number, ray, length) => {
    pass_by(edit listeners, scene.benches, number, ray, length)
  })

  Recording { seats: listeners.map(listener => listener.echogram), tally }
}

fn Echogram.add(edit self, other: Echogram) {
  @slices.grow_to(other.slices.size, Slice {})
  for at, slice in other.slices {
    @slices[at].energy += slice.energy
    @slices[at].new_rays += slice.new_rays
  }
}

fn Recording.add(edit self, other: Recording) {
  // Two runs of rays join into one, if the second begins where the first ends.
  claim every limit: TimeLimit {
    sent = old @tally.fates.size
    total = sent + other.tally.fates.size
    if (old @tally).accounts_for(0, sent, limit) and other.tally.accounts_for(sent, total, limit) {
      @tally.accounts_for(0, total, limit)
    }
  }

  for at, echogram in other.seats { @seats[at].add(echogram) }
  @tally.add(other.tally)
}

// Records the room with this many people in it.
pub fn record(room: Room, people: Size, settings: Settings) -> Recording {
  claim result.tally.accounts_for(0, settings.rays, settings.limit_micros)

  scene = Scene(room, room.layout.taken_seats(people))
  parts = parallel.filled_by(batches, batch => {
    (first, end) = (settings.rays * batch / batches, settings.rays * (batch + 1) / batches)
    record_batch(room, scene, settings, first, end)
  })

  var whole = parts[0]
  for batch in 1..batches {
    invariant whole.tally.accounts_for(0, settings.rays * batch / batches, settings.limit_micros)

    prove parts[batch].tally.accounts_for(
      settings.rays * batch / batches,
      settings.rays * (batch + 1) / batches,
      settings.limit_micros,
    )
    whole.add(parts[batch])
  }

  whole
}
