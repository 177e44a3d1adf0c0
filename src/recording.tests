import random
import vectors { vec3 }
import ./layout { Row }
import ./plan { Line }
import ./rating
import ./rays { RayCount }
import ./samples { chapel, point, ring, row_at }
import ./walls

fn settings(rays: RayCount, seed: u64 = 1) -> Settings {
  Settings { rays, seed, limit_micros: 5_000_000 }
}

fn Echogram.energy(self) -> F64 { @slices.sum(slice => slice.energy) }

test "the batches send every ray, however the count divides" {
  count = each(1, 7, 8, 9, 100)
  tally = record(chapel(), 0, Settings { ..settings(count), limit_micros: 700_000 }).tally
  expect tally.absorbed + tally.timed_out == count
  if count == 100 { expect tally.absorbed > 0 and tally.timed_out > 0 }
}

fn Recording.figures(self) -> (List<Echogram>, Size, Size, F64) {
  (@seats, @tally.absorbed, @tally.timed_out, @tally.energy_left)
}

test "a seed repeats its recording, and another seed doesn't" {
  first = record(chapel(), 8, settings(50)).figures()
  expect record(chapel(), 8, settings(50)).figures() == first
  expect record(chapel(), 8, settings(50, seed: 2)).figures() != first
}

test "with no echo, the sound arrives at once and follows the inverse square law" {
  recording = record(chapel(absorbs: 100), 0, settings(100_000))
  for at, seat in chapel().layout.seats() {
    (across, ahead) = (F64(seat.x - 3000) / 1000.0, F64(seat.y - 1000) / 1000.0)
    distance = (across * across + ahead * ahead + 0.2 * 0.2).sqrt()
    expected = 100_000.0 * (1.0 + 0.7 * ahead / distance) / (4.0 * pi * distance * distance)
    echogram = recording.seats[at]
    expect echogram.slices.size == 1
    expect echogram.direct_ms.is_near(distance / 0.343, 1e-9)
    expect (echogram.energy() / expected).is_near(1.0, 0.04)
  }
}

test "a seat behind a thin screen hears nothing through it" {
  var room = chapel(absorbs: 100)
  screen = ring([(500, 4800), (5500, 4800), (5500, 4810), (500, 4810)], absorbs: 100)
  room.enclosure = walls.enclose(room.enclosure.walls + screen)
  expect record(room, 0, settings(5000)).seats.all(echogram => echogram.slices.is_empty())
}

test "a ray that passes a seat many times is counted once" {
  for echogram in record(chapel(absorbs: 1), 0, settings(3)).seats {
    expect echogram.slices.count(slice => slice.energy > 0.0) > 3
    expect echogram.slices.sum(slice => slice.new_rays) == 3
  }
}

test "people and curtains never add sound, at any seat or time" (seed: u16, closes_curtain: Bool) {
  var room = chapel(absorbs: 40)
  before = record(room, 0, settings(16, seed))
  room.layout.curtains[0].is_closed = closes_curtain
  after = record(room, if closes_curtain { 0 } else { 8 }, settings(16, seed))
  for seat, echogram in after.seats {
    for at, slice in echogram.slices { expect slice.energy <= before.seats[seat].slices[at].energy }
  }
}

test "trying the nearby listeners is the same as trying them all" (seed: u32) {
  var rng = random.new(seed), room = chapel(absorbs: 40)
  line = Line { from: point(rng.between(1, 2000), 2000), to: point(5900, rng.between(1500, 4400)) }
  room.layout.rows.push(Row { ..row_at("slanted", 0), line, seats: rng.between(1, 12) })
  scene = Scene(room, room.layout.taken_seats(0))

  var all = room.layout.seats().map(seat => Listener(room, seat))
  _ = rays.send(scene, room.layout.desk, settings(10, seed), 0, 10, (number, ray, length) => {
    for edit listener in all { listener.hear(number, ray, length) }
  })

  expect record_batch(room, scene, settings(10, seed), 0, 10).seats
    == all.map(each => each.echogram)
}

test "the batches together hear what one batch of all the rays does" (seed: u16, few: u8) {
  count = Int(few) % 20 + 1
  chosen = Settings { ..settings(count, seed), limit_micros: 700_000 }
  whole = record(chapel(), 8, chosen)
  plain = record_batch(chapel(), Scene(chapel(), chapel().layout.taken_seats(8)), chosen, 0, count)
  expect whole.tally.timed_out == plain.tally.timed_out
  expect whole.tally.energy_left.is_near(plain.tally.energy_left, 1e-12)
  for seat, echogram in whole.seats {
    expected = plain.seats[seat].slices
    expect echogram.slices.map(slice => slice.new_rays) == expected.map(slice => slice.new_rays)
    for at, slice in echogram.slices { expect slice.energy.is_near(expected[at].energy, 1e-12) }
  }
}

// When each ray first passes within 0.5 m of the head, by the middle of that pass, in ms.
fn first_passes(room: Room, head: Space, chosen: Settings) -> Map<Int, F64> {
  var times = Map<Int, F64>()
  scene = Scene(room, room.layout.taken_seats(0))
  _ = rays.send(scene, room.layout.desk, chosen, 0, chosen.rays, (number, ray, length) => {
    along = (head - ray.from).dot(ray.direction)
    miss = (ray.from + ray.direction * along - head).length()
    half = (0.25 - miss * miss).sqrt()
    if miss < 0.5 and along + half > 0.0 and along - half < length and not times.has(number) {
      middle = (max(along - half, 0.0) + min(along + half, length)) / 2.0
      times[number] = F64(ray.micros) / 1000.0 + middle / 0.343
    }
  })

  times
}

test "a seat is rated just when 100 different rays pass it in its first 50 ms" {
  (room, chosen) = (chapel(absorbs: 60), settings(each(1500, 1600, 1700)))
  recording = record(room, 0, chosen)
  ratings = rating.rate_seats(recording)
  for at, seat in room.layout.seats() {
    head = vec3(F64(seat.x) / 1000.0, F64(seat.y) / 1000.0, 1.2)
    direct_ms = (head - vec3(3.0, 1.0, 1.4)).length() / 0.343
    early = first_passes(room, head, chosen).count((_, ms) => ms < direct_ms + 50.0)
    expect recording.seats[at].slices.first_items(10).sum(slice => slice.new_rays) == early
    expect (ratings[at] is not none) == (early >= 100)
  }

  expect ratings.any(each => each is none) and ratings.any(each => each is not none)
}

test "a listener's reach is 0.5 m, or less by a wall or under a low ceiling" {
  expect Listener(chapel(), point(3000, 5000)).radius == 0.5
  expect Listener(chapel(), point(5700, 5000)).radius == 0.3
  expect Listener(Room { ..chapel(), height: 1600 }, point(3000, 5000)).radius == 0.4
}

test "a level ray is heard only at about the height of the ears" {
  (height, is_heard) = each((1.2, true), (1.69, true), (1.71, false), (0.69, false))
  var listeners = chapel().layout.seats().map(seat => Listener(chapel(), seat))
  ray = Ray { from: vec3(0.1, 5.0, height), direction: vec3(1.0, 0.0, 0.0) }
  pass_by(edit listeners, Scene(chapel(), List.filled(12, false)).benches, 0, ray, 5.9)
  expect listeners.count(each => each.echogram.energy() > 0.0) == if is_heard { 4 } else { 0 }
}
