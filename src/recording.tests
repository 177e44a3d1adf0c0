import random
import ./layout { Row }
import ./plan { Line }
import ./rays { RayCount }
import ./samples { chapel, point, ring, row_at }
import ./walls

fn settings(rays: RayCount, seed: u64 = 1) -> Settings {
  Settings { rays, seed, limit_micros: 5_000_000 }
}

fn Echogram.energy(self) -> F64 { @slices.sum(slice => slice.energy) }

test "the batches send every ray, however the count divides" {
  count = each(1, 7, 8, 9, 100)
  tally = record(chapel(), 0, Settings { ..settings(count), limit_micros: 700_000 }).tally
  expect tally.absorbed + tally.timed_out == count
  if count == 100 { expect tally.absorbed > 0 and tally.timed_out > 0 }
}

fn Recording.figures(self) -> (List<Echogram>, Size, Size, F64) {
  (@seats, @tally.absorbed, @tally.timed_out, @tally.energy_left)
}

test "a seed repeats its recording, and another seed doesn't" {
  first = record(chapel(), 8, settings(50)).figures()
  expect record(chapel(), 8, settings(50)).figures() == first
  expect record(chapel(), 8, settings(50, seed: 2)).figures() != first
}

test "with no echo, the sound arrives at once and follows the inverse square law" {
  recording = record(chapel(absorbs: 100), 0, settings(100_000))
  for at, seat in chapel().layout.seats() {
    (across, ahead) = (F64(seat.x - 3000) / 1000.0, F64(seat.y - 1000) / 1000.0)
    distance = (across * across + ahead * ahead + 0.2 * 0.2).sqrt()
    expected = 100_000.0 * (1.0 + 0.7 * ahead / distance) / (4.0 * pi * distance * distance)
    heard = recording.seats[at]
    expect heard.slices.size == 1
    expect heard.direct_ms.is_near(distance / 0.343, 1e-9)
    expect (heard.energy() / expected).is_near(1.0, 0.04)
  }
}

test "a seat behind a thin screen hears nothing through it" {
  var room = chapel(absorbs: 100)
  screen = ring([(500, 4800), (5500, 4800), (5500, 4810), (500, 4810)], absorbs: 100)
  room.enclosure = walls.enclose(room.enclosure.walls + screen)
  expect record(room, 0, settings(5000)).seats.all(heard => heard.slices.is_empty())
}

test "a ray that passes a seat many times is counted once" {
  for heard in record(chapel(absorbs: 1), 0, settings(3)).seats {
    expect heard.slices.count(slice => slice.energy > 0.0) > 3
    expect heard.slices.sum(slice => slice.new_rays) == 3
  }
}

test "people and curtains never add sound, at any seat or time" (seed: u16, closes_curtain: Bool) {
  var room = chapel(absorbs: 40)
  before = record(room, 0, settings(16, seed))
  room.layout.curtains[0].is_closed = closes_curtain
  after = record(room, if closes_curtain { 0 } else { 8 }, settings(16, seed))
  for seat, heard in after.seats {
    for at, slice in heard.slices { expect slice.energy <= before.seats[seat].slices[at].energy }
  }
}

test "trying the nearby listeners is the same as trying them all" (seed: u32) {
  var rng = random.new(seed), room = chapel(absorbs: 40)
  line = Line { from: point(rng.between(1, 2000), 2000), to: point(5900, rng.between(1500, 4400)) }
  room.layout.rows.push(Row { ..row_at("slanted", 0), line, seats: rng.between(1, 12) })
  scene = Scene(room, room.layout.taken_seats(0))

  var all = room.layout.seats().map(seat => Listener(room, seat))
  _ = rays.send(scene, room.layout.desk, settings(10, seed), 0, 10, (number, ray, length) => {
    for edit listener in all { listener.hear(number, ray, length) }
  })

  expect record_batch(room, scene, settings(10, seed), 0, 10).seats == all.map(each => each.heard)
}

test "the batches together hear what one batch of all the rays does" (seed: u16, few: u8) {
  count = Int(few) % 20 + 1
  chosen = Settings { ..settings(count, seed), limit_micros: 700_000 }
  whole = record(chapel(), 8, chosen)
  plain = record_batch(chapel(), Scene(chapel(), chapel().layout.taken_seats(8)), chosen, 0, count)
  expect whole.tally.timed_out == plain.tally.timed_out
  expect whole.tally.energy_left.is_near(plain.tally.energy_left, 1e-12)
  for seat, heard in whole.seats {
    expected = plain.seats[seat].slices
    expect heard.slices.map(slice => slice.new_rays) == expected.map(slice => slice.new_rays)
    for at, slice in heard.slices { expect slice.energy.is_near(expected[at].energy, 1e-12) }
  }
}
