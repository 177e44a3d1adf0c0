// Sends seeded rays from the reader's mouth, and follows each until it ends.
import math { tau }
import random { Rng }
import vectors { Vec3, vec2, vec3 }
import ./layout { Desk }
import ./scene { Scene, Space, Strike, flat, metres }

pub const sound_speed = 343.0  // metres a second

// The air takes this share of the energy in each metre, at about 1,000 Hz.
const air_loss = 0.0012

// A ray starts with an energy of 1, and has been absorbed once it's down by 60 dB.
const faintest = 1e-6

// A voice is this much stronger straight ahead than on average, and as much weaker behind.
const forward_bias = 0.7

// A ray turns this many metres short of a surface, so that rounding never leaves it beyond one.
const standoff = 1e-6

// Successive rays leave this share of a turn apart (the golden ratio), which spreads them evenly.
const golden_turn = 0.6180339887498949

pub type RayCount = Int where 1 <= it <= 1_000_000_000

// The air alone absorbs any ray within a minute.
pub type TimeLimit = Int where 1 <= it <= 60_000_000

pub data Settings { rays: RayCount, seed: u64, limit_micros: TimeLimit }

// A ray at the start of a straight flight.
pub data Ray { from: Space, direction: Space, energy: F64 = 1.0, micros: Int = 0 }

type Ending = absorbed(Ray) | timed_out(Ray)

// It's down by 60 dB.
spec fn has_faded(ray: Ray) -> Bool { ray.energy < 1e-6 }

// A ray's number, and the ray as it was when it ended.
pub data Fate { number: Int, last: Ray }

pub type Tally {
  pub readonly absorbed: Size = 0,
  pub readonly timed_out: Size = 0,
  pub readonly energy_left: F64 = 0.0,  // What the rays that timed out still had.
  pub readonly fates: ProofOnly<List<Fate>> = proof_only([]),
}
  // Each ray is in one count, and it's the right one.
  claim @absorbed == @fates.count(fate => has_faded(fate.last))
  claim @timed_out == @fates.count(fate => not has_faded(fate.last))

// It has each of the rays numbered `first..end` once, and each flew until it faded or time was up.
pub spec fn Tally.accounts_for(self, first: Int, end: Int, limit: Int) -> Bool {
  @absorbed + @timed_out == end - first
    and @fates.size == end - first
    and every at, fate in @fates {
      fate.number == first + at and (has_faded(fate.last) or fate.last.micros == limit)
    }
}

pub fn Tally.add(edit self, other: Tally) {
  claim identical(@fates, old @fates + other.fates)
  claim @absorbed == old @absorbed + other.absorbed
  claim @timed_out == old @timed_out + other.timed_out

  @absorbed += other.absorbed
  @timed_out += other.timed_out
  @energy_left += other.energy_left
  @fates = proof_only(@fates + other.fates)
}

pub fn Ray.energy_after(self, distance: F64) -> F64 { @energy * (-air_loss * distance).exp() }

// Returns the direction whose angle from `axis` has this cosine, `turn` of the way around the axis.
// `across` is at right angles to the axis.
fn around(axis: Space, across: Space, cosine: F64, turn: F64) -> Space {
  sine = max(1.0 - cosine * cosine, 0.0).sqrt()
  axis * cosine + (across * (tau * turn).cos() + axis.cross(across) * (tau * turn).sin()) * sine
}

// Every ray has the same energy, and more of them go forward. Each gets its own slice of the range
// from straight behind to straight ahead, so the direct sound has little noise.
fn first_ray(desk: Desk, number: Int, settings: Settings, edit rng: Rng) -> Ray {
  share = (F64(number) + rng.float()) / F64(settings.rays)
  cosine = ((1.0 - forward_bias * (2.0 - forward_bias - 4.0 * share)).sqrt() - 1.0) / forward_bias
  var shared_rng = random.new(settings.seed)
  turn = shared_rng.float() + F64(number) * golden_turn
  angle = F64(desk.facing.y).atan2(F64(desk.facing.x))
  ahead = Vec3.of(vec2(angle.cos(), angle.sin()), 0.0)
  Ray {
    from: Vec3.of(flat(desk.at), metres(desk.mouth_height)),
    direction: around(ahead, vec3(0.0, 0.0, 1.0), cosine, turn - turn.floor()),
  }
}

// A ray is reflected as by a mirror, or else scattered by Lambert's law.
fn rebound(direction: Space, strike: Strike, edit rng: Rng) -> Space {
  normal = strike.normal
  if not rng.chance(strike.scatter) { return direction - normal * (2.0 * direction.dot(normal)) }

  // Every surface is either level or upright.
  across = if normal.z == 0.0 { vec3(0.0, 0.0, 1.0) } else { vec3(1.0, 0.0, 0.0) }
  cosine = (1.0 - rng.float()).sqrt()
  around(normal, across, cosine, rng.float())
}

// Every flight takes some time, so a ray that's caught in a corner still runs out of it.
fn flight_micros(distance: F64) -> Size {
  claim result >= 1

  whole = (distance / sound_speed * 1e6).to_int(0, 1 << 40) else panic("a flight has no length")
  whole + 1
}

// Calls `fly` with each straight flight and its length, and returns how the ray ended.
fn follow(scene: Scene, start: Ray, limit: TimeLimit, edit rng: Rng, fly: fn(Ray, F64)) -> Ending {
  require 0 <= start.micros <= limit

  claim terminates
  claim if result is :absorbed(last) { has_faded(last) and last.micros <= limit }
  claim if result is :timed_out(last) { not has_faded(last) and last.micros == limit }

  var ray = start
  loop {
    decreases limit - ray.micros

    strike = scene.next_strike(ray.from, ray.direction)
    arrival = ray.micros + flight_micros(strike.distance)
    if arrival > limit {
      distance = F64(limit - ray.micros) * 1e-6 * sound_speed
      fly(ray, distance)
      from = ray.from + ray.direction * distance
      last = Ray { ..ray, from, energy: ray.energy_after(distance), micros: limit }
      return if last.energy < faintest { :absorbed(last) } else { :timed_out(last) }
    }

    fly(ray, strike.distance)
    ray = Ray {
      from: ray.from + ray.direction * max(strike.distance - standoff, 0.0),
      direction: rebound(ray.direction, strike, edit rng),
      energy: ray.energy_after(strike.distance) * strike.keeps,
      micros: arrival,
    }

    if ray.energy < faintest { return :absorbed(ray) }
  }
}

// Sends the rays numbered `first..end`, and calls `fly` with the number and each flight of each.
// A ray's path depends only on the seed, its number and where things stand. So when a curtain
// closes or someone sits down, the same paths are compared, and chance plays no part in the change.
pub fn send(
  scene: Scene,
  desk: Desk,
  settings: Settings,
  first: Size,
  end: Size,
  fly: fn(Int, Ray, F64),
) -> Tally {
  require first <= end

  claim result.accounts_for(first, end, settings.limit_micros)

  // The tally's rays are the ones that were really followed.
  claim follow.calls.size == end - first except [fly]
  claim result.timed_out == follow.calls.count(call => call.result is some(:timed_out(_))) except [
    fly,
  ]

  var tally = Tally {}
  for number in first..end {
    // Each ray so far has been counted once.
    invariant tally.accounts_for(first, number, settings.limit_micros)

    var rng = random.stream(settings.seed, number)
    start = first_ray(desk, number, settings, edit rng)
    ending = follow(
      scene,
      start,
      settings.limit_micros,
      edit rng,
      (ray, length) => fly(number, ray, length),
    )
    (:absorbed(last) | :timed_out(last)) = ending
    tally.fates = proof_only(tally.fates + [Fate { number, last }])
    match ending {
      :absorbed(_) => tally.absorbed += 1
      :timed_out(_) => {
        tally.timed_out += 1
        tally.energy_left += last.energy
      }
    }
  }

  tally
}
