// Grains of dust. A grain has no state of its own, since its puff and its size settle its whole
// path. So the GPU that draws it and the CPU that finds it under a finger use the same function.
import shading { Quad, Vec2, random, smoothstep, sqrt, vec2 }
import ../rules/trail { Puff, puff_lifetime }
import ./kepler { Body, gravity }
import ./time { Instant, days_in }

// Each puff has one grain of each grade, from the coarsest to the finest.
pub const grade_count = 48

// The speed at which the gas would throw the very finest dust, in astronomical units a day.
const jet_speed: F32 = 0.0004

// `lift` is the share of the star's pull that its light cancels, and `age` is in days.
pub data Grain { at: Vec2, released_at: Int, grade: Int, lift: F32, age: F32 }

// Light pushes on a grain's area and gravity pulls on its mass, so a finer grain has more lift.
pub fn lift_of(grade: F32) -> F32 {
  fineness = grade / F32(grade_count)
  0.01 + fineness * (0.3 + fineness * 0.65)
}

// The width of a typical grain of this grade. Light just balances gravity on one of 1.15 microns.
pub fn microns(grade: Int) -> F32 { 1.15 / lift_of(F32(grade) + 0.5) }

// Each puff's sizes differ a little, or the grades would show as lines across the fan.
pub fn grade_offset(puff: Puff) -> F32 { random(puff.released_at) }

pub fn age_of(puff: Puff, now: Instant) -> F32 { days_in(now.ticks_since(puff.released_at)) }

pub fn Grain.of(puff: Puff, grade: Int, now: Instant) -> Grain {
  claim result.released_at == puff.released_at and result.grade == grade

  (lift, age) = (lift_of(F32(grade) + grade_offset(puff)), age_of(puff, now))
  Grain { at: drift(puff, lift, age), released_at: puff.released_at, grade, lift, age }
}

// It's 1 for a fresh grain, and falls to 0 by the time that its puff leaves the sky.
pub fn Grain.freshness(self) -> F32 { smoothstep(1, 0.4, @age / days_in(F32(puff_lifetime))) }

// The very finest grains are too small to scatter much light.
pub fn Grain.visibility(self) -> F32 { @freshness() * smoothstep(1, 0.1, @lift) }

pub fn Grain.can_be_seen(self) -> Bool { @visibility() > 0.03 }

// A grain is drawn as the oval that fills this, which reaches to the next grades in its puff.
pub fn smudge_of(puff: Puff, grain: Grain) -> Quad {
  radius = 0.012 + grain.age * 0.0002 * sqrt(grain.lift + 0.1)
  grade_gap = lift_of(F32(grain.grade) + 1) - lift_of(F32(grain.grade))
  to_next = drift(puff, grain.lift + grade_gap, grain.age) - grain.at
  heading = (to_next + vec2(1e-6, 0)).normalize_or_zero()
  Quad {
    center: grain.at,
    across: heading * max(radius, to_next.length() * 2),
    down: heading.perpendicular() * radius,
  }
}

// Where the puff's dust with this lift has got to after so many days.
pub fn drift(puff: Puff, lift: F32, age: F32) -> Vec2 {
  launched(puff, lift).after(age, pull_on(lift)).at
}

// The puff's dust with this lift, as it leaves the comet.
pub fn launched(puff: Puff, lift: F32) -> Body {
  comet = puff.source.comet
  Body { at: comet.at, velocity: comet.velocity + puff.source.jet * (jet_speed * sqrt(lift)) }
}

pub fn pull_on(lift: F32) -> F32 { gravity * (1 - lift) }
