// The comet's path, and the limits on a throw that keep it in the sky.
import math { tau }
import shading { Vec2, mix, modulo, sqrt }
import ./kepler { Body, gravity }

// No throw takes the comet nearer to the star than `nearest`, or farther from it than `farthest`.
pub const nearest: F32 = 0.3
pub const farthest: F32 = 2.8

pub type Orbit { start: Body, pub readonly period: F32 }

// The orbit of a comet that's thrown from here, after the throw has been brought within the limits.
pub fn Orbit.thrown(at: Vec2, velocity: Vec2) -> Orbit {
  start = Body { at, velocity: tamed(at, velocity) }
  axis = gravity / (2 * gravity / at.length() - start.velocity.length_squared())
  Orbit { start, period: tau * sqrt(axis * axis * axis / gravity) }
}

// Where the comet is this long after the throw.
pub fn Orbit.after(self, days: F32) -> Body { @start.after(modulo(days, @period)) }

// How near it comes to the star. It's fastest there, and is moving straight sideways.
pub fn Orbit.perihelion(self) -> F32 {
  @start.at.cross(@start.velocity).abs() / @start.top_speed(gravity)
}

// Keeps the orbit between the two limits. It turns the throw only if no speed would do in that
// direction, and then changes its speed no more than it has to.
fn tamed(at: Vec2, velocity: Vec2) -> Vec2 {
  (distance, outward) = (at.length(), at.normalize_or_zero())
  (climb, sideways) = (velocity.dot(outward), velocity.dot(outward.perpendicular()))

  // Rounding can leave a comet a hair past a limit, and no throw may take it any farther.
  (inner, outer) = (min(nearest, distance), max(farthest, distance))

  // A throw's slope is its climb over its swing, which is its speed sideways. The steepest throws
  // are those whose orbit touches both limits.
  steepest = sqrt((distance - inner) * (outer - distance) / (inner * outer))
  steep_swing = sqrt(2 * gravity * inner * outer / (inner + outer)) / distance
  slope = (climb / max(sideways.abs(), 1e-9)).clamp(-steepest, steepest)
  steepness = if steepest > 0 { slope / steepest } else { 0 }

  slowest = swing_between(level_swing_to(inner, distance), steep_swing, steepness)
  fastest = swing_between(level_swing_to(outer, distance), steep_swing, steepness)
  swing = (velocity.length() / sqrt(1 + slope * slope)).clamp(slowest, max(slowest, fastest))
  outward * (slope * swing) + outward.perpendicular() * swing.copysign(sideways)
}

// How fast a throw with no climb has to be, to just touch the limit.
fn level_swing_to(limit: F32, distance: F32) -> F32 {
  sqrt(2 * gravity * limit / (distance * (distance + limit)))
}

// The swing that just touches a limit, given those of a level throw and of the steepest. Since an
// orbit keeps its energy and its angular momentum, 1 / swing² changes in step with slope².
fn swing_between(level: F32, steep: F32, steepness: F32) -> F32 {
  1 / sqrt(mix(1 / level.powi(2), 1 / steep.powi(2), steepness.powi(2)))
}
