// The comet's path, and the limits on a throw that keep it in the sky.
import math { tau }
import shading { Vec2, modulo, sqrt }
import ./kepler { Body, gravity }

// No throw takes the comet nearer to the star than `nearest`, or farther from it than `farthest`.
pub const nearest: F32 = 0.3
pub const farthest: F32 = 2.8

pub type Orbit { start: Body, pub readonly period: F32 }

// The orbit of a comet that's thrown from here, after the throw has been brought within the limits.
pub fn Orbit.thrown(at: Vec2, velocity: Vec2) -> Orbit {
  start = Body { at, velocity: tamed(at, velocity) }
  axis = gravity / (2 * gravity / at.length() - start.velocity.length_squared())
  Orbit { start, period: tau * sqrt(axis * axis * axis / gravity) }
}

// Where the comet is this long after the throw.
pub fn Orbit.after(self, days: F32) -> Body { @start.after(modulo(days, @period)) }

// Changes the velocity no more than it takes to keep the orbit between the two limits.
fn tamed(at: Vec2, velocity: Vec2) -> Vec2 {
  (distance, outward) = (at.length(), at.normalize_or_zero())
  (climb, sideways) = (velocity.dot(outward), velocity.dot(outward.perpendicular()))

  // Rounding can leave a comet a hair past a limit, and no throw may take it any farther.
  (inner, outer) = (min(nearest, distance), max(farthest, distance))

  // With no climb at all, these two speeds just reach the two limits.
  (slowest, fastest) = (speed_to_reach(inner, distance), speed_to_reach(outer, distance))
  swing = sideways.abs().clamp(slowest, max(slowest, fastest))
  steepest = min(climb_to_reach(inner, distance, swing), climb_to_reach(outer, distance, swing))
  outward * climb.clamp(-steepest, steepest) + outward.perpendicular() * swing.copysign(sideways)
}

fn speed_to_reach(limit: F32, distance: F32) -> F32 {
  sqrt(2 * gravity * limit / (distance * (distance + limit)))
}

// How fast a comet that's going sideways at `swing` has to climb or fall to just touch the limit.
// This follows from its keeping its energy and its angular momentum.
fn climb_to_reach(limit: F32, distance: F32, swing: F32) -> F32 {
  swing_at_limit = swing * distance / limit
  sqrt(max(swing_at_limit.powi(2) - swing.powi(2) + 2 * gravity * (1 / distance - 1 / limit), 0))
}
