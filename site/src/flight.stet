// A comet in flight. This works out where it is and how the light falls on it, and leaves what
// follows from that to the rules.
import math { tau }
import shading { Vec2, direction, fract, sqrt, vec2 }
import ./physics/kepler { Body }
import ./physics/orbit { Orbit }
import ./physics/shape { Ground, Shape }
import ./physics/time { days_in, ticks_per_second }
import ./rules/comet { Comet }
import ./rules/nucleus { Brush, patch_count, starting_mass }
import ./rules/patch { Light, brightest, earth_light, thaw_point }
import ./rules/trail { Source }

// Beyond this distance, not even the noon sun can thaw a patch.
pub const frost_line: F32 = sqrt(F32(earth_light) / F32(thaw_point))

// A comet with no orbit hangs where it is, and waits to be thrown. `spin` is in turns per second.
// `activity` is how much each patch shed in the last tick.
pub type Flight {
  pub readonly comet: Comet = Comet.new(),
  pub readonly shape: Shape,
  pub readonly sites: List<Ground>,
  pub readonly orbit: Orbit? = none,
  pub readonly activity: List<F32> = List.filled(patch_count, 0),
  pub spin: F32 = 0.5,
  start: Vec2,
  ticks_flown: Int = 0,
  turns: F32 = 0,
}

// A bare comet, which is waiting at this place.
pub fn Flight.new(seed: Int, at: Vec2) -> Flight {
  shape = Shape.new(seed)
  Flight { shape, sites: shape.sites(), start: at }
}

// `ahead` is a fraction of a tick, which lets a picture fall between two ticks.
pub fn Flight.body(self, ahead: F32 = 0) -> Body {
  orbit = @orbit else return Body { at: @start, velocity: Vec2.zero() }
  orbit.after(days_in(F32(@ticks_flown) + ahead))
}

// Rotating by this takes a place on the comet to its direction in the sky.
pub fn Flight.facing(self, ahead: F32 = 0) -> Vec2 {
  direction((@turns + ahead * @spin / F32(ticks_per_second)) * tau)
}

// Its width, as a fraction of what it was at the start.
pub fn Flight.size(self) -> F32 { (F32(@comet.nucleus.mass()) / F32(starting_mass)).cbrt() }

// The reverse of rotating by `facing`.
pub fn unturned(in_sky: Vec2, facing: Vec2) -> Vec2 { in_sky.rotate(vec2(facing.x, -facing.y)) }

pub fn Flight.throw(edit self, velocity: Vec2) {
  @orbit = Orbit.thrown(@body().at, velocity)
  @ticks_flown = 0
}

// Paints the patches that are near a place on the comet.
pub fn Flight.paint(edit self, at: Vec2, brush: Brush, radius: F32) {
  for id, site in @sites {
    if (site.at - at).length() < radius { @comet.paint(id, brush) }
  }
}

pub fn Flight.tick(edit self) {
  @ticks_flown += 1
  @turns = fract(@turns + @spin / F32(ticks_per_second))
  body = @body()
  before = @comet.nucleus.patches.map(patch => patch.mass())
  @comet.tick(@lights(body.at), Source { comet: body, jet: @jet() })

  for id, patch in @comet.nucleus.patches { @activity[id] = F32(before[id] - patch.mass()) }
}

fn Flight.lights(self, at: Vec2) -> List<Light> {
  sunward = unturned(at.normalize_or_zero() * -1, @facing())
  noon = F32(earth_light) / at.length_squared()
  @sites.map(site => (noon * @shape.exposure(site, sunward)).to_int_clamped(0, brightest))
}

// The direction in the sky that the jets point, taken together.
fn Flight.jet(self) -> Vec2 {
  var sum = Vec2.zero()
  for id, site in @sites { sum += site.normal.xy() * @activity[id] }
  sum.normalize_or_zero().rotate(@facing())
}
