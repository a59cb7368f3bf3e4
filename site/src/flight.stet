// A comet in flight. This works out where it is and how the light falls on it, and leaves what
// follows from that to the rules.
import math { tau }
import shading { Vec2, direction, fract, sqrt }
import ./physics/kepler { Body }
import ./physics/orbit { Orbit }
import ./physics/pose { unturned }
import ./physics/shape { Ground, Shape }
import ./physics/time { day_of, days_in, ticks_per_day, ticks_per_second }
import ./rules/comet { Comet, is_same_moment }
import ./rules/nucleus { Brush, erupts_by_the_rule, patch_count, starting_mass }
import ./rules/patch { Light, brightest, earth_light, sheds_its_share, thaw_point }
import ./rules/tally { Tally }
import ./rules/trail { Source }

// Beyond this distance, not even the noon sun can thaw a patch.
pub const frost_line: F32 = sqrt(F32(earth_light) / F32(thaw_point))

// Patches are taken to be too cold once they've had this long inside the frost line to erupt.
const quiet_spell = 90 * ticks_per_day

// A comet with no orbit hangs where it is, and waits to be thrown. `spin` is in turns per second.
// `activity` is how much each patch shed in the last tick, and `quiet_ticks` is how much of a quiet
// spell has passed. A comet that's primed has an outburst in its next tick.
pub type Flight {
  pub readonly comet: Comet = Comet.new(),
  pub readonly shape: Shape,
  pub readonly sites: List<Ground>,
  pub readonly orbit: Orbit? = none,
  pub readonly activity: List<F32> = List.filled(patch_count, 0),
  pub readonly tally: Tally = Tally.new(),
  pub readonly is_primed: Bool = false,
  pub spin: F32 = 0.5,
  start: Vec2,
  ticks_flown: Int = 0,
  quiet_ticks: Int = 0,
  turns: F32 = 0,
}
  claim @sites.size == @activity.size == patch_count
  // Painting and throwing shed nothing, warm nothing, and leave both tails' puffs as they are.
  claim every method except [tick] { is_same_moment(old @comet, @comet) }
  // Nor do they change the record of which patches shed the dust.
  claim every method except [tick] { identical(@tally, old @tally) }
  // Nor do they bring on an outburst, or call one off.
  claim every method except [tick, prime] { @is_primed == old @is_primed }

// A bare comet, which is waiting at this place.
pub fn Flight.new(seed: Int, at: Vec2) -> Flight {
  shape = Shape.new(seed)
  Flight { shape, sites: shape.sites(), start: at }
}

// `ahead` is a fraction of a tick, which lets a picture fall between two ticks.
pub fn Flight.body(self, ahead: F32 = 0) -> Body {
  orbit = @orbit else return Body { at: @start, velocity: Vec2.zero() }
  orbit.after(days_in(F32(@ticks_flown) + ahead))
}

// Whether it's in flight where it's too cold for anything to happen.
pub fn Flight.is_frozen(self, ahead: F32 = 0) -> Bool {
  @orbit is not none and @body(ahead).at.length() > frost_line
}

// Whether its orbit never comes inside the frost line.
pub fn Flight.stays_frozen(self) -> Bool {
  @orbit is some(orbit) and orbit.perihelion() > frost_line
}

// Whether it has had a whole quiet spell since it last erupted or was thrown.
pub fn Flight.is_too_cold(self) -> Bool { @quiet_ticks >= quiet_spell }

// Rotating by this takes a place on the comet to its direction in the sky.
pub fn Flight.facing(self, ahead: F32 = 0) -> Vec2 {
  direction((@turns + ahead * @spin / F32(ticks_per_second)) * tau)
}

// Its width, as a fraction of what it was at the start.
pub fn Flight.size(self) -> F32 { (F32(@comet.nucleus.mass()) / F32(starting_mass)).cbrt() }

pub fn Flight.throw(edit self, velocity: Vec2) {
  claim not @is_too_cold()

  @set_off_on(Orbit.thrown(@body().at, velocity))
}

// The orbit has to start where the comet is.
pub fn Flight.set_off_on(edit self, orbit: Orbit) {
  @orbit = orbit
  @ticks_flown = 0
  @quiet_ticks = 0
}

pub fn Flight.prime(edit self) {
  claim is_only_primed(old self, self)

  @is_primed = true
}

// It's primed, and nothing else about it has changed, so priming it again adds nothing.
pub spec fn is_only_primed(before: Flight, after: Flight) -> Bool {
  identical(after, Flight { ..before, is_primed: true })
}

// Paints them in order, which matters if the core runs out.
pub fn Flight.paint_patches(edit self, ids: [Int], brush: Brush) {
  for id in ids { @comet.paint(id, brush) }
}

// The ground faces away from the star, or a lobe hides all of the star from it.
spec fn is_in_shadow(site: Ground, shape: Shape, sunward: Vec2) -> Bool {
  site.normal.xy().dot(sunward) <= 0 or shape.clearance(site, sunward) == 0
}

pub fn Flight.tick(edit self) {
  spec before = (old @comet).nucleus.patches

  claim every id in 0..patch_count {
    erupts_by_the_rule(before[id], @comet.nucleus.patches[id], @lights(@body().at)[id])
  }

  // A patch in shadow loses nothing.
  claim every id, site in @sites {
    after = @comet.nucleus.patches[id]
    if is_in_shadow(site, @shape, @sunward(@body().at)) {
      after.ice == before[id].ice and after.dust == before[id].dust
    }
  }

  // An outburst comes just if the comet was primed, and all of it comes in this one tick.
  claim every id in 0..patch_count {
    sheds_its_share(before[id], @comet.nucleus.patches[id], old @is_primed)
  }

  claim @comet.trail.newest().source.is_outburst == old @is_primed and not @is_primed

  // The tick adds one puff, which starts where the comet now is.
  claim @comet.trail.now == old @comet.trail.now + 1
  claim identical(@comet.trail.newest().source.comet, @body())
  claim @comet.trail.carries_on_from(old @comet.trail)

  // The dust that each patch loses is added to today's tally, and to no other day's whose dust is
  // still in the sky.
  spec today = ((old @comet).trail.now + 1) / ticks_per_day
  claim every id in 0..patch_count {
    @tally.dust_shed(today, id)
      == (old @tally).dust_shed(today, id) + before[id].dust - @comet.nucleus.patches[id].dust
  }

  claim every puff in @comet.trail.puffs {
    day = day_of(puff.released_at)
    every id in 0..patch_count {
      day == today or @tally.dust_shed(day, id) == (old @tally).dust_shed(day, id)
    }
  }

  // A comet that's erupting is never called too cold.
  claim if @comet.trail.newest().plume.mass() > 0 { not @is_too_cold() }

  @ticks_flown += 1
  @turns = fract(@turns + @spin / F32(ticks_per_second))
  body = @body()
  masses = @comet.nucleus.patches.map(patch => patch.mass())
  dust = @comet.nucleus.patches.map(patch => patch.dust)
  shed = @comet.trail.total.mass()
  @comet.tick(@lights(body.at), Source { comet: body, jet: @jet(), is_outburst: @is_primed })
  @is_primed = false

  for id, patch in @comet.nucleus.patches { @activity[id] = F32(masses[id] - patch.mass()) }
  dust_lost = List.filled_by(patch_count, id => Int(dust[id]) - @comet.nucleus.patches[id].dust)
  @tally.add(day_of(@comet.trail.now), dust_lost)
  @count_quiet_tick(has_erupted: @comet.trail.total.mass() > shed)
}

// A quiet spell has to be spent inside the frost line with ice, without a break. Once it's whole,
// it stands wherever the comet goes.
fn Flight.count_quiet_tick(edit self, has_erupted: Bool) {
  if has_erupted {
    @quiet_ticks = 0
  } else if not @is_too_cold() {
    could_erupt = not @is_frozen() and @comet.nucleus.surface_ice() > 0
    @quiet_ticks = if could_erupt { @quiet_ticks + 1 } else { 0 }
  }
}

// The way to the star, as the turning comet sees it from this place in the sky.
fn Flight.sunward(self, at: Vec2) -> Vec2 { unturned(at.normalize_or_zero() * -1, @facing()) }

fn Flight.lights(self, at: Vec2) -> List<Light> {
  claim result.size == @sites.size
  claim every id, site in @sites {
    if is_in_shadow(site, @shape, @sunward(at)) { result[id] == 0 }
  }

  sunward = @sunward(at)
  noon = F32(earth_light) / at.length_squared()
  @sites.map(site => light_on(site, @shape, sunward, noon))
}

fn light_on(site: Ground, shape: Shape, sunward: Vec2, noon: F32) -> Light {
  claim if is_in_shadow(site, shape, sunward) { result == 0 }

  exposure = shape.exposure(site, sunward)
  prove if is_in_shadow(site, shape, sunward) { exposure == 0 or exposure.is_nan() }
  (noon * exposure).to_int_clamped(0, brightest)
}

// The direction in the sky that the jets point, taken together.
fn Flight.jet(self) -> Vec2 {
  var sum = Vec2.zero()
  for id, site in @sites { sum += site.normal.xy() * @activity[id] }
  sum.normalize_or_zero().rotate(@facing())
}
