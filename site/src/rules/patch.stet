// One patch of the comet's surface, and the rule for when it erupts.

// Masses are whole numbers of one small unit, so that nothing is lost to rounding.
pub const full_patch = 1_000_000
pub type Layer = Int where 0 <= it <= full_patch

// Light and warmth share a scale, on which the noon sun at the Earth's distance is `earth_light`.
pub const earth_light = 10_000
pub const brightest = 40 * earth_light
pub type Light = Int where 0 <= it <= brightest
pub const thaw_point = 3000

// A patch closes this fraction of the gap between its warmth and its light in each tick.
const warming_divisor = 5

// Pressure builds under a quiet patch, so its eruption begins with a burst. Those bursts are the
// stripes in the dust tail.
const most_pressure = 600
type Pressure = Int where 0 <= it <= most_pressure

// A patch that goes off in an outburst blows away this fraction of its ice, and of its dust.
const outburst_divisor = 10

pub data Patch { ice: Layer = 0, dust: Layer = 0, warmth: Light = 0, pressure: Pressure = 0 }

// What leaves the comet. Ice leaves as gas, and carries dust with it.
pub data Plume { gas: Size = 0, dust: Size = 0 }

pub fn Patch.mass(self) -> Int { @ice + @dust }

pub fn Plume.mass(self) -> Int { @gas + @dust }

pub fn Plume.add(edit self, other: Plume) {
  @gas += other.gas
  @dust += other.dust
}

// Warmth comes from nowhere but the light. It never passes the light that it's given, and it keeps
// moving toward it until it's very near.
pub spec fn warms_by_the_light(before: Patch, after: Patch, light: Light) -> Bool {
  min(before.warmth, light) <= after.warmth <= max(before.warmth, light)
    and (after.warmth != before.warmth or (light - before.warmth).abs() < earth_light / 1000)
}

// Besides any outburst, a patch loses less ice than this in a tick.
const usual_limit = full_patch / 300

// In an outburst an erupting patch loses a tenth of its ice and of its dust. Beyond that it loses
// only a little ice, and no greater a share of its dust.
pub spec fn sheds_its_share(before: Patch, after: Patch, is_outburst: Bool) -> Bool {
  if after.ice == before.ice { return after.dust == before.dust }

  ice = if is_outburst { before.ice - before.ice / 10 } else { before.ice }
  dust = if is_outburst { before.dust - before.dust / 10 } else { before.dust }
  ice - usual_limit < after.ice < ice
    and after.dust <= dust
    and (dust - after.dust) * ice <= dust * (ice - after.ice)
}

// Leaves the patch in this light for one tick, and returns what it sheds.
pub fn Patch.bask(edit self, light: Light, is_outburst: Bool = false) -> Plume {
  // It erupts exactly when it's lit, is warm enough and still has ice, even in an outburst.
  claim (result.mass() > 0) == (light > 0 and @warmth >= thaw_point and old @ice > 0)
  claim @ice == old @ice - result.gas and @dust == old @dust - result.dust

  // Dust never leaves without gas to lift it.
  claim if result.dust > 0 { result.gas > 0 }
  claim warms_by_the_light(old self, self, light)
  claim sheds_its_share(old self, self, is_outburst)

  @warmth += (light - @warmth) / warming_divisor
  if light == 0 or @warmth < thaw_point or @ice == 0 {
    @pressure = min(@pressure + 10, most_pressure)
    return Plume {}
  }

  // The outburst comes first, so that the last of the ice still takes the last of the dust.
  blown = if is_outburst { @go_off() } else { Plume {} }
  gas = (@vigor() * @ice / @mass()).clamp(1, @ice)
  dust = @dust * gas / @ice
  @ice -= gas
  @dust -= dust
  @pressure = @pressure * 7 / 8
  Plume { gas: blown.gas + gas, dust: blown.dust + dust }
}

fn Patch.go_off(edit self) -> Plume {
  (gas, dust) = (@ice / outburst_divisor, @dust / outburst_divisor)
  @ice -= gas
  @dust -= dust
  Plume { gas, dust }
}

// The mass that the patch would shed in a tick. It levels off near the star, so that one close pass
// doesn't strip the comet.
fn Patch.vigor(self) -> Int { (50 + @pressure) * 5 * @warmth / (@warmth + earth_light) }
