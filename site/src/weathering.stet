// What becomes of a comet that's left alone. As its patches run low its crust cracks and bares new
// ones, until the core is down to rock.
import shading { random }
import ./flight { Flight }
import ./paintbrush { patches_in_spot }
import ./physics/time { ticks_per_second }
import ./rules/comet { is_same_moment }
import ./rules/nucleus { Brush, patch_count }
import ./rules/patch { full_patch }

// Someone who has painted or thrown the comet gets this long to watch their own work.
const grace = 60 * ticks_per_second
const crack_interval = 2 * ticks_per_second

// The crust only cracks while the patches hold less than this.
const running_low = 20 * full_patch

// Once the core is dug out and the patches have run low, they get this long to burn out.
const last_days = 70 * ticks_per_second

// `wait` counts down the ticks until the crust may crack, and goes on past 0 if it can't. Only
// those that are flown inside the frost line count.
pub type Weathering { wait: Int = 0 }

pub fn Weathering.new() -> Weathering { Weathering {} }

pub fn Weathering.hold_off(edit self) { @wait = grace }

// Each patch that held any ice or dust is just as it was.
spec fn keeps_the_paint(before: Flight, after: Flight) -> Bool {
  every id, patch in before.comet.nucleus.patches {
    if patch.ice > 0 or patch.dust > 0 { after.comet.nucleus.patches[id] == patch }
  }
}

pub fn Weathering.tick(edit self, edit flight: Flight) {
  claim is_same_moment(old flight.comet, flight.comet)
  claim keeps_the_paint(old flight, flight)

  // Outside the frost line a comet doesn't crack, and comes no nearer to cracking or to its end.
  claim if (old flight).is_frozen() { identical(flight, old flight) and identical(self, old self) }

  if flight.orbit is none or flight.is_frozen() { return }

  @wait -= 1
  if @wait > 0 { return }

  solid = flight.comet.nucleus
  (surface, ice) = (solid.mass() - solid.core, solid.surface_ice())
  if surface >= running_low {
    @wait = 0
    return
  }

  if solid.is_dug_out() { return }

  // It bares whichever is scarcer, so that both tails last.
  crack(edit flight, if ice * 3 < surface * 2 { :ice } else { :dust }, flight.comet.trail.now)
  @wait = crack_interval
}

// Opens the empty patches of a spot near the outline, where the light is best.
pub fn crack(edit flight: Flight, brush: Brush, seed: Int) {
  claim keeps_the_paint(old flight, flight)

  id = (F32(patch_count) * (0.6 + random(seed) * 0.4)).to_int_clamped(0, patch_count - 1)
  spot = patches_in_spot(flight, flight.sites[id].at, radius: 0.23)
  bare = spot.filter(near => flight.comet.nucleus.patches[near].mass() == 0)
  flight.paint_patches(bare, brush)
}

pub fn Weathering.is_spent(self, flight: Flight) -> Bool {
  flight.comet.nucleus.is_dug_out() and @wait < -last_days
}
