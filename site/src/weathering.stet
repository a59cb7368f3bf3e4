// What becomes of a comet that's left alone. As its patches run low its crust cracks and bares new
// ones, until the core is down to rock.
import shading { random }
import ./flight { Flight }
import ./physics/time { ticks_per_second }
import ./rules/comet { is_same_moment }
import ./rules/nucleus { Brush, patch_count }
import ./rules/patch { full_patch }

// Someone who has painted or thrown the comet gets this long to watch their own work.
const grace = 60 * ticks_per_second
const crack_interval = 2 * ticks_per_second

// The crust only cracks while the patches hold less than this.
const running_low = 20 * full_patch

// Once the core is dug out and the patches have run low, they get this long to burn out.
const last_days = 70 * ticks_per_second

// `next_crack` is the earliest tick at which the crust may crack.
pub type Weathering { next_crack: Int = 0 }

pub fn Weathering.new() -> Weathering { Weathering {} }

pub fn Weathering.hold_off(edit self, flight: Flight) {
  @next_crack = flight.comet.trail.now + grace
}

pub fn Weathering.tick(edit self, edit flight: Flight) {
  claim is_same_moment(old flight.comet, flight.comet)

  // Outside the frost line a comet doesn't crack, and comes no nearer to cracking or to its end.
  claim if (old flight).is_frozen() { identical(flight, old flight) and identical(self, old self) }

  (now, solid) = (flight.comet.trail.now, flight.comet.nucleus)
  if now < @next_crack or flight.orbit is none { return }

  (surface, ice) = (solid.mass() - solid.core, solid.surface_ice())
  if surface >= running_low {
    @next_crack = now
    return
  }

  if solid.is_dug_out() { return }

  // It bares whichever is scarcer, so that both tails last.
  crack(edit flight, if ice * 3 < surface * 2 { :ice } else { :dust }, now)
  @next_crack = now + crack_interval
}

// Bares a spot near the outline, where the light is best.
pub fn crack(edit flight: Flight, brush: Brush, seed: Int) {
  id = (F32(patch_count) * (0.6 + random(seed) * 0.4)).to_int_clamped(0, patch_count - 1)
  flight.paint(copy flight.sites[id].at, brush, radius: 0.23)
}

pub fn Weathering.is_spent(self, flight: Flight) -> Bool {
  flight.comet.nucleus.is_dug_out() and flight.comet.trail.now > @next_crack + last_days
}
