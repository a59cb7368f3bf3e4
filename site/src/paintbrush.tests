import shading { vec2 }
import ./rules/nucleus { rock_mass }
import ./rules/patch { full_patch }

test "a stroke runs dry from its far end when the core can spare no more" {
  set_time_limit(2m)
  var flight = Flight.new(1, vec2(0.3, 0))
  while flight.comet.nucleus.mass() > rock_mass + 10 * full_patch {
    paint_spot(edit flight, Vec2.zero(), :ice, radius: 2)
    for _ in 0..20 { flight.tick() }
    paint_spot(edit flight, Vec2.zero(), :rock, radius: 2)
  }

  start = vec2(each(-0.8, 0.9), 0)
  paint_stroke(edit flight, start, start * -1, :ice, radius: 0.16)
  expect flight.comet.nucleus.is_dug_out() and flight.comet.nucleus.surface_ice() >= 9 * full_patch
  for id, site in flight.sites {
    if flight.comet.nucleus.patches[id].ice > 0 { expect site.at.dot(start) > 0 }
  }
}
