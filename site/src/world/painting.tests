import shading { vec2 }
import ../flight { frost_line }
import ../paintbrush { paint_spot }
import ../rules/nucleus { starting_mass }
import ../testing/worlds { run_for, seen_at, short_frame, short_frames_per_second }

test "paint lands under the brush, however the comet has turned" {
  var world = World.new()
  world.advance(0.37)
  in_view = seen_at(world, 0)
  before = copy world.scene.flight.comet.nucleus.patches
  world.dab(in_view, :ice)

  after = world.scene.flight.comet.nucleus.patches
  expect before[0].ice == 0 and after[0].ice > 0
  for id, site in world.scene.flight.sites {
    if (site.at - world.scene.flight.sites[0].at).length() > 0.17 { expect after[id] == before[id] }
  }
}

test "paint lands under the brush on a comet that has shrunk" {
  set_time_limit(2m)
  var world = World.new()
  while world.scene.flight.comet.nucleus.mass() > starting_mass / 2 {
    paint_spot(edit world.scene.flight, Vec2.zero(), :ice, radius: 2)
    run_for(edit world, 1)
  }

  // Half the mass is four fifths of the width, so the brush covers more of it.
  size = world.scene.flight.size()
  expect size.is_near(0.79, 0.01)
  in_view = vec2(0.5, 0)
  world.dab(in_view, :rock)
  for id in 0..world.scene.flight.sites.size {
    is_bare = world.scene.flight.comet.nucleus.patches[id].mass() == 0
    expect is_bare == ((seen_at(world, id) - in_view).length() < brush_radius)
  }

  expect world.scene.flight.comet.nucleus.patches.any(patch => patch.mass() == 0)
}

test "a stroke paints the patches within reach of its line, and scraping it leaves the comet bare" (
  from: (i8, i8),
  to: (i8, i8),
  turn: u8,
) {
  var world = World { scene: Scene { flight: arrivals.bare(1) } }
  world.advance(F32(turn) / 128)
  (start, end) = (vec2(F32(from.0), F32(from.1)) / 90, vec2(F32(to.0), F32(to.1)) / 90)
  world.stroke(start, end, :ice)

  places = List.filled_by(world.scene.flight.sites.size, id => seen_at(world, id))
  line = List.filled_by(801, k => start.mix(end, F32(k) / 800))
  for id, patch in world.scene.flight.comet.nucleus.patches {
    place = places[id]
    if line.any(at => (at - place).length() < brush_radius - 0.0001) { expect patch.ice > 0 }
    if patch.ice > 0 and line.all(at => (at - place).length() > brush_radius + 0.0001) {
      // One that's out of reach has to be the nearest to some part of the line.
      expect line.any(
        at => places.all(other => (at - other).length() > (at - place).length() - 0.005)
      )
    }
  }

  world.stroke(start, end, :rock)
  expect world.scene.flight.comet.nucleus.core == starting_mass
}

test "a press on the tip of the first new comet's head paints, and one in the haze above doesn't" {
  var world = World.new()
  world.start_over()
  world.dab(vec2(0, -1.3), :ice)
  expect world.scene.flight.comet.nucleus.surface_ice() == 0

  tip = vec2(1.005, -0.1)
  expect world.scene.flight.shape.ground_at(tip).bulk > 0
  world.dab(tip, :ice)
  expect world.scene.flight.comet.nucleus.surface_ice() > 0
}

// ## Holding off the cracks

// Runs the clock until the comet has spent this long inside the frost line.
fn run_in_the_warm(edit world: World, seconds: Int) {
  var ticks = 0
  while ticks < seconds * ticks_per_second {
    world.tick()
    if world.comet_at().length() <= frost_line { ticks += 1 }
  }
}

test "a comet doesn't crack for a minute after it's painted, or after it's thrown" {
  var world = World.new()
  if each(true, false) { world.dab(vec2(0, 0), :rock) } else { world.throw(vec2(0.01, -0.01)) }
  paint_spot(edit world.scene.flight, Vec2.zero(), :rock, radius: 2)
  run_in_the_warm(edit world, 59)
  expect world.scene.flight.comet.nucleus.surface_ice() == 0
  run_in_the_warm(edit world, 2)
  expect world.scene.flight.comet.nucleus.surface_ice() > 0
}

test "a dab of dust gains nothing until it has run out, though cracks open elsewhere" {
  set_time_limit(3m)
  var world = World.new()
  world.start_over()
  world.dab(vec2(-0.75, 0), :dust)
  world.throw_anywhere()
  var is_in_dab = world.scene.flight.comet.nucleus.patches.map(patch => patch.mass() > 0)
  core = copy world.scene.flight.comet.nucleus.core
  expect is_in_dab.has(true)

  for _ in 0..5 * 60 * short_frames_per_second {
    (before, then) = (copy world.scene.flight.comet.nucleus.patches, world.now().tick)
    world.advance(short_frame)
    if world.now().tick == then { continue }

    for id, patch in world.scene.flight.comet.nucleus.patches {
      if world.scene.flight.activity[id] == F32(before[id].mass()) { is_in_dab[id] = false }
      if is_in_dab[id] {
        expect patch.ice <= before[id].ice and patch.dust <= before[id].dust
      }
    }
  }

  expect world.scene.flight.comet.nucleus.core < core
}
