import shading { vec2 }
import ../physics/gas { GasTail }
import ../testing/worlds { drag_comet, run_for }

test "a new comet has none of the last one's tails, highlight or aim" {
  var world = World.new()
  world.touch_dust(world.camera.to_window(vec2(-0.3, -1.2)))
  drag_comet(edit world, vec2(-60, -100))
  expect world.highlight is not none and world.scene.gas.coma > 0

  world.start_over()
  expect world.highlight is none and world.aim is none
  expect world.scene.gas == GasTail.new() and world.scene.flight.comet.trail.puffs.is_empty()
}

test "a gust blows on when a new comet comes" {
  var world = World.new()
  world.sweep(vec2(100, 100), vec2(300, 100), seconds: 0.1)
  world.tick()
  wind = copy world.scene.wind
  world.start_over()
  expect not wind.gusts.is_empty() and world.scene.wind == wind
}

test "a new comet keeps its paint while it waits, and grows both tails once it's thrown" {
  var world = World.new()
  world.start_over()
  world.dab(vec2(-0.7, 0), :dust)
  run_for(edit world, 5)
  expect world.scene.flight.comet.trail.total.mass() == 0

  world.throw_anywhere()
  run_for(edit world, 8)
  expect world.scene.flight.comet.trail.total.gas > 0
    and world.scene.flight.comet.trail.total.dust > 0
}

test "a spent comet fades out, and a new one fades in with tails of its own" {
  set_time_limit(3m)
  var world = World.new()
  burn_out_until(edit world, seen => seen.comets_seen > 0)
  expect world.comets_seen == 1 and world.curtain > 0.4
  run_for(edit world, 3)
  shares = world.scene.flight.comet.shares()
  expect world.curtain == 0 and shares.comet > 900 and shares.gas > 0 and shares.dust > 0
}

test "a pause brings back a comet that has begun to fade, and keeps it until play goes on" {
  set_time_limit(3m)
  var world = World.new()
  burn_out_until(edit world, seen => seen.curtain > 0)
  expect world.curtain > 0

  paused_at = world.now()
  run_for(edit world, 5, pace: 0)
  expect world.now() == paused_at and world.curtain == 0
  run_for(edit world, 3)
  expect world.comets_seen == 1
}
