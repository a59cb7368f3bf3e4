import shading { vec2 }

fn run_for(edit world: World, seconds: Int, pace: F32 = 1) {
  for _ in 0..seconds * 10 { world.advance(0.1, pace) }
}

test "paint lands under the brush, however the comet has turned" {
  var world = World.new()
  world.advance(0.37)
  in_view = world.flight.sites[0].at.rotate(world.flight.facing(world.ahead)) * world.flight.size()
  before = copy world.flight.comet.nucleus.patches
  world.paint(in_view, :ice)

  after = world.flight.comet.nucleus.patches
  expect before[0].ice == 0 and after[0].ice > 0
  for id, site in world.flight.sites {
    if (site.at - world.flight.sites[0].at).length() > 0.17 { expect after[id] == before[id] }
  }
}

test "the comet turns at the rate that's set" {
  var world = World.new()
  world.set_spin(0.25)
  before = world.flight.facing(world.ahead)
  run_for(edit world, 1)
  expect (world.flight.facing(world.ahead) - before.perpendicular()).length() < 0.01
}

test "the clock runs at the pace that's asked for" {
  var world = World.new()
  run_for(edit world, 1, pace: 0.1)
  start = world.time()
  run_for(edit world, 10, pace: 0.1)
  expect (world.time() - start).is_near(1, 0.01)

  stopped = world.time()
  run_for(edit world, 1, pace: 0)
  expect world.time() == stopped
}

fn drag_comet(edit world: World, drag: Vec2) {
  grip = world.camera.to_window(world.comet_at())
  expect world.is_on_comet(grip) and not world.is_on_comet(grip + 40)
  world.catch_comet(grip)
  world.take_aim(grip + drag)
}

test "time stops while a throw is aimed, and the comet then takes the orbit that was shown" {
  var world = World.new()
  drag_comet(edit world, vec2(-60, -100))
  (caught_at, caught_when) = (world.comet_at(), world.time())
  run_for(edit world, 1)
  expect world.time() == caught_when

  shown = copy world.aim?.orbit()
  world.let_go()
  expect world.flight.orbit == shown and (world.comet_at() - caught_at).length() < 0.0001
  run_for(edit world, 1)
  expect (world.comet_at() - caught_at).normalize_or_zero().dot(vec2(-0.51, -0.86)) > 0.9
}

test "a tap on the comet leaves its orbit alone" {
  var world = World.new()
  before = copy world.flight.orbit
  drag_comet(edit world, vec2(2, 1))
  world.let_go()
  expect world.flight.orbit == before and world.aim is none
}

test "a new comet keeps its paint while it waits, and grows both tails once it's thrown" {
  var world = World.new()
  world.start_over()
  world.paint(vec2(-0.7, 0), :dust)
  run_for(edit world, 5)
  expect world.flight.comet.trail.total.mass() == 0

  world.throw_anywhere()
  run_for(edit world, 8)
  expect world.flight.comet.trail.total.gas > 0 and world.flight.comet.trail.total.dust > 0
}

test "a highlight ends when its dust has faded" {
  var world = World.new()
  world.touch_dust(world.camera.to_window(vec2(-0.3, -1.2)))
  run_for(edit world, 2)
  expect world.highlight is not none
  run_for(edit world, 24)
  expect world.highlight is none
}

test "a spent comet fades out, and a new one fades in with tails of its own" {
  set_time_limit(3m)
  var world = World.new()
  for _ in 0..600 {
    if world.comets_seen > 0 { break }

    // A comet that's all ice, and is kept so, is soon dug out.
    if not world.flight.comet.nucleus.is_dug_out() {
      world.flight.paint(Vec2.zero(), :ice, radius: 2)
    }

    run_for(edit world, 1)
  }

  expect world.comets_seen == 1 and world.curtain > 0.4
  run_for(edit world, 3)
  shares = world.flight.comet.shares()
  expect world.curtain == 0 and shares.comet > 900 and shares.gas > 0 and shares.dust > 0
}
