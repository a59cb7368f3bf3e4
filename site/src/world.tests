fn run_for(edit world: World, seconds: Int, pace: F32 = 1) {
  for _ in 0..seconds * 10 { world.advance(0.1, pace) }
}

test "paint lands under the brush, however the comet has turned" {
  var world = World.new()
  world.advance(0.37)
  in_view = world.flight.sites[0].at.rotate(world.flight.facing(world.ahead)) * world.flight.size()
  before = copy world.flight.comet.nucleus.patches
  world.paint(in_view, :ice)

  after = world.flight.comet.nucleus.patches
  expect before[0].ice == 0 and after[0].ice > 0
  for id, site in world.flight.sites {
    if (site.at - world.flight.sites[0].at).length() > 0.17 { expect after[id] == before[id] }
  }
}

test "the clock runs at the pace that's asked for" {
  var world = World.new()
  run_for(edit world, 1, pace: 0.1)
  start = world.time()
  run_for(edit world, 10, pace: 0.1)
  expect (world.time() - start).is_near(1, 0.01)

  stopped = world.time()
  run_for(edit world, 1, pace: 0)
  expect world.time() == stopped
}
