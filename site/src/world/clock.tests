import ../testing/worlds { run_for }

test "the clock runs at the pace that's asked for" {
  var world = World.new()
  run_for(edit world, 1, pace: 0.1)
  start = world.time()
  run_for(edit world, 10, pace: 0.1)
  expect (world.time() - start).is_near(1, 0.01)

  stopped = world.time()
  run_for(edit world, 1, pace: 0)
  expect world.time() == stopped
}

test "the clock hurries while the comet is outside the frost line, and a day is eight ticks" {
  var world = World.new()
  world.start_over()
  world.throw(world.comet_at().perpendicular())
  run_for(edit world, 1)
  start = world.now().tick
  run_for(edit world, 4)
  expect world.is_frozen() and ((world.now().tick - start) / ticks_per_day - 75).abs() <= 1
}
