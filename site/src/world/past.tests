import shading { vec2 }
import ../testing/worlds {
  drag_comet, paint_all_over, run_for, run_one_tick, run_to_day, run_to_tick, seen_at,
  touch_dust_of,
}

// ## Looking back

test "each stop of the opening comet's first 135 days shows the end of that day, as it was" {
  var world = World.new(), first_time = World { scene: Scene { flight: arrivals.opening() } }
  expect (world.first_day(), world.last_day()) == (0, 135) and not world.is_in_past()
  for day in 0..135 {
    run_to_tick(edit first_time, day * 8 + 7)
    world.go_to(day)
    expect world.is_in_past() and world.day() == day and world.scene == first_time.scene
  }
}

test "the last stop is the present as it was left, even between two ticks" {
  var world = World.new()
  world.advance(0.31)
  left = copy world
  world.go_to(each(0, 100, 136))
  world.advance(each(0, 0.025))
  world.go_to(world.last_day())
  expect left.ahead > 0.1 and world.now() == left.now() and world.scene == left.scene
  expect not world.is_in_past()
}

test "the comet stays in view at every stop, and the zoom stays" {
  var world = World.new(), unzoomed = World.new()
  world.resize(each(vec2(360, 720), vec2(960, 600)))
  unzoomed.resize(world.camera.window)
  world.zoom_by(4)
  for day in [0, 70, 135, 20] {
    world.go_to(day)
    unzoomed.go_to(day)
    seen = world.camera.to_window(world.comet_at()) / world.camera.window
    expect 0.3 < seen.x < 0.7 and 0.3 < seen.y < 0.7
    expect world.camera.pixel() * 4 == unzoomed.camera.pixel()
  }
}

test "going to another moment drops a throw that's being aimed" {
  var world = World.new()
  drag_comet(edit world, vec2(-60, -100))
  world.go_to(50)
  world.let_go()
  expect world.scene.flight.orbit == arrivals.opening().orbit and world.last_day() == 135
}

test "the timeline holds the last 1,000 days, wherever the present falls between kept scenes" {
  set_time_limit(3m)
  var world = World.new(), lagging = World { scene: Scene { flight: arrivals.opening() } }
  run_to_day(edit world, 995)
  for day in 995..1045 {
    run_to_tick(edit world, day * 8 + day % 8)
    expect (world.first_day(), world.last_day()) == (max(day - 1000, 0), day)
    world.go_to(world.first_day())
    run_to_tick(edit lagging, world.first_day() * 8 + 7)
    expect world.scene == lagging.scene
    world.go_to(day)
  }
}

test "going back during a fade brings the comet back, and it's only replaced in the present" {
  set_time_limit(3m)
  var world = World.new()
  burn_out_until(edit world, seen => seen.curtain > 0)
  while world.curtain < 0.5 { world.advance(0.1) }
  last_day = world.last_day()
  world.go_to(last_day - 100)
  expect world.curtain == 0
  run_for(edit world, 300, pace: 0)
  expect world.curtain == 0 and world.comets_seen == 0 and world.day() == last_day - 100

  // The comet is already spent in the last days of this replay.
  world.go_to(last_day - 3)
  expect world.scene.weathering.is_spent(world.scene.flight)
  run_to_day(edit world, last_day - 1)
  expect world.curtain == 0

  world.go_to(last_day)
  run_for(edit world, 1)
  expect world.curtain.is_near(0.5, 0.01) and world.comets_seen == 0
  while world.comets_seen == 0 { world.advance(0.1) }
  expect (world.first_day(), world.last_day()) == (0, 135)
  world.go_to(0)
  expect world.scene.flight.shape == arrivals.stray(10).shape
    and world.scene.flight.comet.shares().comet > 995
}

test "a new comet starts a new timeline, even in the past" {
  var world = World.new()
  world.go_to(50)
  world.start_over()
  expect (world.first_day(), world.last_day()) == (0, 0) and not world.is_in_past()
  run_to_day(edit world, 60)
  world.go_to(50)
  expect world.scene.flight.orbit is none and world.scene.flight.comet.trail.total.mass() == 0
}

// ## Replaying

test "a replay runs on into the present without a break, at any pace" {
  var world = World.new(), first_time = World { scene: Scene { flight: arrivals.opening() } }
  pace: F32 = each(1, 3)
  world.go_to(100)
  for _ in 0..807 { first_time.tick() }
  for _ in 0..60 {
    world.advance(0.1, pace)
    first_time.advance(0.1, pace)
    expect world.now() == first_time.now() and world.scene == first_time.scene
    expect world.is_in_past() == (world.now().tick < 1080)
  }

  expect world.last_day() > 140
}

fn biggest_kink(world: World) -> F32 {
  world.scene.gas.wisps.map(wisp => wisp.offset.y.abs()).max() else 0
}

fn sweep_the_tail(edit world: World) {
  outward = world.comet_at().normalize_or_zero()
  middle = world.camera.to_window(world.comet_at() + outward * 0.5)
  world.sweep(middle - outward.perpendicular() * 60, middle + outward.perpendicular() * 60, 0.05)
}

test "a replay has each sweep, stroke, change of spin and throw at its own moment" {
  set_time_limit(2m)
  var world = World.new(), diary = Map<Int, Scene>()
  while world.day() < 400 {
    match world.now().tick {
      1603 => sweep_the_tail(edit world)
      1700 => world.stroke(vec2(-0.6, 0), vec2(0.6, 0), :dust)
      1807 => world.set_spin(1.2)
      1921 => {
        drag_comet(edit world, vec2(-60, -100))
        world.let_go()
      }
      else => {}
    }

    diary[world.now().tick] = world.scene
    run_one_tick(edit world)
  }

  left = world.scene
  world.go_to(201)
  expect biggest_kink(world) > 0.03 and left.flight.spin == 1.2
  expect world.scene.flight.spin == 0.5 and world.scene.flight.orbit == arrivals.opening().orbit
  while world.is_in_past() {
    sweep_the_tail(edit world)
    expect world.scene == diary[world.now().tick]
    run_one_tick(edit world)
  }

  expect world.scene == left
  run_for(edit world, 1)
  expect world.day() > 400 and world.last_day() == world.day()
}

test "paint that's moved about while the core is dug out is replayed as it ended up" {
  set_time_limit(3m)
  var world = World.new()
  burn_out_until(edit world, seen => seen.scene.flight.comet.nucleus.is_dug_out())
  run_to_tick(edit world, (world.day() + 11) * 8 + 7)

  // All of it is scraped, which pays for fresh ice from the top down, until the core runs dry.
  paint_all_over(edit world, :rock)
  paint_all_over(edit world, :ice)
  solid = copy world.scene.flight.comet.nucleus
  expect solid.is_dug_out() and solid.patches.any(patch => patch.mass() == 0)

  (day, painted) = (world.day(), world.scene)
  run_for(edit world, 1)
  world.go_to(day)
  expect world.scene == painted
}

test "a press that changed no patch still holds off the cracks when it's replayed" {
  var world = World.new()
  run_to_tick(edit world, 1101)
  world.dab(vec2(0, -1.3), :ice)
  run_to_tick(edit world, 1111)
  held_off = world.scene
  run_for(edit world, 1)
  world.go_to(138)
  expect world.scene == held_off and world.scene.weathering != World.new().scene.weathering
}

// ## Changing the past

test "touching, zooming, a canceled throw and a press that changes no patch discard nothing" {
  var world = World.new()
  run_to_day(edit world, 400)
  (left, timeline) = (world.scene, copy world.timeline)
  world.go_to(100)
  shown = world.scene

  touch_dust_of(edit world, 60)
  world.choose_kinship(:size)
  world.zoom_by(2)
  drag_comet(edit world, vec2(-60, -100))
  world.cancel_throw()
  drag_comet(edit world, vec2(2, 1))
  world.let_go()
  world.dab(vec2(0, -1.3), :ice)
  world.dab(seen_at(world, 0), :rock)  // The middle is bare already.
  world.set_spin(0.5)
  expect world.scene == shown and world.last_day() == 400 and world.timeline == timeline

  world.go_to(400)
  expect world.scene == left
}

test "scraping in the past makes it the present, and what had been shed by then stays" {
  var world = World.new()
  world.go_to(50)
  day_50 = world.scene
  world.go_to(135)
  run_to_day(edit world, 400)
  world.go_to(100)
  shed = copy world.scene.flight.comet.trail

  paint_all_over(edit world, :rock)
  expect not world.is_in_past()
    and world.last_day() == 100
    and world.scene.flight.comet.trail == shed

  run_to_day(edit world, 135)
  trail = copy world.scene.flight.comet.trail
  expect trail.total == shed.total and trail.puffs[..807] == shed.puffs
  world.go_to(50)
  expect world.scene == day_50
  world.go_to(120)
  expect world.scene.flight.comet.trail.total == shed.total
}

test "a change in the past discards what was done in the very next tick" {
  var world = World.new()
  world.go_to(100)
  world.set_spin(0.8)
  run_one_tick(edit world)
  world.set_spin(1.2)
  run_to_day(edit world, 135)
  world.go_to(101)
  expect world.scene.flight.spin == 1.2
  world.go_to(100)
  expect world.scene.flight.spin == 0.8

  world.set_spin(0.3)
  run_to_day(edit world, 135)
  world.go_to(101)
  expect world.scene.flight.spin == 0.3
}

test "trying something else doesn't bring back the days that have been forgotten" {
  set_time_limit(2m)
  var world = World.new()
  run_to_day(edit world, 1300)
  world.go_to(300)
  world.set_spin(1)
  expect (world.first_day(), world.last_day()) == (300, 300)

  changed = world.scene
  run_to_day(edit world, 1300)
  expect world.first_day() == 300
  world.go_to(300)
  expect world.scene == changed
}
