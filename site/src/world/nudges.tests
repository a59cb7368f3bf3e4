import shading { vec2 }
import ../testing/worlds { dabbed, run_for, run_one_tick, run_to_day, run_to_tick }

// ## Sweeps

test "a gust blows over" {
  var world = World.new()
  world.sweep(vec2(100, 100), vec2(300, 100), seconds: 0.1)
  world.tick()
  expect not world.scene.wind.gusts.is_empty()
  run_for(edit world, 3)
  expect world.scene.wind.gusts.is_empty()
}

// How far the tail is bent by half a second's sweep across it, on a screen with this frame rate.
fn kink_at(frame_rate: Int) -> F32 {
  var world = World.new()
  (seconds, outward) = (1 / F32(frame_rate), world.comet_at().normalize_or_zero())
  start = world.camera.to_window(world.comet_at() + outward * 0.5) - outward.perpendicular() * 150
  step = outward.perpendicular() * (900 * seconds)
  for frame in 0..frame_rate / 2 {
    world.sweep(start + step * F32(frame), start + step * F32(frame + 1), seconds)
    world.advance(seconds)
  }

  run_for(edit world, 1)
  world.scene.gas.wisps.map(wisp => wisp.offset.y.abs()).max() else panic("the comet has a tail")
}

test "a sweep kinks the tail about as much on a fast screen as on an ordinary one" {
  ordinary = kink_at(60)
  expect ordinary > 0.3
  expect kink_at(each(120, 144, 240)).is_near(ordinary, ordinary * 0.2)
}

// ## The spin

test "the comet turns at the rate that's set" {
  var world = World.new()
  world.set_spin(0.25)
  before = world.scene.flight.facing(world.ahead)
  run_for(edit world, 1)
  expect (world.scene.flight.facing(world.ahead) - before.perpendicular()).length() < 0.01
}

// ## Outbursts

// What the five patches of a dab of dust hold, as shares of what was painted: ice and then dust.
fn shares_left(world: World) -> List<F64> {
  dab = world.scene.flight.comet.nucleus.patches.filter(patch => patch.mass() > 0)
  expect dab.size == 5
  dab.map(patch => F64(patch.ice) / 200_000.0) + dab.map(patch => F64(patch.dust) / 800_000.0)
}

// The ticks whose puffs have far more in them than the comet could shed by itself.
fn outburst_ticks(world: World) -> List<Int> {
  world.scene.flight.comet.trail.puffs
    .filter(puff => puff.plume.mass() > 100_000)
    .map(puff => puff.released_at)
}

test "three presses wait for the clock, and then blow away a tenth once" {
  var world = dabbed(:dust)
  before = copy world.scene.flight.comet
  for _ in 0..3 {
    world.prime_outburst()
    run_for(edit world, 1, pace: 0)
  }

  expect world.scene.flight.is_primed and world.scene.flight.comet == before

  run_one_tick(edit world)
  left = shares_left(world)
  expect left.all(share => 0.899 < share < 0.9) and not world.scene.flight.is_primed
  run_one_tick(edit world)
  for k, share in shares_left(world) { expect left[k] * 0.999 < share < left[k] }

  run_to_day(edit world, 141)
  expect outburst_ticks(world) == [808]
}

test "a second press, a day later or at once, blows away a tenth of what's left" {
  var world = dabbed(:dust)
  world.prime_outburst()
  pressed_again = each(808, 815, 816)
  run_to_tick(edit world, pressed_again)
  world.prime_outburst()
  run_one_tick(edit world)
  expect shares_left(world).all(share => 0.8 < share < 0.81)
  expect outburst_ticks(world) == [808, pressed_again + 1]
}

test "an outburst of ice makes a knot that travels down the gas tail, and no stripe" {
  var world = dabbed(:ice), reached: F32 = 0
  dust = copy world.scene.flight.comet.trail.total.dust
  world.prime_outburst()
  for day in [105, 108, 111, 114, 117] {
    run_to_day(edit world, day)
    [knot] = world.scene.gas.wisps.filter(wisp => wisp.knot > 0) else {
      panic("there's just one knot")
    }

    expect world.scene.gas.wisps.all(wisp => knot.knot_density() > wisp.density() * 3)
    expect knot.offset.x > reached
    reached = knot.offset.x
  }

  expect reached > 0.5
  expect world.scene.flight.comet.trail.total.dust == dust
    and world.scene.flight.comet.shares().dust == 8
}

test "a press in the past makes it the present, and the outburst comes when the clock moves" {
  var world = dabbed(:dust)
  run_to_day(edit world, 135)
  world.go_to(101)
  world.prime_outburst()
  expect not world.is_in_past() and world.last_day() == 101 and outburst_ticks(world).is_empty()
  run_to_day(edit world, 135)
  expect outburst_ticks(world) == [816]
}

test "a replay has the outburst once, and a press where it's waiting is a change but adds none" {
  var world = dabbed(:dust)
  world.prime_outburst()
  run_to_day(edit world, 110)
  first_time = world.scene
  world.go_to(100)
  expect world.scene.flight.is_primed
  if each(false, true) {
    world.prime_outburst()
    expect world.last_day() == 100
  }

  run_to_day(edit world, 109)
  expect outburst_ticks(world) == [808]
  run_to_day(edit world, 110)
  expect world.scene == first_time
}

test "a waiting outburst stays with the present, and is discarded with it" {
  var world = dabbed(:dust)
  world.prime_outburst()
  world.go_to(90)
  is_discarded = each(false, true)
  if is_discarded { world.set_spin(1) }
  expect not world.scene.flight.is_primed
  run_to_day(edit world, 110)
  expect outburst_ticks(world) == if is_discarded { List<Int>() } else { [808] }
}

test "a new comet drops an outburst that's waiting" {
  var world = dabbed(:dust), calm = dabbed(:dust)
  world.prime_outburst()
  world.start_over()
  calm.start_over()
  expect not world.scene.flight.is_primed and world == calm
}

test "an outburst that finds the patches in the dark is spent, and isn't saved for the dawn" {
  var world = dabbed(:dust), calm = dabbed(:dust)
  run_to_day(edit world, 108)
  world.prime_outburst()
  for tick in [865, 1000] {
    run_to_tick(edit world, tick)
    run_to_tick(edit calm, tick)
    expect world.scene.flight.comet.nucleus == calm.scene.flight.comet.nucleus
      and not world.scene.flight.is_primed
    expect world.scene.flight.comet.trail.puffs.map(puff => puff.plume)
      == calm.scene.flight.comet.trail.puffs.map(puff => puff.plume)
    expect Scene { ..world.scene, flight: calm.scene.flight } == calm.scene
  }
}

test "an outburst doesn't change the orbit or the spin, or put off the cracks" {
  var world = World.new(), calm = World.new()
  world.prime_outburst()
  run_one_tick(edit world)
  run_one_tick(edit calm)
  expect outburst_ticks(world) == [1081]
  expect world.scene.flight.body() == calm.scene.flight.body()
    and world.scene.flight.orbit == calm.scene.flight.orbit
  expect world.scene.flight.facing() == calm.scene.flight.facing()
    and world.scene.flight.spin == calm.scene.flight.spin
  expect world.scene.weathering == calm.scene.weathering

  core = copy calm.scene.flight.comet.nucleus.core
  while calm.scene.flight.comet.nucleus.core == core { run_one_tick(edit calm) }
  run_to_tick(edit world, calm.now().tick)
  expect world.scene.flight.comet.nucleus.core < core
}
