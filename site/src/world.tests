import shading { vec2 }
import ./flight { frost_line }
import ./physics/gas { GasTail }
import ./physics/time { ticks_per_day }
import ./rules/nucleus { starting_mass }
import ./testing/worlds {
  dabbed, drag_comet, paint_all_over, run_for, run_one_tick, run_to_day, run_to_tick, short_frame,
  short_frames_per_second, seen_at, touch_dust_of,
}

test "paint lands under the brush, however the comet has turned" {
  var world = World.new()
  world.advance(0.37)
  in_view = seen_at(world, 0)
  before = copy world.scene.flight.comet.nucleus.patches
  world.paint(in_view, :ice)

  after = world.scene.flight.comet.nucleus.patches
  expect before[0].ice == 0 and after[0].ice > 0
  for id, site in world.scene.flight.sites {
    if (site.at - world.scene.flight.sites[0].at).length() > 0.17 { expect after[id] == before[id] }
  }
}

test "paint lands under the brush on a comet that has shrunk" {
  set_time_limit(2m)
  var world = World.new()
  while world.scene.flight.comet.nucleus.mass() > starting_mass / 2 {
    world.scene.flight.paint(Vec2.zero(), :ice, radius: 2)
    run_for(edit world, 1)
  }

  // Half the mass is four fifths of the width, so the brush covers more of it.
  size = world.scene.flight.size()
  expect size.is_near(0.79, 0.01)
  in_view = vec2(0.5, 0)
  world.paint(in_view, :rock)
  for id in 0..world.scene.flight.sites.size {
    is_bare = world.scene.flight.comet.nucleus.patches[id].mass() == 0
    expect is_bare == ((seen_at(world, id) - in_view).length() < brush_radius)
  }

  expect world.scene.flight.comet.nucleus.patches.any(patch => patch.mass() == 0)
}

test "a stroke paints the patches within reach of its line, and scraping it leaves the comet bare" (
  from: (i8, i8),
  to: (i8, i8),
  turn: u8,
) {
  var world = World { scene: Scene { flight: arrivals.bare(1) } }
  world.advance(F32(turn) / 128)
  (start, end) = (vec2(F32(from.0), F32(from.1)) / 90, vec2(F32(to.0), F32(to.1)) / 90)
  world.stroke(start, end, :ice)

  places = List.filled_by(world.scene.flight.sites.size, id => seen_at(world, id))
  line = List.filled_by(801, k => start.mix(end, F32(k) / 800))
  for id, patch in world.scene.flight.comet.nucleus.patches {
    place = places[id]
    if line.any(at => (at - place).length() < brush_radius - 0.0001) { expect patch.ice > 0 }
    if patch.ice > 0 and line.all(at => (at - place).length() > brush_radius + 0.0001) {
      // One that's out of reach has to be the nearest to some part of the line.
      expect line.any(
        at => places.all(other => (at - other).length() > (at - place).length() - 0.005)
      )
    }
  }

  world.stroke(start, end, :rock)
  expect world.scene.flight.comet.nucleus.core == starting_mass
}

test "a press on the tip of the first new comet's head paints, and one in the haze above doesn't" {
  var world = World.new()
  world.start_over()
  world.paint(vec2(0, -1.3), :ice)
  expect world.scene.flight.comet.nucleus.surface_ice() == 0

  tip = vec2(1.005, -0.1)
  expect world.scene.flight.shape.ground_at(tip).bulk > 0
  world.paint(tip, :ice)
  expect world.scene.flight.comet.nucleus.surface_ice() > 0
}

// Runs the clock until the comet has spent this long inside the frost line.
fn run_in_the_warm(edit world: World, seconds: Int) {
  var ticks = 0
  while ticks < seconds * ticks_per_second {
    world.tick()
    if world.comet_at().length() <= frost_line { ticks += 1 }
  }
}

test "a comet doesn't crack for a minute after it's painted, or after it's thrown" {
  var world = World.new()
  if each(true, false) { world.paint(vec2(0, 0), :rock) } else { world.throw(vec2(0.01, -0.01)) }
  world.scene.flight.paint(Vec2.zero(), :rock, radius: 2)
  run_in_the_warm(edit world, 59)
  expect world.scene.flight.comet.nucleus.surface_ice() == 0
  run_in_the_warm(edit world, 2)
  expect world.scene.flight.comet.nucleus.surface_ice() > 0
}

test "a dab of dust gains nothing until it has run out, though cracks open elsewhere" {
  set_time_limit(3m)
  var world = World.new()
  world.start_over()
  world.paint(vec2(-0.75, 0), :dust)
  world.throw_anywhere()
  var is_in_dab = world.scene.flight.comet.nucleus.patches.map(patch => patch.mass() > 0)
  core = copy world.scene.flight.comet.nucleus.core
  expect is_in_dab.has(true)

  for _ in 0..5 * 60 * short_frames_per_second {
    (before, then) = (copy world.scene.flight.comet.nucleus.patches, world.now().tick)
    world.advance(short_frame)
    if world.now().tick == then { continue }

    for id, patch in world.scene.flight.comet.nucleus.patches {
      if world.scene.flight.activity[id] == F32(before[id].mass()) { is_in_dab[id] = false }
      if is_in_dab[id] {
        expect patch.ice <= before[id].ice and patch.dust <= before[id].dust
      }
    }
  }

  expect world.scene.flight.comet.nucleus.core < core
}

test "the comet turns at the rate that's set" {
  var world = World.new()
  world.set_spin(0.25)
  before = world.scene.flight.facing(world.ahead)
  run_for(edit world, 1)
  expect (world.scene.flight.facing(world.ahead) - before.perpendicular()).length() < 0.01
}

test "the clock runs at the pace that's asked for" {
  var world = World.new()
  run_for(edit world, 1, pace: 0.1)
  start = world.time()
  run_for(edit world, 10, pace: 0.1)
  expect (world.time() - start).is_near(1, 0.01)

  stopped = world.time()
  run_for(edit world, 1, pace: 0)
  expect world.time() == stopped
}

test "the clock hurries while the comet is outside the frost line, and a day is eight ticks" {
  var world = World.new()
  world.start_over()
  world.throw(world.comet_at().perpendicular())
  run_for(edit world, 1)
  start = world.now().tick
  run_for(edit world, 4)
  expect world.is_frozen() and ((world.now().tick - start) / ticks_per_day - 75).abs() <= 1
}

test "a gust blows over" {
  var world = World.new()
  world.stir(vec2(100, 100), vec2(300, 100), seconds: 0.1)
  world.tick()
  expect not world.scene.wind.gusts.is_empty()
  run_for(edit world, 3)
  expect world.scene.wind.gusts.is_empty()
}

// How far the tail is bent by half a second's sweep across it, on a screen with this frame rate.
fn kink_at(frame_rate: Int) -> F32 {
  var world = World.new()
  (seconds, outward) = (1 / F32(frame_rate), world.comet_at().normalize_or_zero())
  start = world.camera.to_window(world.comet_at() + outward * 0.5) - outward.perpendicular() * 150
  step = outward.perpendicular() * (900 * seconds)
  for frame in 0..frame_rate / 2 {
    world.stir(start + step * F32(frame), start + step * F32(frame + 1), seconds)
    world.advance(seconds)
  }

  run_for(edit world, 1)
  world.scene.gas.wisps.map(wisp => wisp.offset.y.abs()).max() else panic("the comet has a tail")
}

test "a sweep kinks the tail about as much on a fast screen as on an ordinary one" {
  ordinary = kink_at(60)
  expect ordinary > 0.3
  expect kink_at(each(120, 144, 240)).is_near(ordinary, ordinary * 0.2)
}

test "time stops while a throw is aimed, and the comet then takes the orbit that was shown" {
  var world = World.new()
  drag_comet(edit world, vec2(-60, -100))
  (caught_at, caught_when) = (world.comet_at(), world.time())
  run_for(edit world, 1)
  expect world.time() == caught_when

  shown = copy world.aim?.orbit()
  world.let_go()
  expect world.scene.flight.orbit == shown and (world.comet_at() - caught_at).length() < 0.0001
  run_for(edit world, 1)
  expect (world.comet_at() - caught_at).normalize_or_zero().dot(vec2(-0.51, -0.86)) > 0.9
}

test "a tap on the comet leaves its orbit alone" {
  var world = World.new()
  before = copy world.scene.flight.orbit
  drag_comet(edit world, vec2(2, 1))
  world.let_go()
  expect world.scene.flight.orbit == before and world.aim is none
}

test "a throw that's canceled leaves the orbit alone" {
  var world = World.new()
  before = copy world.scene.flight.orbit
  drag_comet(edit world, vec2(-60, -100))
  world.cancel_throw()
  world.let_go()
  expect world.scene.flight.orbit == before and world.aim is none
}

test "a new comet has none of the last one's tails, highlight or aim" {
  var world = World.new()
  world.touch_dust(world.camera.to_window(vec2(-0.3, -1.2)))
  drag_comet(edit world, vec2(-60, -100))
  expect world.highlight is not none and world.scene.gas.coma > 0

  world.start_over()
  expect world.highlight is none and world.aim is none
  expect world.scene.gas == GasTail.new() and world.scene.flight.comet.trail.puffs.is_empty()
}

test "a new comet keeps its paint while it waits, and grows both tails once it's thrown" {
  var world = World.new()
  world.start_over()
  world.paint(vec2(-0.7, 0), :dust)
  run_for(edit world, 5)
  expect world.scene.flight.comet.trail.total.mass() == 0

  world.throw_anywhere()
  run_for(edit world, 8)
  expect world.scene.flight.comet.trail.total.gas > 0
    and world.scene.flight.comet.trail.total.dust > 0
}

test "a touch highlights the grain that's drawn under it, between ticks and at any zoom" {
  var world = World.new()
  world.zoom_by(each(0.5, 4))
  world.advance(0.015)
  puffs = world.scene.flight.comet.trail.puffs
  for k in 200..900 by 37 {
    grain = Grain.of(puffs[k], 10 + k % 30, world.now())
    world.touch_dust(world.camera.to_window(grain.at))
    expect world.highlight
      == Highlight { kinship: :moment, day: puffs[k].released_at / 8, grade: grain.grade }
  }
}

test "a touch reaches 16 pixels beyond the fan, and no farther" {
  var world = World.new()

  // Light pushes the dust outward, so on the star's side the nearest is what has just been shed.
  head = world.camera.to_window(world.comet_at())
  sunward = world.comet_at().normalize_or_zero() * -1
  world.touch_dust(head + sunward * 15)
  expect world.highlight is not none
  world.touch_dust(head + sunward * 17)
  expect world.highlight is none
}

test "a highlight ends when its dust has faded" {
  var world = World.new()
  world.touch_dust(world.camera.to_window(vec2(-0.3, -1.2)))
  run_for(edit world, 2)
  expect world.highlight is not none
  run_for(edit world, 24)
  expect world.highlight is none
}

// Runs the world, a second at a time, until it has come to this.
fn burn_out_until(edit world: World, is_done: fn(World) -> Bool) {
  for _ in 0..600 {
    if is_done(world) { return }

    // A comet that's all ice, and is kept so, is soon dug out.
    if not world.scene.flight.comet.nucleus.is_dug_out() {
      world.scene.flight.paint(Vec2.zero(), :ice, radius: 2)
    }

    run_for(edit world, 1)
  }
}

test "a spent comet fades out, and a new one fades in with tails of its own" {
  set_time_limit(3m)
  var world = World.new()
  burn_out_until(edit world, seen => seen.comets_seen > 0)
  expect world.comets_seen == 1 and world.curtain > 0.4
  run_for(edit world, 3)
  shares = world.scene.flight.comet.shares()
  expect world.curtain == 0 and shares.comet > 900 and shares.gas > 0 and shares.dust > 0
}

test "a pause brings back a comet that has begun to fade, and keeps it until play goes on" {
  set_time_limit(3m)
  var world = World.new()
  burn_out_until(edit world, seen => seen.curtain > 0)
  expect world.curtain > 0

  paused_at = world.now()
  run_for(edit world, 5, pace: 0)
  expect world.now() == paused_at and world.curtain == 0
  run_for(edit world, 3)
  expect world.comets_seen == 1
}

type Deed =
  | wait(tenths: u8)
  | paint(x: i8, y: i8, brush: Brush)
  | spin(u8)
  | drag(x: i8, y: i8)
  | let_go
  | touch(x: i8, y: i8)
  | sweep(x: i8, y: i8)
  | zoom(u8)
  | start_over
  | throw_anywhere
  | outburst

type Deeds = List<Deed> where it.size <= 12

fn carry_out(edit world: World, deed: Deed) {
  head = world.camera.to_window(world.comet_at())
  match deed {
    :wait(tenths) => for _ in 0..tenths % 40 { world.advance(0.1, pace: 3) }
    :paint(x, y, brush) => world.paint(vec2(F32(x), F32(y)) / 100, brush)
    :spin(notch) => world.set_spin(F32(notch % 15 + 1) / 10)
    :drag(x, y) => drag_comet(edit world, vec2(F32(x), F32(y)) * 2)
    :let_go => world.let_go()
    :touch(x, y) => world.touch_dust(head + vec2(F32(x), F32(y)))
    :sweep(x, y) => world.stir(head, head + vec2(F32(x), F32(y)) * 4, seconds: 0)
    :zoom(factor) => world.zoom_by(F32(factor) / 50)
    :start_over => world.start_over()
    :throw_anywhere => if world.scene.flight.orbit is none { world.throw_anywhere() }
    :outburst => world.prime_outburst()
  }
}

test "whatever a skywatcher does, the comet and both of its tails stay in the sky" (deeds: Deeds) {
  set_time_limit(2m)
  var world = World.new()
  for deed in deeds {
    carry_out(edit world, deed)
    carry_out(edit world, :wait(3))
    expect 0.298 < world.comet_at().length() < 2.802

    // A NaN would fail these too.
    expect world.scene.gas.wisps.all(wisp => wisp.at().length() < 7 and wisp.gas >= 0)
    puffs = world.scene.flight.comet.trail.puffs
    for k in 0..puffs.size by 50 {
      expect Grain.of(puffs[k], k % 48, world.now()).at.length() < 11
    }
  }
}

// ## Looking back

// These figures were taken from the program as it was before it had a timeline.
test "someone who never goes back sees the same comet as before there was a timeline" {
  var world = World.new()
  for frame in 0..2000 {
    if frame == 100 { world.stir(vec2(300, 100), vec2(600, 200), 0.1) }
    if frame == 300 { world.stroke(vec2(-0.5, 0), vec2(0.5, 0), :dust) }
    if frame == 500 { world.set_spin(1.2) }
    if frame == 700 { world.throw_anywhere() }
    world.advance(0.05)
  }

  comet = world.scene.flight.comet
  expect world.now().tick == 7080 and comet.nucleus.core == 153_785_970
  expect comet.trail.total.gas == 35_664_012 and comet.trail.total.dust == 32_784_748
}

test "each stop of the opening comet's first 135 days shows the end of that day, as it was" {
  var world = World.new(), first_time = World { scene: Scene { flight: arrivals.opening() } }
  expect (world.first_day(), world.last_day()) == (0, 135) and not world.is_in_past()
  for day in 0..135 {
    run_to_tick(edit first_time, day * 8 + 7)
    world.go_to(day)
    expect world.is_in_past() and world.day() == day and world.scene == first_time.scene
  }
}

test "the last stop is the present as it was left, even between two ticks" {
  var world = World.new()
  world.advance(0.31)
  left = copy world
  world.go_to(each(0, 100, 136))
  world.advance(each(0, 0.025))
  world.go_to(world.last_day())
  expect left.ahead > 0.1 and world.now() == left.now() and world.scene == left.scene
  expect not world.is_in_past()
}

test "a replay runs on into the present without a break, at any pace" {
  var world = World.new(), first_time = World { scene: Scene { flight: arrivals.opening() } }
  pace: F32 = each(1, 3)
  world.go_to(100)
  for _ in 0..807 { first_time.tick() }
  for _ in 0..60 {
    world.advance(0.1, pace)
    first_time.advance(0.1, pace)
    expect world.now() == first_time.now() and world.scene == first_time.scene
    expect world.is_in_past() == (world.now().tick < 1080)
  }

  expect world.last_day() > 140
}

test "the comet stays in view at every stop, and the zoom stays" {
  var world = World.new(), unzoomed = World.new()
  world.resize(each(vec2(360, 720), vec2(960, 600)))
  unzoomed.resize(world.camera.window)
  world.zoom_by(4)
  for day in [0, 70, 135, 20] {
    world.go_to(day)
    unzoomed.go_to(day)
    seen = world.camera.to_window(world.comet_at()) / world.camera.window
    expect 0.3 < seen.x < 0.7 and 0.3 < seen.y < 0.7
    expect world.camera.pixel() * 4 == unzoomed.camera.pixel()
  }
}

test "going to another moment drops a throw that's being aimed" {
  var world = World.new()
  drag_comet(edit world, vec2(-60, -100))
  world.go_to(50)
  world.let_go()
  expect world.scene.flight.orbit == arrivals.opening().orbit and world.last_day() == 135
}

test "the timeline holds the last 1,000 days, wherever the present falls between kept scenes" {
  set_time_limit(3m)
  var world = World.new(), lagging = World { scene: Scene { flight: arrivals.opening() } }
  run_to_day(edit world, 995)
  for day in 995..1045 {
    run_to_tick(edit world, day * 8 + day % 8)
    expect (world.first_day(), world.last_day()) == (max(day - 1000, 0), day)
    world.go_to(world.first_day())
    run_to_tick(edit lagging, world.first_day() * 8 + 7)
    expect world.scene == lagging.scene
    world.go_to(day)
  }
}

test "going back during a fade brings the comet back, and it's only replaced in the present" {
  set_time_limit(3m)
  var world = World.new()
  burn_out_until(edit world, seen => seen.curtain > 0)
  while world.curtain < 0.5 { world.advance(0.1) }
  last_day = world.last_day()
  world.go_to(last_day - 100)
  expect world.curtain == 0
  run_for(edit world, 300, pace: 0)
  expect world.curtain == 0 and world.comets_seen == 0 and world.day() == last_day - 100

  // The comet is already spent in the last days of this replay.
  world.go_to(last_day - 3)
  expect world.scene.weathering.is_spent(world.scene.flight)
  run_to_day(edit world, last_day - 1)
  expect world.curtain == 0

  world.go_to(last_day)
  run_for(edit world, 1)
  expect world.curtain.is_near(0.5, 0.01) and world.comets_seen == 0
  while world.comets_seen == 0 { world.advance(0.1) }
  expect (world.first_day(), world.last_day()) == (0, 135)
  world.go_to(0)
  expect world.scene.flight.shape == arrivals.stray(10).shape
    and world.scene.flight.comet.shares().comet > 995
}

test "a new comet starts a new timeline, even in the past" {
  var world = World.new()
  world.go_to(50)
  world.start_over()
  expect (world.first_day(), world.last_day()) == (0, 0) and not world.is_in_past()
  run_to_day(edit world, 60)
  world.go_to(50)
  expect world.scene.flight.orbit is none and world.scene.flight.comet.trail.total.mass() == 0
}

fn biggest_kink(world: World) -> F32 {
  world.scene.gas.wisps.map(wisp => wisp.offset.y.abs()).max() else 0
}

fn sweep_the_tail(edit world: World) {
  outward = world.comet_at().normalize_or_zero()
  middle = world.camera.to_window(world.comet_at() + outward * 0.5)
  world.stir(middle - outward.perpendicular() * 60, middle + outward.perpendicular() * 60, 0.05)
}

test "a replay has each sweep, stroke, change of spin and throw at its own moment" {
  set_time_limit(2m)
  var world = World.new(), diary = Map<Int, Scene>()
  while world.day() < 400 {
    match world.now().tick {
      1603 => sweep_the_tail(edit world)
      1700 => world.stroke(vec2(-0.6, 0), vec2(0.6, 0), :dust)
      1807 => world.set_spin(1.2)
      1921 => {
        drag_comet(edit world, vec2(-60, -100))
        world.let_go()
      }
      else => {}
    }

    diary[world.now().tick] = world.scene
    run_one_tick(edit world)
  }

  left = world.scene
  world.go_to(201)
  expect biggest_kink(world) > 0.03 and left.flight.spin == 1.2
  expect world.scene.flight.spin == 0.5 and world.scene.flight.orbit == arrivals.opening().orbit
  while world.is_in_past() {
    sweep_the_tail(edit world)
    expect world.scene == diary[world.now().tick]
    run_one_tick(edit world)
  }

  expect world.scene == left
  run_for(edit world, 1)
  expect world.day() > 400 and world.last_day() == world.day()
}

test "paint that's moved about while the core is dug out is replayed as it ended up" {
  set_time_limit(3m)
  var world = World.new()
  burn_out_until(edit world, seen => seen.scene.flight.comet.nucleus.is_dug_out())
  run_to_tick(edit world, (world.day() + 11) * 8 + 7)

  // All of it is scraped, which pays for fresh ice from the top down, until the core runs dry.
  paint_all_over(edit world, :rock)
  paint_all_over(edit world, :ice)
  solid = copy world.scene.flight.comet.nucleus
  expect solid.is_dug_out() and solid.patches.any(patch => patch.mass() == 0)

  (day, painted) = (world.day(), world.scene)
  run_for(edit world, 1)
  world.go_to(day)
  expect world.scene == painted
}

test "a press that changed no patch still holds off the cracks when it's replayed" {
  var world = World.new()
  run_to_tick(edit world, 1101)
  world.paint(vec2(0, -1.3), :ice)
  run_to_tick(edit world, 1111)
  held_off = world.scene
  run_for(edit world, 1)
  world.go_to(138)
  expect world.scene == held_off and world.scene.weathering != World.new().scene.weathering
}

// ## Trying something else

test "touching, zooming, a canceled throw and a press that changes no patch discard nothing" {
  var world = World.new()
  run_to_day(edit world, 400)
  (left, timeline) = (world.scene, copy world.timeline)
  world.go_to(100)
  shown = world.scene

  touch_dust_of(edit world, 60)
  world.choose_kinship(:size)
  world.zoom_by(2)
  drag_comet(edit world, vec2(-60, -100))
  world.cancel_throw()
  drag_comet(edit world, vec2(2, 1))
  world.let_go()
  world.paint(vec2(0, -1.3), :ice)
  world.paint(seen_at(world, 0), :rock)  // The middle is bare already.
  world.set_spin(0.5)
  expect world.scene == shown and world.last_day() == 400 and world.timeline == timeline

  world.go_to(400)
  expect world.scene == left
}

test "scraping in the past makes it the present, and what had been shed by then stays" {
  var world = World.new()
  world.go_to(50)
  day_50 = world.scene
  world.go_to(135)
  run_to_day(edit world, 400)
  world.go_to(100)
  shed = copy world.scene.flight.comet.trail

  paint_all_over(edit world, :rock)
  expect not world.is_in_past()
    and world.last_day() == 100
    and world.scene.flight.comet.trail == shed

  run_to_day(edit world, 135)
  trail = copy world.scene.flight.comet.trail
  expect trail.total == shed.total and trail.puffs[..807] == shed.puffs
  world.go_to(50)
  expect world.scene == day_50
  world.go_to(120)
  expect world.scene.flight.comet.trail.total == shed.total
}

test "a change in the past discards what was done in the very next tick" {
  var world = World.new()
  world.go_to(100)
  world.set_spin(0.8)
  run_one_tick(edit world)
  world.set_spin(1.2)
  run_to_day(edit world, 135)
  world.go_to(101)
  expect world.scene.flight.spin == 1.2
  world.go_to(100)
  expect world.scene.flight.spin == 0.8

  world.set_spin(0.3)
  run_to_day(edit world, 135)
  world.go_to(101)
  expect world.scene.flight.spin == 0.3
}

test "trying something else doesn't bring back the days that have been forgotten" {
  set_time_limit(2m)
  var world = World.new()
  run_to_day(edit world, 1300)
  world.go_to(300)
  world.set_spin(1)
  expect (world.first_day(), world.last_day()) == (300, 300)

  changed = world.scene
  run_to_day(edit world, 1300)
  expect world.first_day() == 300
  world.go_to(300)
  expect world.scene == changed
}

type Move =
  | play(ticks: u8)
  | go_to(stop: u8)
  | step_back(days: u8)
  | stroke(x: i8, y: i8, brush: Brush)
  | spin(u8)
  | drag(x: i8, y: i8)
  | throw_anywhere
  | sweep(x: i8, y: i8)
  | start_over
  | outburst

type Moves = List<Move> where it.size <= 24

// The plain model is a diary with a whole scene for every tick, which is cut short by a change.
test "every moment shown is the one in a diary of every tick, whatever is done" (moves: Moves) {
  set_time_limit(3m)
  var world = World { scene: Scene { flight: arrivals.opening() } }, tick = 0
  var diary: List<Scene> = [world.scene]
  for move in [Move.play(100)] + moves + [:go_to(0), :play(255), :play(255)] {
    (before, last_day, is_past) = (world.scene, (diary.size - 1) / 8, tick < diary.size - 1)
    var is_change = not is_past
    match move {
      :play(ticks) => for _ in 0..ticks {
        run_one_tick(edit world)
        tick += 1
        if tick == diary.size { diary.push(world.scene) }
        expect world.scene == diary[tick]
      }
      :go_to(count) | :step_back(count) => {
        day = if move is :go_to(_) {
          Int(count) % (last_day + 1)
        } else {
          max(tick / 8 - count % 3, 0)
        }

        world.go_to(day)
        tick = min(day * 8 + 7, diary.size - 1)
      }
      :stroke(x, y, brush) => {
        world.stroke(vec2(F32(x), F32(y)) / 90, vec2(F32(y), F32(x)) / 90, brush)
        if world.scene.flight.comet.nucleus != before.flight.comet.nucleus { is_change = true }
      }
      :spin(notch) => {
        world.set_spin(F32(notch % 15 + 1) / 10)
        if world.scene.flight.spin != before.flight.spin { is_change = true }
      }
      :drag(x, y) => {
        drag_comet(edit world, vec2(F32(x), F32(y)) * 2)
        if world.aim?.velocity() is not none { is_change = true }
        world.let_go()
      }
      :throw_anywhere => {
        world.throw_anywhere()
        is_change = true
      }
      :sweep(x, y) => {
        head = world.camera.to_window(world.comet_at())
        world.stir(head, head + vec2(F32(x), F32(y)) * 4, seconds: 0.02)
      }
      :start_over => {
        world.start_over()
        (tick, is_change) = (0, true)
      }
      :outburst => {
        world.prime_outburst()
        is_change = true
      }
    }

    if is_change and move is not (:play(_) | :go_to(_) | :step_back(_)) {
      diary.truncate(tick)
      diary.push(world.scene)
    }

    expect world.scene == diary[tick] and world.now().tick == tick
    expect world.is_in_past() == (tick < diary.size - 1)
    expect (world.first_day(), world.last_day()) == (0, (diary.size - 1) / 8)
  }

  for day in 0..world.last_day() {
    world.go_to(day)
    expect world.scene == diary[day * 8 + 7]
  }
}

// ## Outbursts

// What the five patches of a dab of dust hold, as shares of what was painted: ice and then dust.
fn shares_left(world: World) -> List<F64> {
  dab = world.scene.flight.comet.nucleus.patches.filter(patch => patch.mass() > 0)
  expect dab.size == 5
  dab.map(patch => F64(patch.ice) / 200_000.0) + dab.map(patch => F64(patch.dust) / 800_000.0)
}

// The ticks whose puffs have far more in them than the comet could shed by itself.
fn outburst_ticks(world: World) -> List<Int> {
  world.scene.flight.comet.trail.puffs
    .filter(puff => puff.plume.mass() > 100_000)
    .map(puff => puff.released_at)
}

test "three presses wait for the clock, and then blow away a tenth once" {
  var world = dabbed(:dust)
  before = copy world.scene.flight.comet
  for _ in 0..3 {
    world.prime_outburst()
    run_for(edit world, 1, pace: 0)
  }

  expect world.scene.flight.is_primed and world.scene.flight.comet == before

  run_one_tick(edit world)
  left = shares_left(world)
  expect left.all(share => 0.899 < share < 0.9) and not world.scene.flight.is_primed
  run_one_tick(edit world)
  for k, share in shares_left(world) { expect left[k] * 0.999 < share < left[k] }

  run_to_day(edit world, 141)
  expect outburst_ticks(world) == [808]
}

test "a second press, a day later or at once, blows away a tenth of what's left" {
  var world = dabbed(:dust)
  world.prime_outburst()
  pressed_again = each(808, 815, 816)
  run_to_tick(edit world, pressed_again)
  world.prime_outburst()
  run_one_tick(edit world)
  expect shares_left(world).all(share => 0.8 < share < 0.81)
  expect outburst_ticks(world) == [808, pressed_again + 1]
}

test "an outburst of ice makes a knot that travels down the gas tail, and no stripe" {
  var world = dabbed(:ice), reached: F32 = 0
  dust = copy world.scene.flight.comet.trail.total.dust
  world.prime_outburst()
  for day in [105, 108, 111, 114, 117] {
    run_to_day(edit world, day)
    [knot] = world.scene.gas.wisps.filter(wisp => wisp.knot > 0) else {
      panic("there's just one knot")
    }

    expect world.scene.gas.wisps.all(wisp => knot.knot_density() > wisp.density() * 3)
    expect knot.offset.x > reached
    reached = knot.offset.x
  }

  expect reached > 0.5
  expect world.scene.flight.comet.trail.total.dust == dust
    and world.scene.flight.comet.shares().dust == 8
}

test "a press in the past makes it the present, and the outburst comes when the clock moves" {
  var world = dabbed(:dust)
  run_to_day(edit world, 135)
  world.go_to(101)
  world.prime_outburst()
  expect not world.is_in_past() and world.last_day() == 101 and outburst_ticks(world).is_empty()
  run_to_day(edit world, 135)
  expect outburst_ticks(world) == [816]
}

test "a replay has the outburst once, and a press where it's waiting is a change but adds none" {
  var world = dabbed(:dust)
  world.prime_outburst()
  run_to_day(edit world, 110)
  first_time = world.scene
  world.go_to(100)
  expect world.scene.flight.is_primed
  if each(false, true) {
    world.prime_outburst()
    expect world.last_day() == 100
  }

  run_to_day(edit world, 109)
  expect outburst_ticks(world) == [808]
  run_to_day(edit world, 110)
  expect world.scene == first_time
}

test "a waiting outburst stays with the present, and is discarded with it" {
  var world = dabbed(:dust)
  world.prime_outburst()
  world.go_to(90)
  is_discarded = each(false, true)
  if is_discarded { world.set_spin(1) }
  expect not world.scene.flight.is_primed
  run_to_day(edit world, 110)
  expect outburst_ticks(world) == if is_discarded { List<Int>() } else { [808] }
}

test "a new comet drops an outburst that's waiting" {
  var world = dabbed(:dust), calm = dabbed(:dust)
  world.prime_outburst()
  world.start_over()
  calm.start_over()
  expect not world.scene.flight.is_primed and world == calm
}

test "an outburst that finds the patches in the dark is spent, and isn't saved for the dawn" {
  var world = dabbed(:dust), calm = dabbed(:dust)
  run_to_day(edit world, 108)
  world.prime_outburst()
  for tick in [865, 1000] {
    run_to_tick(edit world, tick)
    run_to_tick(edit calm, tick)
    expect world.scene.flight.comet.nucleus == calm.scene.flight.comet.nucleus
      and not world.scene.flight.is_primed
    expect world.scene.flight.comet.trail.puffs.map(puff => puff.plume)
      == calm.scene.flight.comet.trail.puffs.map(puff => puff.plume)
    expect Scene { ..world.scene, flight: calm.scene.flight } == calm.scene
  }
}

test "an outburst doesn't change the orbit or the spin, or put off the cracks" {
  var world = World.new(), calm = World.new()
  world.prime_outburst()
  run_one_tick(edit world)
  run_one_tick(edit calm)
  expect outburst_ticks(world) == [1081]
  expect world.scene.flight.body() == calm.scene.flight.body()
    and world.scene.flight.orbit == calm.scene.flight.orbit
  expect world.scene.flight.facing() == calm.scene.flight.facing()
    and world.scene.flight.spin == calm.scene.flight.spin
  expect world.scene.weathering == calm.scene.weathering

  core = copy calm.scene.flight.comet.nucleus.core
  while calm.scene.flight.comet.nucleus.core == core { run_one_tick(edit calm) }
  run_to_tick(edit world, calm.now().tick)
  expect world.scene.flight.comet.nucleus.core < core
}
