// The World as a whole, whatever is done to it. Each part's own tests are beside it, in world/.
import shading { vec2 }
import ./paintbrush { paint_spot }
import ./testing/worlds { drag_comet, run_for, run_one_tick }

// Runs the world, a second at a time, until it has come to this. It paints in a way that only this
// module can, so it's here for the parts' tests and not in testing/.
fn burn_out_until(edit world: World, is_done: fn(World) -> Bool) {
  for _ in 0..600 {
    if is_done(world) { return }

    // A comet that's all ice, and is kept so, is soon dug out.
    if not world.scene.flight.comet.nucleus.is_dug_out() {
      paint_spot(edit world.scene.flight, Vec2.zero(), :ice, radius: 2)
    }

    run_for(edit world, 1)
  }
}

type Deed =
  | wait(tenths: u8)
  | paint(x: i8, y: i8, brush: Brush)
  | spin(u8)
  | drag(x: i8, y: i8)
  | let_go
  | touch(x: i8, y: i8)
  | sweep(x: i8, y: i8)
  | zoom(u8)
  | start_over
  | throw_anywhere
  | outburst

type Deeds = List<Deed> where it.size <= 12

fn carry_out(edit world: World, deed: Deed) {
  head = world.camera.to_window(world.comet_at())
  match deed {
    :wait(tenths) => for _ in 0..tenths % 40 { world.advance(0.1, pace: 3) }
    :paint(x, y, brush) => world.dab(vec2(F32(x), F32(y)) / 100, brush)
    :spin(notch) => world.set_spin(F32(notch % 15 + 1) / 10)
    :drag(x, y) => drag_comet(edit world, vec2(F32(x), F32(y)) * 2)
    :let_go => world.let_go()
    :touch(x, y) => world.touch_dust(head + vec2(F32(x), F32(y)))
    :sweep(x, y) => world.sweep(head, head + vec2(F32(x), F32(y)) * 4, seconds: 0)
    :zoom(factor) => world.zoom_by(F32(factor) / 50)
    :start_over => world.start_over()
    :throw_anywhere => if world.scene.flight.orbit is none { world.throw_anywhere() }
    :outburst => world.prime_outburst()
  }
}

test "whatever a skywatcher does, the comet and both of its tails stay in the sky" (deeds: Deeds) {
  set_time_limit(2m)
  var world = World.new()
  for deed in deeds {
    carry_out(edit world, deed)
    carry_out(edit world, :wait(3))
    expect 0.298 < world.comet_at().length() < 2.802

    // A NaN would fail these too.
    expect world.scene.gas.wisps.all(wisp => wisp.at().length() < 7 and wisp.gas >= 0)
    puffs = world.scene.flight.comet.trail.puffs
    for k in 0..puffs.size by 50 {
      expect Grain.of(puffs[k], k % 48, world.now()).at.length() < 11
    }
  }
}

// These figures were recorded from a run, so that any change to how a tick turns out is noticed.
test "a sweep, a stroke, a spin and a throw lead to the figures on record" {
  var world = World.new()
  for frame in 0..2000 {
    if frame == 100 { world.sweep(vec2(300, 100), vec2(600, 200), 0.1) }
    if frame == 300 { world.stroke(vec2(-0.5, 0), vec2(0.5, 0), :dust) }
    if frame == 500 { world.set_spin(1.2) }
    if frame == 700 { world.throw_anywhere() }
    world.advance(0.05)
  }

  comet = world.scene.flight.comet
  expect world.now().tick == 7080 and comet.nucleus.core == 153_785_970
  expect comet.trail.total.gas == 35_664_012 and comet.trail.total.dust == 32_784_748
}

type Move =
  | play(ticks: u8)
  | go_to(stop: u8)
  | step_back(days: u8)
  | stroke(x: i8, y: i8, brush: Brush)
  | spin(u8)
  | drag(x: i8, y: i8)
  | throw_anywhere
  | sweep(x: i8, y: i8)
  | start_over
  | outburst

type Moves = List<Move> where it.size <= 24

// The plain model is a diary with a whole scene for every tick, which is cut short by a change.
test "every moment shown is the one in a diary of every tick, whatever is done" (moves: Moves) {
  set_time_limit(3m)
  var world = World { scene: Scene { flight: arrivals.opening() } }, tick = 0
  var diary: List<Scene> = [world.scene]
  for move in [Move.play(100)] + moves + [:go_to(0), :play(255), :play(255)] {
    (before, last_day, is_past) = (world.scene, (diary.size - 1) / 8, tick < diary.size - 1)
    var is_change = not is_past
    match move {
      :play(ticks) => for _ in 0..ticks {
        run_one_tick(edit world)
        tick += 1
        if tick == diary.size { diary.push(world.scene) }
        expect world.scene == diary[tick]
      }
      :go_to(count) | :step_back(count) => {
        day = if move is :go_to(_) {
          Int(count) % (last_day + 1)
        } else {
          max(tick / 8 - count % 3, 0)
        }

        world.go_to(day)
        tick = min(day * 8 + 7, diary.size - 1)
      }
      :stroke(x, y, brush) => {
        world.stroke(vec2(F32(x), F32(y)) / 90, vec2(F32(y), F32(x)) / 90, brush)
        if world.scene.flight.comet.nucleus != before.flight.comet.nucleus { is_change = true }
      }
      :spin(notch) => {
        world.set_spin(F32(notch % 15 + 1) / 10)
        if world.scene.flight.spin != before.flight.spin { is_change = true }
      }
      :drag(x, y) => {
        drag_comet(edit world, vec2(F32(x), F32(y)) * 2)
        if world.aim?.velocity() is not none { is_change = true }
        world.let_go()
      }
      :throw_anywhere => {
        world.throw_anywhere()
        is_change = true
      }
      :sweep(x, y) => {
        head = world.camera.to_window(world.comet_at())
        world.sweep(head, head + vec2(F32(x), F32(y)) * 4, seconds: 0.02)
      }
      :start_over => {
        world.start_over()
        (tick, is_change) = (0, true)
      }
      :outburst => {
        world.prime_outburst()
        is_change = true
      }
    }

    if is_change and move is not (:play(_) | :go_to(_) | :step_back(_)) {
      diary.truncate(tick)
      diary.push(world.scene)
    }

    expect world.scene == diary[tick] and world.now().tick == tick
    expect world.is_in_past() == (tick < diary.size - 1)
    expect (world.first_day(), world.last_day()) == (0, (diary.size - 1) / 8)
  }

  for day in 0..world.last_day() {
    world.go_to(day)
    expect world.scene == diary[day * 8 + 7]
  }
}
