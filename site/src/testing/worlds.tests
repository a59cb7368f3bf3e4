// Helpers for any test that drives a World. They only do what a skywatcher could.
import shading { Vec2, vec2 }
import ../physics/dust { Grain, drift }
import ../physics/time { days_in }
import ../rules/nucleus { Brush }
import ../rules/trail { Puff }
import ../world { World, close_up_reach }

// ## Time

// At its usual pace the clock makes up to 150 ticks a second, as it hurries outside the frost line.
// So a frame that's this short has at most one, and a test can see every tick.
pub const short_frames_per_second = 200
pub const short_frame: F32 = 1 / F32(short_frames_per_second)

pub fn run_for(edit world: World, seconds: Int, pace: F32 = 1) {
  for _ in 0..seconds * 10 { world.advance(0.1, pace) }
}

pub fn run_one_tick(edit world: World) {
  then = world.now().tick
  while world.now().tick == then { world.advance(short_frame) }
}

pub fn run_to_tick(edit world: World, tick: Int) {
  while world.now().tick < tick { run_one_tick(edit world) }
}

pub fn run_to_day(edit world: World, day: Int) { run_to_tick(edit world, day * 8) }

// ## Painting

// Where a place on the comet has turned to in the close-up. It's a plain model, so it's worked out
// here and not by the code that the brush and the picture use.
pub fn turned(world: World, on_comet: Vec2) -> Vec2 {
  on_comet.rotate(world.scene.flight.facing(world.ahead)) * world.scene.flight.size()
}

// Where a patch is in the close-up.
pub fn seen_at(world: World, id: Int) -> Vec2 { turned(world, world.scene.flight.sites[id].at) }

// Paints in rows that overlap, from the top down.
pub fn paint_all_over(edit world: World, brush: Brush) {
  for row in -6..=6 {
    world.stroke(vec2(-1.3, F32(row) * 0.2), vec2(1.3, F32(row) * 0.2), brush)
  }
}

// Where the dab goes in the close-up: 55% of the way to its rim, straight toward the star.
pub fn dab_place(world: World) -> Vec2 {
  world.comet_at().normalize_or_zero() * (close_up_reach * -0.55)
}

// The opening comet on day 100, scraped bare and given one dab.
pub fn dabbed(brush: Brush) -> World {
  var world = World.new()
  world.go_to(100)
  paint_all_over(edit world, :rock)
  world.dab(dab_place(world), brush)
  world
}

// ## The sky

// Where the middle of the fan has the dust of this puff.
pub fn dust_of(world: World, puff: Puff) -> Vec2 {
  drift(puff, 0.4, days_in(world.now().ticks_since(puff.released_at)))
}

// A place that's this far from the comet straight away from the star, and then this far sideways.
pub fn downwind(world: World, along: F32, aside: F32 = 0) -> Vec2 {
  world.comet_at() + vec2(along, aside).rotate(world.comet_at().normalize_or_zero())
}

// Catches the comet and drags it by this many pixels, without letting go.
pub fn drag_comet(edit world: World, drag: Vec2) {
  grip = world.camera.to_window(world.comet_at())
  expect world.is_on_comet(grip) and not world.is_on_comet(grip + 40)
  world.catch_comet(grip)
  world.take_aim(grip + drag)
}

// Where this day's stripe is in the window. A higher grade is nearer its tip.
pub fn stripe_of(world: World, day: Int, grade: Int) -> Vec2 {
  puffs = world.scene.flight.comet.trail.puffs.filter(puff => puff.released_at / 8 == day)
  puff = puffs.max_by(one => one.plume.dust) else panic("that day's puffs are in the sky")
  world.camera.to_window(Grain.of(puff, grade, world.now()).at)
}

pub fn touch_dust_of(edit world: World, day: Int) {
  world.touch_dust(stripe_of(world, day, 20))
  expect world.highlight?.day == day
}
