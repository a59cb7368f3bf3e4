// Everything in the sky, and the clock that moves it.
import shading { Vec2, exp, mix }
import ./aim { Aim, catch_radius }
import ./arrivals
import ./camera { Camera }
import ./flight { Flight, frost_line, unturned }
import ./highlight { Highlight, Kinship, grain_near }
import ./physics/gas { GasTail }
import ./physics/time { Instant, ticks_per_second }
import ./physics/wind { Wind }
import ./rules/nucleus { Brush }

// The first comet is already rounding the star, so that there are tails to see from the start.
const head_start = 18 * ticks_per_second

// The clock hurries by this much while the comet is outside the frost line.
const frozen_pace: F32 = 2.5

// A touch finds dust that's within this many CSS pixels.
const touch_radius: F32 = 16

// The close-up shows this far from the comet's axis, in the units of its shape.
pub const close_up_reach: F32 = 1.45
pub const brush_radius: F32 = 0.16

// `ahead` is how far the clock has run past the last tick, as a fraction of one. `pace` is how fast
// the clock runs, and is usually 1.
pub type World {
  pub readonly flight: Flight,
  pub readonly gas: GasTail = GasTail.new(),
  pub readonly wind: Wind = Wind.new(),
  pub readonly camera: Camera,
  pub readonly ahead: F32 = 0,
  pub readonly aim: Aim? = none,
  pub readonly kinship: Kinship = :moment,
  pub readonly highlight: Highlight? = none,
  pub readonly seconds_watched: F32 = 0,
  pace: F32 = 1,
  seed: Int = 0,
}

pub fn World.new() -> World {
  var world = World { flight: arrivals.opening(), camera: Camera.on(Vec2.zero()) }
  for _ in 0..head_start { world.tick() }
  world.camera = Camera.on(world.comet_at())
  world
}

pub fn World.resize(edit self, window: Vec2) { @camera.window = window }

pub fn World.comet_at(self) -> Vec2 { @flight.body(@ahead).at }

pub fn World.now(self) -> Instant { Instant { tick: @flight.comet.trail.now, ahead: @ahead } }

// The time in seconds since this comet arrived.
pub fn World.time(self) -> F32 { @now().ticks_since(0) / F32(ticks_per_second) }

// The pointer has swept between these places in the window, in this many seconds.
pub fn World.stir(edit self, from: Vec2, to: Vec2, seconds: F32) {
  (start, end) = (@camera.to_sky(from), @camera.to_sky(to))

  // A quick sweep covers a long way in one frame, and shouldn't skip over the tail.
  gusts = ((end - start).length() / 0.12).ceil().to_int_clamped(0, 8)
  for k in 0..gusts {
    @wind.stir(
      start.mix(end, (F32(k) + 0.5) / F32(gusts)),
      (end - start) * (0.25 / max(seconds, 0.004)),
    )
  }
}

// Paints under a place in the close-up.
pub fn World.paint(edit self, at: Vec2, brush: Brush) {
  size = @flight.size()
  @flight.paint(unturned(at, @flight.facing(@ahead)) / size, brush, brush_radius / size)
}

pub fn World.set_spin(edit self, turns_per_second: F32) { @flight.spin = turns_per_second }

// Replaces the comet with a bare one, which waits to be painted and thrown.
pub fn World.start_over(edit self) {
  @seed += 1
  @flight = arrivals.bare(@seed)
  @gas = GasTail.new()
  @aim = none
  @highlight = none
}

// Highlights the dust under this place in the window, or nothing if there's none.
pub fn World.touch_dust(edit self, pointer: Vec2) {
  reach = max(touch_radius * @camera.pixel(), 0.04)
  touched = grain_near(@camera.to_sky(pointer), reach, @flight.comet.trail.puffs, @now())
  @highlight = touched.map(grain => Highlight.of(grain, @kinship))
}

pub fn World.choose_kinship(edit self, kinship: Kinship) {
  @kinship = kinship
  if edit @highlight is some(chosen) { chosen.kinship = kinship }
}

// A highlight ends when the last of its dust has faded.
fn World.drop_faded_highlight(edit self) {
  chosen = @highlight else return
  puffs = @flight.comet.trail.puffs
  is_in_sky = match chosen.kinship {
    :moment => chosen.puff(puffs) is not none
    :size => puffs.any(puff => puff.plume.dust > 0)
  }

  if not is_in_sky { @highlight = none }
}

pub fn World.is_on_comet(self, pointer: Vec2) -> Bool {
  (@camera.to_window(@comet_at()) - pointer).length() < catch_radius
}

// Time stops from now until the comet is let go.
pub fn World.catch_comet(edit self, pointer: Vec2) {
  @aim = Aim { comet: @flight.body().at, grip: pointer, pointer }
}

pub fn World.take_aim(edit self, pointer: Vec2) {
  if edit @aim is some(held) { held.pointer = pointer }
}

pub fn World.let_go(edit self) {
  if @aim.take()?.velocity() is some(velocity) { @flight.throw(velocity) }
}

pub fn World.cancel_throw(edit self) { @aim = none }

pub fn World.throw_anywhere(edit self) { @flight.throw(arrivals.good_throw(@comet_at(), @seed)) }

// Whether the comet is in flight where it's too cold for anything to happen.
pub fn World.is_frozen(self) -> Bool {
  @flight.orbit is not none and @comet_at().length() > frost_line
}

// Real time passes, and the clock eases toward this pace. A pace of 0 stops it at once.
pub fn World.advance(edit self, seconds: F32, pace: F32 = 1) {
  if @aim is not none { return }

  wanted = if @is_frozen() { pace * frozen_pace } else { pace }
  @pace = if wanted == 0 { 0 } else { mix(wanted, @pace, exp(seconds * -14)) }
  @ahead += seconds * @pace * F32(ticks_per_second)
  while @ahead >= 1 {
    @tick()
    @ahead -= 1
  }

  @seconds_watched += seconds
  @drop_faded_highlight()
  @camera.follow(@comet_at(), @flight.orbit is none, seconds)
}

fn World.tick(edit self) {
  @flight.tick()
  @wind.tick()
  if @flight.comet.trail.puffs.last() is some(newest) { @gas.tick(newest, @wind) }
}
