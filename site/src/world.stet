// Everything in the sky, and the clock that moves it.
import shading { Vec2, exp, mix }
import ./arrivals
import ./camera { Camera }
import ./flight { Flight, unturned }
import ./physics/gas { GasTail }
import ./physics/time { Instant, ticks_per_second }
import ./physics/wind { Wind }
import ./rules/nucleus { Brush }

// The first comet is already rounding the star, so that there are tails to see from the start.
const head_start = 18 * ticks_per_second

// The close-up shows this far from the comet's axis, in the units of its shape.
pub const close_up_reach: F32 = 1.45
pub const brush_radius: F32 = 0.16

// `ahead` is how far the clock has run past the last tick, as a fraction of one. `pace` is how fast
// the clock runs, and is usually 1.
pub type World {
  pub readonly flight: Flight,
  pub readonly gas: GasTail = GasTail.new(),
  pub readonly wind: Wind = Wind.new(),
  pub readonly camera: Camera,
  pub readonly ahead: F32 = 0,
  pace: F32 = 1,
}

pub fn World.new() -> World {
  var world = World { flight: arrivals.opening(), camera: Camera.on(Vec2.zero()) }
  for _ in 0..head_start { world.tick() }
  world.camera = Camera.on(world.comet_at())
  world
}

pub fn World.resize(edit self, window: Vec2) { @camera.window = window }

pub fn World.comet_at(self) -> Vec2 { @flight.body(@ahead).at }

pub fn World.now(self) -> Instant { Instant { tick: @flight.comet.trail.now, ahead: @ahead } }

// The time in seconds since this comet arrived.
pub fn World.time(self) -> F32 { @now().ticks_since(0) / F32(ticks_per_second) }

// The pointer has swept between these places in the window, in this many seconds.
pub fn World.stir(edit self, from: Vec2, to: Vec2, seconds: F32) {
  (start, end) = (@camera.to_sky(from), @camera.to_sky(to))

  // A quick sweep covers a long way in one frame, and shouldn't skip over the tail.
  gusts = ((end - start).length() / 0.12).ceil().to_int_clamped(0, 8)
  for k in 0..gusts {
    @wind.stir(
      start.mix(end, (F32(k) + 0.5) / F32(gusts)),
      (end - start) * (0.25 / max(seconds, 0.004)),
    )
  }
}

// Paints under a place in the close-up.
pub fn World.paint(edit self, at: Vec2, brush: Brush) {
  size = @flight.size()
  @flight.paint(unturned(at, @flight.facing(@ahead)) / size, brush, brush_radius / size)
}

pub fn World.set_spin(edit self, turns_per_second: F32) { @flight.spin = turns_per_second }

// Real time passes, and the clock eases toward this pace. A pace of 0 stops it at once.
pub fn World.advance(edit self, seconds: F32, pace: F32 = 1) {
  @pace = if pace == 0 { 0 } else { mix(pace, @pace, exp(seconds * -14)) }
  @ahead += seconds * @pace * F32(ticks_per_second)
  while @ahead >= 1 {
    @tick()
    @ahead -= 1
  }

  @camera.follow(@comet_at(), seconds)
}

fn World.tick(edit self) {
  @flight.tick()
  @wind.tick()
  if @flight.comet.trail.puffs.last() is some(newest) { @gas.tick(newest, @wind) }
}
