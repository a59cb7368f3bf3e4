// Everything in the sky, and the clock that moves it.
import shading { Vec2 }
import ./arrivals
import ./camera { Camera }
import ./flight { Flight }
import ./physics/gas { GasTail }
import ./physics/time { Instant, ticks_per_second }
import ./physics/wind { Wind }

// The first comet is already rounding the star, so that there are tails to see from the start.
const head_start = 18 * ticks_per_second

// The close-up shows this far from the comet's axis, in the units of its shape.
pub const close_up_reach: F32 = 1.45

// `ahead` is how far the clock has run past the last tick, as a fraction of one.
pub type World {
  pub readonly flight: Flight,
  pub readonly gas: GasTail = GasTail.new(),
  pub readonly wind: Wind = Wind.new(),
  pub readonly camera: Camera,
  pub readonly ahead: F32 = 0,
}

pub fn World.new() -> World {
  var world = World { flight: arrivals.opening(), camera: Camera.on(Vec2.zero()) }
  for _ in 0..head_start { world.tick() }
  world.camera = Camera.on(world.comet_at())
  world
}

pub fn World.resize(edit self, window: Vec2) { @camera.window = window }

pub fn World.comet_at(self) -> Vec2 { @flight.body(@ahead).at }

pub fn World.now(self) -> Instant { Instant { tick: @flight.comet.trail.now, ahead: @ahead } }

// The time in seconds since this comet arrived.
pub fn World.time(self) -> F32 { @now().ticks_since(0) / F32(ticks_per_second) }

// The pointer has swept between these places in the window, in this many seconds.
pub fn World.stir(edit self, from: Vec2, to: Vec2, seconds: F32) {
  (start, end) = (@camera.to_sky(from), @camera.to_sky(to))

  // A quick sweep covers a long way in one frame, and shouldn't skip over the tail.
  gusts = ((end - start).length() / 0.12).ceil().to_int_clamped(0, 8)
  for k in 0..gusts {
    @wind.stir(
      start.mix(end, (F32(k) + 0.5) / F32(gusts)),
      (end - start) * (0.25 / max(seconds, 0.004)),
    )
  }
}

pub fn World.advance(edit self, seconds: F32) {
  @ahead += seconds * F32(ticks_per_second)
  while @ahead >= 1 {
    @tick()
    @ahead -= 1
  }

  @camera.follow(@comet_at(), seconds)
}

fn World.tick(edit self) {
  @flight.tick()
  @wind.tick()
  if @flight.comet.trail.puffs.last() is some(newest) { @gas.tick(newest, @wind) }
}
