// Everything in the sky, and the clock that moves it.
import shading { Vec2 }
import ./arrivals
import ./camera { Camera }
import ./flight { Flight, ticks_per_second }

// `ahead` is how far the clock has run past the last tick, as a fraction of one.
pub type World {
  pub readonly flight: Flight,
  pub readonly camera: Camera,
  pub readonly ahead: F32 = 0,
}

pub fn World.new() -> World {
  flight = arrivals.opening()
  World { camera: Camera.on(flight.body().at), flight }
}

pub fn World.resize(edit self, window: Vec2) { @camera.window = window }

pub fn World.comet_at(self) -> Vec2 { @flight.body(@ahead).at }

// The time in seconds since this comet arrived.
pub fn World.time(self) -> F32 {
  (F32(@flight.comet.trail.now) + @ahead) / F32(ticks_per_second)
}

pub fn World.advance(edit self, seconds: F32) {
  @ahead += seconds * F32(ticks_per_second)
  while @ahead >= 1 {
    @flight.tick()
    @ahead -= 1
  }

  @camera.follow(@comet_at(), seconds)
}
