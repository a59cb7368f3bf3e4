// The page's one World, and the ways in which the page changes it.
import shading { Vec2, vec2 }
import ./world { World }

pub var world = World.new()

// How the pointer has moved over the sky since the last frame.
data Sweep { from: Vec2, to: Vec2 }

var sweep: Sweep? = none

fn place_of(event: PointerEvent) -> Vec2 { vec2(F32(event.x), F32(event.y)) }

pub fn advance(seconds: F32, window: Vec2) {
  @world.resize(window)
  if @sweep is some(seen) {
    @world.stir(seen.from, seen.to, seconds)
    @sweep = Sweep { from: seen.to, to: seen.to }
  }

  @world.advance(seconds)
}

pub fn move_over_sky(event: PointerEvent) {
  @sweep = Sweep { from: @sweep?.from else place_of(event), to: place_of(event) }
}

// A pointer that comes back somewhere else hasn't swept through the sky on its way there.
pub fn leave_sky() { @sweep = none }
