// The page's one World, and the ways in which the page changes it.
import shading { Vec2 }
import ./world { World }

pub var world = World.new()

pub fn advance(seconds: F32, window: Vec2) {
  @world.resize(window)
  @world.advance(seconds)
}
