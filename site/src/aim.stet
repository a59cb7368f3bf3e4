// A throw that's being aimed. The comet stays where it was caught, and the drag sets its velocity.
import shading { Vec2, sqrt }
import ./physics/kepler { gravity }
import ./physics/orbit { Orbit }

// A press this near the comet catches it. This and the next two are in CSS pixels.
pub const catch_radius: F32 = 30

// A shorter drag than this throws nothing, so a tap on the comet leaves its orbit alone.
const shortest_drag: F32 = 8

// A drag of this length gives the speed of a circular orbit, however far out the comet is.
const circling_drag: F32 = 120

// `comet` is in the sky, and `grip` and `pointer` are in the window.
pub data Aim { comet: Vec2, grip: Vec2, pointer: Vec2 }

pub fn Aim.velocity(self) -> Vec2? {
  drag = @pointer - @grip
  if drag.length() < shortest_drag { return none }
  drag * @speed_per_pixel()
}

pub fn Aim.orbit(self) -> Orbit? { Orbit.thrown(@comet, try @velocity()) }

// The drag that would give this orbit. It differs from the real one where a throw meets its limits.
pub fn Aim.arrow(self, orbit: Orbit) -> Vec2 { orbit.after(0).velocity / @speed_per_pixel() }

fn Aim.speed_per_pixel(self) -> F32 { sqrt(gravity / @comet.length()) / circling_drag }
