// How the comet stands in the close-up. A place on the comet turns and shrinks with it, and a place
// in the close-up doesn't. Both are measured from its axis.
import shading { Vec2, vec2 }

// Rotating by `facing` takes a direction on the comet to its direction in the sky, which is also
// its direction in the close-up. `size` is its width, as a fraction of what it was at the start.
pub data Pose { facing: Vec2, size: F32 }

pub fn Pose.to_close_up(self, on_comet: Vec2) -> Vec2 { on_comet.rotate(@facing) * @size }

pub fn Pose.to_comet(self, in_close_up: Vec2) -> Vec2 { unturned(in_close_up, @facing) / @size }

// The reverse of rotating by `facing`.
pub fn unturned(in_sky: Vec2, facing: Vec2) -> Vec2 { in_sky.rotate(vec2(facing.x, -facing.y)) }
