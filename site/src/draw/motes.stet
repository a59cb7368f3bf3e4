// The solar wind, shown as faint streaks that fly out from the star, and swerve and shine in a
// gust.
import gpu
import graphics { RenderPass }
import math { tau }
import shading { Quad, direction, fract, random, rgb, smoothstep }
import ../physics/wind { Gust, gust_at, wind_speed }
import ../world { World }
import ./light { soft_dot }

const mote_count = 9000
const reach: F32 = 5

data Mote { streak: Quad, brightness: F32 }

pub fn draw(edit pass: RenderPass, world: World) {
  (seconds, pixel) = (world.time(), world.camera.pixel())
  gusts = world.wind.gusts
  pass.draw_quads(
    gpu.Buffer.filled_by(mote_count, k => Mote.of(k, seconds, gusts, pixel)),
    :add,
    mote => mote.streak,
    (fragment, mote) => rgb(0.45, 0.6, 1).with_alpha(soft_dot(fragment.uv) * mote.brightness),
  )
}

// A mote has no state, since the time and the gusts say where it is.
fn Mote.of(k: Int, seconds: F32, gusts: [Gust], pixel: F32) -> Mote {
  outward = direction(random(2 *% k) * tau)
  distance = fract(random(2 *% k +% 1) + seconds * wind_speed / reach) * reach
  gust = gust_at(gusts, outward * distance)
  velocity = outward * wind_speed + gust * 2
  Mote {
    streak: Quad {
      center: outward * distance + gust * 0.1,
      across: velocity * 0.035,
      down: velocity.normalize_or_zero().perpendicular() * (pixel * 1.2),
    },
    brightness: (0.008 + gust.length() * 0.7) * smoothstep(0.1, 1, distance)
      * smoothstep(reach, 2, distance),
  }
}
