// The solar wind, shown as faint streaks that fly out from the star. They swerve and shine in a
// gust.
import gpu
import graphics { RenderPass }
import math { tau }
import shading { Quad, direction, fract, random, rgb, smoothstep }
import ../physics/wind { Gust, gust_at, wind_speed }
import ../world { World }
import ./glow { Glow }

const mote_count = 9000
const mote_color = rgb(0.45, 0.6, 1)
const reach: F32 = 5

pub fn draw(edit pass: RenderPass, world: World) {
  (seconds, pixel, gusts) = (world.time(), world.camera.pixel(), world.scene.wind.gusts)
  motes = gpu.Buffer.filled_by(mote_count, k => mote(k, seconds, gusts, pixel))
  glow.draw(edit pass, motes.size, k => motes.items()[k])
}

// A mote has no state, since the time and the gusts say where it is.
fn mote(k: Int, seconds: F32, gusts: [Gust], pixel: F32) -> Glow {
  outward = direction(random(2 *% k) * tau)
  distance = fract(random(2 *% k +% 1) + seconds * wind_speed / reach) * reach
  gust = gust_at(gusts, outward * distance)
  velocity = outward * wind_speed + gust * 2
  presence = smoothstep(0.1, 1, distance) * smoothstep(reach, 2, distance)
  Glow {
    quad: Quad {
      center: outward * distance + gust * 0.1,
      across: velocity * 0.035,
      down: velocity.normalize_or_zero().perpendicular() * (pixel * 1.2),
    },
    light: mote_color * ((0.008 + gust.length() * 0.7) * presence),
  }
}
