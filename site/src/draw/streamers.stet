// The gas tail, drawn as a bundle of thin rays inside one wide glow, with a knot for each outburst.
import gpu
import graphics { RenderPass }
import shading { Quad, Rgb, Vec2, noise, random, rgb, smoothstep, sqrt, vec2 }
import ../physics/gas { Wisp }
import ../world { World }
import ./glow { Glow }
import ./light { coma_green, gas_blue }

const ray_count = 26

// `side` runs from -1 to 1 across the ray.
data Edge { light: Rgb, side: F32 }

pub fn draw(edit pass: RenderPass, world: World) {
  (comet, camera, pixel) = (world.comet_at(), pass.camera, world.camera.pixel())
  blown = world.scene.gas.wisps.map(wisp => wisp.blown(world.ahead, comet, world.scene.wind))
  if blown.size < 2 { return }

  wisps = gpu.Buffer.of(blown)
  pass.draw(
    :triangle_strip,
    2 * blown.size,
    ray_count,
    :add,
    (corner, ray) => {
      (wisp, side) = (wisps.items()[corner / 2], F32(corner % 2) * 2 - 1)
      across = ray_offset(wisp, ray) + side * max(ray_width(wisp, ray), pixel * 1.5)
      at = wisp.at() + wisp.outward().perpendicular() * across
      (camera.project(at), Edge { light: ray_light(wisp, ray), side })
    },
    (_, edge, _) => edge.light.with_alpha(max(1 - edge.side * edge.side, 0).powi(3)),
  )

  knots = blown.filter(wisp => wisp.knot > 0).map(wisp => knot_glow(wisp))
  if not knots.is_empty() { glow.draw(edit pass, knots.size, k => knots[k]) }
}

// An oval that lies along the tail, and swells as the tail does.
fn knot_glow(wisp: Wisp) -> Glow {
  across = wisp.outward() * ray_width(wisp, 0)
  Glow {
    quad: Quad { center: wisp.at(), across, down: across.perpendicular() * 0.6 },
    light: gas_blue * (wisp.knot_density() * 0.6),
  }
}

// Ray 0 is the wide glow, and runs down the middle.
fn ray_offset(wisp: Wisp, ray: Int) -> F32 {
  if ray == 0 { return 0 }

  (along, release) = (max(wisp.offset.x, 0), F32(wisp.released_at))
  splay = (F32(ray) / F32(ray_count) * 2 - 1) * (0.4 + random(ray) * 0.6)
  flutter = noise(vec2(release * 0.03, splay * 1.5)) - 0.5
  fraying = (noise(vec2(release * 0.05, F32(ray) * 3)) - 0.5) * wisp.offset.y.abs()
  splay * (sqrt(along) * 0.035 + along * 0.05) + flutter * along * 0.035 + fraying * 0.3
}

fn ray_width(wisp: Wisp, ray: Int) -> F32 {
  along = max(wisp.offset.x, 0)
  if ray == 0 {
    0.04 + sqrt(along) * 0.13
  } else {
    0.005 + along * (0.004 + random(ray + 50) * 0.018)
  }
}

fn ray_light(wisp: Wisp, ray: Int) -> Rgb {
  (life, density) = (wisp.life(), wisp.density())
  if ray == 0 { return gas_blue * (density * 0.3) }

  shimmer = noise(vec2(F32(wisp.released_at) * 0.012, F32(ray) * 5)).powi(2)
  gas_blue.mix(coma_green, smoothstep(0.2, 0, life) * 0.4) * (density * shimmer * 0.75)
}
