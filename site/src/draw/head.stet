// The comet's head, as it's seen from afar: a bright point in a green haze of fresh gas.
import gpu
import graphics { RenderPass }
import shading { Quad, Rgb, Vec2, exp, smoothstep, sqrt, white }
import ../world { World }
import ./light { coma_green }

const coma_radius: F32 = 0.26

// `vigor` is about 1 for a comet that's erupting well.
data Head { at: Vec2, vigor: F32, pixel: F32 }

pub fn draw(edit pass: RenderPass, world: World) {
  head = Head {
    at: world.comet_at(),
    vigor: sqrt(world.scene.gas.coma / 60_000),
    pixel: world.camera.pixel(),
  }

  pass.draw_quads(
    gpu.Buffer.of([head]),
    :add,
    seen => Quad.square(seen.at, coma_radius),
    (pixel, seen) => seen.light_at(pixel.position_2d()).opaque(),
  )
}

fn Head.light_at(self, at: Vec2) -> Rgb {
  (offset, outward) = (at - @at, @at.normalize_or_zero())

  // The wind flattens the coma on the side that faces the star.
  swept = offset.length() - offset.dot(outward) * 0.4
  coma = exp(swept * -42) * smoothstep(coma_radius, coma_radius * 0.4, offset.length())
  point = exp(-(offset.length() / (@pixel * 2.2)).powi(2))
  coma_green * (coma * @vigor * 1.1) + white * (point * (1.2 + @vigor * 2))
}
