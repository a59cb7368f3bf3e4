// Soft spots of light, in their tens of thousands.
import graphics { RenderPass }
import shading { Quad, Rgb, Vec2, vec2 }

// A spot that fills the quad, and fades from this light in its middle to nothing at its edge.
pub data Glow { quad: Quad, light: Rgb }

// `offset` is 0 in the middle of the spot, and has a length of 1 at its edge.
data Corner { offset: Vec2, light: Rgb }

const corners: [Vec2; 6] = [
  vec2(-1, -1), vec2(1, -1), vec2(-1, 1), vec2(-1, 1), vec2(1, -1), vec2(1, 1),
]

// They're drawn as one list of triangles, which a slow GPU takes far faster than as many instances.
pub fn draw(edit pass: RenderPass, count: Size, glow_of: pure fn(Size) -> Glow) {
  camera = pass.camera
  pass.draw(
    :triangles,
    count * 6,
    1,
    :add,
    (number, _) => {
      (glow, offset) = (glow_of(number / 6), corners[number % 6])
      at = glow.quad.center + glow.quad.across * offset.x + glow.quad.down * offset.y
      (camera.project(at), Corner { offset, light: glow.light })
    },
    (_, corner, _) => corner.light.with_alpha(max(1 - corner.offset.length_squared(), 0).powi(2)),
  )
}
