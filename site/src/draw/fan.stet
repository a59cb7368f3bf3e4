// The dust tail. Each grain stands for a cloud of others like it, so it's drawn as a faint smudge
// that reaches to the next grades in its puff. Some grains glint as well.
import gpu
import graphics { RenderPass }
import shading { Quad, Rgb, random, rgb, saturate, sin, sqrt }
import ../highlight { Highlight }
import ../physics/dust { Grain, grade_count, smudge_of }
import ../physics/time { Instant }
import ../rules/trail { Puff }
import ../world { World }
import ./glow { Glow }
import ./light { highlight_color }

const coarse_color = rgb(1, 0.3, 0.07)
const fine_color = rgb(1, 0.74, 0.42)
const share_that_glints: F32 = 0.1

// `light` is all that the grain gives off, which is spread over its smudge. `luck` is a random
// number from 0 to 1.
pub data Speck { smudge: Quad, light: Rgb, luck: F32 }

// Works out every grain on the GPU. It's none if there's no dust in the sky.
pub fn specks(world: World) -> gpu.Buffer<Speck>? {
  specks_of(world.scene.flight.comet.trail.puffs, world.now(), world.highlight)
}

fn specks_of(in_sky: [Puff], now: Instant, highlight: Highlight?) -> gpu.Buffer<Speck>? {
  dusty = in_sky.filter(puff => puff.plume.dust > 0)
  if dusty.is_empty() { return none }

  (puffs, gain) = (gpu.Buffer.of(dusty), gain_for(dusty))
  gpu.Buffer.filled_by(dusty.size * grade_count, k => {
    puff = puffs.items()[k / grade_count]
    grain = Grain.of(puff, k % grade_count, now)
    Speck {
      smudge: smudge_of(puff, grain),
      light: tint(grain, highlight) * (brightness(puff, grain) * gain),
      luck: random(grain.released_at *% grade_count +% grain.grade),
    }
  })
}

// The eye adapts, so a thin tail is brightened and a thick one dimmed.
fn gain_for(puffs: [Puff]) -> F32 {
  min(sqrt(2_000_000 / F32(puffs.sum(puff => puff.plume.dust))), 3)
}

// Young dust is so crowded that it would burn the picture out, and old dust so thin that it would
// vanish. This evens them out, as a long exposure does.
fn brightness(puff: Puff, grain: Grain) -> F32 {
  exposure = (0.02 + grain.age / 50) / (0.3 + grain.at.length() * puff.source.comet.at.length() * 2)
  F32(puff.plume.dust) / 1000 * (0.15 + grain.lift) * exposure
}

// Highlighted dust shines from end to end, and the rest is dimmed.
fn tint(grain: Grain, highlight: Highlight?) -> Rgb {
  natural = coarse_color.mix(fine_color, sqrt(grain.lift)) * grain.visibility()
  chosen = highlight else return natural
  if chosen.includes(grain.released_at, grain.grade) {
    highlight_color(chosen.kinship) * (sqrt(grain.freshness()) * 4)
  } else {
    natural * 0.4
  }
}

pub fn draw_haze(edit pass: RenderPass, specks: gpu.Buffer<Speck>) {
  glow.draw(edit pass, specks.size, k => {
    speck = specks.items()[k]
    area = speck.smudge.across.cross(speck.smudge.down).abs()
    Glow { quad: speck.smudge, light: speck.light * (0.000036 / area) }
  })
}

pub fn draw_glints(edit pass: RenderPass, specks: gpu.Buffer<Speck>, world: World) {
  (radius, seconds) = (world.camera.pixel() * 1.4, world.time())

  // In a small window the glints crowd together, so each is fainter.
  strength = min((0.005 / radius).powi(2), 1.5)
  glow.draw(edit pass, specks.size, k => {
    speck = specks.items()[k]
    at = speck.smudge.center + speck.smudge.down * sin(speck.luck * 7000)
    twinkle = saturate(sin(seconds * 2.5 + speck.luck * 9000)).powi(4)
    Glow {
      quad: Quad.square(at, if speck.luck < share_that_glints { radius } else { 0 }),
      light: speck.light * ((0.3 + twinkle * 1.5) * strength),
    }
  })
}
