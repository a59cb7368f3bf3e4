// The jets that stand on the erupting patches, in the close-up.
import gpu
import graphics { RenderPass }
import shading { Quad, Rgb, Vec2, exp, fract, noise, random, rgb, smoothstep, sqrt, vec2 }
import ../world { World }
import ./glow { Glow }

const vapor_color = rgb(0.2, 0.47, 1)
const dust_color = rgb(1, 0.62, 0.24)
const sparks_per_jet = 9

// Only an outburst's jets are held back to this. At their true strength they'd white out the comet.
const strongest: F32 = 2.6

// `span` goes from the patch to the tip of the jet.
data Jet { id: Int, base: Vec2, span: Vec2, light: Rgb }

pub fn draw(edit pass: RenderPass, world: World) {
  (jets, seconds) = (jets_of(world), world.time())
  if jets.is_empty() { return }

  pass.draw_quads(
    gpu.Buffer.of(jets),
    :add,
    jet => Quad {
      center: jet.base + jet.span / 2,
      across: jet.span / 2,
      down: jet.span.perpendicular() * 0.3,
    },
    (pixel, jet) => jet.light.with_alpha(plume(pixel.uv, F32(jet.id), seconds)),
  )

  sparks = jets.flat_map(jet => List.filled_by(sparks_per_jet, k => jet.spark(k, seconds)))
  glow.draw(edit pass, sparks.size, k => sparks[k])
}

fn jets_of(world: World) -> List<Jet> {
  // No jet ever stands on a patch that has no ice.
  claim every jet in result { world.scene.flight.comet.nucleus.patches[jet.id].ice > 0 }

  (flight, pose) = (world.scene.flight, world.pose())
  var jets = List<Jet>()
  for id, site in flight.sites {
    invariant every jet in jets { flight.comet.nucleus.patches[jet.id].ice > 0 }

    // A patch may have been scraped since the tick in which it erupted.
    (patch, strength) =
      (flight.comet.nucleus.patches[id], min(sqrt(flight.activity[id] / 500), strongest))
    if patch.ice == 0 or strength < 0.05 { continue }

    dustiness = smoothstep(0, 0.7, F32(patch.dust) / F32(patch.mass() + 1))
    jets.push(Jet {
      id,
      base: pose.to_close_up(site.at),
      span: site.normal.xy().normalize_or_zero().rotate(pose.facing) * (0.6 + strength * 0.7),
      light: vapor_color.mix(dust_color, dustiness) * strength,
    })
  }

  jets
}

// A cone that widens and thins along the quad, with billows that run up it.
fn plume(uv: Vec2, seed: F32, seconds: F32) -> F32 {
  off_axis = (uv.y - 0.5) / (0.02 + uv.x * 0.2)
  billows = noise(vec2(uv.x * 4 - seconds * 7, off_axis * 1.5 + seed * 3))
  exp(-off_axis * off_axis) * smoothstep(0, 0.04, uv.x) * (1 - uv.x).powi(2) * (0.4 + billows * 2)
    / (1 + uv.x * 5)
}

fn Jet.spark(self, k: Int, seconds: F32) -> Glow {
  seed = (@id * sparks_per_jet + k) * 2
  progress = fract(random(seed) + seconds * 1.8)
  path = @span + @span.perpendicular() * (random(seed + 1) - 0.5) * 0.5
  Glow { quad: Quad.square(@base + path * progress, 0.014), light: @light * ((1 - progress) * 2) }
}
