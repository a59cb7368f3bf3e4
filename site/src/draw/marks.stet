// The marks on the patches that shed the highlighted dust, in the close-up.
import gpu
import graphics { RenderPass }
import shading { Quad, Rgba, Vec2, smoothstep, sqrt }
import ../rules/nucleus { patch_count }
import ../world { World }
import ./light { highlight_color }

// A mark on the patch that shed the most has this radius, with its rim. It's about half the way to
// the next patch.
const full_radius: F32 = 0.075

// `strength` is 1 for the patch that shed the most, and is enough to see even for the least.
data Mark { id: Int, at: Vec2, strength: F32 }

// They're drawn over the finished picture, so they look the same by day and by night.
pub fn draw(edit pass: RenderPass, world: World) {
  (marks, radius) = (marks_of(world), full_radius * world.scene.flight.size())
  if marks.is_empty() { return }

  pass.draw_quads(
    gpu.Buffer.of(marks),
    :alpha,
    mark => Quad.square(mark.at, radius * sqrt(mark.strength)),
    (pixel, mark) => mark.color_at((pixel.uv * 2 - 1).length()),
  )
}

fn marks_of(world: World) -> List<Mark> {
  // A patch is marked just if it shed dust on the day of a "Same moment" highlight.
  claim every id in 0..patch_count {
    (any mark in result { mark.id == id })
      == (world.highlight is some(chosen)
        and chosen.kinship == :moment
        and world.scene.flight.tally.dust_shed(chosen.day, id) > 0)
  }

  day = world.highlighted_day() else return []
  (flight, pose) = (world.scene.flight, world.pose())
  shed = List.filled_by(patch_count, id => flight.tally.dust_shed(day, id))
  most = shed.max() else panic("a comet has patches")
  var marks = List<Mark>()
  for id, dust in shed {
    if dust <= 0 { continue }

    marks.push(Mark {
      id,
      at: pose.to_close_up(flight.sites[id].at),
      strength: 0.35 + 0.65 * F32(dust) / F32(most),
    })
  }

  marks
}

// A dot with a dark rim, which sets it off from sunlit dust. `out` is 1 at its edge.
fn Mark.color_at(self, out: F32) -> Rgba {
  (highlight_color(:moment) * (@strength * smoothstep(0.8, 0.65, out))).with_alpha(
    smoothstep(1, 0.8, out)
  )
}
