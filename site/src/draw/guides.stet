// The thin lines that explain the picture.
import gpu
import graphics { RenderPass }
import math { tau }
import shading { Quad, Rgba, Vec2, direction, rgba, saturate, sin }
import ../aim { Aim, catch_radius }
import ../flight { frost_line }
import ../physics/orbit { Orbit }
import ../world { World }
import ./light { highlight_color }

const orbit_gray = rgba(0.4, 0.5, 0.75, 0.1)
const frost_blue = rgba(0.3, 0.6, 0.9, 0.11)
const aim_white = rgba(0.8, 0.9, 1, 0.7)

data Line { from: Vec2, to: Vec2, color: Rgba }

pub fn draw(edit pass: RenderPass, world: World) {
  pixel = world.camera.pixel()
  var lines = dashed(circle(Vec2.zero(), frost_line, 480), frost_blue)
  if world.scene.flight.orbit is some(orbit) { lines.append(solid(path_of(orbit), orbit_gray)) }
  if world.aim is some(held) { lines.append(aim_lines(held, pixel)) }
  lines.append(release_ring(world))
  lines.append(catch_ring(world))

  pass.draw_quads(
    gpu.Buffer.of(lines),
    :alpha,
    line => line.quad(pixel * 1.2),
    (fragment, line) => line.color.rgb()
      .with_alpha(line.color.a * saturate(1.3 - (fragment.uv.y - 0.5).abs() * 2.6)),
  )
}

// A small ring marks where the comet was when it shed the highlighted dust.
fn release_ring(world: World) -> List<Line> {
  chosen = world.highlight else return []
  if chosen.kinship != :moment { return [] }

  puff = chosen.puff(world.scene.flight.comet.trail.puffs) else return []
  solid(
    circle(puff.source.comet.at, world.camera.pixel() * 6, 20),
    highlight_color(:moment).opaque(),
  )
}

// A comet that's waiting or held has a ring round it, which pulses to ask for a throw.
fn catch_ring(world: World) -> List<Line> {
  if world.scene.flight.orbit is not none and world.aim is none { return [] }

  radius = catch_radius * world.camera.pixel() * (0.65 + sin(world.time() * 3) * 0.08)
  solid(circle(world.comet_at(), radius, 40), aim_white)
}

// The orbit that the throw would give, and an arrow for the throw itself.
fn aim_lines(held: Aim, pixel: F32) -> List<Line> {
  orbit = held.orbit() else return []
  arrow = held.arrow(orbit) * pixel
  (tip, barb) = (held.comet + arrow, arrow.normalize_or_zero() * (pixel * -12))
  dashed(path_of(orbit), aim_white)
    + solid([held.comet, tip], aim_white)
    + solid(
      [tip + barb.rotate(direction(0.45)), tip, tip + barb.rotate(direction(-0.45))],
      aim_white,
    )
}

// The ends are square, so that lines in a row don't overlap.
fn Line.quad(self, half_width: F32) -> Quad {
  across = (@to - @from) / 2
  Quad {
    center: @from + across,
    across,
    down: across.normalize_or_zero().perpendicular() * half_width,
  }
}

fn solid(points: [Vec2], color: Rgba) -> List<Line> {
  List.filled_by(max(points.size - 1, 0), k => Line { from: points[k], to: points[k + 1], color })
}

fn dashed(points: [Vec2], color: Rgba) -> List<Line> {
  List.filled_by(points.size / 2, k => Line { from: points[2 * k], to: points[2 * k + 1], color })
}

fn circle(center: Vec2, radius: F32, sides: Size) -> List<Vec2> {
  List.filled_by(sides + 1, k => center + direction(F32(k) * tau / F32(sides)) * radius)
}

// The steps are shorter near the star, where the path bends most.
fn path_of(orbit: Orbit) -> List<Vec2> {
  var points = List<Vec2>(), days: F32 = 0
  while days < orbit.period {
    at = orbit.after(days).at
    points.push(at)
    days += at.length() * 2
  }

  points + [orbit.after(0).at]
}
