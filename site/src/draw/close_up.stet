// The view through the telescope: the nucleus turning in the starlight, and its jets.
import browser
import gpu
import graphics { Frame }
import shading {
  Camera2d, Rgb, Rgba, Vec2, black, exp, noise, rgb, smoothstep, transparent, vec2, white,
}
import ../world { World, brush_radius, close_up_reach }
import ./jets
import ./light { developed, draw_curtain, starlight }
import ./marks
import ./terrain { Spot, Terrain }

pub fn draw(canvas: HTMLCanvasElement, world: World, brush_at: Vec2?) {
  var frame = Frame.new(canvas)
  area = Camera2d { top_left: vec2(-1, -1) * close_up_reach, size: vec2(2, 2) * close_up_reach }
  (terrain, seconds) = (Terrain.of(world, area.size.y / F32(frame.height)), world.time())
  spots = gpu.Buffer.of(Spot.all(world.scene.flight))

  scene = frame.render_to_texture(frame.width, frame.height, transparent, (edit pass) => {
    pass.camera = area
    pass.fill(pixel => surroundings(pixel.position_2d(), terrain, seconds))
    pass.fill_with_alpha(:alpha, pixel => terrain.color_at(pixel.position_2d(), spots.items()))
    jets.draw(edit pass, world)
    if brush_at is some(center) {
      pass.fill_with_alpha(:add, pixel => brush_outline(pixel.position_2d() - center))
    }
  })

  frame.render_to_screen(black, (edit pass) => {
    pass.camera = area
    pass.fill(pixel => developed(pixel.sample(scene, pixel.uv).rgb()))
    marks.draw(edit pass, world)
    draw_curtain(edit pass, world.curtain)
  })
}

fn brush_outline(offset: Vec2) -> Rgba {
  white.with_alpha(smoothstep(0.018, 0, (offset.length() - brush_radius).abs()))
}

// A thin haze, which glows on the star's side and shows the shadow that the nucleus casts.
fn surroundings(at: Vec2, terrain: Terrain, seconds: F32) -> Rgb {
  (along, aside) = (at.dot(terrain.sunward), at.cross(terrain.sunward))
  beams = 0.6 + noise(vec2(aside * 9, along * 0.4 + seconds * 0.8)) * 0.7
  haze = rgb(0.004, 0.007, 0.017) * beams
    + starlight * (exp((along - close_up_reach) * 4 - aside * aside * 1.5) * 0.25 * beams)
  rgb(0.001, 0.0015, 0.004) + haze * terrain.daylight_at(at)
}
