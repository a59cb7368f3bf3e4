// Puts the picture of the sky together.
import browser
import gpu
import graphics { Frame, RenderPass, Texture }
import shading { Vec2, black, transparent }
import ../world { World }
import ./backdrop
import ./fan { Speck }
import ./guides
import ./head
import ./light { developed, draw_curtain, softened }
import ./motes
import ./streamers

pub fn draw(canvas: HTMLCanvasElement, world: World) {
  var frame = Frame.new(canvas)
  (width, height, dust) = (frame.width, frame.height, fan.specks(world))

  // Whatever is soft is drawn at half the size, which is four times as quick.
  haze = frame.render_to_texture(
    width.ceil_div(2),
    height.ceil_div(2),
    transparent,
    (edit pass) => draw_soft(edit pass, world, dust),
  )
  scene = frame.render_to_texture(
    width,
    height,
    transparent,
    (edit pass) => draw_sharp(edit pass, world, dust, haze),
  )
  frame.render_to_screen(black, (edit pass) => {
    pass.camera = world.camera.area()
    pass.fill(pixel => developed(pixel.sample(scene, pixel.uv).rgb()))
    guides.draw(edit pass, world)
    draw_curtain(edit pass, world.curtain)
  })
}

fn draw_soft(edit pass: RenderPass, world: World, dust: gpu.Buffer<Speck>?) {
  (corner, window) = (far_corner(world), world.camera.window)
  pass.camera = world.camera.area()
  pass.fill(pixel => backdrop.milky_way(corner + pixel.uv * window))
  if dust is some(specks) { fan.draw_haze(edit pass, specks) }
}

fn draw_sharp(edit pass: RenderPass, world: World, dust: gpu.Buffer<Speck>?, haze: Texture) {
  (corner, window, time) = (far_corner(world), world.camera.window, world.time())
  pass.camera = world.camera.area()
  pass.fill(pixel => {
    softened(pixel.sample(haze, pixel.uv).rgb())
      + backdrop.distant_stars(corner + pixel.uv * window, time)
      + backdrop.star(pixel.position_2d(), time)
  })

  if dust is some(specks) { fan.draw_glints(edit pass, specks, world) }
  motes.draw(edit pass, world)
  streamers.draw(edit pass, world)
  head.draw(edit pass, world)
}

// Where the window's corner is among the distant stars, which slide by slowly as the camera moves.
fn far_corner(world: World) -> Vec2 {
  area = world.camera.area()
  (area.top_left + area.size / 2) * 30 - world.camera.window / 2
}
