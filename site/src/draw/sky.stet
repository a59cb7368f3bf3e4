// Puts the picture of the sky together.
import browser
import graphics { Frame }
import shading { black, transparent }
import ../world { World }
import ./backdrop
import ./fan
import ./guides
import ./head
import ./light { developed, draw_curtain, softened }
import ./motes
import ./streamers

pub fn draw(canvas: HTMLCanvasElement, world: World) {
  var frame = Frame.new(canvas)
  (area, window, time) = (world.camera.area(), world.camera.window, world.time())

  // The distant stars slide by far more slowly than the camera moves.
  far_corner = (area.top_left + area.size / 2) * 30 - window / 2

  dust = fan.specks(world)

  // Whatever is soft is drawn at half the size, which is four times as quick.
  haze = frame.render_to_texture(
    frame.width.ceil_div(2),
    frame.height.ceil_div(2),
    transparent,
    (edit pass) => {
      pass.camera = area
      pass.fill(pixel => backdrop.milky_way(far_corner + pixel.uv * window))
      if dust is some(specks) { fan.draw_haze(edit pass, specks) }
    },
  )

  scene = frame.render_to_texture(frame.width, frame.height, transparent, (edit pass) => {
    pass.camera = area
    pass.fill(pixel => {
      softened(pixel.sample(haze, pixel.uv).rgb())
        + backdrop.distant_stars(far_corner + pixel.uv * window, time)
        + backdrop.star(pixel.position_2d(), time)
    })

    if dust is some(specks) { fan.draw_glints(edit pass, specks, world) }
    motes.draw(edit pass, world)
    streamers.draw(edit pass, world)
    head.draw(edit pass, world)
  })

  frame.render_to_screen(black, (edit pass) => {
    pass.camera = area
    pass.fill(pixel => developed(pixel.sample(scene, pixel.uv).rgb()))
    guides.draw(edit pass, world)
    draw_curtain(edit pass, world.curtain)
  })
}
