import shading { direction }

test "the star and the comet are both in a window of any shape" (
  bearing: u8,
  far: u8,
  is_tall: Bool,
) {
  comet = direction(F32(bearing)) * (0.3 + F32(far) / 88)
  var camera = Camera.new()
  camera.jump_to(comet)
  camera.window = if is_tall { vec2(390, 800) } else { vec2(1600, 700) }
  for place in [Vec2.zero(), comet] {
    seen = camera.to_window(place)
    expect 0 < seen.x < camera.window.x and 0 < seen.y < camera.window.y
    expect (camera.to_sky(seen) - place).length() < 0.0001
  }
}

test "zooming magnifies the sky, and leaves the comet where it is in the window" {
  var camera = Camera.new()
  camera.jump_to(vec2(1, 0))
  (comet, star) = (camera.to_window(vec2(1, 0)), camera.to_window(Vec2.zero()))
  camera.zoom_by(2)
  expect (camera.to_window(vec2(1, 0)) - comet).length() < 0.01
  expect (camera.to_window(Vec2.zero()) - (comet + (star - comet) * 2)).length() < 0.01
}
