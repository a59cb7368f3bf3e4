import shading { vec2 }

test "a highlight is described by its age or its size" {
  expect describe(Highlight { kinship: :moment, day: 100, grade: 9 }, 131)
    .starts_with("This dust all left 31 days ago.")
  expect describe(Highlight { kinship: :moment, day: 100, grade: 9 }, 100)
    .starts_with("This dust all left today.")
  expect describe(Highlight { kinship: :size, day: 100, grade: 23 }, 131)
    .contains("about 3.7 microns")
}

test "a highlight's age goes up by one as each day begins" {
  var world = World.new()
  world.touch_dust(world.camera.to_window(vec2(-0.3, -1.2)))
  chosen = copy world.highlight else panic("there's dust there")
  for _ in 0..20 {
    world.advance(1.0 / 60.0)
    days = world.flight.comet.trail.now / 8 - chosen.day
    expect caption(world).starts_with("This dust all left {days} days ago.")
  }
}

test "a new comet's captions lead from painting to throwing" {
  var world = World.new()
  expect caption(world) == hints[0]
  world.start_over()
  expect caption(world).starts_with("Paint some ice")
  world.paint(vec2(0, 0), :ice)
  expect caption(world).starts_with("Now drag")
  world.throw_anywhere()
  expect caption(world).starts_with("Nothing thaws")
}
