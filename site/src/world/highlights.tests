import shading { vec2 }
import ../testing/worlds { run_for }

test "a touch highlights the grain that's drawn under it, between ticks and at any zoom" {
  var world = World.new()
  world.zoom_by(each(0.5, 4))
  world.advance(0.015)
  puffs = world.scene.flight.comet.trail.puffs
  for k in 200..900 by 37 {
    grain = Grain.of(puffs[k], 10 + k % 30, world.now())
    world.touch_dust(world.camera.to_window(grain.at))
    expect world.highlight
      == Highlight { kinship: :moment, day: puffs[k].released_at / 8, grade: grain.grade }
  }
}

test "a touch reaches 16 pixels beyond the fan, and no farther" {
  var world = World.new()

  // Light pushes the dust outward, so on the star's side the nearest is what has just been shed.
  head = world.camera.to_window(world.comet_at())
  sunward = world.comet_at().normalize_or_zero() * -1
  world.touch_dust(head + sunward * 15)
  expect world.highlight is not none
  world.touch_dust(head + sunward * 17)
  expect world.highlight is none
}

test "a highlight ends when its dust has faded" {
  var world = World.new()
  world.touch_dust(world.camera.to_window(vec2(-0.3, -1.2)))
  run_for(edit world, 2)
  expect world.highlight is not none
  run_for(edit world, 24)
  expect world.highlight is none
}
