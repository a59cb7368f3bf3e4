import shading { vec2 }
import ./testing/worlds { stripe_of, touch_dust_of }

test "a press on the comet only throws it if it's released" {
  var world = World.new()
  (ending, before) = (each(Ending.all), copy world.scene)
  grip = world.camera.to_window(world.comet_at())
  var press = SkyPress.begin(edit world, 1, grip)
  press.settle()
  press.move_to(edit world, grip + vec2(-60, -100))
  press.end(edit world, ending)
  expect world.aim is none and (world.scene != before) == (ending == :released)
}

test "a touch is only taken back if it's interrupted before it has settled" {
  var world = World.new()
  (ending, has_settled) = (each(Ending.all), each(false, true))
  touch_dust_of(edit world, 60)
  var press = SkyPress.begin(edit world, 1, stripe_of(world, 80, 20))
  if has_settled { press.settle() }
  press.end(edit world, ending)
  expect world.highlighted_day() == if ending == :interrupted and not has_settled { 60 } else { 80 }
}

test "a press only slides along the fan if it began on it" {
  var world = World.new()
  is_on_fan = each(false, true)
  start = if is_on_fan { stripe_of(world, 60, 20) } else { vec2(800, 400) }
  var press = SkyPress.begin(edit world, 1, start)
  if each(false, true) { press.settle() }
  press.move_to(edit world, stripe_of(world, 80, 20))
  expect world.highlighted_day() == if is_on_fan { 80 } else { none }
}
