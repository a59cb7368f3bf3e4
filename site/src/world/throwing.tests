import shading { vec2 }
import ../testing/worlds { drag_comet, run_for }

test "time stops while a throw is aimed, and the comet then takes the orbit that was shown" {
  var world = World.new()
  drag_comet(edit world, vec2(-60, -100))
  (caught_at, caught_when) = (world.comet_at(), world.time())
  run_for(edit world, 1)
  expect world.time() == caught_when

  shown = copy world.aim?.orbit()
  world.let_go()
  expect world.scene.flight.orbit == shown and (world.comet_at() - caught_at).length() < 0.0001
  run_for(edit world, 1)
  expect (world.comet_at() - caught_at).normalize_or_zero().dot(vec2(-0.51, -0.86)) > 0.9
}

test "a tap on the comet leaves its orbit alone" {
  var world = World.new()
  before = copy world.scene.flight.orbit
  drag_comet(edit world, vec2(2, 1))
  world.let_go()
  expect world.scene.flight.orbit == before and world.aim is none
}

test "a throw that's canceled leaves the orbit alone" {
  var world = World.new()
  before = copy world.scene.flight.orbit
  drag_comet(edit world, vec2(-60, -100))
  world.cancel_throw()
  world.let_go()
  expect world.scene.flight.orbit == before and world.aim is none
}
