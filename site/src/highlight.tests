import shading { vec2 }
import ./physics/time { ticks_per_day }
import ./world { World }

test "touching a grain finds that grain's own day and size, all over the fan" {
  world = World.new()
  puffs = world.flight.comet.trail.puffs
  for ticks_ago in [300, 500, 800] {
    for grade in [12, 24, 36] {
      touched = Grain.of(puffs[puffs.size - ticks_ago], grade, world.now())
      expect grain_near(touched.at, 0.05, puffs, world.now()) == touched
    }
  }
}

test "there's no grain in the empty sky, or when nothing has been shed" {
  world = World.new()
  expect grain_near(vec2(1.5, 1), 0.05, world.flight.comet.trail.puffs, world.now()) is none
  expect grain_near(world.comet_at(), 0.05, [], world.now()) is none
}

test "a moment is every size from one day, and a size is one grain from every tick" {
  world = World.new()
  puffs = world.flight.comet.trail.puffs
  grains =
    puffs.flat_map(puff => List.filled_by(grade_count, grade => Grain.of(puff, grade, world.now())))
  touched = Grain.of(puffs[500], 20, world.now())

  same_moment = grains.filter(grain => Highlight.of(touched, :moment).includes(grain))
  expect same_moment.size == grade_count * ticks_per_day
  expect same_moment.all(grain => (grain.age - touched.age).abs() < 1)

  same_size = grains.filter(grain => Highlight.of(touched, :size).includes(grain))
  expect same_size.size == puffs.size
  expect same_size.all(grain => grain.lift.is_near(touched.lift, 0.02))
}
