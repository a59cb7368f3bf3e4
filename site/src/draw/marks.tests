import shading { vec2 }
import ../testing/worlds { dabbed, run_to_day, touch_dust_of }

// The dust that each patch of the opening comet loses in a day, by its patches before and after.
fn dust_lost_on(day: Int) -> List<Int> {
  var world = World.new()
  while world.day() <= day { world.advance(0.1) }
  world.go_to(day - 1)
  before = copy world.scene.flight.comet.nucleus.patches
  world.go_to(day)
  after = world.scene.flight.comet.nucleus.patches
  List.filled_by(patch_count, id => max(Int(before[id].dust) - after[id].dust, 0))
}

fn expect_marks_for(world: World, lost: [Int]) {
  marks = marks_of(world)
  expect not marks.is_empty()
  for id, dust in lost {
    expect marks.count(mark => mark.id == id) == if dust > 0 { 1 } else { 0 }
  }

  for mark in marks {
    expect 0.3 < mark.strength <= 1.0001
    expect marks.all(other => (mark.strength > other.strength) == (lost[mark.id] > lost[other.id]))
  }
}

test "the marks are on the patches that lost dust that day, the more strongly the more they lost" {
  var world = World.new()
  lost = dust_lost_on(60)
  expect marks_of(world).is_empty()
  world.go_to(100)
  touch_dust_of(edit world, 60)
  expect_marks_for(world, lost)

  world.go_to(60)
  expect_marks_for(world, lost)
  world.advance(2)
  expect_marks_for(world, lost)
  world.go_to(59)
  expect world.highlight is none and marks_of(world).is_empty()
}

test "only the dusty dab is marked, even once it's scraped off, and not for the same size" {
  var world = World.new()
  world.start_over()
  world.dab(vec2(-0.75, 0), :dust)
  world.dab(vec2(0.85, -0.1), :ice)
  painted = copy world.scene.flight.comet.nucleus.patches
  world.throw_anywhere()
  for _ in 0..200 { world.advance(0.1) }

  burst = world.scene.flight.comet.trail.puffs
    .filter(puff => puff.released_at / 8 < world.day() - 20)
    .max_by(puff => puff.plume.dust)
  touch_dust_of(edit world, (burst?.released_at else panic("it has a fan")) / 8)
  marks = marks_of(world)
  expect not marks.is_empty() and marks.all(mark => painted[mark.id].dust > 0)

  for mark in marks { world.dab(mark.at, each(:rock, :ice)) }
  expect marks.all(mark => world.scene.flight.comet.nucleus.patches[mark.id].dust == 0)
  expect marks_of(world) == marks
  world.choose_kinship(:size)
  expect marks_of(world).is_empty()
}

test "dust that left before the timeline's start has its patches marked too" {
  set_time_limit(2m)
  var world = World.new()
  while world.day() < 1300 { world.advance(1.0 / 60.0) }
  expect world.first_day() == 300
  world.go_to(300)
  expect world.scene.flight.comet.trail.puffs.size == 1440
  touch_dust_of(edit world, 250)
  expect_marks_for(world, dust_lost_on(250))
}

test "the marks turn with the comet" {
  var world = World.new()
  touch_dust_of(edit world, 60)
  before = marks_of(world)

  // This is a quarter of a turn.
  world.advance(0.5)
  for k, mark in marks_of(world) {
    expect (mark.at - before[k].at.perpendicular()).length() < 0.01
  }
}

test "an outburst's stripe marks just the five patches, and has ten times any later day's dust" {
  var world = dabbed(:dust)
  painted = copy world.scene.flight.comet.nucleus.patches
  world.prime_outburst()
  run_to_day(edit world, 141)
  touch_dust_of(edit world, 101)
  marks = marks_of(world)
  expect marks.size == 5 and marks.all(mark => painted[mark.id].dust > 0)

  var by_day = List.filled(142, 0)
  for puff in world.scene.flight.comet.trail.puffs {
    by_day[puff.released_at / 8] += puff.plume.dust
  }

  expect by_day[102..].all(later => by_day[101] > later * 10)
}
