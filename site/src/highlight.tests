import shading { Quad, direction, vec2 }
import ./physics/orbit { Orbit }
import ./physics/time { days_in, ticks_per_day }
import ./rules/patch { Plume }
import ./rules/trail { Source }
import ./testing/worlds { dabbed, run_for, run_to_day }
import ./world { World }

test "touching a grain finds that grain's own day and size, all over the fan" {
  world = World.new()
  puffs = world.scene.flight.comet.trail.puffs
  for ticks_ago in [300, 500, 800] {
    for grade in [12, 24, 36] {
      touched = Grain.of(puffs[puffs.size - ticks_ago], grade, world.now())
      expect grain_near(touched.at, 0.05, puffs, world.now()) == touched
    }
  }
}

fn sky_after(seconds: Int) -> World {
  var world = World.new()
  run_for(edit world, seconds)
  world
}

// The plain way: every grain of every dusty puff, apart from those that are too faint.
fn visible_grains(puffs: [Puff], now: Instant) -> List<Grain> {
  puffs
    .filter(puff => puff.plume.dust > 0)
    .flat_map(puff => List.filled_by(grade_count, grade => Grain.of(puff, grade, now)))
    .filter(grain => grain.visibility() > 0.03)
}

test "touching a grain finds that grain in an old fan, whose stripes have crossed" {
  set_time_limit(2m)
  world = sky_after(20)
  (puffs, now) = (world.scene.flight.comet.trail.puffs, world.now())

  // A search that only looked round its first guess took this one for a grain 13 days older.
  mistaken = Grain.of(puffs[1619 - puffs[0].released_at], 35, now)
  expect grain_near(mistaken.at, 0.08, puffs, now) == mistaken

  grains = visible_grains(puffs, now).filter(grain => grain.age > 1)
  for k in 0..grains.size by 251 {
    expect grain_near(grains[k].at, 0.08, puffs, now) == grains[k]
  }
}

// A throw, and how long the comet then flies.
data Leg { across: i8, down: i8, ticks: u8 }

// The puffs of a comet that's caught and thrown three times. There's one every 12 ticks, to keep
// the plain search quick, and their jets point all over.
fn puffs_of(start: Vec2, legs: [Leg]) -> List<Puff> {
  var puffs = List<Puff>(), at = start
  for leg in legs {
    orbit = Orbit.thrown(at, vec2(F32(leg.across), F32(leg.down)) / 4000)
    for step in 0..=leg.ticks % 40 {
      comet = orbit.after(days_in(F32(step) * 12))
      puffs.push(Puff {
        released_at: puffs.size * 12,
        plume: Plume { gas: 1, dust: puffs.size % 5 },
        source: Source { comet, jet: direction(F32(puffs.size) * 0.7) },
      })

      at = comet.at
    }
  }

  puffs
}

test "a touch finds the nearest grain of all, however the comet was thrown" (
  far: u8,
  legs: [Leg; 3],
  pick: u16,
  aside: (i8, i8),
) {
  puffs = puffs_of(vec2(0.3 + F32(far) / 102, 0), legs)
  now = Instant { tick: puffs.size * 12, ahead: 0.5 }
  grains = visible_grains(puffs, now)
  near = grains[pick % grains.size].at

  for scale in [0, 0.0001, 0.001, 0.01] {
    at = near + vec2(F32(aside.0), F32(aside.1)) * F32(scale)
    least = grains.map(grain => (grain.at - at).length()).min() else panic("one puff is dusty")
    found = grain_near(at, 0.1, puffs, now)
    if least < 0.1 {
      expect found is some(grain) and (grain.at - at).length() == least and grains.has(grain)
    } else {
      expect found is none
    }
  }
}

test "there's no grain in the empty sky, or when nothing has been shed" {
  world = World.new()
  expect grain_near(vec2(1.5, 1), 0.05, world.scene.flight.comet.trail.puffs, world.now()) is none
  expect grain_near(world.comet_at(), 0.05, [], world.now()) is none
}

test "a moment is every size from one day, and a size is one grain from every tick" {
  world = World.new()
  puffs = world.scene.flight.comet.trail.puffs
  grains =
    puffs.flat_map(puff => List.filled_by(grade_count, grade => Grain.of(puff, grade, world.now())))
  touched = Grain.of(puffs[500], 20, world.now())

  same_moment =
    grains.filter(grain => Highlight.of(touched, :moment).includes(grain.released_at, grain.grade))
  expect same_moment.size == grade_count * ticks_per_day
  expect same_moment.all(grain => (grain.age - touched.age).abs() < 1)

  same_size =
    grains.filter(grain => Highlight.of(touched, :size).includes(grain.released_at, grain.grade))
  expect same_size.size == puffs.size
  expect same_size.all(grain => grain.lift.is_near(touched.lift, 0.02))
}

test "a touch anywhere on an outburst's stripe finds it, and one beside it finds the nearest grain" {
  var world = dabbed(:dust)
  world.prime_outburst()
  run_to_day(edit world, each(120, 141, 200))
  (puffs, now) = (world.scene.flight.comet.trail.puffs, world.now())
  burst = puffs.first_where(puff => puff.released_at == 808) else panic("it's still in the sky")
  for grade in 4..40 {
    // The touch falls between two of its grains.
    (from, to) = (Grain.of(burst, grade, now).at, Grain.of(burst, grade + 1, now).at)
    (middle, sideways) = (from.mix(to, 0.4), (to - from).normalize_or_zero().perpendicular())
    for aside in [-0.01, -0.005, 0, 0.005, 0.01] {
      expect grain_touched(middle + sideways * F32(aside), 0.08, puffs, now)?.released_at == 808
    }

    for aside in [-0.04, 0.04] {
      beside = middle + sideways * F32(aside)
      expect grain_touched(beside, 0.08, puffs, now) == grain_near(beside, 0.08, puffs, now)
    }
  }
}

test "two outbursts a day apart can each be touched" {
  var world = dabbed(:dust)
  world.prime_outburst()
  run_to_day(edit world, 102)
  world.prime_outburst()
  run_to_day(edit world, 141)
  puffs = world.scene.flight.comet.trail.puffs
  grain = Grain.of(puffs[each(807, 816)], 30, world.now())
  expect grain_touched(grain.at, 0.08, puffs, world.now()) == grain
}

// The opening comet's stop for this day, in a window of 1920 by 1080.
fn large_sky_on(day: Int) -> World {
  var world = World.new()
  world.resize(vec2(1920, 1080))
  world.go_to(day)
  world
}

fn run_past_and_go_back(edit world: World, day: Int) {
  run_to_day(edit world, day + 2)
  world.go_to(day)
}

fn days_ago_at(edit world: World, pointer: Vec2) -> Int? {
  world.touch_dust(pointer)
  world.day() - try world.highlighted_day()
}

test "a touch finds an old outburst's stripe, whose grains are far apart" {
  var world = large_sky_on(40)
  world.prime_outburst()
  run_past_and_go_back(edit world, 180)
  for pointer in [vec2(1023, 88), vec2(1024, 89), vec2(956, 14)] {
    expect days_ago_at(edit world, pointer) == 139
  }

  expect days_ago_at(edit world, vec2(1060, 89)) == 132
  expect days_ago_at(edit world, vec2(990, 100)) == 151
}

test "a touch finds an outburst's stripe that a close pass of the star has stretched" {
  var world = large_sky_on(134)
  expect world.is_on_comet(vec2(1099, 514))
  world.catch_comet(vec2(1099, 514))
  world.take_aim(vec2(1099, 584))
  world.let_go()
  run_past_and_go_back(edit world, 170)
  world.prime_outburst()
  run_past_and_go_back(edit world, 260)
  for pointer in [vec2(511, 596), vec2(441, 671), vec2(418, 702), vec2(361, 794), vec2(317, 894)] {
    expect days_ago_at(edit world, pointer) == 89
  }
}

// A place in a grain's smudge. `offset` has a length of 1 at its edge, as in draw/glow.
fn place_in(smudge: Quad, offset: Vec2) -> Vec2 {
  smudge.center + smudge.across * offset.x + smudge.down * offset.y
}

// The plain way: every grain that can be seen, of each outburst that has one drawn over this place.
fn stripes_over(at: Vec2, puffs: [Puff], now: Instant) -> List<Grain> {
  puffs.filter(puff => puff.source.is_outburst).flat_map(puff => {
    grains = visible_grains([puff], now)
    is_drawn_there = grains.any(grain => {
      smudge = smudge_of(puff, grain)
      from_center = at - smudge.center
      vec2(from_center.cross(smudge.down), from_center.cross(smudge.across)).length()
        < smudge.across.cross(smudge.down).abs()
    })

    grains.filter(_ => is_drawn_there)
  })
}

test "a touch finds an outburst wherever it's drawn, on any orbit, at any age and at any zoom" (
  far: u8,
  legs: [Leg; 3],
  picks: [u8; 3],
  age: u16,
  reach: u8,
  bearing: u8,
) {
  var puffs = puffs_of(vec2(0.3 + F32(far) / 102, 0), legs)
  for pick in picks { puffs[pick % puffs.size].source.is_outburst = true }
  now = Instant { tick: puffs.size * 12 + Int(age) * 37 % 1000, ahead: 0.5 }
  within = 0.04 + F32(reach) / 1000
  for puff in puffs.filter(one => one.source.is_outburst) {
    for grain in visible_grains([puff], now) {
      for out in [0.3, 0.9, 1.5] {
        at = place_in(smudge_of(puff, grain), direction(F32(bearing) + F32(grain.grade)) * F32(out))
        (stripes, found) = (stripes_over(at, puffs, now), grain_touched(at, within, puffs, now))
        if out < 1 { expect stripes.has(grain) }
        if stripes.map(other => (other.at - at).length()).min() is some(least) {
          expect found is some(touched)
            and stripes.has(touched)
            and (touched.at - at).length() == least
        } else {
          expect found == grain_near(at, within, puffs, now)
        }
      }
    }
  }
}
