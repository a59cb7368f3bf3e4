import shading { vec2 }
import ../rules/patch { Plume }
import ../rules/trail { Source }
import ./time { ticks_per_day }

const comet = Body { at: vec2(1, 0), velocity: vec2(0, 0.0172) }

fn puff_at(tick: Int) -> Puff {
  Puff {
    released_at: tick,
    plume: Plume { gas: 1, dust: 1 },
    source: Source { comet, jet: vec2(-1, 0) },
  }
}

test "a grain starts at the comet, and keeps its puff's time" (tick: u32, grade: u8, later: u8) {
  (puff, some_grade) = (puff_at(tick), Int(grade) % grade_count)
  expect (Grain.of(puff, some_grade, Instant { tick }).at - comet.at).length() < 0.00001

  grain = Grain.of(puff, some_grade, Instant { tick: Int(tick) + Int(later) * ticks_per_day })
  expect grain.released_at == Int(tick) and grain.age == F32(later)
}

test "light pushes finer dust farther from the star, and it falls farther behind the comet" {
  now = Instant { tick: 60 * ticks_per_day }
  grains = List.filled_by(grade_count, grade => Grain.of(puff_at(0), grade, now))
  for grade in 1..grade_count {
    (coarser, finer) = (grains[grade - 1].at, grains[grade].at)
    expect finer.length() > coarser.length() and finer.cross(coarser) > 0
  }

  expect (grains[0].at - comet.after(60).at).length() < 0.02
  expect grains[grade_count - 1].at.length() > 1.35
}

test "a grain leaves the way that the jets pointed" {
  still = Puff { ..puff_at(0), source: Source { comet, jet: vec2(0, 0) } }
  thrown = drift(puff_at(0), lift: 0.25, age: 5) - drift(still, lift: 0.25, age: 5)
  expect (thrown - vec2(-0.001, 0)).length() < 0.00002
}

test "a puff stays in the sky for 180 days" {
  expect Grain.of(puff_at(0), 0, Instant { tick: puff_lifetime }).age == 180
}
