// These run the fan's shader on the CPU, and look at each speck. app.tests looks at the picture.
import shading { vec2 }
import ../highlight { Kinship }
import ../physics/kepler { Body }
import ../rules/patch { Plume }
import ../rules/trail { Source, puff_lifetime }

const comet = Body { at: vec2(1, 0), velocity: vec2(0, 0.0172) }
const now = Instant { tick: 400, ahead: 0.5 }

fn puff_of(tick: Int, gas: Size, dust: Size) -> Puff {
  Puff { released_at: tick, plume: Plume { gas, dust }, source: Source { comet, jet: vec2(-1, 0) } }
}

fn drawn(puffs: [Puff], when: Instant = now, highlight: Highlight? = none) -> List<Speck> {
  buffer = specks_of(puffs, when, highlight) else return []
  buffer.items().map(speck => speck)
}

fn glow_of(specks: [Speck]) -> F32 {
  specks.sum(speck => speck.light.r + speck.light.g + speck.light.b)
}

test "gas makes no difference to the fan" (plumes: [(u16, u16); 3]) {
  gassy = List.filled_by(3, k => puff_of(100 * k, gas: plumes[k].0, dust: plumes[k].1))
  dry = List.filled_by(3, k => puff_of(100 * k, gas: 0, dust: plumes[k].1))
  expect drawn(gassy) == drawn(dry)
  expect drawn(gassy).size == grade_count * plumes.count(plume => plume.1 > 0)
}

test "a stripe is as bright as its share of the dust" (dust: u16, times: u8) {
  (thin, ratio) = (Int(dust) + 1, Int(times) + 1)
  specks = drawn([puff_of(100, gas: 900, dust: thin), puff_of(100, gas: 5, dust: thin * ratio)])
  for grade in 0..grade_count {
    (faint, bright) = (specks[grade].light.r, specks[grade_count + grade].light.r)
    expect faint > 0 and (bright / faint).is_near(F32(ratio), F32(ratio) * 0.001)
  }
}

test "a thick fan is dimmed, but is still brighter than a thin one" {
  thin = glow_of(drawn([puff_of(100, gas: 1, dust: 1_000_000)]))
  thick = glow_of(drawn([puff_of(100, gas: 1, dust: 4_000_000)]))
  expect thin * 1.5 < thick < thin * 3
}

test "dust has faded out by the time that its puff leaves the sky" {
  puffs = [puff_of(0, gas: 1, dust: 1000)]
  halfway = glow_of(drawn(puffs, when: Instant { tick: puff_lifetime / 2 }))
  expect glow_of(drawn(puffs, when: Instant { tick: puff_lifetime - 1 })) < halfway / 1000
}

test "each grain is drawn where it has got to since its own puff's tick" {
  var world = World.new()
  world.advance(0.01)
  dusty = world.scene.flight.comet.trail.puffs.filter(puff => puff.plume.dust > 0)
  buffer = specks(world) else panic("the first comet has a fan")
  expect world.ahead > 0.5 and buffer.size == dusty.size * grade_count

  for k, puff in dusty {
    days = (F32(world.scene.flight.comet.trail.now - puff.released_at) + world.ahead) / 8
    for grade in 0..grade_count {
      lift = dust.lift_of(F32(grade) + dust.grade_offset(puff))
      expect buffer.items()[k * grade_count + grade].smudge.center == dust.drift(puff, lift, days)
    }
  }
}

test "a highlight colors just the dust of its day or its size, and dims the rest" {
  puffs = List.filled_by(24, k => puff_of(96 + k, gas: 1, dust: 1000))
  kinship = each(Kinship.moment, Kinship.size)
  highlight = Highlight { kinship, day: 13, grade: 20 }
  (plain, lit) = (drawn(puffs), drawn(puffs, highlight: highlight))

  for k, speck in lit {
    (tick, grade) = (96 + k / grade_count, k % grade_count)
    expect speck.smudge == plain[k].smudge
    if kinship == :moment and 104 <= tick < 112 {
      expect speck.light.r > speck.light.b > speck.light.g and speck.light.r > plain[k].light.r
    } else if kinship == :size and grade == 20 {
      expect speck.light.g > speck.light.b > speck.light.r and speck.light.g > plain[k].light.g
    } else {
      expect speck.light.r > speck.light.g > speck.light.b and speck.light.r < plain[k].light.r
    }
  }
}
