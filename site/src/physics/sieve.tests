import shading { direction, vec2 }
import ../rules/patch { Plume }
import ../rules/trail { Source, puff_lifetime }
import ./dust { Grain }
import ./orbit { Orbit }
import ./time { days_in }

// One puff for each of these ticks, from a comet on this orbit.
fn puffs_on(orbit: Orbit, from: Int, to: Int) -> List<Puff> {
  List.filled_by(to - from, k => from + k).map(tick => Puff {
    released_at: tick,
    plume: Plume { gas: 1, dust: 1 },
    source: Source { comet: orbit.after(days_in(F32(tick))), jet: direction(F32(tick) * 0.05) },
  })
}

test "the sieve never stops a grain that's only just within the distance" (
  far: u8,
  throw: (i8, i8),
  first: u16,
  age: u16,
  aside: (i8, i8),
) {
  orbit = Orbit.thrown(vec2(0.3 + F32(far) / 102, 0), vec2(F32(throw.0), F32(throw.1)) / 4000)
  puffs = puffs_on(orbit, first, Int(first) + 4)
  now = Instant { tick: Int(first) + 4 + Int(age) * 37 % puff_lifetime }
  for grade in 0..grade_count {
    place = Grain.of(puffs[0], grade, now).at + vec2(F32(aside.0), F32(aside.1)) / 500

    // Its guesses get better from puff to puff, and it then rules out more.
    var sieve = Sieve(place, now)
    for puff in puffs {
      expect sieve.sift(puff, (Grain.of(puff, grade, now).at - place).length()).has(grade)
    }
  }
}

test "the sieve stops nearly all of the grains that are too far away" {
  orbit = Orbit.thrown(vec2(0.1, 1.03), vec2(-0.0148, -0.0038))
  (puffs, now) = (puffs_on(orbit, 0, puff_lifetime), Instant { tick: puff_lifetime })

  // These places are all round the orbit, where most of the grains have been or will go.
  for step in 0..12 {
    place = orbit.after(orbit.period * F32(step) / 12).at
    var sieve = Sieve(place, now), wasted = 0
    for puff in puffs {
      wasted += sieve.sift(puff, 0.08)
        .count(grade => (Grain.of(puff, grade, now).at - place).length() > 0.08)
    }

    expect wasted < puffs.size * grade_count / 50
  }
}
