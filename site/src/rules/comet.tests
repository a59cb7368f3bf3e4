import shading { Vec2 }
import ../physics/kepler { Body }
import ./patch { Plume, earth_light }
import ./trail { puff_lifetime }

const nowhere = Source { comet: Body { at: Vec2.zero(), velocity: Vec2.zero() }, jet: Vec2.zero() }

fn shine(edit comet: Comet, light: Light, ticks: Int) {
  for _ in 0..ticks { comet.tick(List.filled(patch_count, light), nowhere) }
}

test "a flash of light leaves puffs that bear the time of the flash" {
  var comet = Comet.new()
  comet.paint(3, :dust)
  shine(edit comet, 0, ticks: 100)
  shine(edit comet, 4 * earth_light, ticks: 2)
  shine(edit comet, 0, ticks: puff_lifetime - 50)

  dusty = comet.trail.puffs.filter(puff => puff.plume.dust > 0)
  expect dusty.map(puff => puff.released_at) == [101, 102]
}

test "mass still counts as shed after it has faded from the sky" {
  var comet = Comet.new()
  comet.paint(3, :ice)
  shine(edit comet, earth_light, ticks: 50)
  shine(edit comet, 0, ticks: puff_lifetime)

  expect comet.trail.puffs.all(puff => puff.plume == Plume {})
  expect comet.trail.total.mass() == starting_mass - comet.nucleus.mass() > 0
}

test "the share that's shown as gas doesn't fall while the comet sheds gas and dust" {
  var comet = Comet.new()
  for id in 0..20 { comet.paint(id, :dust) }
  for _ in 0..300 {
    before = comet.shares()
    shine(edit comet, 4 * earth_light, ticks: 1)
    expect comet.shares().gas >= before.gas
  }

  expect comet.shares().gas > 0 and comet.shares().dust > 1
}

test "an outburst leaves in one puff, from just the patches that are lit" {
  var comet = Comet.new()
  for id in 0..5 { comet.paint(id, :dust) }
  lights = List<Light>.filled_by(patch_count, id => if id < 3 { 4 * earth_light } else { 0 })
  for tick in 1..=20 {
    comet.tick(lights, Source { ..nowhere, is_outburst: tick == 10 })
  }

  for puff in comet.trail.puffs {
    (gas, dust) = if puff.released_at == 10 { (60_000, 240_000) } else { (0, 0) }
    expect gas < puff.plume.gas < gas + 150 and dust < puff.plume.dust < dust + 600
  }

  expect comet.nucleus.patches[3..5].all(patch => patch.mass() == 1_000_000)
}
