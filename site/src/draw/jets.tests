import ../rules/patch { Patch, brightest, full_patch }
import ../testing/worlds { paint_all_over }

test "a jet stands on each patch that's erupting and no other, in the color of what it sheds" {
  var world = World.new(), dusty = 0, icy = 0
  for _ in 0..120 {
    before = copy world.scene.flight.comet.nucleus.patches
    world.advance((1.01 - world.ahead) / 60)
    jets = jets_of(world)

    for id, patch in world.scene.flight.comet.nucleus.patches {
      lost = before[id].mass() - patch.mass()
      jet = jets.first_where(jet => jet.id == id) else {
        expect lost <= 1  // That little is too faint to draw.
        continue
      }

      expect lost > 0 and jet.span.dot(world.comet_at()) < 0.01
      if patch.dust > 0 { dusty += 1 } else { icy += 1 }
      expect (jet.light.r > jet.light.b) == (patch.dust > 0)
    }
  }

  expect dusty > 100 and icy > 100
}

test "a comet that's scraped bare while it's paused has no jets" {
  var world = World.new()
  expect not jets_of(world).is_empty()
  paint_all_over(edit world, :rock)
  world.advance(0.1, pace: 0)
  expect world.scene.flight.comet.nucleus.surface_ice() == 0 and jets_of(world).size == 0
}

test "an outburst's jets are held back, but are stronger than any other can be" {
  var world = World.new(), fiercest = Patch { ice: full_patch, warmth: brightest, pressure: 600 }
  usual = sqrt(F32(fiercest.bask(brightest).mass()) / 500)
  world.prime_outburst()
  world.advance(1.01 / 60)
  jets = jets_of(world)
  expect not jets.is_empty() and jets.all(jet => usual < max(jet.light.r, jet.light.b) < 3)
}
