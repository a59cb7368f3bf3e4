const warm_ice = Patch { ice: 1000, dust: 3000, warmth: earth_light }

fn shed_by(take patch: Patch, light: Light) -> Plume { patch.bask(light) }

test "a patch needs light, warmth and ice to erupt" {
  expect shed_by(warm_ice, earth_light).gas > 0
  expect shed_by(warm_ice, 0) == Plume {}
  expect shed_by(Patch { ..warm_ice, warmth: 0 }, thaw_point) == Plume {}
  expect shed_by(Patch { ..warm_ice, ice: 0 }, earth_light) == Plume {}
}

test "dust leaves in the proportion that the patch holds it" {
  plume = shed_by(warm_ice, earth_light)
  expect plume.dust == 3 * plume.gas
}

test "the last of the ice takes the last of the dust" {
  var patch = warm_ice
  for _ in 0..1000 { _ = patch.bask(earth_light) }
  expect patch.mass() == 0
}

test "a patch bursts soon after dawn, and settles by noon" {
  var patch = Patch { ice: full_patch }
  for _ in 0..60 { _ = patch.bask(0) }
  day = List.filled_by(40, _ => patch.bask(earth_light).gas)
  expect day[3] > 4 * day[39] > 0
}

test "an outburst blows away a tenth of the ice and of the dust, besides the usual shedding" {
  var patch = Patch { ice: 200_000, dust: 800_000, warmth: earth_light, pressure: each(0, 600) }
  var calm = copy patch
  usual = calm.bask(earth_light)
  expect patch.bask(earth_light, is_outburst: true)
    == Plume { gas: 20_000 + usual.gas, dust: 80_000 + usual.dust }
  expect patch == Patch { ..calm, ice: calm.ice - 20_000, dust: calm.dust - 80_000 }
}

test "an outburst takes nothing from a patch that's dark, cold or out of ice" {
  (before, light) = each(
    (warm_ice, 0),
    (Patch { ..warm_ice, warmth: 0 }, thaw_point),
    (Patch { ..warm_ice, ice: 0 }, earth_light),
  )

  var patch = copy before
  expect patch.bask(light, is_outburst: true) == Plume {} and patch.mass() == before.mass()
}

test "outbursts in every tick wear a patch down to nothing, and leave no dust stranded" (
  ice: Layer,
  dust: Layer,
) {
  var patch = Patch { ice: max(ice, 1), dust, warmth: earth_light }
  while patch.ice > 0 { expect patch.bask(earth_light, is_outburst: true).gas > 0 }
  expect patch.dust == 0
}
