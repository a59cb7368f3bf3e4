const warm_ice = Patch { ice: 1000, dust: 3000, warmth: earth_light }

fn shed_by(take patch: Patch, light: Light) -> Plume { patch.bask(light) }

test "a patch needs light, warmth and ice to erupt" {
  expect shed_by(warm_ice, earth_light).gas > 0
  expect shed_by(warm_ice, 0) == Plume {}
  expect shed_by(Patch { ..warm_ice, warmth: 0 }, thaw_point) == Plume {}
  expect shed_by(Patch { ..warm_ice, ice: 0 }, earth_light) == Plume {}
}

test "dust leaves in the proportion that the patch holds it" {
  plume = shed_by(warm_ice, earth_light)
  expect plume.dust == 3 * plume.gas
}

test "the last of the ice takes the last of the dust" {
  var patch = warm_ice
  for _ in 0..1000 { _ = patch.bask(earth_light) }
  expect patch.mass() == 0
}

test "a patch bursts soon after dawn, and settles by noon" {
  var patch = Patch { ice: full_patch }
  for _ in 0..60 { _ = patch.bask(0) }
  day = List.filled_by(40, _ => patch.bask(earth_light).gas)
  expect day[3] > 4 * day[39] > 0
}
