import ./patch { earth_light }

test "painting moves mass from the core to a patch, and scraping moves it back" {
  var nucleus = Nucleus.new()
  nucleus.paint(7, :dust)
  expect nucleus.core == starting_mass - full_patch
  expect nucleus.patches[7].dust == 4 * nucleus.patches[7].ice

  nucleus.paint(7, :rock)
  expect nucleus == Nucleus.new()
}

test "only the patches that are lit erupt" {
  var nucleus = Nucleus.new()
  nucleus.paint(0, :ice)
  nucleus.paint(1, :dust)
  lights = List<Light>.filled_by(patch_count, id => if id == 0 { 4 * earth_light } else { 0 })
  plume = nucleus.bask(lights)
  expect plume.gas > 0 and plume.dust == 0
  expect nucleus.patches[1].mass() == full_patch
}

test "a core that's down to rock gives no more paint" {
  var nucleus = Nucleus { ..Nucleus.new(), core: rock_mass + full_patch }
  expect not nucleus.is_dug_out()
  nucleus.paint(0, :ice)
  nucleus.paint(1, :ice)
  expect nucleus.is_dug_out() and nucleus.surface_ice() == full_patch
}
