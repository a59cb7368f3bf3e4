import ../rules/patch { thaw_point }

// How much the star adds to the picture at a patch.
fn daylight_on(site: Ground, world: World) -> F32 {
  (day, spots) = (Terrain.of(world, pixel: 0.01), Spot.all(world.flight))
  at = site.at.rotate(world.flight.facing(world.ahead)) * world.flight.size()
  day.color_at(at, spots).g - Terrain { ..day, noon: 0 }.color_at(at, spots).g
}

test "of the warm and icy patches, those that look lit are those that erupt" {
  var world = World.new(), lit = 0, shaded = 0
  for x in -5..=5 {
    for y in -5..=5 { world.paint(vec2(F32(x), F32(y)) * 0.2, :ice) }
  }

  for _ in 0..120 {
    world.advance((1.0001 - world.ahead) / 60)
    flight = world.flight
    for id, site in flight.sites {
      // The outline is ragged, so a patch that's on it may not be drawn.
      if flight.comet.nucleus.patches[id].warmth < thaw_point or site.bulk < 0.04 { continue }

      if flight.activity[id] > 0 {
        expect daylight_on(site, world) > 0
        lit += 1
      } else {
        expect daylight_on(site, world) < 0.001
        faces_star = site.normal.xy().rotate(flight.facing()).dot(world.comet_at()) < 0
        if faces_star { shaded += 1 }
      }
    }
  }

  expect lit > 1000 and shaded > 10
}
