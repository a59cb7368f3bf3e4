import math { tau }
import shading { direction }
import ../rules/patch { thaw_point }
import ../testing/worlds { paint_all_over, turned }
import ../world { brush_radius }

// How much the star adds to the picture at a patch.
fn daylight_on(site: Ground, world: World) -> F32 {
  (day, spots) = (Terrain.of(world, pixel: 0.01), Spot.all(world.scene.flight))
  at = turned(world, site.at)
  day.color_at(at, spots).g - Terrain { ..day, noon: 0 }.color_at(at, spots).g
}

test "of the warm and icy patches, those that look lit are those that erupt" {
  var world = World.new(), lit = 0, shaded = 0
  paint_all_over(edit world, :ice)
  for _ in 0..120 {
    world.advance((1.0001 - world.ahead) / 60)
    flight = world.scene.flight
    for id, site in flight.sites {
      // The outline is ragged, so a patch that's on it may not be drawn.
      if flight.comet.nucleus.patches[id].warmth < thaw_point or site.bulk < 0.04 { continue }

      if flight.activity[id] > 0 {
        expect daylight_on(site, world) > 0
        lit += 1
      } else {
        expect daylight_on(site, world) < 0.001
        faces_star = site.normal.xy().rotate(flight.facing()).dot(world.comet_at()) < 0
        if faces_star { shaded += 1 }
      }
    }
  }

  expect lit > 1000 and shaded > 10
}

// Which patches a stroke paints on a comet that's bare.
fn painted_by(world: World, from: Vec2, to: Vec2) -> List<Bool> {
  var painted = copy world
  painted.stroke(from, to, :ice)
  painted.scene.flight.comet.nucleus.patches.map(patch => patch.ice > 0)
}

test "a press wherever rock is drawn paints the nearest patch, and one well clear paints none" {
  set_time_limit(3m)
  var world = World.new()
  comets = each(1..=8)
  for _ in 0..comets { world.start_over() }
  world.advance(F32(comets - 1) * 0.3)

  (terrain, spots) = (Terrain.of(world, pixel: 0.01), Spot.all(world.scene.flight))
  seen = spots.map(spot => spot.at.rotate(world.scene.flight.facing(world.ahead)))
  grid = List.filled_by(111 * 111, k => vec2(F32(k % 111 - 55), F32(k / 111 - 55)) * 0.025)
  rock = grid.filter(at => terrain.color_at(at, spots).a > 0)
  expect rock.size > 2000
  for at in rock {
    nearest = seen.min_by(place => (place - at).length()) else panic("there are patches")
    expect painted_by(world, at, at)[seen.find(nearest) else panic("it's one of them")]
  }

  for k in 0..grid.size by 7 {
    if rock.all(at => (at - grid[k]).length() > brush_radius + 0.03) {
      expect not painted_by(world, grid[k], grid[k]).has(true)
    }
  }
}

test "a stroke that grazes the rock paints the nearest patch, though both its ends are well clear" {
  var world = World.new()
  for _ in 0..each(1..=8) { world.start_over() }
  (terrain, spots) = (Terrain.of(world, pixel: 0.01), Spot.all(world.scene.flight))
  for degrees in 0..360 {
    outward = direction(F32(degrees) * tau / 360)
    var edge = outward * 1.3
    while terrain.color_at(edge, spots).a == 0 { edge -= outward * 0.005 }
    by_distance = List.filled_by(spots.size, id => ((spots[id].at - edge).length(), id)).sorted()
    ((least, nearest), (next, _)) = (by_distance[0], by_distance[1])

    // Where two patches are about as near, either will do.
    aside = outward.perpendicular() * 1.5
    if next > least + 0.01 {
      expect painted_by(world, edge - aside, edge + aside)[nearest]
    }
  }
}
