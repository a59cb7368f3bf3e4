import shading { vec2 }
import ./paintbrush { paint_spot }

fn fly(edit flight: Flight, ticks: Int) {
  for _ in 0..ticks { flight.tick() }
}

fn coated(at: Vec2) -> Flight {
  var flight = Flight.new(1, at)
  paint_spot(edit flight, Vec2.zero(), :ice, radius: 2)
  flight
}

test "a comet erupts just inside the frost line, and never outside it" {
  var inside = coated(vec2(frost_line * 0.9, 0)), outside = coated(vec2(frost_line * 1.01, 0))
  fly(edit inside, 300)
  fly(edit outside, 300)
  expect inside.comet.trail.total.gas > 0
  expect outside.comet.trail.total.gas == 0
}

test "the patches that erupt are the ones that face the star" (bearing: u8, ticks: u8) {
  var flight = coated(direction(F32(bearing)))
  fly(edit flight, 10 + Int(ticks))  // A new comet takes a few ticks to warm up.
  before = copy flight.comet.nucleus.patches
  flight.tick()

  for id, site in flight.sites {
    if flight.comet.nucleus.patches[id].ice < before[id].ice {
      expect site.normal.xy().rotate(flight.facing()).dot(flight.body().at) < 0.0001
    }
  }

  expect flight.comet.trail.total.gas > 0
}

// A plain model of the light, which shares no code with the real one. It works in the sky, and
// walks from the site toward the star. The result is how far it gets into a lobe, as a bulk.
fn depth_of_shadow(flight: Flight, site: Ground) -> F32 {
  (start, to_star) = (site.at.rotate(flight.facing()), flight.body().at.normalize_or_zero() * -1)
  var deepest: F32 = -1
  for lobe in flight.shape.lobes {
    center = lobe.center.rotate(flight.facing())
    for step in 0..110 {
      from_center = start + to_star * (F32(step) * 0.02) - center
      deepest = max(deepest, lobe.radius.powi(2) - from_center.length_squared() - site.bulk)
    }
  }

  deepest
}

// The sine of the star's height above the site's horizon.
fn star_height(flight: Flight, site: Ground) -> F32 {
  -site.normal.xy().rotate(flight.facing()).dot(flight.body().at.normalize_or_zero())
}

test "a warm patch that faces the star doesn't erupt while another lobe is in the way" {
  var flight = coated(vec2(0.3, -0.4)), warm_in_shadow = 0
  for _ in 0..120 {
    before = copy flight.comet.nucleus.patches
    flight.tick()
    for id, site in flight.sites {
      if star_height(flight, site) < 0.1 or depth_of_shadow(flight, site) < 0.031 { continue }

      patch = flight.comet.nucleus.patches[id]
      expect patch.ice == before[id].ice
      if patch.warmth >= thaw_point { warm_in_shadow += 1 }
    }
  }

  expect warm_in_shadow > 50
}

test "a patch is dark in a shadow, and otherwise lit by the star's height and distance" (
  seed: u8,
  bearing: u8,
  far: u8,
  ticks: u8,
) {
  distance = 0.3 + F32(far) / 100
  var flight = Flight.new(seed, direction(F32(bearing)) * distance)
  fly(edit flight, ticks % 120)

  lights = flight.lights(flight.body().at)
  for id, site in flight.sites {
    (height, depth) = (star_height(flight, site), depth_of_shadow(flight, site))
    unshaded = 10_000 * sqrt(max(height, 0)) / distance.powi(2)
    if height < -0.001 or depth > 0.031 {
      expect lights[id] == 0
    } else if height > 0.001 and depth < -0.001 {
      expect F32(lights[id]).is_near(unshaded, 1 + unshaded * 0.001)
    }
  }

  expect lights.any(light => light > 0)
}

test "a patch's activity is what it has just lost, and the jets point to the day side" (
  bearing: u8,
  ticks: u8,
) {
  var flight = Flight.new(1, direction(F32(bearing)))
  paint_spot(edit flight, Vec2.zero(), :dust, radius: 2)
  fly(edit flight, 10 + Int(ticks))
  before = copy flight.comet.nucleus.patches
  flight.tick()

  for id, patch in flight.comet.nucleus.patches {
    expect flight.activity[id] == F32(before[id].ice - patch.ice + before[id].dust - patch.dust)
  }

  puff = flight.comet.trail.puffs.last() else panic("it has ticked")
  expect puff.source.jet.length().is_near(1, 0.001) and puff.source.jet.dot(flight.body().at) < -0.3
}

test "one patch erupts once in each turn" {
  var flight = Flight.new(1, vec2(1, 0))
  paint_spot(edit flight, vec2(-0.75, 0), :dust, radius: 0.15)
  fly(edit flight, 3 * 120)

  gas = flight.comet.trail.puffs.map(puff => puff.plume.gas)
  var dawns = List<Int>()
  for k in 60..gas.size {
    if gas[k] > 0 and gas[k - 1] == 0 { dawns.push(k) }
  }

  expect dawns.size >= 2 and dawns[1] - dawns[0] == 120
}

test "a comet waits until it's thrown, and each puff records where it then was" {
  var flight = coated(vec2(1, 0))
  fly(edit flight, 10)
  expect flight.body().at == vec2(1, 0)

  flight.throw(vec2(0, 0.0172))
  fly(edit flight, 91 * ticks_per_day)
  expect (flight.body().at - vec2(0, 1)).length() < 0.01
  expect flight.comet.trail.puffs.last()?.source.comet == flight.body()
}

test "the tally has the dust that each patch lost on each day whose puffs are in the sky" {
  var flight = Flight.new(1, vec2(1, 0)), lost = List.filled(200, List.filled(patch_count, 0))
  paint_spot(edit flight, vec2(-0.7, 0), :dust, radius: 0.3)
  paint_spot(edit flight, vec2(0.7, 0), :ice, radius: 0.3)
  for tick in 1..each(1590, 1591, 1592, 1593) {
    // Dust that's scraped off or painted over hasn't been shed.
    if tick % 300 == 3 { paint_spot(edit flight, vec2(-0.9, 0), :rock, radius: 0.3) }
    if tick % 300 == 150 { paint_spot(edit flight, vec2(-0.9, 0), :dust, radius: 0.3) }
    before = copy flight.comet.nucleus.patches
    flight.tick()
    for id, patch in flight.comet.nucleus.patches {
      lost[tick / 8][id] += before[id].dust - patch.dust
    }
  }

  puffs = flight.comet.trail.puffs
  expect lost[puffs[0].released_at / 8].sum() > 0
  for day in puffs[0].released_at / 8..200 {
    expect List.filled_by(patch_count, id => flight.tally.dust_shed(day, id)) == lost[day]
  }
}
