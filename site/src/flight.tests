import ./physics/time { ticks_per_day }

fn fly(edit flight: Flight, ticks: Int) {
  for _ in 0..ticks { flight.tick() }
}

fn coated(at: Vec2) -> Flight {
  var flight = Flight.new(1, at)
  flight.paint(Vec2.zero(), :ice, radius: 2)
  flight
}

test "a comet erupts just inside the frost line, and never outside it" {
  var inside = coated(vec2(frost_line * 0.9, 0)), outside = coated(vec2(frost_line * 1.01, 0))
  fly(edit inside, 300)
  fly(edit outside, 300)
  expect inside.comet.trail.total.gas > 0
  expect outside.comet.trail.total.gas == 0
}

test "the patches that erupt are the ones that face the star" (bearing: u8, ticks: u8) {
  var flight = coated(direction(F32(bearing)))
  fly(edit flight, 10 + Int(ticks))  // A new comet takes a few ticks to warm up.
  before = copy flight.comet.nucleus.patches
  flight.tick()

  for id, site in flight.sites {
    if flight.comet.nucleus.patches[id].ice < before[id].ice {
      expect site.normal.xy().rotate(flight.facing()).dot(flight.body().at) < 0.0001
    }
  }

  expect flight.comet.trail.total.gas > 0
}

test "one patch erupts once in each turn" {
  var flight = Flight.new(1, vec2(1, 0))
  flight.paint(vec2(-0.75, 0), :dust, radius: 0.15)
  fly(edit flight, 3 * 120)

  gas = flight.comet.trail.puffs.map(puff => puff.plume.gas)
  var dawns = List<Int>()
  for k in 60..gas.size {
    if gas[k] > 0 and gas[k - 1] == 0 { dawns.push(k) }
  }

  expect dawns.size >= 2 and dawns[1] - dawns[0] == 120
}

test "a comet waits until it's thrown, and each puff records where it then was" {
  var flight = coated(vec2(1, 0))
  fly(edit flight, 10)
  expect flight.body().at == vec2(1, 0)

  flight.throw(vec2(0, 0.0172))
  fly(edit flight, 91 * ticks_per_day)
  expect (flight.body().at - vec2(0, 1)).length() < 0.01
  expect flight.comet.trail.puffs.last()?.source.comet == flight.body()
}
