import ../rules/patch { Plume }
import ../rules/trail { Source }
import ./kepler { Body }

const start = Body { at: vec2(1, 0), velocity: vec2(0, 0.0172) }

fn blow(edit tail: GasTail, edit wind: Wind, from: Int, to: Int) {
  for tick in from..to {
    source = Source { comet: start.after(time.days_in(F32(tick))), jet: Vec2.zero() }
    wind.tick()
    tail.tick(Puff { released_at: tick, plume: Plume { gas: 100 }, source }, wind)
  }
}

// The wisp that's farthest from the line that runs from the star through the comet.
fn sharpest_bend(tail: GasTail) -> (Wisp, F32) {
  outward = tail.wisps[tail.wisps.size - 1].outward()
  wisp = tail.wisps.max_by(wisp => outward.cross(wisp.at()).abs()) else panic("the tail is empty")
  (wisp, outward.cross(wisp.at()))
}

test "in a steady wind, the gas streams straight away from the star" {
  var tail = GasTail.new(), wind = Wind.new()
  blow(edit tail, edit wind, 0, 400)
  expect tail.wisps[0].at().length() > 2.8
  expect sharpest_bend(tail).1.abs() < 0.05
}

test "a short burst of gas is spread along the tail, and none of it is lost" {
  var tail = GasTail.new()
  for tick in 0..200 {
    plume = Plume { gas: if tick == 0 { 1000 } else { 0 } }
    tail.tick(
      Puff { released_at: tick, plume, source: Source { comet: start, jet: Vec2.zero() } },
      Wind.new(),
    )
  }

  expect tail.wisps.sum(wisp => wisp.gas).is_near(1000, 1) and tail.wisps.all(wisp => wisp.gas < 50)
}

test "dust adds nothing to the gas tail, and each wisp bears its own puff's time" (dust: u16) {
  var dusty = GasTail.new(), clean = GasTail.new()
  source = Source { comet: start, jet: Vec2.zero() }
  for tick in 1..=wisp_lifetime + 5 {
    dusty.tick(Puff { released_at: tick, plume: Plume { gas: 100, dust }, source }, Wind.new())
    clean.tick(Puff { released_at: tick, plume: Plume { gas: 100 }, source }, Wind.new())
  }

  expect dusty == clean
  expect dusty.wisps.all(wisp => F32(wisp.released_at) + wisp.age == F32(wisp_lifetime + 5))
}

test "a gust kinks the tail its own way, and the kink travels out and is gone" {
  var tail = GasTail.new(), wind = Wind.new()
  blow(edit tail, edit wind, 0, 300)
  struck = copy tail.wisps[150]
  wind.add_gust(struck.at(), struck.outward().perpendicular())

  blow(edit tail, edit wind, 300, 360)
  (kink, depth) = sharpest_bend(tail)
  expect depth > 0.08 and kink.at().length() > struck.at().length() + 0.5

  blow(edit tail, edit wind, 360, 600)
  expect sharpest_bend(tail).1.abs() < 0.05 and wind.gusts.is_empty()
}

test "all of an outburst's gas stays in the wisp of its own tick" {
  var tail = GasTail.new()
  for tick in 0..100 {
    source = Source { comet: start, jet: Vec2.zero(), is_outburst: tick == 7 }
    plume = Plume { gas: if tick == 7 { 1000 } else { 0 } }
    tail.tick(Puff { released_at: tick, plume, source }, Wind.new())
  }

  for wisp in tail.wisps {
    expect wisp.gas == 0 and wisp.knot == if wisp.released_at == 7 { 1000 } else { 0 }
  }
}
