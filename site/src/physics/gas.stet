// The gas tail, as a chain of wisps that the wind carries off, one for each tick.
//
// The real solar wind is ten times as fast as a comet, so the gas lies along the line from the
// star. This wind is slowed down so that a kink can be watched as it travels. To stay straight in
// spite of that, the tail swings round with the comet.
import shading { Vec2, smoothstep, sqrt, vec2 }
import ../rules/trail { Puff }
import ./time { ticks_per_second }
import ./wind { Wind, gust_at, wind_speed }

pub const wisp_lifetime = 210

// `anchor` trails a little behind the comet. `offset` is measured from there, with x straight away
// from the star and y sideways. `age` is in ticks, and `knot` is the gas of an outburst.
pub data Wisp {
  released_at: Int,
  gas: F32,
  anchor: Vec2,
  offset: Vec2 = Vec2.zero(),
  age: F32 = 0,
  knot: F32 = 0,
}

pub fn Wisp.outward(self) -> Vec2 { @anchor.normalize_or_zero() }

pub fn Wisp.at(self) -> Vec2 { @anchor + @offset.rotate(@outward()) }

// It goes from 0 to 1 as the wisp grows old.
pub fn Wisp.life(self) -> F32 { @age / F32(wisp_lifetime) }

// How brightly it glows. It lights up as it leaves the coma, and then fades away.
pub fn Wisp.density(self) -> F32 {
  life = @life()
  sqrt(@gas / 2500) * smoothstep(0, 0.06, life) * smoothstep(1, 0.1, life) / (1 + life * 2)
}

pub fn Wisp.knot_density(self) -> F32 { Wisp { ..self, gas: @knot }.density() }

// The coma never quite drains, so a wisp may have far too little gas in it to show.
fn Wisp.can_be_seen(self) -> Bool {
  claim if result { @gas >= 1 }

  @density() > 0.025
}

// The wisp after this many ticks in the wind, which may be a fraction of one.
pub fn Wisp.blown(self, ticks: F32, comet: Vec2, wind: Wind) -> Wisp {
  (gust, outward) = (gust_at(wind.gusts, @at()), @outward())
  push = vec2(wind_speed + gust.dot(outward) * 0.3, outward.cross(gust))

  // The coma shelters the newest gas, which the wind picks up by degrees.
  grip = @age / (@age + 12)
  Wisp {
    ..self,
    anchor: @anchor.mix(comet, ticks / (1 + @age * 0.025)),
    offset: @offset + push * (grip * ticks / F32(ticks_per_second)),
    age: @age + ticks,
  }
}

// Gas lingers in the coma until the starlight charges it, and only then can the wind take hold of
// it. That blurs the bursts into soft knots. The wisps run from the oldest to the newest.
pub type GasTail {
  pub readonly wisps: List<Wisp> = [],
  pub readonly coma: F32 = 0,
  charged: F32 = 0,
}

pub fn GasTail.new() -> GasTail { GasTail {} }

pub fn GasTail.can_be_seen(self) -> Bool { @wisps.any(wisp => wisp.can_be_seen()) }

// Blows the tail on by one tick, and adds the gas that the comet has just shed.
pub fn GasTail.tick(edit self, puff: Puff, wind: Wind) {
  comet = puff.source.comet.at
  if @wisps.size == wisp_lifetime { _ = @wisps.remove(0) }
  for edit wisp in @wisps { wisp = wisp.blown(1, comet, wind) }

  // An outburst blows clear of the coma, so its gas stays together.
  knot: F32 = if puff.source.is_outburst { F32(puff.plume.gas) } else { 0 }
  (newly_charged, gas) = (@coma * 0.05, @charged * 0.12)
  @coma += F32(puff.plume.gas) - knot - newly_charged
  @charged += newly_charged - gas
  @wisps.push(Wisp { released_at: puff.released_at, gas, anchor: comet, knot })
}
