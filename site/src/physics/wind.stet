// The solar wind, which blows straight out from the star except where it has been stirred.
import shading { Vec2, exp }
import ./time { ticks_per_second }

// Speeds here are in astronomical units a second.
pub const wind_speed: F32 = 0.7
const fastest_gust: F32 = 0.55
const gust_radius: F32 = 0.13
const most_gusts = 32

pub data Gust { at: Vec2, velocity: Vec2 }

pub type Wind { pub readonly gusts: List<Gust> = [] }

pub fn Wind.new() -> Wind { Wind {} }

pub fn Wind.stir(edit self, at: Vec2, velocity: Vec2) {
  if @gusts.size == most_gusts { _ = @gusts.remove(0) }
  @gusts.push(Gust { at, velocity: limited(velocity) })
}

// Stirs up gusts all along a sweep of the pointer, so that a quick one doesn't skip over the tail.
pub fn Wind.sweep(edit self, from: Vec2, to: Vec2, seconds: F32) {
  count = ((to - from).length() / gust_radius).ceil().to_int_clamped(0, 8)
  velocity = (to - from) * (0.25 / max(seconds, 0.004))
  for k in 0..count { @stir(from.mix(to, (F32(k) + 0.5) / F32(count)), velocity) }
}

// A gust is carried off by the wind, and dies away in a second or two.
pub fn Wind.tick(edit self) {
  for edit gust in @gusts {
    gust.at += (gust.at.normalize_or_zero() * wind_speed + gust.velocity * 0.6)
      / F32(ticks_per_second)
    gust.velocity *= 0.96
  }

  @gusts.retain(gust => gust.velocity.length() > 0.01)
}

// What the gusts add to the steady wind at this place.
pub fn gust_at(gusts: [Gust], at: Vec2) -> Vec2 {
  var sum = Vec2.zero()
  for gust in gusts {
    sum += gust.velocity * exp(-(at - gust.at).length_squared() / gust_radius.powi(2))
  }

  limited(sum)
}

fn limited(velocity: Vec2) -> Vec2 {
  velocity * (fastest_gust / max(velocity.length(), fastest_gust))
}
