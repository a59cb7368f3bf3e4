// The solar wind, which blows straight out from the star except where it has been stirred.
import shading { Vec2, exp }
import ./time { ticks_per_second }

// Speeds here are in astronomical units a second.
pub const wind_speed: F32 = 0.7
const fastest_gust: F32 = 0.55
const gust_radius: F32 = 0.13
const most_gusts = 32

pub data Gust { at: Vec2, velocity: Vec2 }

// How the pointer has swept the sky since the last tick, and where it has got to.
pub data Sweep { end: Vec2, moved: Vec2, seconds: F32 }

pub type Wind { pub readonly gusts: List<Gust> = [], pub readonly sweep: Sweep? = none }

pub fn Wind.new() -> Wind { Wind {} }

pub fn Wind.add_gust(edit self, at: Vec2, velocity: Vec2) {
  if @gusts.size == most_gusts { _ = @gusts.remove(0) }
  @gusts.push(Gust { at, velocity: limited(velocity) })
}

// The sweeps are gathered up until the next tick, so that the frame rate makes no difference.
pub fn Wind.add_sweep(edit self, from: Vec2, to: Vec2, seconds: F32) {
  so_far = @sweep else Sweep { end: from, moved: Vec2.zero(), seconds: 0 }
  @sweep = Sweep { end: to, moved: so_far.moved + (to - from), seconds: so_far.seconds + seconds }
}

// Takes up sweeps that were gathered before, in a replay.
pub fn Wind.restore_sweep(edit self, sweep: Sweep) { @sweep = sweep }

// Stirs up gusts all along the sweep, so that a quick one doesn't skip over the tail.
fn Wind.stir_along(edit self, sweep: Sweep) {
  count = (sweep.moved.length() / gust_radius).ceil().to_int_clamped(0, 8)
  velocity = sweep.moved * (0.25 / max(sweep.seconds, 0.004))
  start = sweep.end - sweep.moved
  for k in 0..count {
    @add_gust(start.mix(sweep.end, (F32(k) + 0.5) / F32(count)), velocity)
  }
}

// A gust is carried off by the wind, and dies away in a second or two.
pub fn Wind.tick(edit self) {
  if @sweep.take() is some(sweep) { @stir_along(sweep) }
  for edit gust in @gusts {
    gust.at += (gust.at.normalize_or_zero() * wind_speed + gust.velocity * 0.6)
      / F32(ticks_per_second)
    gust.velocity *= 0.96
  }

  @gusts.retain(gust => gust.velocity.length() > 0.01)
}

// What the gusts add to the steady wind at this place.
pub fn gust_at(gusts: [Gust], at: Vec2) -> Vec2 {
  var sum = Vec2.zero()
  for gust in gusts {
    sum += gust.velocity * exp(-(at - gust.at).length_squared() / gust_radius.powi(2))
  }

  limited(sum)
}

fn limited(velocity: Vec2) -> Vec2 {
  velocity * (fastest_gust / max(velocity.length(), fastest_gust))
}
