import math { tau }
import shading { direction, vec2 }
import ./orbit { Orbit }

// The slow and plain way to the same answer, in thousands of small steps.
fn stepped(body: Body, days: F32, pull: F32) -> Body {
  var at = body.at.to_f64(), velocity = body.velocity.to_f64()
  step = F64(days) / 5000.0
  for _ in 0..5000 {
    at += velocity * (step / 2.0)
    velocity -= at * (F64(pull) * step / at.length().powi(3))
    at += velocity * (step / 2.0)
  }

  Body { at: at.to_f32(), velocity: velocity.to_f32() }
}

fn fraction(byte: u8) -> F32 { F32(byte) / 255 }

test "the Earth goes round in a year" {
  earth = Body { at: vec2(1, 0), velocity: vec2(0, sqrt(gravity)) }
  expect (earth.after(91.3).at - vec2(0, 1)).length() < 0.002
  expect (earth.after(365.2).at - earth.at).length() < 0.002
}

test "with no pull, a body flies straight" {
  grain = Body { at: vec2(1, 0), velocity: vec2(0, 0.01) }
  expect (grain.after(200, pull: 0).at - vec2(1, 2)).length() < 0.0001
}

test "one jump lands where many small steps do" (
  far: u8,
  fast: u8,
  heading: u8,
  lift: u8,
  age: u8,
) {
  distance = 0.3 + fraction(far) * 3
  speed = sqrt(gravity / distance) * (0.6 + fraction(fast) * 0.9)
  body = Body {
    at: vec2(distance, 0),
    velocity: direction((0.12 + fraction(heading) * 0.26) * tau) * speed,
  }

  (days, pull) = (fraction(age) * min(250, distance * 150), gravity * fraction(lift))

  (jumped, expected) = (body.after(days, pull), stepped(body, days, pull))
  expect (jumped.at - expected.at).length() < 0.002
  expect (jumped.velocity - expected.velocity).length() < 0.0002
}

test "dust from any orbit follows the small steps for as long as it's in the sky" (
  far: u8,
  throw: (i8, i8),
  phase: u8,
  lift: u8,
  jet: u8,
) {
  orbit = Orbit.thrown(vec2(0.3 + fraction(far) * 2.5, 0), vec2(F32(throw.0), F32(throw.1)) / 4000)
  comet = orbit.after(orbit.period * fraction(phase))
  grain = Body {
    ..comet,
    velocity: comet.velocity + direction(F32(jet)) * (0.0004 * sqrt(fraction(lift))),
  }

  pull = gravity * (1 - fraction(lift))

  var expected = grain
  for month in 1..=6 {
    expected = stepped(expected, 30, pull)
    expect (grain.after(F32(month) * 30, pull).at - expected.at).length() < 0.0005
  }
}
