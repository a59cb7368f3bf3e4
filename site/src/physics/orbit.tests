import shading { direction, fract, vec2 }

test "a throw that's within the limits is left as it is" {
  (at, velocity) = (vec2(1.5, 0.5), vec2(-0.006, 0.009))
  expect (Orbit.thrown(at, velocity).after(0).velocity - velocity).length() < 0.000001
}

test "a comet that's dropped still misses the star" {
  orbit = Orbit.thrown(vec2(2, 0), vec2(0, 0))
  expect orbit.after(orbit.period / 2).at.length().is_near(nearest, 0.001)
}

test "a small orbit is still right at the end of its lap" {
  orbit = Orbit.thrown(vec2(0.425, 0), vec2(0, 0))
  for step in 100..200 {
    expect orbit.after(orbit.period * F32(step) / 200).at.length() > 0.299
  }
}

test "the comet doesn't jump on its way out from a close pass" {
  orbit = Orbit.thrown(direction(250) * 2.0172548, vec2(0.0050508333, 0.009090658))
  for day in 0..800 {
    expect (orbit.after(F32(day) + 1).at - orbit.after(F32(day)).at).length() < 0.04
  }
}

test "any throw keeps the comet between the limits, and brings it back" (
  far: u8,
  bearing: u8,
  across: i8,
  down: i8,
) {
  at = direction(F32(bearing)) * (nearest + (farthest - nearest) * F32(far) / 255)
  orbit = Orbit.thrown(at, vec2(F32(across), F32(down)) / 2000)
  for step in 0..200 {
    expect nearest - 0.002
      < orbit.after(orbit.period * F32(step) / 200).at.length()
      < farthest + 0.002
  }

  expect (orbit.after(orbit.period * 0.99999).at - at).length() < 0.002
}

test "a comet that's caught and thrown again and again never creeps past a limit" {
  // The hardest throws ease it out to a circle at one limit, and the weakest in to one at the
  // other.
  speed: F32 = each(0.0, 0.1)
  var at = vec2(1.5, 0)
  for _ in 0..1000 {
    orbit = Orbit.thrown(at, at.normalize_or_zero().perpendicular() * speed)
    at = orbit.after(orbit.period * 0.4).at
    expect nearest - 0.002 < at.length() < farthest + 0.002
  }
}

test "repeated throws that climb or fall stay between the limits too" (
  is_hard: Bool,
  climb: i8,
  part: u8,
) {
  var at = vec2(1.5, 0)
  for k in 0..300 {
    throw = vec2(F32(climb) / 20_000, if is_hard { 0.1 } else { 0 })
    orbit = Orbit.thrown(at, throw.rotate(at.normalize_or_zero()))
    at = orbit.after(orbit.period * fract(F32(part) / 256 + F32(k) * 0.37)).at
    expect nearest - 0.002 < at.length() < farthest + 0.002
  }
}

// A plain model of the limits, from the textbook's formulas for the two ends of an orbit. It keeps
// a little way inside them, so that rounding can't matter.
fn stays_in_sky(at: Vec2, velocity: Vec2) -> Bool {
  axis = 1 / (2 / at.length() - velocity.length_squared() / gravity)
  eccentricity = sqrt(max(1 - at.cross(velocity).powi(2) / (gravity * axis), 0))
  axis > 0 and axis * (1 - eccentricity) > 0.301 and axis * (1 + eccentricity) < 2.799
}

test "a throw goes as nearly the way that's asked as the limits allow, and then as nearly as fast" (
  far: u8,
  bearing: u8,
  heading: u8,
  strength: u8,
) {
  at = direction(F32(bearing)) * (nearest + (farthest - nearest) * F32(far) / 255)
  circling = sqrt(gravity / at.length())
  (way, speed) = (direction(F32(heading)), circling * (0.05 + F32(strength) / 64))
  given = Orbit.thrown(at, way * speed).after(0).velocity
  given_way = given.normalize_or_zero()

  for step in 1..=75 {
    other_speed = circling * F32(step) / 50
    for degrees in 0..360 by 2 {
      other_way = way.rotate(direction(F32(degrees) * tau / 360))
      if stays_in_sky(at, other_way * other_speed) {
        expect (given_way - way).length() < (other_way - way).length() + 0.001
      }
    }

    if stays_in_sky(at, given_way * other_speed) {
      expect (given.length() - speed).abs() < (other_speed - speed).abs() + circling * 0.001
    }
  }
}
