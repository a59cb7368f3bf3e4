// Where a body goes under the pull of the star, worked out in one jump however long it flies.
// The star is at the origin. Distances are in astronomical units, and times in days.
import shading { Vec2, clamp, cos, exp, ln, sin, sqrt }

// The Sun's pull at a distance of 1.
pub const gravity: F32 = 0.000296

pub data Body { at: Vec2, velocity: Vec2 }

const refinements = 6

// The body after it has coasted for this long. Sunlight cancels some of the star's pull on a grain
// of dust, so `pull` may be anything from 0 up to `gravity`.
//
// This solves Kepler's equation in its universal form, which covers open paths as well as closed
// ones. The unknown is the anomaly, a clock that runs faster the nearer the body is to the star.
pub fn Body.after(self, days: F32, pull: F32 = gravity) -> Body {
  (start, speed, outward) = (@at.length(), @velocity.length(), @at.dot(@velocity))
  binding = 2 * pull / start - speed * speed
  radian = 1 / sqrt(binding.abs() + 1e-9)

  // The first guess is right for a body that flies straight away, or for one that makes whole laps.
  var anomaly = ln(1 + days * (speed + 0.001) / start) / (speed + 0.001)
  if binding > 0 { anomaly = max(anomaly, days * binding / pull) }
  for _ in 0..refinements {
    terms = Terms.of(anomaly, binding)
    overshoot = start * terms.first + outward * terms.second + pull * terms.third - days
    distance = start * terms.zeroth + outward * terms.first + pull * terms.second
    climb = outward * terms.zeroth + (pull - binding * start) * terms.first

    // This is Laguerre's method. A guess near the star makes it leap, so each correction is limited
    // to a radian of the orbit.
    spread = sqrt((16 * distance * distance - 20 * overshoot * climb).abs())
    anomaly -= clamp(5 * overshoot / (distance + spread), -radian, radian)
  }

  solved = Terms.of(anomaly, binding)
  at = @at * (1 - pull * solved.second / start)
    + @velocity * (start * solved.first + outward * solved.second)
  velocity =
    @velocity - (@at * (solved.first / start) + @velocity * solved.second) * (pull / at.length())
  Body { at, velocity }
}

// A place on a body's path, and how many days it takes to get there.
pub data Waypoint { at: Vec2, days: F32 }

// Where the body is at this anomaly. There's no equation to solve, so it's far quicker than
// `after`.
pub fn Body.waypoint(self, anomaly: F32, pull: F32) -> Waypoint {
  start = @at.length()
  terms = Terms.of(anomaly, 2 * pull / start - @velocity.length_squared())
  coasted = start * terms.first + @at.dot(@velocity) * terms.second
  Waypoint {
    at: @at * (1 - pull * terms.second / start) + @velocity * coasted,
    days: coasted + pull * terms.third,
  }
}

// Its speed where its path is nearest to the star.
pub fn Body.top_speed(self, pull: F32) -> F32 {
  swing = @at.cross(@velocity)
  (pull + (@velocity.perpendicular() * swing + @at * (pull / @at.length())).length()) / swing.abs()
}

// Stumpff's four functions, each times the matching power of the anomaly.
data Terms { zeroth: F32, first: F32, second: F32, third: F32 }

fn Terms.of(anomaly: F32, binding: F32) -> Terms {
  square = anomaly * anomaly
  (c2, c3) = stumpff(binding * square)
  (second, third) = (c2 * square, c3 * square * anomaly)
  Terms { zeroth: 1 - binding * second, first: anomaly - binding * third, second, third }
}

fn stumpff(z: F32) -> (F32, F32) {
  // The closed forms lose all their digits near 0, so a series takes over there.
  if z.abs() < 0.5 {
    return (
      (1 - z / 12 * (1 - z / 30 * (1 - z / 56))) / 2,
      (1 - z / 20 * (1 - z / 42 * (1 - z / 72))) / 6,
    )
  }

  root = sqrt(z.abs())
  if z > 0 {
    return ((1 - cos(root)) / z, (root - sin(root)) / (z * root))
  }

  growth = exp(root)
  ((1 - (growth + 1 / growth) / 2) / z, (root - (growth - 1 / growth) / 2) / (z * root))
}
