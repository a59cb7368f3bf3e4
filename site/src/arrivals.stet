// The comets that turn up in the sky.
import math { tau }
import shading { Vec2, direction, random, sqrt, vec2 }
import ./flight { Flight, frost_line }
import ./paintbrush { paint_spot }
import ./physics/kepler { gravity }
import ./weathering { crack }

// The first comet has three dusty spots, so it leaves three stripes in each turn.
pub fn opening() -> Flight {
  var flight = Flight.new(3, vec2(0.1, 1.03))
  paint_spot(edit flight, vec2(-0.72, -0.15), :dust, radius: 0.26)
  paint_spot(edit flight, vec2(0.62, -0.3), :dust, radius: 0.2)
  paint_spot(edit flight, vec2(-0.05, 0.55), :dust, radius: 0.19)
  paint_spot(edit flight, vec2(0.72, 0.25), :ice, radius: 0.25)
  paint_spot(edit flight, vec2(-0.55, 0.42), :ice, radius: 0.22)
  paint_spot(edit flight, vec2(-0.1, -0.5), :ice, radius: 0.28)
  flight.throw(vec2(-0.0148, -0.0038))
  flight
}

// A bare comet, which waits to be painted just outside the frost line.
pub fn bare(seed: Int) -> Flight {
  Flight.new(seed, direction(random(seed) - 0.5) * (frost_line * 1.03))
}

// A throw from here that passes fairly close to the star, one way round or the other.
pub fn good_throw(at: Vec2, seed: Int) -> Vec2 {
  way_round: F32 = if random(seed *% 3) < 0.5 { -1 } else { 1 }
  swing = (0.55 + random(seed *% 3 +% 1) * 0.15) * way_round
  vec2(-0.25, swing).rotate(at.normalize_or_zero()) * sqrt(gravity / at.length())
}

// A comet that turns up by itself to replace a spent one, and is already falling toward the star.
pub fn stray(seed: Int) -> Flight {
  at = direction(random(seed) * tau) * 1.15
  var flight = Flight.new(seed, at)
  for k in 0..8 {
    crack(edit flight, if k % 2 == 0 { :ice } else { :dust }, seed *% 8 +% k)
  }

  flight.spin = 0.4 + (random(seed +% 1) * 3).round() / 10
  flight.throw(good_throw(at, seed) * 1.2)
  flight
}
