// The comets that turn up in the sky.
import shading { vec2 }
import ./flight { Flight, ticks_per_second }

// The first comet is already rounding the star, so that there are tails to see from the start.
pub fn opening() -> Flight {
  var flight = Flight.new(3, vec2(0.85, 1.05))
  flight.paint(vec2(-0.7, -0.2), :dust, radius: 0.36)
  flight.paint(vec2(0.8, 0.1), :ice, radius: 0.3)
  flight.paint(vec2(0, 0.55), :ice, radius: 0.28)
  flight.paint(vec2(0.15, -0.5), :ice, radius: 0.22)
  flight.throw(vec2(-0.0145, -0.0008))
  for _ in 0..12 * ticks_per_second { flight.tick() }
  flight
}
