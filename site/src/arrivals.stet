// The comets that turn up in the sky.
import shading { vec2 }
import ./flight { Flight }

// The first comet has three dusty spots, so it leaves three stripes in each turn.
pub fn opening() -> Flight {
  var flight = Flight.new(3, vec2(0.1, 1.03))
  flight.paint(vec2(-0.72, -0.15), :dust, radius: 0.26)
  flight.paint(vec2(0.62, -0.3), :dust, radius: 0.2)
  flight.paint(vec2(-0.05, 0.55), :dust, radius: 0.19)
  flight.paint(vec2(0.72, 0.25), :ice, radius: 0.25)
  flight.paint(vec2(-0.55, 0.42), :ice, radius: 0.22)
  flight.paint(vec2(-0.1, -0.5), :ice, radius: 0.28)
  flight.throw(vec2(-0.0148, -0.0038))
  flight
}
