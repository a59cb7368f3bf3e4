import shading { vec2 }
import ./arrivals
import ./flight { frost_line }
import ./paintbrush { paint_spot }

fn leave_alone(edit weathering: Weathering, edit flight: Flight, ticks: Int) {
  for _ in 0..ticks {
    flight.tick()
    weathering.tick(edit flight)
  }
}

test "a bare comet in orbit cracks open, but not until its owner has had a minute with it" {
  var flight = Flight.new(1, vec2(1, 0)), weathering = Weathering.new()
  flight.throw(vec2(0, 0.017))
  weathering.hold_off()
  leave_alone(edit weathering, edit flight, grace - 1)
  expect flight.comet.nucleus.surface_ice() == 0

  leave_alone(edit weathering, edit flight, 10 * ticks_per_second)
  expect flight.comet.trail.total.gas > 0 and flight.comet.trail.total.dust > 0
}

test "a comet that's waiting to be thrown never cracks" {
  var flight = arrivals.bare(1), weathering = Weathering.new()
  leave_alone(edit weathering, edit flight, 2 * grace)
  expect flight.comet.nucleus.surface_ice() == 0
}

test "a comet that's left alone keeps both tails until it's dug out, and is then spent" {
  set_time_limit(3m)
  var flight = arrivals.opening(), weathering = Weathering.new()
  for _ in 0..100 {
    if flight.comet.nucleus.is_dug_out() { break }
    before = copy flight.comet.trail.total
    leave_alone(edit weathering, edit flight, 20 * ticks_per_second)
    expect flight.comet.trail.total.gas > before.gas + full_patch / 2
    expect flight.comet.trail.total.dust > before.dust + full_patch / 4
    expect not weathering.is_spent(flight)
  }

  leave_alone(edit weathering, edit flight, last_days + 30 * ticks_per_second)
  expect weathering.is_spent(flight)
}

test "a comet that turns up by itself lasts for about ten minutes" {
  set_time_limit(3m)
  var flight = arrivals.stray(each(10, 11, 12)), weathering = Weathering.new()
  leave_alone(edit weathering, edit flight, 8 * 60 * ticks_per_second)
  expect not weathering.is_spent(flight)
  leave_alone(edit weathering, edit flight, 5 * 60 * ticks_per_second)
  expect weathering.is_spent(flight)
}

test "a comet whose core is dug out isn't spent while it's still thick with ice" {
  var flight = Flight.new(1, vec2(1.3, 0)), weathering = Weathering.new()
  flight.throw(vec2(0, 0.015))
  while not flight.comet.nucleus.is_dug_out() {
    leave_alone(edit weathering, edit flight, 600)
    paint_spot(edit flight, vec2(0, 0), :ice, radius: 2)
  }

  leave_alone(edit weathering, edit flight, last_days + 60)
  expect flight.comet.nucleus.surface_ice() > running_low and not weathering.is_spent(flight)
}

test "a comet that's thrown outward keeps its paint as it was until it's back in the warm" {
  var flight = Flight.new(1, vec2(1.88, 0)), weathering = Weathering.new()
  paint_spot(edit flight, vec2(-0.75, 0), :dust, radius: 0.16)
  flight.throw(vec2(0.0075, 0.0095))
  weathering.hold_off()
  leave_alone(edit weathering, edit flight, grace + 5 * ticks_per_second)
  expect flight.body().at.length() > frost_line
  expect flight.comet.nucleus.patches.count(patch => patch.ice > 0) == 4
}

test "a dug-out comet that stays outside the frost line keeps its last patches for ever" {
  set_time_limit(3m)
  var flight = arrivals.opening(), weathering = Weathering.new()
  while not flight.comet.nucleus.is_dug_out() { leave_alone(edit weathering, edit flight, 60) }
  leave_alone(edit weathering, edit flight, 50 * ticks_per_second)

  // One hard throw takes it out to the cold, and another keeps it there.
  flight.throw(flight.body().at.perpendicular())
  weathering.hold_off()
  while flight.body().at.length() < 2.2 { leave_alone(edit weathering, edit flight, 60) }
  flight.throw(flight.body().at.perpendicular())
  weathering.hold_off()

  leave_alone(edit weathering, edit flight, 2 * (grace + last_days))
  expect flight.comet.nucleus.surface_ice() > 0 and not weathering.is_spent(flight)
}
