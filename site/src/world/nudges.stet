// The smaller ways to change what happens: a sweep of the sky, the spin, and an outburst.
part of world

// The pointer has swept between these places in this many seconds.
pub fn World.sweep(edit self, from: Vec2, to: Vec2, seconds: F32) {
  if @is_in_past() { return }

  @scene.wind.add_sweep(@camera.to_sky(from), @camera.to_sky(to), seconds)
  sweep = copy @scene.wind.sweep
  @record_and_discard_later((edit changes) => changes.sweep = sweep)
}

pub fn World.set_spin(edit self, turns_per_second: F32) {
  claim @is_in_past() == (old @is_in_past() and turns_per_second == old @scene.flight.spin)

  if turns_per_second == @scene.flight.spin { return }

  @scene.flight.spin = turns_per_second
  @record_and_discard_later((edit changes) => changes.spin = turns_per_second)
}

// The outburst comes in the clock's next tick.
pub fn World.prime_outburst(edit self) {
  // It doesn't move the clock, change the orbit or the spin, or put off the cracks.
  claim is_only_primed(old @scene.flight, @scene.flight)
    and identical(@scene.weathering, old @scene.weathering)
  claim not @is_in_past()

  @scene.flight.prime()
  @record_and_discard_later((edit changes) => changes.primes_outburst = true)
}
