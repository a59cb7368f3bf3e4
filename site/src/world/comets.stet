// Comets that come and go: a bare one that's asked for, and a stray that replaces a spent one.
part of world

// A comet that arrives by itself has been flying for this long, so it has tails from the start.
const head_start = 18 * ticks_per_second

// The picture takes this long to fade out on a spent comet, and as long to come back.
const fade_seconds: F32 = 2

// Replaces the comet with a bare one, which waits to be painted and thrown.
pub fn World.start_over(edit self) {
  claim not @scene.flight.is_primed

  @welcome(arrivals.bare(@comets_seen + 1))
}

fn World.replace_spent_comet(edit self, seconds: F32) {
  proved require not @is_in_past()

  if not @scene.weathering.is_spent(@scene.flight) { return @lift_curtain(seconds) }

  @curtain = saturate(@curtain + seconds / fade_seconds)
  if @curtain < 1 { return }

  @welcome(arrivals.stray(@comets_seen + 10))
  @run_head_start()
}

fn World.lift_curtain(edit self, seconds: F32) {
  proved require not @is_in_past()

  @curtain = saturate(@curtain - seconds / fade_seconds)
}

// The wind belongs to the star, so its gusts blow on.
fn World.welcome(edit self, take flight: Flight) {
  @comets_seen += 1
  @scene = Scene { flight, wind: @scene.wind }
  @timeline = Timeline.new()
  @present = none
  @aim = none
  @highlight = none
}

fn World.run_head_start(edit self) {
  for _ in 0..head_start { @tick() }
  @camera.jump_to(@comet_at())
}
