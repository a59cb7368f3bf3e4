// The clock, which turns real time into ticks.
part of world

// The clock hurries by this much while the comet is outside the frost line.
const frozen_pace: F32 = 2.5

// Real time passes, and the clock eases toward this pace. A pace of 0 stops it at once.
pub fn World.advance(edit self, seconds: F32, pace: F32 = 1) {
  // While it's paused or held, the comet and its tails stay just as they are.
  claim if pace == 0 or old @aim is not none {
    identical(@scene.flight, old @scene.flight) and identical(@scene.gas, old @scene.gas)
  }

  if @aim is not none { return }

  if pace == 0 { @pace = 0 } else { @run_clock(seconds, pace) }
  if not @is_in_past() {
    if pace == 0 { @lift_curtain(seconds) } else { @replace_spent_comet(seconds) }
  }

  @seconds_watched += seconds
  @drop_lost_highlight()
  @camera.follow(@comet_at(), @scene.flight.orbit is none, seconds)
}

fn World.run_clock(edit self, seconds: F32, pace: F32) {
  claim if @is_in_past() { old @is_in_past() and keeps_history(old self, self) }
  claim @comets_seen == old @comets_seen
    and @latest_trail().carries_on_from((old self).latest_trail())

  wanted = if @is_frozen() { pace * frozen_pace } else { pace }
  @pace = mix(wanted, @pace, exp(seconds * -14))
  @ahead += seconds * @pace * F32(ticks_per_second)
  while @ahead >= 1 {
    invariant if @is_in_past() { old @is_in_past() and keeps_history(old self, self) }
    invariant @comets_seen == old @comets_seen
      and @latest_trail().carries_on_from((old self).latest_trail())

    @ahead -= 1
    if @is_in_past() { @replay_tick() } else { @tick() }
  }
}

// The present moves on.
fn World.tick(edit self) {
  if wants_scene(@now().tick) { @timeline.keep(@scene) }
  @scene.tick()
  @timeline.reach(@now().tick)
}
