// Looking back along the timeline, replaying it, and changing it.
part of world

// ## Looking back

pub fn World.is_in_past(self) -> Bool { @present is not none }

// The day shown.
pub fn World.day(self) -> Int { day_of(@now().tick) }

// The timeline has a stop for each day from the first to the last.
pub fn World.first_day(self) -> Int { @timeline.first_day }

pub fn World.last_day(self) -> Int { day_of(@present?.scene.now() else @now().tick) }

// Shows a day's stop, which is the end of that day, or the present if it's the last.
pub fn World.go_to(edit self, day: Int) {
  require @first_day() <= day <= @last_day()
  claim keeps_history(old self, self)
  claim @is_in_past() == (day < @last_day())
  claim if @is_in_past() { @now().tick == day * ticks_per_day + ticks_per_day - 1 }

  // A highlight lasts just while any of its dust is in the sky shown.
  claim @highlight
    == if old @highlight is some(chosen) and chosen.is_in_sky(@scene.flight.comet.trail.puffs) {
      old @highlight
    } else {
      none
    }

  if day == @last_day() { @return_to_present() } else { @wind_back_to(last_tick_of(day)) }
  @aim = none
  @drop_lost_highlight()
  @camera.jump_to(@comet_at(), is_waiting: @scene.flight.orbit is none)
}

fn World.wind_back_to(edit self, tick: Int) {
  claim @is_in_past() and @now().tick == tick

  if @present is none { @present = Present { scene: @scene, ahead: @ahead } }
  @ahead = 0
  @curtain = 0
  @scene = @timeline.scene_before(tick)
  while @now().tick < tick { @relive_tick() }
}

fn World.relive_tick(edit self) {
  claim @now().tick == old @now().tick + 1

  @scene.tick()
  if @timeline.changes_at(@now().tick) is some(done) { done.redo(edit @scene) }
}

fn World.replay_tick(edit self) {
  // A replay ends in the present as it was left.
  claim if old @is_in_past() { identical(@latest().scene, (old self).latest().scene) }

  @relive_tick()
  if @present?.scene.now() != @now().tick { return }

  // The clock may have run on past the present's fraction of a tick, and isn't pulled back.
  run_on = @ahead
  @return_to_present()
  @ahead = max(@ahead, run_on)
}

fn World.return_to_present(edit self) {
  Present { scene, ahead } = @present.take() else return
  @scene = scene
  @ahead = ahead
}

// ## Changing the past

// Puts what the skywatcher has just done on the timeline. In the past, that makes the moment shown
// the present, and the later days are gone.
fn World.record_and_discard_later(edit self, add: fn(edit Changes)) {
  if @present.take() is not none { @timeline.discard_after(@now().tick) }
  @timeline.record(@now().tick, add)
}
