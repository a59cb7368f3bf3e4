// Catching the comet, aiming it and throwing it.
part of world

pub fn World.is_on_comet(self, pointer: Vec2) -> Bool {
  (@camera.to_window(@comet_at()) - pointer).length() < catch_radius
}

// Time stops from now until the comet is let go.
pub fn World.catch_comet(edit self, pointer: Vec2) {
  @aim = Aim { comet: @scene.flight.body().at, grip: pointer, pointer }
}

pub fn World.take_aim(edit self, pointer: Vec2) {
  if edit @aim is some(held) { held.pointer = pointer }
}

pub fn World.let_go(edit self) {
  claim @is_in_past() == (old @is_in_past() and (old @aim)?.velocity() is none)

  if @aim.take()?.velocity() is some(velocity) { @throw(velocity) }
}

pub fn World.cancel_throw(edit self) { @aim = none }

pub fn World.throw_anywhere(edit self) { @throw(arrivals.good_throw(@comet_at(), @comets_seen)) }

fn World.throw(edit self, velocity: Vec2) {
  @scene.flight.throw(velocity)
  orbit = copy @scene.flight.orbit
  @record_and_discard_later((edit changes) => changes.thrown = orbit)
  @hold_off_cracks()
}
