// Painting the comet in the close-up.
part of world

// The close-up shows this far from the comet's axis, in the units of its shape.
pub const close_up_reach: F32 = 1.45
pub const brush_radius: F32 = 0.16

// A dab is a stroke that stays at one place in the close-up.
pub fn World.dab(edit self, at: Vec2, brush: Brush) { @stroke(at, at, brush) }

// Paints all along the line between two places in the close-up.
pub fn World.stroke(edit self, from: Vec2, to: Vec2, brush: Brush) {
  // It discards what came after just if it changes a patch.
  claim @is_in_past()
    == (old @is_in_past()
      and @scene.flight.comet.nucleus.patches == old @scene.flight.comet.nucleus.patches)

  pose = @pose()
  (start, end) = (pose.to_comet(from), pose.to_comet(to))
  changed = paint_stroke(edit @scene.flight, start, end, brush, brush_radius / pose.size)
  if changed.is_empty() and @is_in_past() { return }

  for id in changed {
    @record_and_discard_later((edit changes) => changes.paint[id] = brush)
  }

  @hold_off_cracks()
}

// A skywatcher who has painted or thrown the comet gets a while to watch their own work.
fn World.hold_off_cracks(edit self) {
  @scene.weathering.hold_off()
  @record_and_discard_later((edit changes) => changes.holds_off_cracks = true)
}
