// The dust that a touch on the fan lights up.
part of world

// A touch finds dust that's within this many CSS pixels.
const touch_radius: F32 = 16

// Highlights the dust under the pointer, or nothing if there's none.
pub fn World.touch_dust(edit self, pointer: Vec2) {
  claim if @highlight is some(chosen) {
    chosen.is_in_sky(@scene.flight.comet.trail.puffs)
      and any puff in @scene.flight.comet.trail.puffs {
        puff.plume.dust > 0 and day_of(puff.released_at) == chosen.day
      }
  }

  reach = max(touch_radius * @camera.pixel(), 0.04)
  touched = grain_touched(@camera.to_sky(pointer), reach, @scene.flight.comet.trail.puffs, @now())
  @highlight = touched.map(grain => Highlight.of(grain, @kinship))
}

// The day on which the highlighted dust left, if it's all of one moment.
pub fn World.highlighted_day(self) -> Int? {
  chosen = try @highlight
  if chosen.kinship == :moment { chosen.day } else { none }
}

pub fn World.drop_lost_highlight(edit self) {
  if @highlight?.is_in_sky(@scene.flight.comet.trail.puffs) == false { @highlight = none }
}

// Takes back a touch. The highlight that comes back is of the kind that's chosen now.
pub fn World.restore_highlight(edit self, earlier: Highlight?) {
  @highlight = earlier.map(chosen => Highlight { ..chosen, kinship: @kinship })
}

pub fn World.choose_kinship(edit self, kinship: Kinship) {
  // It's still about the grain that was touched.
  claim @kinship == kinship
  claim @highlight == (old @highlight).map(chosen => Highlight { ..chosen, kinship })

  @kinship = kinship
  if edit @highlight is some(chosen) { chosen.kinship = kinship }
}
