// The line of text that says what's going on, or suggests what to try.
import ./highlight { Highlight }
import ./physics/dust
import ./world { World }

const seconds_per_hint: F32 = 9

table Hint | line: Str {
  touch    | "Touch the golden fan to see how its dust is sorted."
  sweep    | "Sweep across the blue tail to stir the solar wind."
  paint    | "Paint ice and dust on the comet in the close-up."
  throw    | "Catch the comet and drag, to throw it into a new orbit."
  spin     | "Each stripe is one patch bursting at dawn. Try changing the spin."
}

// The claims know a hint about a tail by these words.
fn mentions_dust(line: Str) -> Bool { line.contains("fan") or line.contains("stripe") }

fn mentions_gas(line: Str) -> Bool { line.contains("tail") }

pub fn caption(world: World) -> Text {
  // It never sends anyone to a tail that isn't in the sky.
  claim if world.highlight is none and mentions_dust(result) {
    any puff in world.scene.flight.comet.trail.puffs { puff.plume.dust > 0 }
  }

  claim if world.highlight is none and mentions_gas(result) {
    any wisp in world.scene.gas.wisps { wisp.gas >= 1 }
  }

  has_ice = world.scene.flight.comet.nucleus.surface_ice() > 0
  if world.aim is not none { return "Drag the way that you want it to go, and let go." }
  if world.highlight is some(chosen) { return describe(chosen, world.day()) }
  if world.is_in_past() {
    return "This is the past. Painting, throwing, an outburst or changing the spin will replace what came after."
  }

  if world.scene.flight.orbit is none {
    return if has_ice {
      "Now drag from the ring to throw it."
    } else {
      "Paint some ice and dust on your new comet."
    }
  }

  if world.scene.flight.stays_frozen() {
    return "This orbit never crosses the frost line, so nothing will thaw. Try a throw nearer the star."
  }

  if has_ice and world.scene.flight.is_too_cold() {
    return "These patches are too cold to erupt. Try a throw nearer the star."
  }

  if world.scene.flight.comet.nucleus.is_dug_out() {
    return "The core is down to bare rock, so these patches are its last."
  }

  if not has_ice { return "There's no ice on the surface to erupt. Paint some." }
  if world.is_frozen() {
    return "Nothing thaws outside the frost line, so time hurries on."
  }

  hint(world).line
}

// The hints take turns. One about a tail that isn't there gives its turn to one that needs none.
fn hint(world: World) -> Hint {
  claim if mentions_dust(result.line) { world.has_fan() }
  claim if mentions_gas(result.line) { world.scene.gas.can_be_seen() }

  due = Hint.all[(world.seconds_watched / seconds_per_hint).to_int_clamped(0) % Hint.all.size]
  match due {
    :touch | :spin if not world.has_fan() => :paint
    :sweep if not world.scene.gas.can_be_seen() => :throw
    else => due
  }
}

fn describe(chosen: Highlight, today: Int) -> Text {
  match chosen.kinship {
    :moment => "This dust all left {days_ago(today - chosen.day)}. Light has pushed its finest grains the farthest."
    :size => "These grains are all about {dust.microns(chosen.grade).to_fixed(1)} microns wide. The oldest are the farthest behind."
  }
}

fn days_ago(days: Int) -> Text {
  if days == 0 { "today" } else { "{days.with_noun("day", "days")} ago" }
}
