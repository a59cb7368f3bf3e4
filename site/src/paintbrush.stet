// Which patches paint reaches. Places here are on the comet, and turn with it.
import shading { Vec2, saturate }
import ./flight { Flight }
import ./rules/nucleus { Brush, patch_count }

// A stroke looks for the rock at intervals of this much, which is about a pixel of the close-up.
const stroke_step: F32 = 0.01

// ## Spots, which a comet comes with or cracks open

// Just the patches within this radius, so there may be none.
pub fn patches_in_spot(flight: Flight, at: Vec2, radius: F32) -> List<Int> {
  every_patch().filter(id => (flight.sites[id].at - at).length() < radius)
}

pub fn paint_spot(edit flight: Flight, at: Vec2, brush: Brush, radius: F32) {
  flight.paint_patches(patches_in_spot(flight, at, radius), brush)
}

fn every_patch() -> List<Int> { List.filled_by(patch_count, id => Int(id)) }

// ## Strokes, which a skywatcher makes

// Paints along the line between two places, and returns the patches that have changed. Those
// nearest to its start come first, in case the core runs out.
pub fn paint_stroke(
  edit flight: Flight,
  from: Vec2,
  to: Vec2,
  brush: Brush,
  radius: F32,
) -> ignorable List<Int> {
  claim result.is_empty() == (flight.comet.nucleus.patches == old flight.comet.nucleus.patches)
  claim if result.is_empty() { identical(flight, old flight) }

  var reached = patches_under_stroke(flight, from, to, radius)
  reached.sort_with(
    (a, b) => (flight.sites[a].at - from).length() < (flight.sites[b].at - from).length()
  )
  before = copy flight.comet.nucleus.patches
  flight.paint_patches(reached, brush)
  every_patch().filter(id => flight.comet.nucleus.patches[id] != before[id])
}

// The patches within this radius of the line. A brush could fall between them, so wherever the line
// is on the rock, the nearest one counts too.
fn patches_under_stroke(flight: Flight, from: Vec2, to: Vec2, radius: F32) -> List<Int> {
  var reached = List<Int>()
  for id, site in flight.sites {
    if distance_to_line(site.at, from, to) < radius { reached.push(id) }
  }

  steps = ((to - from).length() / stroke_step).to_int_clamped(0) + 1
  for step in 0..=steps {
    at = from.mix(to, F32(step) / F32(steps))
    if not flight.shape.covers(at) { continue }
    nearest = nearest_patch(flight, at)
    if not reached.has(nearest) { reached.push(nearest) }
  }

  reached
}

fn nearest_patch(flight: Flight, at: Vec2) -> Int {
  var nearest = 0
  for id, site in flight.sites {
    if (site.at - at).length() < (flight.sites[nearest].at - at).length() { nearest = id }
  }

  nearest
}

// The line stops at its two ends, which may be the same place.
fn distance_to_line(at: Vec2, from: Vec2, to: Vec2) -> F32 {
  line = to - from
  along = if from == to { 0 } else { saturate((at - from).dot(line) / line.length_squared()) }
  (at - from - line * along).length()
}
