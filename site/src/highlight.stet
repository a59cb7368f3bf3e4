// Finding the grain under a finger, and all the other dust that has something in common with it.
import shading { Vec2 }
import ./physics/dust { Grain, grade_count }
import ./physics/time { Instant, day_of }
import ./rules/trail { Puff }

pub table Kinship | label: Str {
  moment          | "Same moment"
  size            | "Same size"
}

// It remembers both things about the grain that was touched, so that one can switch between them.
pub data Highlight { kinship: Kinship, day: Int, grade: Int }

pub fn Highlight.of(grain: Grain, kinship: Kinship) -> Highlight {
  Highlight { kinship, day: day_of(grain.released_at), grade: grain.grade }
}

pub fn Highlight.includes(self, grain: Grain) -> Bool {
  match @kinship {
    :moment => day_of(grain.released_at) == @day
    :size => grain.grade == @grade
  }
}

// A dusty puff from the highlighted day, if any is still in the sky.
pub fn Highlight.puff(self, puffs: [Puff]) -> Puff? {
  puffs.first_where(puff => puff.plume.dust > 0 and day_of(puff.released_at) == @day)
}

pub fn Highlight.is_in_sky(self, puffs: [Puff]) -> Bool {
  match @kinship {
    :moment => @puff(puffs) is not none
    :size => puffs.any(puff => puff.plume.dust > 0)
  }
}

// Trying every grain would take several frames, so the first search tries one puff in this many.
const stride = 8

// The nearest grain that can be seen, unless there's none within reach.
pub fn grain_near(at: Vec2, reach: F32, puffs: [Puff], now: Instant) -> Grain? {
  dusty = puffs.filter(puff => puff.plume.dust > 0)
  sampled = List.filled_by(dusty.size.ceil_div(stride), k => dusty[k * stride])
  rough = try nearest(at, sampled, now)
  neighbors = dusty.filter(puff => (puff.released_at - rough.released_at).abs() <= 3 * stride)
  found = try nearest(at, neighbors, now)
  if (found.at - at).length() < reach { found } else { none }
}

fn nearest(at: Vec2, puffs: [Puff], now: Instant) -> Grain? {
  puffs
    .flat_map(puff => List.filled_by(grade_count, grade => Grain.of(puff, grade, now)))
    .filter(grain => grain.visibility() > 0.03)
    .min_by(grain => (grain.at - at).length_squared())
}
