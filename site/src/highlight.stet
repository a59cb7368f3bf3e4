// Finding the grain under a finger, and all the other dust that has something in common with it.
import shading { Vec2 }
import ./physics/dust { Grain, grade_count }
import ./physics/time { Instant, day_of }
import ./rules/trail { Puff }

pub table Kinship | label: Str {
  moment          | "Same moment"
  size            | "Same size"
}

// It remembers both things about the grain that was touched, so that one can switch between them.
pub data Highlight { kinship: Kinship, day: Int, grade: Int }

pub fn Highlight.of(grain: Grain, kinship: Kinship) -> Highlight {
  Highlight { kinship, day: day_of(grain.released_at), grade: grain.grade }
}

pub fn Highlight.includes(self, grain: Grain) -> Bool {
  match @kinship {
    :moment => day_of(grain.released_at) == @day
    :size => grain.grade == @grade
  }
}

// A dusty puff from the highlighted day, if any is still in the sky.
pub fn Highlight.puff(self, puffs: [Puff]) -> Puff? {
  puffs.first_where(puff => puff.plume.dust > 0 and day_of(puff.released_at) == @day)
}

pub fn Highlight.is_in_sky(self, puffs: [Puff]) -> Bool {
  match @kinship {
    :moment => @puff(puffs) is not none
    :size => puffs.any(puff => puff.plume.dust > 0)
  }
}

// Trying every grain would take several frames. So a first search tries one in `stride`, and a
// second tries all that are within this many ticks and grades of what the first found.
const stride = 19
const nearby_ticks = 40
const nearby_grades = 4

// The nearest grain that can be seen, unless there's none within reach.
pub fn grain_near(at: Vec2, reach: F32, puffs: [Puff], now: Instant) -> Grain? {
  dusty = puffs.filter(puff => puff.plume.dust > 0)
  sample = List.filled_by(
    dusty.size * grade_count / stride,
    k => Grain.of(dusty[k * stride / grade_count], k * stride % grade_count, now),
  )
  found = try nearest(at, neighbors(try nearest(at, sample), dusty, now))
  if (found.at - at).length() < reach { found } else { none }
}

fn nearest(at: Vec2, grains: [Grain]) -> Grain? {
  grains
    .filter(grain => grain.visibility() > 0.03)
    .min_by(grain => (grain.at - at).length_squared())
}

fn neighbors(grain: Grain, puffs: [Puff], now: Instant) -> List<Grain> {
  coarsest = max(grain.grade - nearby_grades, 0)
  finest = min(grain.grade + nearby_grades, grade_count - 1)
  var found = List<Grain>()
  for puff in puffs {
    if (puff.released_at - grain.released_at).abs() > nearby_ticks { continue }
    for grade in coarsest..=finest { found.push(Grain.of(puff, grade, now)) }
  }

  found
}
