// Finding the grain under a finger, and all the other dust that has something in common with it.
import shading { Vec2 }
import ./physics/dust { Grain, grade_count }
import ./physics/sieve { Sieve }
import ./physics/time { Instant, day_of }
import ./rules/trail { Puff }

pub table Kinship | label: Str {
  moment          | "Same moment"
  size            | "Same size"
}

// It remembers both things about the grain that was touched, so that one can switch between them.
pub data Highlight { kinship: Kinship, day: Int, grade: Int }

pub fn Highlight.of(grain: Grain, kinship: Kinship) -> Highlight {
  Highlight { kinship, day: day_of(grain.released_at), grade: grain.grade }
}

pub fn Highlight.includes(self, grain: Grain) -> Bool {
  match @kinship {
    :moment => day_of(grain.released_at) == @day
    :size => grain.grade == @grade
  }
}

// A dusty puff from the highlighted day, if any is still in the sky.
pub fn Highlight.puff(self, puffs: [Puff]) -> Puff? {
  puffs.first_where(puff => puff.plume.dust > 0 and day_of(puff.released_at) == @day)
}

pub fn Highlight.is_in_sky(self, puffs: [Puff]) -> Bool {
  match @kinship {
    :moment => @puff(puffs) is not none
    :size => puffs.any(puff => puff.plume.dust > 0)
  }
}

// A first look at one puff in this many finds a near grain early, so the sieve stops more of the
// rest.
const stride = 16

// The nearest grain that can be seen, unless there's none within reach.
pub fn grain_near(at: Vec2, reach: F32, puffs: [Puff], now: Instant) -> Grain? {
  var sieve = Sieve(at, now), nearest: Grain? = none, least = reach
  for step in [stride, 1] {
    for k in 0..puffs.size by step {
      puff = puffs[k]
      if puff.plume.dust == 0 { continue }

      for grade in sieve.sift(puff, least) {
        grain = Grain.of(puff, grade, now)
        distance = (grain.at - at).length()
        if distance < least and grain.can_be_seen() { (nearest, least) = (grain, distance) }
      }
    }
  }

  nearest
}
