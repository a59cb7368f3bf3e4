// Finding the grain under a finger, and all the other dust that has something in common with it.
import shading { Vec2 }
import ./physics/dust { Grain, grade_count, smudge_of }
import ./physics/sieve { Sieve }
import ./physics/time { Instant, day_of, ticks_per_day }
import ./rules/trail { Puff }

pub table Kinship | label: Str {
  moment          | "Same moment"
  size            | "Same size"
}

// It remembers both things about the grain that was touched, so that one can switch between them.
pub data Highlight { kinship: Kinship, day: Int, grade: Int }

pub fn Highlight.of(grain: Grain, kinship: Kinship) -> Highlight {
  Highlight { kinship, day: day_of(grain.released_at), grade: grain.grade }
}

// It takes whole numbers and not a Grain, so that what's proved of it holds on any GPU.
pub fn Highlight.includes(self, released_at: Int, grade: Int) -> Bool {
  match @kinship {
    :moment => day_of(released_at) == @day
    :size => grade == @grade
  }
}

// A touch lights up all the dust of the touched grain's day, or all of its size, and no other.
pub proof fn lights_up_its_kin(touched: Grain, released_at: Size, grade: Int) {
  require touched.released_at >= 0

  spec first = touched.released_at - touched.released_at % ticks_per_day

  claim Highlight.of(touched, :moment).includes(released_at, grade)
    == (first <= released_at < first + ticks_per_day)
  claim Highlight.of(touched, :size).includes(released_at, grade) == (grade == touched.grade)
}

// A dusty puff from the highlighted day, if any is still in the sky.
pub fn Highlight.puff(self, puffs: [Puff]) -> Puff? {
  puffs.first_where(puff => puff.plume.dust > 0 and day_of(puff.released_at) == @day)
}

pub fn Highlight.is_in_sky(self, puffs: [Puff]) -> Bool {
  claim result == any puff in puffs { puff.plume.dust > 0 and @includes(puff.released_at, @grade) }

  match @kinship {
    :moment => @puff(puffs) is not none
    :size => puffs.any(puff => puff.plume.dust > 0)
  }
}

// It's one of the puff's grains, and bears that puff's time.
spec fn is_from(grain: Grain, puff: Puff, now: Instant) -> Bool {
  grain.released_at == puff.released_at
    and 0 <= grain.grade < grade_count
    and identical(grain, Grain.of(puff, grain.grade, now))
}

spec fn is_in_fan(grain: Grain, puffs: [Puff], now: Instant) -> Bool {
  grain.can_be_seen() and any puff in puffs { puff.plume.dust > 0 and is_from(grain, puff, now) }
}

spec fn is_within(grain: Grain, at: Vec2, reach: F32) -> Bool { (grain.at - at).length() < reach }

// An outburst's stripe has no more grains than any other tick's, but it outshines the days of dust
// that lie under it. So a touch on that stripe finds it, even if a fainter grain is nearer, and
// however far apart its own grains have spread.
pub fn grain_touched(at: Vec2, reach: F32, puffs: [Puff], now: Instant) -> Grain? {
  claim if result is some(grain) {
    is_in_fan(grain, puffs, now)
      and (is_within(grain, at, reach)
        or any puff in puffs { is_from(grain, puff, now) and is_stripe_over(puff, at, now) })
  }

  // It makes no difference to someone who has had no outburst.
  claim if puffs.all(puff => not puff.source.is_outburst) {
    identical(result, grain_near(at, reach, puffs, now))
  }

  stripes = puffs.filter(puff => is_stripe_over(puff, at, now))
  if stripes.is_empty() { return grain_near(at, reach, puffs, now) }

  prove stripes[0].source.is_outburst
  grain_near(at, F32.infinity(), stripes, now)
}

// Whether it's an outburst's puff, and any of its grains is drawn over this place.
fn is_stripe_over(puff: Puff, at: Vec2, now: Instant) -> Bool {
  if not puff.source.is_outburst or puff.plume.dust == 0 { return false }

  for grade in 0..grade_count {
    grain = Grain.of(puff, grade, now)
    if not grain.can_be_seen() { continue }
    (smudge, offset) = (smudge_of(puff, grain), at - grain.at)
    along = offset.dot(smudge.across) / smudge.across.length_squared()
    aside = offset.dot(smudge.down) / smudge.down.length_squared()
    if along * along + aside * aside < 1 { return true }
  }

  false
}

// A first look at one puff in this many finds a near grain early, so the sieve stops more of the
// rest.
const stride = 64

// The nearest grain that can be seen, unless there's none within reach.
pub fn grain_near(at: Vec2, reach: F32, puffs: [Puff], now: Instant) -> Grain? {
  claim if result is some(grain) { is_in_fan(grain, puffs, now) and is_within(grain, at, reach) }

  var sieve = Sieve(at, now), nearest: Grain? = none
  for step in [stride, 1] {
    invariant if nearest is some(grain) {
      is_in_fan(grain, puffs, now) and is_within(grain, at, reach)
    }

    for k in 0..puffs.size by step {
      if puffs[k].plume.dust == 0 { continue }
      least = nearest.map(grain => (grain.at - at).length()) else reach
      if nearest_in(puffs[k], at, least, now, edit sieve) is some(nearer) { nearest = nearer }
    }
  }

  nearest
}

fn nearest_in(puff: Puff, at: Vec2, reach: F32, now: Instant, edit sieve: Sieve) -> Grain? {
  claim if result is some(grain) {
    is_from(grain, puff, now) and grain.can_be_seen() and is_within(grain, at, reach)
  }

  sieve.sift(puff, reach)
    .map(grade => Grain.of(puff, grade, now))
    .filter(grain => grain.can_be_seen() and (grain.at - at).length() < reach)
    .min_by(grain => (grain.at - at).length())
}
