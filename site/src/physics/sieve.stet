// Rules out the grains that can't be near a place, with a small part of the work that it takes to
// find where they are. It may let a distant grain through, but never stops a near one.
import shading { Vec2 }
import ../rules/trail { Puff }
import ./dust { age_of, grade_count, grade_offset, launched, lift_of, pull_on }
import ./time { Instant }

// Rounding moves a grain by less than this.
const slack: F32 = 0.0005

// `anomalies` has a guess for each grade, from the last puff that needed one. A bad guess only lets
// more grains through.
pub type Sieve { place: Vec2, now: Instant, anomalies: List<F32> = List.filled(grade_count, 0) }
  where anomalies.size == grade_count

pub fn Sieve.new(place: Vec2, now: Instant) -> Sieve { Sieve { place, now } }

// The grades of the puff's grains that may be within this distance of the place.
pub fn Sieve.sift(edit self, puff: Puff, distance: F32) -> List<Int> {
  claim every grade in result { 0 <= grade < grade_count }

  (offset, age, radius) = (grade_offset(puff), age_of(puff, @now), distance + slack)
  turn = @place.normalize_or_zero() - puff.source.comet.at.normalize_or_zero()
  bend = radius * radius / (2 * @place.length())

  var grades = List<Int>()
  for grade in 0..grade_count {
    lift = lift_of(F32(grade) + offset)
    (grain, pull) = (launched(puff, lift), pull_on(lift))

    // Most grains' paths never come near. A path is a conic, and `miss` would be 0 if the place
    // were on it. `slope` is how fast that changes with the place, and `bend` allows for its
    // curving.
    swing = grain.at.cross(grain.velocity)
    slope = turn * pull - grain.velocity.perpendicular() * swing
    miss = slope.dot(@place) - swing * swing
    if miss.abs() > slope.length() * radius + pull * bend { continue }

    // Most of the others pass by at another time. They're too far away at about the right one, by
    // more than they could make up.
    seen = grain.waypoint(@anomalies[grade], pull)
    late = seen.days - age
    @anomalies[grade] = (@anomalies[grade] - late / seen.at.length()).clamp(0, age * 4)
    if (seen.at - @place).length() > radius + grain.top_speed(pull) * late.abs() { continue }

    grades.push(grade)
  }

  grades
}
