// How much dust each patch shed on each day, for as long as that day's dust can be in the sky.
import ../physics/time { ticks_per_day }
import ./nucleus { PatchId, patch_count }
import ./trail { puff_lifetime }

// The oldest day's puffs have only partly faded, while today's have only partly left.
const days_tallied = puff_lifetime / ticks_per_day + 1

// A day is frozen so that the timeline's scenes can share it.
pub type Tally { days: Map<Int, Frozen<[Int; patch_count]>> = Map() }

pub fn Tally.new() -> Tally { Tally {} }

pub fn Tally.dust_shed(self, day: Int, id: PatchId) -> Int { @days.get(day)?.value[id] else 0 }

// Adds what each patch has just shed to today's figures, and forgets the day that's now too old.
pub fn Tally.add(edit self, today: Size, dust: [Int]) {
  require dust.size == patch_count
  claim every id in 0..patch_count {
    @dust_shed(today, id) == (old self).dust_shed(today, id) + dust[id]
  }

  claim every day in today - days_tallied + 1..today {
    every id in 0..patch_count { @dust_shed(day, id) == (old self).dust_shed(day, id) }
  }

  var sums = [0; patch_count]
  for id in 0..patch_count { sums[id] = @dust_shed(today, id) + dust[id] }
  @days[today] = Frozen.of(sums)
  @days.swap_remove(today - days_tallied)
}
