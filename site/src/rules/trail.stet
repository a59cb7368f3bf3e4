// The record of what the comet has shed, with one puff for each tick. Both tails are drawn from it.
import shading { Vec2 }
import ../physics/kepler { Body }
import ./patch { Plume }

// A puff stays in the sky for this many ticks, by when it has spread too thin to see.
pub const puff_lifetime = 1440

// Where a puff came from: the comet as it then was, the way that its jets pointed, and whether they
// were set off in an outburst.
pub data Source { comet: Body, jet: Vec2, is_outburst: Bool = false }

pub data Puff { released_at: Int, plume: Plume, source: Source }

// `now` counts ticks, and `puffs` runs from the oldest to the newest. `total` is everything that
// has ever been shed, and `faded` is the mass of the puffs that have gone.
pub type Trail {
  pub readonly now: Size = 0,
  pub readonly puffs: List<Puff> = [],
  pub readonly total: Plume = Plume {},
  faded: Size = 0,
}
  claim @total.mass() == @faded + @puffs.sum(puff => puff.plume.mass())
  claim @puffs.size == min(@now, puff_lifetime)
  // Each puff bears the tick in which it was added, however long ago that was.
  claim every k in 0..@puffs.size { @puffs[k].released_at == @now - (@puffs.size - 1 - k) }

pub fn Trail.new() -> Trail {
  claim result.total.mass() == 0 and result.now == 0

  Trail {}
}

pub spec fn Trail.newest(self) -> Puff { @puffs[@puffs.size - 1] }

// Time hasn't run backward, and each of the earlier trail's puffs that isn't yet old enough to have
// faded is still here, just as it was.
pub spec fn Trail.carries_on_from(self, earlier: Trail) -> Bool {
  faded_since = (@now - @puffs.size) - (earlier.now - earlier.puffs.size)
  @now >= earlier.now and every k in faded_since..earlier.puffs.size {
    identical(@puffs[k - faded_since], earlier.puffs[k])
  }
}

// Moves the clock on by one tick, and records what was shed in it.
pub fn Trail.add(edit self, plume: Plume, source: Source) {
  claim @now == old @now + 1
  claim @total.gas == old @total.gas + plume.gas and @total.dust == old @total.dust + plume.dust
  claim identical(@newest(), Puff { released_at: @now, plume, source })
  claim @carries_on_from(old self)

  if @puffs.size == puff_lifetime { @faded += @puffs.remove(0).plume.mass() }
  @now += 1
  @total.add(plume)
  @puffs.push(Puff { released_at: @now, plume, source })
}
