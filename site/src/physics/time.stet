// The rules move in whole ticks, and the picture can fall between two of them.

pub const ticks_per_second = 60
pub const ticks_per_day = 8

// `ahead` is the fraction of a tick that has passed since `tick`.
pub data Instant { tick: Int, ahead: F32 = 0 }

// The whole ticks are subtracted first, so that this stays exact however long the world has run.
pub fn Instant.ticks_since(self, earlier: Int) -> F32 { F32(@tick -% earlier) + @ahead }

pub fn day_of(tick: Int) -> Int { tick / ticks_per_day }

pub fn last_tick_of(day: Int) -> Int { (day + 1) * ticks_per_day - 1 }

pub fn days_in(ticks: F32) -> F32 { ticks / F32(ticks_per_day) }
