// The record of one comet's last 1,000 days. A tick always turns out the same way, so it's enough
// to keep a whole scene now and then, and the skywatcher's changes, and to work the rest out again.
import ./changes { Changes }
import ./physics/time { day_of, ticks_per_day }
import ./scene { Scene }

const days_kept = 1000

// A shorter gap takes more memory. With this one, a day can be worked out within a frame even if
// the wind was full of gusts.
const scene_gap = 4 * ticks_per_day
const most_scenes = (days_kept * ticks_per_day).ceil_div(scene_gap) + 1

// `scenes` runs from the oldest to the newest. Each is as it was just before the next tick.
// `changes` has what was done while the clock stood at each tick, if anything was.
pub type Timeline {
  pub readonly first_day: Int = 0,
  scenes: List<Frozen<Scene>> = [],
  changes: Map<Int, Changes> = Map(),
}
  claim @scenes.size <= most_scenes

pub fn Timeline.new() -> Timeline { Timeline {} }

pub fn wants_scene(tick: Int) -> Bool { tick % scene_gap == 0 }

pub fn Timeline.keep(edit self, take scene: Scene) {
  if @scenes.size == most_scenes { _ = @scenes.remove(0) }
  @scenes.push(Frozen.of(scene))
  oldest = @scenes[0].value.now()
  @changes.retain((tick, _) => tick > oldest)
}

// Forgets all the later ticks. What was done at this one stays.
pub fn Timeline.discard_after(edit self, present: Int) {
  @scenes.retain(scene => scene.value.now() < present)
  @changes.retain((tick, _) => tick <= present)
}

// Adds to what has been done at this tick.
pub fn Timeline.record(edit self, tick: Int, add: fn(edit Changes)) {
  add(edit @changes.get_or_insert(tick, Changes {}))
}

pub fn Timeline.changes_at(self, tick: Int) -> read Changes? { @changes.get(tick) }

// The present has come to this tick.
pub fn Timeline.reach(edit self, tick: Int) {
  @first_day = max(@first_day, day_of(tick) - days_kept)
}

// The scene to start from, to work out this tick of the past.
pub fn Timeline.scene_before(self, tick: Int) -> Scene {
  claim result.now() <= tick

  found = @scenes.last_where(scene => scene.value.now() <= tick)
    else panic("a scene is kept from before the first day's end")
  found.value
}
