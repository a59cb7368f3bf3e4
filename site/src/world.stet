// Everything in the sky, the clock that moves it, and what a skywatcher can do to it. A `pointer`
// is a place in the window, in CSS pixels.
import shading { Vec2, exp, mix, saturate }
import ./aim { Aim, catch_radius }
import ./arrivals
import ./camera { Camera, Clearing }
import ./changes { Changes }
import ./flight { Flight, is_only_primed, unturned }
import ./highlight { Highlight, Kinship, grain_touched }
import ./physics/dust { Grain }
import ./physics/time { Instant, day_of, last_tick_of, ticks_per_day, ticks_per_second }
import ./rules/comet { is_same_moment }
import ./rules/nucleus { Brush }
import ./rules/trail { Trail }
import ./scene { Scene }
import ./timeline { Timeline, wants_scene }

// A comet that arrives by itself has been flying for this long, so it has tails from the start.
const head_start = 18 * ticks_per_second

// The clock hurries by this much while the comet is outside the frost line.
const frozen_pace: F32 = 2.5

// The picture takes this long to fade out on a spent comet, and as long to come back.
const fade_seconds: F32 = 2

// A touch finds dust that's within this many CSS pixels.
const touch_radius: F32 = 16

// The close-up shows this far from the comet's axis, in the units of its shape.
pub const close_up_reach: F32 = 1.45
pub const brush_radius: F32 = 0.16

// The latest moment reached, which is put aside while an earlier one is shown.
data Present { scene: Scene, ahead: F32 }

// `scene` is the moment shown. `ahead` is how far the clock has run past its tick, as a fraction of
// one, and `pace` is how fast it runs. `curtain` goes from 0 to 1 as the picture fades out on a
// spent comet.
pub type World {
  pub readonly scene: Scene,
  pub readonly camera: Camera = Camera.new(),
  pub readonly aim: Aim? = none,
  pub readonly kinship: Kinship = :moment,
  pub readonly highlight: Highlight? = none,
  pub readonly ahead: F32 = 0,
  pub readonly curtain: F32 = 0,
  pub readonly seconds_watched: F32 = 0,
  timeline: Timeline = Timeline.new(),
  present: Present? = none,
  pace: F32 = 1,
  comets_seen: Int = 0,
}
  // The highlight is always of the kind whose button is pressed.
  claim if @highlight is some(chosen) { chosen.kinship == @kinship }
  // Whatever a skywatcher does, the present's puffs stay as they were until a new comet comes, or
  // until a moment of the past becomes the present with just the puffs that it had.
  claim every method {
    @comets_seen > old @comets_seen
      or (@comets_seen == old @comets_seen
        and (@latest_trail().carries_on_from((old self).latest_trail())
          or (old @is_in_past()
            and not @is_in_past()
            and identical(@scene.flight.comet.trail, old @scene.flight.comet.trail))))
  }
  // Nothing is shed or warmed but by the clock, or by going to another moment.
  claim every pub method except [advance, start_over, go_to] {
    is_same_moment(old @scene.flight.comet, @scene.flight.comet)
  }
  // Looking back changes nothing. The timeline and the present stay for as long as it's the past,
  // and nothing but time changes the moment shown.
  claim every pub method {
    if @is_in_past() { keeps_history(old self, self) }
  }
  claim every pub method except [advance, go_to] {
    if @is_in_past() { identical(@scene, old @scene) }
  }
  // Only these can end a look at the past.
  claim every pub method except [
    advance,
    go_to,
    start_over,
    paint,
    stroke,
    set_spin,
    prime_outburst,
    let_go,
    throw_anywhere,
  ] { @is_in_past() == old @is_in_past() }
  // No comet fades in the past.
  claim if @present is not none { @curtain == 0 }

// The present, whether it's being shown or has been put aside.
spec fn World.latest(self) -> Present { @present else Present { scene: @scene, ahead: @ahead } }

spec fn World.latest_trail(self) -> Trail { @latest().scene.flight.comet.trail }

// It's the same comet, with the same past and the same present.
spec fn keeps_history(before: World, after: World) -> Bool {
  after.comets_seen == before.comets_seen
    and identical(after.timeline, before.timeline)
    and identical(after.latest(), before.latest())
}

pub fn World.new() -> World {
  var world = World { scene: Scene { flight: arrivals.opening() } }
  world.run_head_start()
  world
}

pub fn World.comet_at(self) -> Vec2 { @scene.flight.body(@ahead).at }

pub fn World.now(self) -> Instant { Instant { tick: @scene.now(), ahead: @ahead } }

// The time in seconds since this comet arrived.
pub fn World.time(self) -> F32 { @now().ticks_since(0) / F32(ticks_per_second) }

pub fn World.is_frozen(self) -> Bool { @scene.flight.is_frozen(ahead: @ahead) }

// Whether any dust can be seen. The last to fade is the coarsest grain of the newest puff.
pub fn World.has_fan(self) -> Bool {
  newest = @scene.flight.comet.trail.puffs.last_where(puff => puff.plume.dust > 0) else return false
  Grain.of(newest, 0, @now()).can_be_seen()
}

// ## Time

// Real time passes, and the clock eases toward this pace. A pace of 0 stops it at once.
pub fn World.advance(edit self, seconds: F32, pace: F32 = 1) {
  // While it's paused or held, the comet and its tails stay just as they are.
  claim if pace == 0 or old @aim is not none {
    identical(@scene.flight, old @scene.flight) and identical(@scene.gas, old @scene.gas)
  }

  if @aim is not none { return }

  if pace == 0 { @pace = 0 } else { @run_clock(seconds, pace) }
  if not @is_in_past() {
    if pace == 0 { @lift_curtain(seconds) } else { @replace_spent_comet(seconds) }
  }

  @seconds_watched += seconds
  @drop_lost_highlight()
  @camera.follow(@comet_at(), @scene.flight.orbit is none, seconds)
}

fn World.run_clock(edit self, seconds: F32, pace: F32) {
  claim if @is_in_past() { old @is_in_past() and keeps_history(old self, self) }
  claim @comets_seen == old @comets_seen
    and @latest_trail().carries_on_from((old self).latest_trail())

  wanted = if @is_frozen() { pace * frozen_pace } else { pace }
  @pace = mix(wanted, @pace, exp(seconds * -14))
  @ahead += seconds * @pace * F32(ticks_per_second)
  while @ahead >= 1 {
    invariant if @is_in_past() { old @is_in_past() and keeps_history(old self, self) }
    invariant @comets_seen == old @comets_seen
      and @latest_trail().carries_on_from((old self).latest_trail())

    @ahead -= 1
    if @is_in_past() { @replay_tick() } else { @tick() }
  }
}

// The present moves on.
fn World.tick(edit self) {
  if wants_scene(@now().tick) { @timeline.keep(copy @scene) }
  @scene.tick()
  @timeline.reach(@now().tick)
}

// ## Looking back

pub fn World.is_in_past(self) -> Bool { @present is not none }

// The day shown.
pub fn World.day(self) -> Int { day_of(@now().tick) }

// The timeline has a stop for each day from the first to the last.
pub fn World.first_day(self) -> Int { @timeline.first_day }

pub fn World.last_day(self) -> Int { day_of(@present?.scene.now() else @now().tick) }

// Shows a day's stop, which is the end of that day, or the present if it's the last.
pub fn World.go_to(edit self, day: Int) {
  require @first_day() <= day <= @last_day()
  claim keeps_history(old self, self)
  claim @is_in_past() == (day < @last_day())
  claim if @is_in_past() { @now().tick == day * ticks_per_day + ticks_per_day - 1 }

  // A highlight lasts just while any of its dust is in the sky shown.
  claim @highlight
    == if old @highlight is some(chosen) and chosen.is_in_sky(@scene.flight.comet.trail.puffs) {
      old @highlight
    } else {
      none
    }

  if day == @last_day() { @return_to_present() } else { @wind_back_to(last_tick_of(day)) }
  @aim = none
  @drop_lost_highlight()
  @camera.jump_to(@comet_at(), is_waiting: @scene.flight.orbit is none)
}

fn World.wind_back_to(edit self, tick: Int) {
  claim @is_in_past() and @now().tick == tick

  if @present is none { @present = Present { scene: @scene, ahead: @ahead } }
  @ahead = 0
  @curtain = 0
  @scene = @timeline.scene_before(tick)
  while @now().tick < tick { @relive_tick() }
}

fn World.relive_tick(edit self) {
  claim @now().tick == old @now().tick + 1

  @scene.tick()
  if @timeline.changes_at(@now().tick) is some(done) { done.redo(edit @scene) }
}

fn World.replay_tick(edit self) {
  // A replay ends in the present as it was left.
  claim if old @is_in_past() { identical(@latest().scene, (old self).latest().scene) }

  @relive_tick()
  if @present?.scene.now() != @now().tick { return }

  // The clock may have run on past the present's fraction of a tick, and isn't pulled back.
  run_on = @ahead
  @return_to_present()
  @ahead = max(@ahead, run_on)
}

fn World.return_to_present(edit self) {
  Present { scene, ahead } = @present.take() else return
  @scene = scene
  @ahead = ahead
}

// ## Changing the past

// Puts what the skywatcher has just done on the timeline. In the past, that makes the moment shown
// the present, and the later days are gone.
fn World.record_and_discard_later(edit self, add: fn(edit Changes)) {
  if @present.take() is not none { @timeline.discard_after(@now().tick) }
  @timeline.record(@now().tick, add)
}

// ## Comets that come and go

// Replaces the comet with a bare one, which waits to be painted and thrown.
pub fn World.start_over(edit self) {
  claim not @scene.flight.is_primed

  @welcome(arrivals.bare(@comets_seen + 1))
}

fn World.replace_spent_comet(edit self, seconds: F32) {
  proved require not @is_in_past()

  if not @scene.weathering.is_spent(@scene.flight) { return @lift_curtain(seconds) }

  @curtain = saturate(@curtain + seconds / fade_seconds)
  if @curtain < 1 { return }

  @welcome(arrivals.stray(@comets_seen + 10))
  @run_head_start()
}

fn World.lift_curtain(edit self, seconds: F32) {
  proved require not @is_in_past()

  @curtain = saturate(@curtain - seconds / fade_seconds)
}

// The wind belongs to the star, so its gusts blow on.
fn World.welcome(edit self, take flight: Flight) {
  @comets_seen += 1
  @scene = Scene { flight, wind: @scene.wind }
  @timeline = Timeline.new()
  @present = none
  @aim = none
  @highlight = none
}

fn World.run_head_start(edit self) {
  for _ in 0..head_start { @tick() }
  @camera.jump_to(@comet_at())
}

// ## Looking

pub fn World.resize(edit self, window: Vec2, clearing: Clearing? = none) {
  @camera.window = window
  @camera.clearing = clearing
}

pub fn World.zoom_by(edit self, factor: F32) { @camera.zoom_by(factor) }

// Highlights the dust under the pointer, or nothing if there's none.
pub fn World.touch_dust(edit self, pointer: Vec2) {
  claim if @highlight is some(chosen) {
    chosen.is_in_sky(@scene.flight.comet.trail.puffs)
      and any puff in @scene.flight.comet.trail.puffs {
        puff.plume.dust > 0 and day_of(puff.released_at) == chosen.day
      }
  }

  reach = max(touch_radius * @camera.pixel(), 0.04)
  touched = grain_touched(@camera.to_sky(pointer), reach, @scene.flight.comet.trail.puffs, @now())
  @highlight = touched.map(grain => Highlight.of(grain, @kinship))
}

// The day on which the highlighted dust left, if it's all of one moment.
pub fn World.highlighted_day(self) -> Int? {
  chosen = try @highlight
  if chosen.kinship == :moment { chosen.day } else { none }
}

pub fn World.drop_lost_highlight(edit self) {
  if @highlight?.is_in_sky(@scene.flight.comet.trail.puffs) == false { @highlight = none }
}

// Takes back a touch. The highlight that comes back is of the kind that's chosen now.
pub fn World.restore_highlight(edit self, earlier: Highlight?) {
  @highlight = earlier.map(chosen => Highlight { ..chosen, kinship: @kinship })
}

pub fn World.choose_kinship(edit self, kinship: Kinship) {
  // It's still about the grain that was touched.
  claim @kinship == kinship
  claim @highlight == (old @highlight).map(chosen => Highlight { ..chosen, kinship })

  @kinship = kinship
  if edit @highlight is some(chosen) { chosen.kinship = kinship }
}

// ## Stirring and painting

// The pointer has swept between these places in this many seconds.
pub fn World.stir(edit self, from: Vec2, to: Vec2, seconds: F32) {
  if @is_in_past() { return }

  @scene.wind.sweep(@camera.to_sky(from), @camera.to_sky(to), seconds)
  sweep = copy @scene.wind.stroke
  @record_and_discard_later((edit changes) => changes.sweep = sweep)
}

// Paints under a place in the close-up.
pub fn World.paint(edit self, at: Vec2, brush: Brush) { @stroke(at, at, brush) }

// Paints all along the line between two places in the close-up.
pub fn World.stroke(edit self, from: Vec2, to: Vec2, brush: Brush) {
  // It discards what came after just if it changes a patch.
  claim @is_in_past()
    == (old @is_in_past()
      and @scene.flight.comet.nucleus.patches == old @scene.flight.comet.nucleus.patches)

  (facing, size) = (@scene.flight.facing(@ahead), @scene.flight.size())
  (start, end) = (unturned(from, facing) / size, unturned(to, facing) / size)
  changed = @scene.flight.stroke(start, end, brush, brush_radius / size)
  if changed.is_empty() and @is_in_past() { return }

  for id in changed {
    @record_and_discard_later((edit changes) => changes.paint[id] = brush)
  }

  @hold_off_cracks()
}

fn World.hold_off_cracks(edit self) {
  @scene.weathering.hold_off()
  @record_and_discard_later((edit changes) => changes.holds_off_cracks = true)
}

pub fn World.set_spin(edit self, turns_per_second: F32) {
  claim @is_in_past() == (old @is_in_past() and turns_per_second == old @scene.flight.spin)

  if turns_per_second == @scene.flight.spin { return }

  @scene.flight.spin = turns_per_second
  @record_and_discard_later((edit changes) => changes.spin = turns_per_second)
}

// The outburst comes in the clock's next tick.
pub fn World.prime_outburst(edit self) {
  // It doesn't move the clock, change the orbit or the spin, or put off the cracks.
  claim is_only_primed(old @scene.flight, @scene.flight)
    and identical(@scene.weathering, old @scene.weathering)
  claim not @is_in_past()

  @scene.flight.prime()
  @record_and_discard_later((edit changes) => changes.primes_outburst = true)
}

// ## Throwing

pub fn World.is_on_comet(self, pointer: Vec2) -> Bool {
  (@camera.to_window(@comet_at()) - pointer).length() < catch_radius
}

// Time stops from now until the comet is let go.
pub fn World.catch_comet(edit self, pointer: Vec2) {
  @aim = Aim { comet: @scene.flight.body().at, grip: pointer, pointer }
}

pub fn World.take_aim(edit self, pointer: Vec2) {
  if edit @aim is some(held) { held.pointer = pointer }
}

pub fn World.let_go(edit self) {
  claim @is_in_past() == (old @is_in_past() and (old @aim)?.velocity() is none)

  if @aim.take()?.velocity() is some(velocity) { @throw(velocity) }
}

pub fn World.cancel_throw(edit self) { @aim = none }

pub fn World.throw_anywhere(edit self) { @throw(arrivals.good_throw(@comet_at(), @comets_seen)) }

fn World.throw(edit self, velocity: Vec2) {
  @scene.flight.throw(velocity)
  orbit = copy @scene.flight.orbit
  @record_and_discard_later((edit changes) => changes.thrown = orbit)
  @hold_off_cracks()
}
