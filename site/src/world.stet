// The World: the scene that's shown, its timeline, and how a skywatcher is looking at it. This file
// has its fields and the claims that all of its methods keep, and each part in world/ has the
// methods for one job. A `pointer` is a place in the window, in CSS pixels.
import shading { Vec2, exp, mix, saturate }
import ./aim { Aim, catch_radius }
import ./arrivals
import ./camera { Camera, Clearing }
import ./changes { Changes }
import ./flight { Flight, is_only_primed }
import ./highlight { Highlight, Kinship, grain_touched }
import ./paintbrush { paint_stroke }
import ./physics/dust { Grain }
import ./physics/pose { Pose }
import ./physics/time { Instant, day_of, last_tick_of, ticks_per_day, ticks_per_second }
import ./rules/comet { is_same_moment }
import ./rules/nucleus { Brush }
import ./rules/trail { Trail }
import ./scene { Scene }
import ./timeline { Timeline, wants_scene }

part world/clock, world/past, world/comets, world/highlights
part world/painting, world/nudges, world/throwing

// The latest moment reached, which is put aside while an earlier one is shown.
data Present { scene: Scene, ahead: F32 }

// `scene` is the moment shown. `ahead` is how far the clock has run past its tick, as a fraction of
// one, and `pace` is how fast it runs. `curtain` goes from 0 to 1 as the picture fades out on a
// spent comet.
pub type World {
  pub readonly scene: Scene,
  pub readonly camera: Camera = Camera.new(),
  pub readonly aim: Aim? = none,
  pub readonly kinship: Kinship = :moment,
  pub readonly highlight: Highlight? = none,
  pub readonly ahead: F32 = 0,
  pub readonly curtain: F32 = 0,
  pub readonly seconds_watched: F32 = 0,
  timeline: Timeline = Timeline.new(),
  present: Present? = none,
  pace: F32 = 1,
  comets_seen: Int = 0,
}
  // The highlight is always of the kind whose button is pressed.
  claim if @highlight is some(chosen) { chosen.kinship == @kinship }
  // Whatever a skywatcher does, the present's puffs stay as they were until a new comet comes, or
  // until a moment of the past becomes the present with just the puffs that it had.
  claim every method {
    @comets_seen > old @comets_seen
      or (@comets_seen == old @comets_seen
        and (@latest_trail().carries_on_from((old self).latest_trail())
          or (old @is_in_past()
            and not @is_in_past()
            and identical(@scene.flight.comet.trail, old @scene.flight.comet.trail))))
  }
  // Nothing is shed or warmed but by the clock, or by going to another moment.
  claim every pub method except [advance, start_over, go_to] {
    is_same_moment(old @scene.flight.comet, @scene.flight.comet)
  }
  // Looking back changes nothing. The timeline and the present stay for as long as it's the past,
  // and nothing but time changes the moment shown.
  claim every pub method {
    if @is_in_past() { keeps_history(old self, self) }
  }
  claim every pub method except [advance, go_to] {
    if @is_in_past() { identical(@scene, old @scene) }
  }
  // Only these can end a look at the past.
  claim every pub method except [
    advance,
    go_to,
    start_over,
    dab,
    stroke,
    set_spin,
    prime_outburst,
    let_go,
    throw_anywhere,
  ] { @is_in_past() == old @is_in_past() }
  // No comet fades in the past.
  claim if @present is not none { @curtain == 0 }

// The present, whether it's being shown or has been put aside.
spec fn World.latest(self) -> Present { @present else Present { scene: @scene, ahead: @ahead } }

spec fn World.latest_trail(self) -> Trail { @latest().scene.flight.comet.trail }

// It's the same comet, with the same past and the same present.
spec fn keeps_history(before: World, after: World) -> Bool {
  after.comets_seen == before.comets_seen
    and identical(after.timeline, before.timeline)
    and identical(after.latest(), before.latest())
}

pub fn World.new() -> World {
  var world = World { scene: Scene { flight: arrivals.opening() } }
  world.run_head_start()
  world
}

pub fn World.comet_at(self) -> Vec2 { @scene.flight.body(@ahead).at }

pub fn World.pose(self) -> Pose {
  Pose { facing: @scene.flight.facing(@ahead), size: @scene.flight.size() }
}

pub fn World.now(self) -> Instant { Instant { tick: @scene.now(), ahead: @ahead } }

// The time in seconds since this comet arrived.
pub fn World.time(self) -> F32 { @now().ticks_since(0) / F32(ticks_per_second) }

pub fn World.is_frozen(self) -> Bool { @scene.flight.is_frozen(ahead: @ahead) }

// Whether any dust can be seen. The last to fade is the coarsest grain of the newest puff.
pub fn World.has_fan(self) -> Bool {
  newest = @scene.flight.comet.trail.puffs.last_where(puff => puff.plume.dust > 0) else return false
  Grain.of(newest, 0, @now()).can_be_seen()
}

pub fn World.resize(edit self, window: Vec2, clearing: Clearing? = none) {
  @camera.window = window
  @camera.clearing = clearing
}

pub fn World.zoom_by(edit self, factor: F32) { @camera.zoom_by(factor) }
