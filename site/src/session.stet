// The page's one World, and the ways in which the page changes it.
import browser
import shading { Vec2, vec2 }
import extra/gestures
import ./camera { Clearing }
import ./highlight { Kinship }
import ./rules/nucleus { Brush }
import ./sky_press { Ending, SkyPress }
import ./world { World, close_up_reach }

// Time all but stops under the brush, since the comet spins too fast to paint.
const painting_pace: F32 = 0.07
const fast_pace: F32 = 3

// Another button may open a menu, and the page then never hears it being let go.
const main_button = 0

pub var world = World.new()
pub var brush = Brush.ice
pub var is_paused = false
pub var is_fast = false

// Where the pointer is in the close-up, measured from the comet's axis.
pub var brush_at: Vec2? = none

// A stroke is the brush's line. This has where each one has got to, by its pointer's id.
var strokes = Map<Int, Vec2>()

// How the pointer has moved over the sky since the last frame. While time runs, that's a sweep.
data PointerPath { from: Vec2, to: Vec2 }

var path: PointerPath? = none
var fingers = gestures.Pointers.new()

// There's only one at a time, and no other pointer can aim, throw or slide along the fan.
var sky_press: SkyPress? = none

fn place_of(event: PointerEvent) -> Vec2 { vec2(F32(event.x), F32(event.y)) }

pub fn advance(seconds: F32, window_size: Vec2, clearing: Clearing?) {
  @world.resize(window_size, clearing)
  if @path is some(seen) {
    if @world.aim is none and not @is_paused { @world.sweep(seen.from, seen.to, seconds) }
    @path = PointerPath { from: seen.to, to: seen.to }
  }

  for _, at in @strokes { @world.dab(at, @brush) }
  @world.advance(seconds, pace())
}

fn pace() -> F32 {
  if @is_paused { return 0 }
  if @brush_at is not none { return painting_pace }
  if @is_fast { fast_pace } else { 1 }
}

// ## The buttons

pub fn toggle_pause() { @is_paused = not @is_paused }

pub fn toggle_fast() { @is_fast = not @is_fast }

pub fn choose_kinship(choice: Kinship) {
  @world.choose_kinship(choice)

  // Dust of the touched grain's size may be in the sky before that grain's day has come.
  @world.drop_lost_highlight()
}

pub fn start_over() { @world.start_over() }

pub fn throw_anywhere() { @world.throw_anywhere() }

// ## The timeline

pub fn go_to(day: Int) {
  // Time runs on until the first move, so the slider's ends may be a frame out of date.
  @world.go_to(day.clamp(@world.first_day(), @world.last_day()))
  @is_paused = true

  // A press was meant for the moment that it began in. Left there, a brush would replace the rest.
  @strokes.clear()
  end_sky_press(:abandoned)
}

pub fn go_to_now() {
  go_to(@world.last_day())
  @is_paused = false
}

// ## Lost presses

// A release may never arrive, as when a menu opens. So a press is also over once its pointer hovers
// or presses again, anywhere on the page. These hear of that before any element's handler does.
pub fn listen_for_lost_presses() {
  window.on_pointerdown(event => abandon_press_of(event.pointer_id), capture: true)
  window.on_pointermove(
    event => if event.buttons == 0 { abandon_press_of(event.pointer_id) },
    capture: true,
  )
}

fn abandon_press_of(id: Int) {
  _ = @strokes.swap_remove(id)
  @fingers.cancel(PointerEvent { id })
  if @sky_press?.pointer_id == id { end_sky_press(:abandoned) }
}

// ## The sky

pub live can_catch = @path is some(seen) and @world.is_on_comet(seen.to)

pub fn press_sky(event: PointerEvent) {
  if event.button != main_button { return }

  @fingers.press(event)
  if @fingers.count() > 1 { return interrupt_sky() }

  @sky_press = SkyPress.begin(edit @world, event.id, place_of(event))
}

pub fn lift_from_sky(event: PointerEvent) {
  @fingers.lift(event)
  if @sky_press?.pointer_id == event.id { end_sky_press(:released) }
}

pub fn cancel_over_sky(event: PointerEvent) {
  @fingers.cancel(event)
  interrupt_sky()
}

fn interrupt_sky() {
  @path = none
  end_sky_press(:interrupted)
}

fn end_sky_press(ending: Ending) {
  if @sky_press.take() is some(press) { press.end(edit @world, ending) }
}

pub fn move_over_sky(event: PointerEvent) {
  if @fingers.move(event) is some(motion) {
    @world.zoom_by(F32(motion.scale))
    if edit @sky_press is some(press) { press.settle() }
  }

  if @fingers.count() > 1 { return }

  if @sky_press is some(press) and press.pointer_id == event.id {
    press.move_to(edit @world, place_of(event))
  }

  @path = PointerPath { from: @path?.from else place_of(event), to: place_of(event) }
}

pub fn turn_wheel(event: PointerEvent) {
  event.prevent_default()
  @world.zoom_by(F32(gestures.wheel(event, always_zooms: true).scale))
}

// A pointer that comes back somewhere else hasn't swept through the sky on its way there.
pub fn leave_sky() { @path = none }

// ## The close-up

fn place_in_close_up(event: PointerEvent) -> Vec2 {
  (place_of(event) / F32(max(event.width, 1.0)) * 2 - 1) * close_up_reach
}

pub fn press_close_up(event: PointerEvent) {
  if event.button == main_button { @strokes[event.id] = place_in_close_up(event) }
  move_over_close_up(event)
}

pub fn move_over_close_up(event: PointerEvent) {
  at = place_in_close_up(event)
  @brush_at = at
  if edit @strokes.get(event.id) is some(last) {
    @world.stroke(last, at, @brush)
    last = at
  }
}

pub fn lift_brush(event: PointerEvent) { _ = @strokes.swap_remove(event.id) }

// Time stays slow if another finger is still painting.
pub fn leave_close_up(event: PointerEvent) {
  lift_brush(event)
  @brush_at = @strokes.values().last()
}

pub fn choose_brush(choice: Brush) { @brush = choice }

pub fn set_spin(turns_per_second: F32) { @world.set_spin(turns_per_second) }

pub fn prime_outburst() { @world.prime_outburst() }
