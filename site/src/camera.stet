// Which part of the sky the window shows. It glides to keep both the star and the comet in sight.
import shading { Camera2d, Vec2, exp, mix, vec2 }
import ./aim { catch_radius }

// The part of the window that no control covers.
pub data Clearing { top_left: Vec2, size: Vec2 }

// The room that's needed round `center`, in spans. The star starts to its left, a new comet waits
// to its right, and a comet at ordinary speed outruns it by up to 0.15 in any direction.
const room_above_left = vec2(0.23, 0.15)
const room_below_right = vec2(0.3, 0.15)

// In a window that's too small to have a useful clearing, the sky still gets this many pixels.
const least_side: F32 = 160

// `window` and `clearing` are in CSS pixels, and `span` is how much of the sky fits in `side`.
// `zoom` magnifies that picture about the comet, so the comet can't be lost.
pub type Camera {
  pub window: Vec2 = vec2(960, 600),
  pub clearing: Clearing? = none,
  comet: Vec2 = Vec2.zero(),
  center: Vec2 = Vec2.zero(),
  span: F32 = 1,
  zoom: F32 = 1,
}

pub fn Camera.new() -> Camera { Camera {} }

pub fn Camera.jump_to(edit self, comet: Vec2, is_waiting: Bool = false) {
  @comet = comet
  @center = framed_center(comet, is_waiting)
  @span = framed_span(comet)
}

// The tails lie beyond the comet, so that side gets more room. A comet that's waiting has no tails
// yet, so the room goes to the orbits that it might take.
fn framed_center(comet: Vec2, is_waiting: Bool) -> Vec2 {
  if is_waiting { comet * 0.3 } else { comet * 0.85 }
}

fn framed_span(comet: Vec2) -> F32 { 1.3 + comet.length() * 1.7 }

pub fn Camera.follow(edit self, comet: Vec2, is_waiting: Bool, seconds: F32) {
  @comet = comet
  ease = 1 - exp(seconds * -1.2)
  @center = @center.mix(framed_center(comet, is_waiting), ease)
  @span = mix(@span, framed_span(comet), ease)
}

pub fn Camera.zoom_by(edit self, factor: F32) { @zoom = (@zoom * factor).clamp(0.5, 4) }

fn Camera.zoomed_center(self) -> Vec2 { @comet + (@center - @comet) / @zoom }

// The width of one CSS pixel in the sky.
pub fn Camera.pixel(self) -> F32 { @span / @zoom / @side() }

// It's the window's shorter side, unless the clearing only has room for a smaller picture.
fn Camera.side(self) -> F32 {
  whole = max(min(@window.x, @window.y), 1)
  clearing = @clearing else return whole
  fitting = (clearing.size - catch_radius * 2) / (room_above_left + room_below_right)
  min(whole, max(min(fitting.x, fitting.y), least_side))
}

// Where `center` is in the window. The controls are on the left of a wide window and at the bottom
// of a tall one, and it moves farther from them if that's what it takes to leave the room.
fn Camera.focus(self) -> Vec2 {
  usual = @window * (if @window.x > @window.y { vec2(0.55, 0.5) } else { vec2(0.5, 0.42) })
  clearing = @clearing else return usual
  first = clearing.top_left + catch_radius + room_above_left * @side()
  last = clearing.top_left + clearing.size - catch_radius - room_below_right * @side()
  usual.max(first).min(last)
}

pub fn Camera.area(self) -> Camera2d {
  Camera2d { top_left: @to_sky(Vec2.zero()), size: @window * @pixel() }
}

pub fn Camera.to_sky(self, in_window: Vec2) -> Vec2 {
  @zoomed_center() + (in_window - @focus()) * @pixel()
}

pub fn Camera.to_window(self, in_sky: Vec2) -> Vec2 {
  (in_sky - @zoomed_center()) / @pixel() + @focus()
}
