// Helpers for the tests that open the page. To know where to look, such a test keeps a twin: a
// World of its own, which begins as the page's does.
import shading { Vec2, vec2 }
import test_tabs { BrowserTab, TestColor, css, open_blank_tab, wait }
import ../world { World, close_up_reach }
import ./worlds { stripe_of }

// ## Opening the page

// With no GPU the clock doesn't run, so it stands at day 135.
pub fn open_page(
  size: (Int, Int) = (960, 600),
  has_touch_screen: Bool = false,
  has_gpu: Bool = false,
) -> BrowserTab {
  tab = open_blank_tab()
  if has_touch_screen { tab.add_touch_screen() }
  if has_gpu {
    tab.add_gpu()
    tab.set_gpu_drawing(false)
  }

  tab.resize(size.0, size.1)
  tab.visit("/")
  tab
}

pub fn open_day_100(has_touch_screen: Bool = false) -> BrowserTab {
  tab = open_page(has_touch_screen: has_touch_screen)
  tab.type("Timeline", "100")
  tab
}

// Places in a window of 960 by 600.
pub const comet_on_day_100 = vec2(528, 277)
pub const fan_on_day_100 = vec2(420, 255)
pub const fan_on_day_135 = vec2(560, 200)

// Opens the page on a GPU, and takes its first picture.
pub fn open_sky(size: (Int, Int) = (960, 600), has_touch_screen: Bool = false) -> BrowserTab {
  tab = open_page(size: size, has_touch_screen: has_touch_screen, has_gpu: true)
  wait(50ms)
  take_picture(tab)
  tab
}

// How many seconds the page's world has run when `open_sky` returns.
pub const first_picture: F32 = 0.067

// The page's twin.
pub fn world_after(seconds: F32) -> World {
  var world = World.new()
  world.resize(vec2(960, 600))
  for _ in 0..(seconds * 60).round().to_int_clamped() { world.advance(1.0 / 60.0) }
  world
}

// ## Reading its words

pub fn caption_of(tab: BrowserTab) -> Text {
  [caption] = tab.texts(css(".caption")) else { panic("the page has one caption") }
  caption
}

pub const past_caption = "This is the past. Painting, throwing, an outburst or changing the spin will replace what came after."

// The caption of a comet that's waiting to be thrown says whether it has paint.
pub fn has_paint(tab: BrowserTab) -> Bool { tab.is_visible("Now drag from the ring to throw it.") }

pub fn readout(tab: BrowserTab) -> Text { tab.texts(css(".readout"))[0] }

pub fn figures(tab: BrowserTab) -> List<Text> { tab.texts(css(".mass dd")) }

pub fn is_paused(tab: BrowserTab) -> Bool { tab.attribute("Pause", "aria-pressed") == "true" }

// The days at the two ends of the slider.
pub fn ends(tab: BrowserTab) -> Text {
  "{tab.attribute("Timeline", "min") else "?"} to {tab.attribute("Timeline", "max") else "?"}"
}

// ## Looking at its pictures

// Drawing in software is slow, so it's only turned on for long enough to get a picture.
pub fn take_picture(tab: BrowserTab) {
  tab.set_gpu_drawing(true)
  wait(35ms)
  tab.set_gpu_drawing(false)
}

pub fn color_in_window(tab: BrowserTab, place: Vec2) -> TestColor {
  tab.color_at(css("canvas.sky"), F64(place.x), F64(place.y))
}

pub fn sky_color(tab: BrowserTab, world: World, at: Vec2) -> TestColor {
  color_in_window(tab, world.camera.to_window(at))
}

pub fn close_up_color(tab: BrowserTab, at: Vec2) -> TestColor {
  (x, y) = in_close_up(tab, at)
  tab.color_at(css("canvas.close-up"), x, y)
}

pub fn brightness(color: TestColor) -> Int { color.r + color.g + color.b }

// The brightest of a row of places in the sky.
pub fn brightest_of(tab: BrowserTab, world: World, places: [Vec2]) -> Int {
  places.map(at => brightness(sky_color(tab, world, at))).max() else 0
}

pub fn is_blue(color: TestColor) -> Bool { color.b > 110 and color.b > color.r + 50 }

pub fn is_pink(color: TestColor) -> Bool { color.r > color.g + 30 and color.b > color.g }

pub fn is_green(color: TestColor) -> Bool { color.g > color.r + 30 }

// ## Measuring its controls

pub fn expect_to_fit_phones(tab: BrowserTab) {
  for (width, height) in [
    (360, 720), (740, 360), (660, 800), (601, 800), (568, 320), (360, 480), (1240, 700),
  ] {
    expect_to_fit(tab, width, height)
  }
}

pub fn expect_to_fit(tab: BrowserTab, width: Int, height: Int) {
  tab.resize(width, height)
  expect not tab.overflows_horizontally(css(".timeline"))
  expect not tab.overflows_horizontally(css(".telescope .panel"))
  (button, spin) = (tab.bounding_box("Outburst"), tab.bounding_box(css(".spin input")))
  expect button.height >= 24.0 and spin.width >= 60.0 and not button.overlaps(spin)
  boxes = tab.bounding_boxes(css("header, .close-up, .panel"))
  for k, box in boxes {
    expect 0.0 <= box.x and box.x + box.width <= F64(width)
    expect 0.0 <= box.y and box.y + box.height <= F64(height)
    expect not boxes[..k].any(other => other.overlaps(box))
  }
}

// ## Pointing at the sky

pub fn point_in_window(tab: BrowserTab, place: Vec2) {
  tab.point_at(css("canvas.sky"), F64(place.x), F64(place.y))
}

pub fn click_in_window(tab: BrowserTab, place: Vec2) {
  point_in_window(tab, place)
  tab.pointer_down()
  tab.pointer_up()
}

pub fn point_at_sky(tab: BrowserTab, world: World, at: Vec2) {
  point_in_window(tab, world.camera.to_window(at))
}

pub fn click_sky(tab: BrowserTab, world: World, at: Vec2) {
  click_in_window(tab, world.camera.to_window(at))
}

// Clicks this day's stripe near its tip, since a press near its root would catch the comet.
pub fn click_stripe_of(tab: BrowserTab, world: World, day: Int) {
  click_in_window(tab, stripe_of(world, day, 40))
}

pub fn finger_on_sky(tab: BrowserTab, place: Vec2, finger: Int = 1) {
  tab.finger_down(css("canvas.sky"), F64(place.x), F64(place.y), finger: finger)
}

// ## Pointing at the close-up

// Places on a new comet that hasn't turned yet.
pub const left_end = vec2(-0.75, 0)
pub const right_end = vec2(0.85, -0.1)
pub const middle = vec2(0.05, -0.05)

// A place in the close-up, in pixels from its corner. `at` is measured from the comet's axis.
pub fn in_close_up(tab: BrowserTab, at: Vec2) -> (F64, F64) {
  place = (at / close_up_reach + 1) * F32(tab.bounding_box(css("canvas.close-up")).width / 2.0)
  (F64(place.x), F64(place.y))
}

pub fn point_at_close_up(tab: BrowserTab, at: Vec2) {
  (x, y) = in_close_up(tab, at)
  tab.point_at(css("canvas.close-up"), x, y)
}

// Presses at the first place, goes to each of the others in a single move, and lets go.
pub fn drag_brush(tab: BrowserTab, places: [Vec2]) {
  point_at_close_up(tab, places[0])
  tab.pointer_down()
  for place in places[1..] { point_at_close_up(tab, place) }
  tab.pointer_up()
}
