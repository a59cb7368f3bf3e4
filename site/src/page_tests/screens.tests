// The controls and the comet, in windows of every size. test/font_sizes.py has other font sizes.
import math { tau }
import random
import shading { Vec2, direction, vec2 }
import test_tabs { BoundingBox, BrowserTab, css, open_tab, wait }
import ../camera { Camera, Clearing }
import ../testing/tabs {
  brightness, caption_of, color_in_window, expect_to_fit, expect_to_fit_phones, fan_on_day_100,
  fan_on_day_135, finger_on_sky, first_picture, has_paint, open_day_100, open_page, open_sky,
  past_caption, point_at_sky, world_after,
}
import ../world { World }

with test_tabs

// Day 100, with "Now" and "Watch it leave" both showing.
fn open_full_timeline(has_touch_screen: Bool) -> BrowserTab {
  tab = open_day_100(has_touch_screen: has_touch_screen)
  finger_on_sky(tab, fan_on_day_100)
  tab.finger_up()
  expect tab.is_visible("Now") and tab.is_visible("Watch it leave")
  tab
}

// Windows within README.md's limits. Most are near them, and the first few are on them.
fn drawn_windows(count: Int) -> List<(Int, Int)> {
  var rng = random.new(1)
  var windows: List<(Int, Int)> = [(320, 553), (568, 320), (320, 1400), (2000, 320), (568, 553)]
  for k in windows.size..count {
    (width, height) = windows[k % 2]
    spread = [60, 250, 1000][rng.below(3)]
    windows.push((width + rng.below(spread), height + rng.below(spread)))
  }

  windows
}

fn holds(outer: BoundingBox, inner: BoundingBox) -> Bool {
  outer.x <= inner.x
    and inner.x + inner.width <= outer.x + outer.width
    and outer.y <= inner.y
    and inner.y + inner.height <= outer.y + outer.height
}

// ## Layouts

// These are the rows of the table in style.css.
type Layout = wide | standard | narrow | on_its_side | upright

fn layout_of(tab: BrowserTab) -> Layout {
  [header, close_up, brushes, timeline, kinship, playback] = tab.bounding_boxes(
    css("header, .close-up, .panel")
  ) else {
    panic("the page has six parts")
  }

  if header.x > brushes.x { return :on_its_side }
  if brushes.x > close_up.x { return :upright }
  if kinship.y + kinship.height <= playback.y { return :narrow }
  if timeline.y + timeline.height <= kinship.y { :standard } else { :wide }
}

test "each window gets its layout, right up to that layout's limits" {
  set_time_limit(5m)
  tab = open_page()
  for (layout, windows) in [
    (Layout.wide, [(1240, 501), (1240, 1400), (2000, 501)]),
    (:standard, [(1239, 501), (881, 501), (881, 1400)]),
    (:narrow, [(880, 501), (601, 501), (601, 1400)]),
    (:on_its_side, [(2000, 500), (600, 552), (520, 320)]),
    (:upright, [(600, 553), (519, 552), (320, 553)]),
  ] {
    for (width, height) in windows {
      tab.resize(width, height)
      expect layout_of(tab) == layout
    }
  }
}

// ## The controls fit

test "the controls fit on a phone either way up, and don't overlap" {
  set_time_limit(5m)
  tab = open_tab("/")
  tab.click("New comet")
  expect_to_fit_phones(tab)
}

test "the timeline and both its buttons fit a phone that has a touch screen" {
  set_time_limit(5m)
  tab = open_page(has_touch_screen: true)
  finger_on_sky(tab, fan_on_day_135)
  tab.finger_up()
  tab.type("Timeline", "130")
  expect tab.is_visible("Now") and tab.is_visible("Watch it leave")
  expect_to_fit_phones(tab)
}

test "a throw that stays outside the frost line gets a caption that says so, and fits on a phone" {
  set_time_limit(5m)
  tab = open_page()
  var world = World.new()
  tab.click("New comet")
  world.start_over()

  comet = world.comet_at()
  point_at_sky(tab, world, comet)
  tab.pointer_down()
  sideways = comet.normalize_or_zero().perpendicular()
  point_at_sky(tab, world, comet + sideways * (126 * world.camera.pixel()))
  tab.pointer_up()
  expect caption_of(tab).starts_with("This orbit never crosses the frost line")
  expect_to_fit_phones(tab)
}

test "the guide opens at its top on a phone, where it has to scroll" {
  tab = open_tab("/")
  tab.resize(360, 640)
  tab.click("How it works")
  expect tab.bounding_box(css("dialog h2")).y > 0.0
}

test "on small phones the controls are whole and uncovered, and Spin's fast end can be tapped" {
  set_time_limit(5m)
  tab = open_full_timeline(has_touch_screen: each(true, false))
  phones = [(320, 568), (601, 360), (640, 360), (667, 375), (896, 414), (915, 412), (926, 428)]
  for (width, height) in phones { expect_to_fit(tab, width, height) }
  for (width, height) in phones {
    tab.resize(width, height)
    tab.type("Spin", "5")
    slider = tab.bounding_box(css(".spin input"))
    tab.finger_down(css(".spin input"), slider.width - 3.0, slider.height / 2.0)
    tab.finger_up()
    expect tab.value("Spin") == "15"
  }
}

test "in any window within the limits, every control, figure and caption is whole and uncovered" {
  set_time_limit(10m)
  tab = open_full_timeline(has_touch_screen: each(true, false))

  // With no highlight, the caption is the longest of all.
  if each(false, true) { tab.type("Timeline", "0") }
  for (width, height) in drawn_windows(100) {
    expect_to_fit(tab, width, height)
    expect not tab.overflows_horizontally(css("header, .panel, .panel button, .mass div"))
    panels = tab.bounding_boxes(css(".panel"))
    parts = tab.bounding_boxes(css(".panel button, .panel input, .mass div, .readout"))
    for k, part in parts {
      expect panels.any(panel => holds(panel, part))
      expect not parts[..k].any(other => other.overlaps(part))
    }
  }
}

// ## The comet stays in the clear

// A tab's window, and all that lies over its sky.
data Screen { window: Vec2, clearing: Clearing, covers: List<BoundingBox> }

fn screen_of(tab: BrowserTab) -> Screen {
  (sky, cell) = (tab.bounding_box(css("canvas.sky")), tab.bounding_box(css(".clearing")))
  Screen {
    window: vec2(F32(sky.width), F32(sky.height)),
    clearing: Clearing {
      top_left: vec2(F32(cell.x), F32(cell.y)),
      size: vec2(F32(cell.width), F32(cell.height)),
    },
    covers: tab.bounding_boxes(css("header, .close-up, .panel")),
  }
}

// Where a place in the sky is, when a twin's camera is put in this window.
fn Screen.place_of(self, take camera: Camera, at: Vec2) -> Vec2 {
  camera.window = @window
  camera.clearing = @clearing
  camera.to_window(at)
}

// Nothing is hidden within 30 pixels, which is as far off as a press can catch the comet.
fn Screen.is_clear_around(self, place: Vec2) -> Bool {
  around = BoundingBox { x: F64(place.x) - 30.0, y: F64(place.y) - 30.0, width: 60.0, height: 60.0 }
  holds(BoundingBox { x: 0.0, y: 0.0, width: F64(@window.x), height: F64(@window.y) }, around)
    and not @covers.any(cover => cover.overlaps(around))
}

test "on a phone, each new comet waits in the clear, and a finger can throw it" {
  set_time_limit(20m)
  tab = open_sky(size: each((375, 553), (320, 568), (568, 320), (640, 360)), has_touch_screen: true)
  var world = world_after(first_picture)
  tab.set_frame_rate(10)
  for _ in 0..10 {
    tab.tap("New comet")
    tab.tap(css("canvas.close-up"))
    wait(5s)
    world.start_over()
    for _ in 0..50 { world.advance(0.1) }
    screen = screen_of(tab)
    comet = screen.place_of(world.camera, world.comet_at())
    expect has_paint(tab) and screen.is_clear_around(comet)

    finger_on_sky(tab, comet)
    tab.finger_move(css("canvas.sky"), F64(comet.x), F64(comet.y) + 80.0)
    tab.finger_up()
    expect tab.is_visible("New comet")
  }
}

test "a phone on its side opens with the star in sight, and the comet stays in the clear" {
  set_time_limit(5m)
  tab = open_sky(size: each((568, 320), (667, 331)), has_touch_screen: true)
  screen = screen_of(tab)
  var world = world_after(first_picture)
  star = screen.place_of(world.camera, Vec2.zero())
  expect screen.is_clear_around(star) and brightness(color_in_window(tab, star)) > 740
  head = color_in_window(tab, screen.place_of(world.camera, world.comet_at()))
  expect head.g > 120 and head.g >= head.r
  for _ in 0..600 {
    expect screen.is_clear_around(screen.place_of(world.camera, world.comet_at()))
    world.advance(0.1)
  }
}

// The camera and the comet at some moment.
data Shot { camera: Camera, comet: Vec2 }

fn shot_of(world: World) -> Shot { Shot { camera: world.camera, comet: world.comet_at() } }

// Comets as they wait, as they fly after throws of all kinds, and at their stops, at several zooms.
fn drawn_shots() -> List<Shot> {
  var world = World.new(), rng = random.new(1), shots = List<Shot>()
  for _ in 0..12 {
    world.zoom_by(F32(0.5 + rng.float() * 1.5))
    world.start_over()
    for _ in 0..50 { world.advance(0.1) }
    for _ in 0..3 {
      for _ in 0..rng.below(200) {
        shots.push(shot_of(world))
        world.advance(0.1)
      }

      world.catch_comet(Vec2.zero())
      world.take_aim(direction(F32(rng.float()) * tau) * F32(10 + rng.below(200)))
      world.let_go()
    }

    for day in 0..world.last_day() by 20 {
      world.go_to(day)
      shots.push(shot_of(world))
    }
  }

  shots
}

test "in any window within the limits, the page opens on the star, and nothing covers the comet" {
  set_time_limit(10m)
  tab = open_full_timeline(has_touch_screen: each(true, false))
  tab.type("Timeline", "0")
  (opening, shots) = (World.new(), drawn_shots())
  for (width, height) in drawn_windows(100) {
    tab.resize(width, height)
    screen = screen_of(tab)
    expect screen.is_clear_around(screen.place_of(opening.camera, Vec2.zero()))
    for shot in shots + [shot_of(opening)] {
      expect screen.is_clear_around(screen.place_of(shot.camera, shot.comet))
    }
  }
}

fn clearing_at(tab: BrowserTab, size: (Int, Int)) -> BoundingBox {
  tab.resize(size.0, size.1)
  tab.bounding_box(css(".clearing"))
}

test "the clearing stays put as the caption and the buttons change, so the sky doesn't jump" {
  set_time_limit(10m)
  tab = open_full_timeline(has_touch_screen: each(true, false))
  tab.type("Timeline", "0")
  expect caption_of(tab) == past_caption
  windows = drawn_windows(100)
  before = windows.map(size => clearing_at(tab, size))
  tab.click("New comet")
  for k, size in windows { expect clearing_at(tab, size) == before[k] }
}

// These are the places that the camera gives when it has no controls to keep clear of.
test "at 960 by 600 and 1920 by 1080, the controls make no difference to how a stop is framed" {
  set_time_limit(5m)
  tab = open_full_timeline(has_touch_screen: each(true, false))
  var world = World.new()
  for (width, height, day, comet, star) in [
    (960, 600, 100, vec2(528.483, 276.751), vec2(525.263, 431.745)),
    (1920, 1080, 134, vec2(1098.879, 514.242), vec2(813.017, 685.965)),
  ] {
    tab.resize(width, height)
    world.go_to(day)
    screen = screen_of(tab)
    expect (screen.place_of(world.camera, world.comet_at()) - comet).length() < 0.01
    expect (screen.place_of(world.camera, Vec2.zero()) - star).length() < 0.01
  }
}
