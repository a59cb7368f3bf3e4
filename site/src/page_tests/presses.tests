// What a press on the sky does: it throws the comet, lights up dust, or is part of a pinch.
// test/presses.py has those whose release never arrives.
import shading { Vec2, vec2 }
import test_tabs { BrowserTab, css, open_tab, wait }
import ../physics/dust { Grain }
import ../testing/tabs {
  brightness, caption_of, click_in_window, click_sky, color_in_window, comet_on_day_100, ends,
  fan_on_day_100, fan_on_day_135, figures, finger_on_sky, first_picture, is_green, is_pink,
  open_day_100, open_sky, past_caption, point_at_sky, point_in_window, sky_color, take_picture,
  world_after,
}
import ../world { World }

with test_tabs

// ## Throwing

test "a new comet waits, shows the orbit that's being aimed, and follows it once it's let go" {
  set_time_limit(5m)
  tab = open_sky()
  var world = world_after(first_picture)
  tab.click("New comet")
  world.start_over()
  expect figures(tab) == ["100.0%", "0.0%", "0.0%"]

  // The camera needs a few seconds to settle on it.
  tab.set_frame_rate(10)
  wait(6s)
  for _ in 0..60 { world.advance(0.1) }
  comet = world.comet_at()
  tip = comet + vec2(0, 90) * world.camera.pixel()
  point_at_sky(tab, world, comet)
  tab.pointer_down()
  point_at_sky(tab, world, tip)
  tab.set_frame_rate(60)
  wait(100ms)
  take_picture(tab)
  expect brightness(sky_color(tab, world, comet.mix(tip, 0.5))) > 300
  expect tab.is_visible("Throw it")

  tab.pointer_up()
  expect tab.is_visible("New comet")
  expect caption_of(tab) == "There's no ice on the surface to erupt. Paint some."
}

test "it takes a press within 30 pixels of the comet, and a drag of 8, to throw it" {
  set_time_limit(5m)
  tab = open_day_100()
  (press_y, drag, days) = each((306, 7, "0 to 135"), (306, 9, "0 to 100"), (308, 9, "0 to 135"))
  press = vec2(528, F32(press_y))
  point_in_window(tab, press)
  tab.pointer_down()
  expect caption_of(tab).starts_with("Drag the way") == (press_y == 306)
  point_in_window(tab, press + vec2(F32(drag), 0))
  tab.pointer_up()
  expect ends(tab) == days
}

test "a touch that's interrupted while it aims throws nothing" {
  tab = open_day_100()
  finger_on_sky(tab, comet_on_day_100)
  tab.finger_move(css("canvas.sky"), 600.0, 200.0)
  expect caption_of(tab).starts_with("Drag the way")
  tab.cancel_touch()
  expect caption_of(tab) == past_caption and ends(tab) == "0 to 135"
}

// ## Touching the fan

test "a touch on the fan lights up one day's dust, or one size, and a touch elsewhere ends it" {
  set_time_limit(5m)
  (tab, world) = (open_sky(), world_after(first_picture))
  tab.click("Pause")
  puffs = world.scene.flight.comet.trail.puffs
  touched = puffs.first_where(puff => puff.released_at == 500) else panic("it's still in the sky")
  older = puffs.first_where(puff => puff.released_at == 350) else panic("it's still in the sky")
  same_moment = Grain.of(touched, 14, world.now()).at
  same_size = Grain.of(older, 22, world.now()).at

  click_sky(tab, world, Grain.of(touched, 22, world.now()).at)
  take_picture(tab)
  expect caption_of(tab).starts_with("This dust all left 73 days ago.")
  expect is_pink(sky_color(tab, world, same_moment))
    and not is_pink(sky_color(tab, world, same_size))

  ring = touched.source.comet.at + vec2(6 * world.camera.pixel(), 0)
  expect is_pink(sky_color(tab, world, ring))

  tab.click("Same size")
  take_picture(tab)
  expect caption_of(tab).starts_with("These grains are all about 3.9 microns wide.")
  expect is_green(sky_color(tab, world, same_size))
    and not is_green(sky_color(tab, world, same_moment))

  click_sky(tab, world, vec2(1.5, 0.2))
  expect caption_of(tab) == "Touch the golden fan to see how its dust is sorted."
}

// ## Zooming

test "spreading two fingers zooms in about the comet" {
  set_time_limit(5m)
  tab = open_sky()
  var world = world_after(first_picture)
  tab.click("Pause")
  tab.finger_down(css("canvas.sky"), 700.0, 400.0, finger: 1)
  tab.finger_down(css("canvas.sky"), 800.0, 400.0, finger: 2)
  tab.finger_move(css("canvas.sky"), 850.0, 400.0, finger: 2)
  take_picture(tab)

  expect brightness(sky_color(tab, world, Vec2.zero())) < 400
  world.zoom_by(1.5)
  expect brightness(sky_color(tab, world, Vec2.zero())) > 740
}

// Puts two fingers down, the first of them at this place in the window, and spreads them.
fn pinch_from(tab: BrowserTab, at: Vec2) {
  finger_on_sky(tab, at)
  finger_on_sky(tab, at + vec2(40, 0), finger: 2)
  tab.finger_move(css("canvas.sky"), F64(at.x) + 60.0, F64(at.y), finger: 2)
  tab.finger_up(finger: 2)
  tab.finger_up(finger: 1)
}

test "a highlight is still there after a pinch to look closer" {
  tab = open_tab("/")
  finger_on_sky(tab, fan_on_day_135)
  tab.finger_up()
  pinch_from(tab, vec2(800, 400))
  expect caption_of(tab).starts_with("This dust all left 48 days ago.")
}

test "a pinch changes nothing but the zoom, wherever it starts and whatever was touched before" {
  set_time_limit(5m)
  (tab, world) = (open_tab("/"), World.new())
  if each(false, true) {
    // The finger slides to other dust, and it's that dust that has to stay lit.
    finger_on_sky(tab, fan_on_day_135)
    tab.finger_move(css("canvas.sky"), 400.0, 150.0)
    tab.finger_up()
  }

  before = tab.screen()
  pinch_from(tab, each(vec2(800, 400), fan_on_day_135, world.camera.to_window(world.comet_at())))
  expect tab.screen() == before
}

test "a finger that has slid across the fan keeps its highlight when another joins it" {
  tab = open_tab("/")
  finger_on_sky(tab, vec2(400, 150))
  tab.finger_move(css("canvas.sky"), F64(fan_on_day_135.x), F64(fan_on_day_135.y))
  finger_on_sky(tab, vec2(800, 400), finger: 2)
  expect caption_of(tab).starts_with("This dust all left 48 days ago.")
}

// The middle of the star's white disk, which has to lie over this place in the window.
fn star_near(tab: BrowserTab, place: Vec2) -> Vec2 {
  expect brightness(color_in_window(tab, place)) > 740
  var center = place
  for axis in [vec2(1, 0), vec2(0, 1)] {
    white = List
      .filled_by(41, k => F32(k - 20))
      .filter(step => brightness(color_in_window(tab, place + axis * step)) > 740)
    center += axis * (white.sum() / F32(white.size))
  }

  center
}

test "the wheel shrinks the sky to half its size and no further, and the highlight stays" {
  set_time_limit(5m)
  tab = open_sky()
  tab.type("Timeline", "100")
  click_in_window(tab, fan_on_day_100)
  take_picture(tab)
  touched = caption_of(tab)
  expect touched.starts_with("This dust all left 55 days ago.")
  expect (star_near(tab, vec2(525, 432)) - vec2(525, 432)).length() < 1.5

  for _ in 0..30 { tab.scroll_by(css("canvas.sky"), 0.0, 200.0) }
  take_picture(tab)
  expect (star_near(tab, vec2(527, 354)) - vec2(527, 354)).length() < 1.5
  expect caption_of(tab) == touched
}
