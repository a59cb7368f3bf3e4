// The page as a whole: its clock, its GPU and its guide. page_tests/ has a file for each other
// subject.
import shading { Vec2, vec2 }
import test_tabs { BrowserTab, css, open_tab, wait }
import ./testing/tabs {
  brightest_of, brightness, close_up_color, ends, figures, first_picture, open_sky, readout,
  sky_color, take_picture, world_after,
}
import ./world { World }

with test_tabs

// ## The clock

fn mass_shown(tab: BrowserTab) -> F64 {
  figures(tab)[0].replace("%", "").to_float() else panic("it should be a percentage")
}

fn mass_lost_in(tab: BrowserTab, duration: Duration) -> F64 {
  before = mass_shown(tab)
  wait(duration)
  before - mass_shown(tab)
}

test "time runs on, and can be paused, hurried, or slowed by the brush" {
  set_time_limit(5m)
  tab = open_sky()
  tab.set_frame_rate(10)
  usual = mass_lost_in(tab, 4s)
  expect usual > 0.4

  tab.click("Fast forward")
  expect mass_lost_in(tab, 4s) > usual * 1.5
  tab.point_at(css("canvas.close-up"), 100.0, 100.0)
  expect mass_lost_in(tab, 4s) < usual / 2.0
  tab.click("Pause")
  expect mass_lost_in(tab, 4s) == 0.0
}

test "a minute in a hidden tab moves the clock on by no more than a day" {
  set_time_limit(5m)
  tab = open_sky()
  expect readout(tab).starts_with("Day 135 · ")
  tab.hide()
  wait(1m)
  tab.show()
  wait(50ms)
  expect readout(tab).starts_with("Day 136 · ")
}

// The brightness of the star in the sky, and the average over the close-up.
fn light_in_both(tab: BrowserTab, world: World) -> (Int, Int) {
  places = List.filled_by(49, k => vec2(F32(k % 7 - 3), F32(k / 7 - 3)) * 0.3)
  (
    brightness(sky_color(tab, world, Vec2.zero())),
    places.sum(at => brightness(close_up_color(tab, at))) / places.size,
  )
}

// Runs the page and its twin on for this many frames, at ten a second and fast forward.
fn hurry_both(edit world: World, frames: Int) {
  for _ in 0..frames { world.advance(0.1, pace: 3) }
  wait(100ms * frames)
}

fn take_slow_picture(tab: BrowserTab, edit world: World) {
  tab.set_gpu_drawing(true)
  hurry_both(edit world, 1)
  tab.set_gpu_drawing(false)
}

test "a spent comet fades to black, in the sky and in the close-up, before the next one comes" {
  set_time_limit(60m)
  tab = open_sky()
  var world = world_after(first_picture)
  tab.click("Fast forward")
  tab.set_frame_rate(10)

  var scout = copy world, frames_to_fade = 0
  while scout.curtain == 0 {
    scout.advance(0.1, pace: 3)
    frames_to_fade += 1
  }

  hurry_both(edit world, frames_to_fade - 4)
  take_slow_picture(tab, edit world)
  (sky_before, close_up_before) = light_in_both(tab, world)
  expect sky_before > 740 and close_up_before > 60

  // The fade takes 20 frames, and this is the tenth.
  hurry_both(edit world, 11)
  take_slow_picture(tab, edit world)
  (sky_halfway, close_up_halfway) = light_in_both(tab, world)
  expect sky_before * 3 / 10 < sky_halfway < sky_before * 7 / 10
  expect close_up_before / 5 < close_up_halfway < close_up_before * 7 / 10
  expect world.curtain.is_near(0.5, 0.01) and mass_shown(tab) < 25.0

  hurry_both(edit world, 9)
  take_slow_picture(tab, edit world)
  expect world.curtain == 1 and light_in_both(tab, world) == (0, 0)
  hurry_both(edit world, 2)
  expect mass_shown(tab) > 90.0
  expect ends(tab) == "0 to {world.day()}" and tab.value("Timeline") == "{world.day()}"
}

// ## The GPU

test "the comet carries on where it was after the GPU is lost and found" {
  set_time_limit(5m)
  tab = open_sky()
  tab.click("New comet")
  tab.set_frame_rate(10)
  tab.lose_gpu(missing_for: 1s)
  wait(12s)
  tab.set_frame_rate(60)
  wait(100ms)
  take_picture(tab)

  var world = world_after(first_picture)
  world.start_over()
  for _ in 0..100 { world.advance(0.1) }
  expect tab.is_visible("Throw it") and brightness(sky_color(tab, world, Vec2.zero())) > 740

  // The ring round the waiting comet is somewhere along this row, since it pulses.
  row = List.filled_by(12, k => world.comet_at() + vec2(14 + F32(k), 0) * world.camera.pixel())
  expect brightest_of(tab, world, row) > 400

  // It has shed no gas, so there's no green haze round it.
  expect sky_color(tab, world, world.comet_at() * 0.975).g < 60
}

test "a browser with no GPU is told what's missing" {
  tab = open_tab("/")
  wait(100ms)
  expect tab.is_visible("This page needs a browser that has WebGPU.")
}

// ## The guide

test "the guide opens and closes" {
  tab = open_tab("/")
  tab.click("How it works")
  expect tab.texts(css("dialog dt")) == [
    "The comet",
    "The dust tail",
    "The gas tail",
    "An outburst",
    "Going back",
    "Where a stripe came from",
  ]
  tab.click("Back to the sky")
  expect tab.count(css("dialog")) == 0
}
