// These tests open the page on a GPU, and look at what it draws. To know where to look, they keep a
// World of their own, which begins as the page's does.
import shading { Vec2 }
import test_tabs { BrowserTab, TestColor, css, open_blank_tab, open_tab, wait }
import ./world { World }

with test_tabs

const window_size = vec2(960, 600)

fn open_sky() -> BrowserTab {
  tab = open_blank_tab()
  tab.add_gpu()
  tab.resize(960, 600)
  tab.set_gpu_drawing(false)
  tab.visit("/")
  wait(50ms)
  take_picture(tab)
  tab
}

// Drawing in software is slow, so it's only turned on for long enough to get a picture.
fn take_picture(tab: BrowserTab) {
  tab.set_gpu_drawing(true)
  wait(35ms)
  tab.set_gpu_drawing(false)
}

fn world_after(seconds: F32) -> World {
  var world = World.new()
  world.resize(window_size)
  for _ in 0..(seconds * 60).round().to_int_clamped() { world.advance(1.0 / 60.0) }
  world
}

fn sky_color(tab: BrowserTab, world: World, at: Vec2) -> TestColor {
  place = world.camera.to_window(at)
  tab.color_at(css("canvas.sky"), F64(place.x), F64(place.y))
}

fn brightness(color: TestColor) -> Int { color.r + color.g + color.b }

test "the sky has a star, a comet with a green head, and the comet's orbit" {
  set_time_limit(3m)
  (tab, world) = (open_sky(), world_after(0.05))
  expect brightness(sky_color(tab, world, Vec2.zero())) > 740
  corona = sky_color(tab, world, vec2(0.1, 0))
  expect corona.r > corona.b + 40
  expect brightness(sky_color(tab, world, vec2(1.2, 0.3))) < 90

  head = sky_color(tab, world, world.comet_at() * 1.018)
  expect head.g > 120 and head.g > head.r

  orbit = world.flight.orbit else panic("the first comet is in orbit")
  on_path = orbit.after(orbit.period * 0.8).at
  expect brightness(sky_color(tab, world, on_path))
    > brightness(sky_color(tab, world, on_path * 1.05)) + 40
}

test "a browser with no GPU is told what's missing" {
  tab = open_tab("/")
  wait(100ms)
  expect tab.is_visible("This page needs a browser that has WebGPU.")
}
