// README.md's example, step by step.
import shading { vec2 }
import test_tabs { wait }
import ../testing/tabs {
  caption_of, click_in_window, color_in_window, drag_brush, is_blue, is_green, is_pink, open_sky,
  take_picture,
}

with test_tabs

test "a first comet is painted, thrown and touched as README.md says" {
  set_time_limit(10m)
  tab = open_sky()
  tab.set_frame_rate(10)
  tab.click("New comet")
  expect caption_of(tab) == "Paint some ice and dust on your new comet."

  // The comet turns while it waits, so the band may lie either way across it.
  wait(each(3s, 3.5s))
  tab.click("Dust")
  drag_brush(tab, [vec2(-1.2, 0), vec2(1.2, 0)])
  expect caption_of(tab) == "Now drag from the ring to throw it."

  tab.click("Throw it")
  wait(30s)
  tab.click("Pause")
  tab.set_frame_rate(60)
  wait(100ms)
  take_picture(tab)
  (mid_fan, down_the_tail) = (vec2(380, 300), vec2(531, 425))
  gold = color_in_window(tab, mid_fan)
  expect gold.r > gold.g > gold.b > 50 and is_blue(color_in_window(tab, down_the_tail))

  click_in_window(tab, mid_fan)
  take_picture(tab)
  expect caption_of(tab).starts_with("This dust all left ") and caption_of(tab).contains("days ago")
  expect is_pink(color_in_window(tab, mid_fan))

  tab.click("Same size")
  take_picture(tab)
  expect caption_of(tab).contains("microns wide") and is_green(color_in_window(tab, mid_fan))
}
