// The timeline's slider and its buttons.
import shading { Vec2, vec2 }
import test_tabs { open_tab, wait }
import ../testing/tabs {
  brightness, caption_of, click_in_window, click_stripe_of, drag_brush, ends, expect_to_fit_phones,
  fan_on_day_100, fan_on_day_135, figures, finger_on_sky, first_picture, is_blue, is_paused,
  left_end, middle, open_day_100, open_sky, past_caption, point_at_close_up, readout, sky_color,
  take_picture, world_after,
}
import ../testing/worlds { downwind }

with test_tabs

// ## The slider

test "the slider pauses, and shows a day with its distance and its figures" {
  tab = open_tab("/")
  expect ends(tab) == "0 to 135" and not is_paused(tab) and not tab.is_visible("Now")

  tab.type("Timeline", "50")
  expect is_paused(tab) and tab.is_visible("Now") and caption_of(tab) == past_caption
  expect readout(tab) == "Day 50 · 0.69 AU" and figures(tab) == ["99.1%", "0.6%", "0.3%"]
  tab.type("Timeline", "100")
  expect readout(tab) == "Day 100 · 0.60 AU" and figures(tab) == ["97.7%", "1.5%", "0.8%"]
  tab.type("Timeline", "0")
  expect readout(tab) == "Day 0 · 1.03 AU" and figures(tab) == ["100.0%", "0.0%", "0.0%"]
  tab.press_in("Timeline", "right")
  expect readout(tab).starts_with("Day 1 · ") and ends(tab) == "0 to 135"

  tab.click("Now")
  expect readout(tab).starts_with("Day 135 · ") and figures(tab) == ["97.0%", "2.0%", "1.0%"]
  expect not is_paused(tab) and not tab.is_visible("Now") and caption_of(tab) != past_caption
}

test "the slider follows a drag, and keeps its size and place as it does" {
  set_time_limit(5m)
  tab = open_tab("/")
  box = tab.bounding_box("Timeline")
  tab.point_at("Timeline", box.width - 5.0, box.height / 2.0)
  tab.pointer_down()
  tab.point_at("Timeline", box.width / 2.0, box.height / 2.0)
  expect readout(tab).starts_with("Day 67 ") or readout(tab).starts_with("Day 68 ")
  expect tab.is_visible("Now") and tab.bounding_box("Timeline") == box
  tab.point_at("Timeline", 1.0, box.height / 2.0)
  expect readout(tab) == "Day 0 · 1.03 AU"
}

test "the page draws an earlier day, and replays from there into the present" {
  set_time_limit(5m)
  tab = open_sky()
  var world = world_after(first_picture)
  tab.type("Spin", "12")
  tab.click("Dust")
  tab.type("Timeline", "100")
  world.go_to(100)
  take_picture(tab)
  expect tab.value("Spin") == "5" and tab.attribute("Dust", "aria-pressed") == "true"
  expect brightness(sky_color(tab, world, Vec2.zero())) > 740
  expect is_blue(sky_color(tab, world, downwind(world, 0.5)))

  // It's 35 days to the present, which takes under two seconds at this pace.
  tab.set_frame_rate(10)
  tab.click("Fast forward")
  tab.click("Pause")
  wait(1s)
  expect tab.is_visible("Now") and ends(tab) == "0 to 135" and tab.value("Spin") == "5"
  expect 115 < (tab.value("Timeline").to_int() else 0) < 125
  wait(1s)
  expect not tab.is_visible("Now") and tab.value("Spin") == "12"
  expect ends(tab) == "0 to {tab.value("Timeline")}" and ends(tab) != "0 to 135"
}

test "a press in the haze discards nothing, and a scrape makes that day the present" {
  tab = open_tab("/")
  tab.click("Pause")
  left = tab.screen()
  tab.type("Timeline", "100")
  drag_brush(tab, [vec2(0, -1.3)])
  tab.type("Timeline", "135")
  expect tab.screen() == left

  tab.type("Timeline", "100")
  tab.click("Scrape")
  drag_brush(tab, [vec2(0, -1.3), vec2(0, 1.3)])
  expect ends(tab) == "0 to 100" and not tab.is_visible("Now") and is_paused(tab)
  expect figures(tab) == ["97.7%", "1.5%", "0.8%"]
  tab.type("Timeline", "50")
  expect readout(tab) == "Day 50 · 0.69 AU" and figures(tab) == ["99.1%", "0.6%", "0.3%"]

  tab.click("New comet")
  expect ends(tab) == "0 to 0" and readout(tab).starts_with("Day 0 · ")
  expect not tab.is_visible("Now")
}

test "a brush that's held down while the slider moves doesn't replace the days after" {
  tab = open_tab("/")
  point_at_close_up(tab, middle)
  tab.pointer_down()
  tab.press_in("Timeline", "left")
  point_at_close_up(tab, left_end)
  expect tab.is_visible("Now") and ends(tab) == "0 to 135"
}

// ## Watch it leave

test "Watch it leave goes to the day of the highlighted dust, and keeps the highlight" {
  set_time_limit(5m)
  tab = open_sky()
  var world = world_after(first_picture)
  tab.type("Timeline", "100")
  world.go_to(100)
  expect not tab.is_visible("Watch it leave")
  click_stripe_of(tab, world, 60)
  expect caption_of(tab).starts_with("This dust all left 40 days ago.")
  tab.click("Same size")
  expect not tab.is_visible("Watch it leave")
  tab.click("Same moment")

  tab.click("Pause")
  tab.click("Watch it leave")
  expect readout(tab) == "Day 60 · 0.62 AU" and is_paused(tab) and ends(tab) == "0 to 135"
  expect caption_of(tab).starts_with("This dust all left today.")

  tab.click("Pause")
  wait(1s)
  expect caption_of(tab).starts_with("This dust all left 7 days ago.")
  tab.type("Timeline", "59")
  expect caption_of(tab) == past_caption and not tab.is_visible("Watch it leave")
}

test "the day after it left, dust is said to have left 1 day ago" {
  tab = open_day_100()
  click_in_window(tab, fan_on_day_100)
  tab.click("Watch it leave")
  expect readout(tab).starts_with("Day 45 · ")
  tab.press_in("Timeline", "right")
  expect caption_of(tab).starts_with("This dust all left 1 day ago.")
}

test "switching to the moment of dust that hasn't left yet ends the highlight at once" {
  tab = open_tab("/")
  tab.click("Same size")
  finger_on_sky(tab, fan_on_day_135)
  tab.finger_up()
  tab.type("Timeline", "60")
  expect caption_of(tab).starts_with("These grains are all about")
  tab.click("Same moment")
  expect caption_of(tab) == past_caption and not tab.is_visible("Watch it leave")
}

test "Watch it leave is disabled for dust that left before the timeline's start" {
  set_time_limit(20m)
  tab = open_sky()
  var world = world_after(first_picture)
  tab.click("Fast forward")
  tab.set_frame_rate(10)
  var frames = 0
  while world.day() < 1300 {
    world.advance(0.1, pace: 3)
    frames += 1
  }

  wait(100ms * frames)
  tab.click("Pause")
  start = world.day() - 1000
  expect ends(tab) == "{start} to {world.day()}" and readout(tab).starts_with("Day 1,30")

  tab.type("Timeline", "{start}")
  world.go_to(start)
  click_stripe_of(tab, world, 250)
  expect caption_of(tab).starts_with("This dust all left {start - 250} days ago.")
  expect tab.is_disabled("Watch it leave")

  tab.type("Timeline", "{start + 40}")
  world.go_to(start + 40)
  click_stripe_of(tab, world, start)
  expect tab.is_enabled("Watch it leave")
  expect_to_fit_phones(tab)

  tab.click("New comet")
  expect ends(tab) == "0 to 0" and not tab.is_visible("Now")
}
