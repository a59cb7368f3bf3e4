// The Outburst button, and the stripe and the knot that it makes.
import shading { direction, vec2 }
import test_tabs { BrowserTab, open_tab, wait }
import ../rules/nucleus { Brush }
import ../testing/tabs {
  brightest_of, brightness, caption_of, click_sky, drag_brush, ends, figures, is_paused, open_sky,
  readout, sky_color, take_picture,
}
import ../testing/worlds { dab_place, dabbed, downwind, dust_of, run_to_day }
import ../world { World }

with test_tabs

// Goes to day 100, scrapes the comet bare and gives it one dab, as `dabbed` does to a World.
fn dab_on_day_100(tab: BrowserTab, brush: Str) {
  tab.type("Timeline", "100")
  tab.click("Scrape")
  drag_brush(tab, List.filled_by(21, k => vec2(F32(k % 2) * 2 - 1, F32(k - 10) / 10)))
  tab.click(brush)
  drag_brush(tab, [dab_place(dabbed(:dust))])
}

fn is_primed(tab: BrowserTab) -> Bool { tab.attribute("Outburst", "aria-pressed") == "true" }

test "Outburst stays pressed while the page is paused, and three presses make one outburst" {
  set_time_limit(5m)
  tab = open_sky()
  (brush, after) = each(("Dust", "97.6% 1.5% 0.9%"), ("Ice", "97.5% 1.7% 0.8%"))
  dab_on_day_100(tab, brush)
  expect not is_primed(tab)
  for _ in 0..3 {
    tab.click("Outburst")
    wait(50ms)
    expect is_paused(tab) and is_primed(tab) and figures(tab) == ["97.7%", "1.5%", "0.8%"]
  }

  tab.click("Pause")
  wait(200ms)
  expect not is_primed(tab) and figures(tab).join(" ") == after
}

// Presses Outburst on a dab and runs on past day 141. It returns the page's twin.
fn watch_outburst(tab: BrowserTab, brush: Brush) -> World {
  dab_on_day_100(tab, brush.label)
  tab.click("Outburst")
  tab.click("Pause")
  tab.set_frame_rate(10)
  wait(6s)
  tab.set_frame_rate(60)
  wait(100ms)

  var world = dabbed(brush)
  world.prime_outburst()
  run_to_day(edit world, 145)
  world
}

test "Outburst leaves a bright stripe, which can be touched and watched as it leaves" {
  set_time_limit(5m)
  tab = open_sky()
  var world = watch_outburst(tab, :dust)
  tab.type("Timeline", "141")
  world.go_to(141)
  take_picture(tab)

  // It outshines the fan on both sides of it, at the same distance from the comet.
  stripe = dust_of(world, world.scene.flight.comet.trail.puffs[807])
  beside = [-0.6, -0.45, -0.3, 0.3, 0.45, 0.6].map(
    turn => world.comet_at() + (stripe - world.comet_at()).rotate(direction(F32(turn)))
  )
  expect brightness(sky_color(tab, world, stripe)) > brightest_of(tab, world, beside) + 80

  click_sky(tab, world, stripe)
  expect caption_of(tab).starts_with("This dust all left 40 days ago.")
  tab.click("Watch it leave")
  expect readout(tab) == "Day 101 · 0.60 AU"
}

test "Outburst on a dab of ice sends a bright knot down the blue tail" {
  set_time_limit(5m)
  tab = open_sky()
  var world = watch_outburst(tab, :ice), reached = 0
  expect figures(tab)[2] == "0.8%"
  for day in [107, 110, 113] {
    tab.type("Timeline", "{day}")
    world.go_to(day)
    take_picture(tab)
    tail = List.filled_by(
      20,
      k => brightness(sky_color(tab, world, downwind(world, 0.1 + F32(k) * 0.05))),
    )
    knot = tail.find(tail.max() else 0) else panic("some part of the tail is the brightest")
    expect knot > reached and tail[knot] > max(tail[knot - 3], tail[knot + 3]) + 100
    reached = knot
  }
}

test "Outburst works from the keyboard, and in the past it makes that day the present" {
  tab = open_tab("/")
  tab.type("Timeline", "101")
  tab.press_in("Scrape", "tab")
  tab.press(each("enter", "space"))
  expect is_primed(tab) and tab.is_focused("Outburst") and is_paused(tab)
  expect ends(tab) == "0 to 101" and not tab.is_visible("Now")
}

test "New comet lets the Outburst button up" {
  set_time_limit(5m)
  tab = open_tab("/")
  dab_on_day_100(tab, "Dust")
  tab.click("Outburst")
  tab.click("New comet")
  expect not is_primed(tab) and figures(tab) == ["100.0%", "0.0%", "0.0%"]
}
