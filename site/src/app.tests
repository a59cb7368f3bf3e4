// These tests open the page on a GPU, and look at what it draws. To know where to look, they keep a
// World of their own, which begins as the page's does.
import math { tau }
import random
import shading { Vec2, direction, vec2 }
import test_tabs { BoundingBox, BrowserTab, TestColor, css, open_tab, wait }
import ./camera { Camera, Clearing }
import ./flight { frost_line }
import ./physics/dust { Grain }
import ./rules/nucleus { Brush }
import ./rules/trail { Puff }
import ./testing/tabs {
  brightest_of, brightness, caption_of, click_in_window, click_sky, close_up_color, color_in_window,
  comet_on_day_100, drag_brush, ends, fan_on_day_100, fan_on_day_135, figures, finger_on_sky,
  first_picture, has_paint, in_close_up, is_blue, is_paused, left_end, middle, open_day_100,
  open_page, open_sky, past_caption, point_at_close_up, point_at_sky, point_in_window, readout,
  right_end, sky_color, take_picture, world_after,
}
import ./testing/worlds { dab_place, dabbed, downwind, dust_of, run_to_day, stripe_of, turned }
import ./world { World, brush_radius, close_up_reach }

with test_tabs

test "the sky has its stars, a comet with a green head, and the comet's orbit" {
  set_time_limit(5m)
  (tab, world) = (open_sky(), world_after(first_picture))
  expect brightness(sky_color(tab, world, Vec2.zero())) > 740
  corona = sky_color(tab, world, vec2(0.1, 0))
  expect corona.r > corona.b + 40
  expect brightness(sky_color(tab, world, vec2(1.2, 0.3))) < 90

  // One of the distant stars is about here in the window.
  around_star =
    List.filled_by(25, k => world.camera.to_sky(vec2(675 + F32(k % 5), 501 + F32(k / 5))))
  expect brightest_of(tab, world, around_star) > 300

  head = sky_color(tab, world, world.comet_at() * 0.975)
  expect head.g > 120 and head.g > head.r

  orbit = world.scene.flight.orbit else panic("the first comet is in orbit")
  on_path = orbit.after(orbit.period * 0.8).at
  expect brightness(sky_color(tab, world, on_path))
    > brightness(sky_color(tab, world, on_path * 1.05)) + 40
}

// The puffs of one turn of the comet, which have had ten seconds to spread out.
fn one_turn(world: World) -> List<Puff> {
  puffs = world.scene.flight.comet.trail.puffs
  puffs[puffs.size - 720..puffs.size - 600]
}

test "the dust is a golden fan, with a stripe for each burst" {
  set_time_limit(5m)
  (tab, world) = (open_sky(), world_after(first_picture))
  puffs = one_turn(world).sorted_by(puff => puff.plume.dust)
  lull = sky_color(tab, world, dust_of(world, puffs[0]))
  burst = sky_color(tab, world, dust_of(world, puffs[puffs.size - 1]))
  expect burst.r > burst.g > burst.b > 50
  expect burst.r > lull.r + 30
}

test "the fan has glints, which are small points that outshine the haze on both sides" {
  set_time_limit(5m)
  tab = open_sky()

  // These rows of the window are in the thick of the fan, and run along its stripes.
  var glints = 0
  for y in 110..150 by 5 {
    row = List.filled_by(80, k => brightness(tab.color_at(css("canvas.sky"), F64(300 + k), F64(y))))
    expect row.all(seen => seen > 120)
    for k in 2..row.size - 2 {
      if row[k] > max(row[k - 2], row[k + 2]) + 30 { glints += 1 }
    }
  }

  expect glints >= 10
}

test "the gas is a blue tail that points away from the star, and a sweep of the pointer kinks it" {
  set_time_limit(5m)
  (tab, world) = (open_sky(), world_after(first_picture))
  for along in [0.3, 0.6, 0.9] {
    expect is_blue(sky_color(tab, world, downwind(world, F32(along))))
  }

  expect not is_blue(sky_color(tab, world, downwind(world, 0.9, aside: 0.2)))

  point_at_sky(tab, world, downwind(world, 0.5, aside: -0.3))
  point_at_sky(tab, world, downwind(world, 0.5, aside: 0.4))
  wait(500ms)
  take_picture(tab)
  later = world_after(0.58)
  expect is_blue(sky_color(tab, later, downwind(later, 0.85, aside: 0.2)))
  expect not is_blue(sky_color(tab, later, downwind(later, 0.85, aside: -0.02)))
}

test "the close-up shows ice, dust and rock, by day and by night, and jets on the day side" {
  set_time_limit(5m)
  (tab, world) = (open_sky(), world_after(first_picture))
  ice = close_up_color(tab, turned(world, vec2(-0.1, -0.45)))
  expect ice.b > ice.r + 30
  dusty = close_up_color(tab, turned(world, vec2(-0.72, -0.15)))
  expect dusty.r > dusty.b + 30

  sunward = world.comet_at().normalize_or_zero() * -1
  day = close_up_color(tab, turned(world, vec2(-0.3, 0)) + sunward * 0.2)
  night = close_up_color(tab, turned(world, vec2(-0.2, 0)) - sunward * 0.15)
  expect (night.r - night.b).abs() < 15 and brightness(day) > brightness(night) + 60 > 120

  flight = world.scene.flight
  busiest = flight.activity.find(flight.activity.max() else 0) else panic("there are no patches")
  site = flight.sites[busiest]
  jet = close_up_color(tab, turned(world, site.at + site.normal.xy().normalize_or_zero() * 0.35))
  expect brightness(jet) > 300
  expect brightness(close_up_color(tab, sunward * -1.2)) < 40
}

test "the brush paints the comet under it, and the figures for its mass add up" {
  set_time_limit(5m)
  (tab, world) = (open_sky(), world_after(first_picture))
  expect tab.texts(css(".mass dt")) == ["Comet", "Gas shed", "Dust shed"]
  expect figures(tab) == ["97.0%", "2.0%", "1.0%"]

  bare = turned(world, vec2(-0.15, 0.05))
  expect close_up_color(tab, bare).r < close_up_color(tab, bare).b + 25
  tab.type("Spin", "12")
  tab.click("Dust")
  drag_brush(tab, [bare])
  take_picture(tab)
  expect close_up_color(tab, bare).r > close_up_color(tab, bare).b + 30
  expect figures(tab)[0] == "97.0%" and tab.value("Spin") == "12"
}

// With no GPU the clock doesn't run, so the comet doesn't turn.
fn open_new_comet() -> BrowserTab {
  tab = open_tab("/")
  tab.click("New comet")
  tab.click("Pause")
  tab
}

// The close-up's brightness at eight places on a circle the size of the brush.
fn around_brush(tab: BrowserTab, center: Vec2) -> List<Int> {
  List.filled_by(8, k => {
    brightness(close_up_color(tab, center + direction(F32(k) * tau / 8) * brush_radius))
  })
}

test "the brush's outline is drawn round the pointer, and not across from it" {
  set_time_limit(5m)
  (tab, upper_left) = (open_sky(), vec2(-0.45, -0.95))
  tab.click("Pause")
  (here, across) = (around_brush(tab, upper_left), around_brush(tab, upper_left * -1))
  inside = close_up_color(tab, upper_left)

  point_at_close_up(tab, upper_left)
  take_picture(tab)
  for k, outlined in around_brush(tab, upper_left) { expect outlined > here[k] + 200 }
  expect close_up_color(tab, upper_left) == inside
  expect around_brush(tab, upper_left * -1) == across
}

test "a quick stroke scrapes the middle of the comet, and two presses at its ends don't" {
  tab = open_new_comet()
  drag_brush(tab, [middle])
  tab.click("Scrape")
  drag_brush(tab, [left_end])
  drag_brush(tab, [right_end])
  expect has_paint(tab)
  drag_brush(tab, [left_end, right_end])
  expect not has_paint(tab)
}

test "a stroke reaches all that presses along its path would, however it runs" {
  set_time_limit(5m)
  tab = open_new_comet()
  path: List<Vec2> = each(
    [vec2(-0.3, -0.9), vec2(-0.3, 0.9)],
    [vec2(0.9, -0.6), vec2(-0.8, 0.6)],
    [left_end, vec2(-0.2, -0.5), vec2(-0.2, 0.5), right_end],
    [vec2(-1.3, 0.2), vec2(4, -0.6)],
  )

  for k in 1..path.size {
    for step in 0..=8 {
      place = path[k - 1].mix(path[k], F32(step) / 8)
      if place.length() < close_up_reach { drag_brush(tab, [place]) }
    }
  }

  expect has_paint(tab)
  tab.click("Scrape")
  drag_brush(tab, path)
  expect not has_paint(tab)
}

test "two fingers on the close-up each make their own stroke, and aren't joined" {
  tab = open_new_comet()
  drag_brush(tab, [middle])
  tab.click("Scrape")
  (left, right) = (in_close_up(tab, left_end), in_close_up(tab, right_end))
  tab.finger_down(css("canvas.close-up"), left.0, left.1, finger: 1)
  tab.finger_down(css("canvas.close-up"), right.0, right.1, finger: 2)
  tab.finger_move(css("canvas.close-up"), left.0, left.1 + 20.0, finger: 1)
  tab.finger_move(css("canvas.close-up"), right.0, right.1 - 20.0, finger: 2)
  tab.finger_move(css("canvas.close-up"), left.0, left.1, finger: 1)
  tab.finger_up(finger: 2)
  expect has_paint(tab)

  tab.finger_move(css("canvas.close-up"), right.0, right.1, finger: 1)
  expect not has_paint(tab)
}

test "a new comet waits, shows the orbit that's being aimed, and follows it once it's let go" {
  set_time_limit(5m)
  tab = open_sky()
  var world = world_after(first_picture)
  tab.click("New comet")
  world.start_over()
  expect figures(tab) == ["100.0%", "0.0%", "0.0%"]

  // The camera needs a few seconds to settle on it.
  tab.set_frame_rate(10)
  wait(6s)
  for _ in 0..60 { world.advance(0.1) }
  comet = world.comet_at()
  tip = comet + vec2(0, 90) * world.camera.pixel()
  point_at_sky(tab, world, comet)
  tab.pointer_down()
  point_at_sky(tab, world, tip)
  tab.set_frame_rate(60)
  wait(100ms)
  take_picture(tab)
  expect brightness(sky_color(tab, world, comet.mix(tip, 0.5))) > 300
  expect tab.is_visible("Throw it")

  tab.pointer_up()
  expect tab.is_visible("New comet")
  expect caption_of(tab) == "There's no ice on the surface to erupt. Paint some."
}

test "a touch on the fan lights up one day's dust, or one size, and a touch elsewhere ends it" {
  set_time_limit(5m)
  (tab, world) = (open_sky(), world_after(first_picture))
  tab.click("Pause")
  puffs = world.scene.flight.comet.trail.puffs
  touched = puffs.first_where(puff => puff.released_at == 500) else panic("it's still in the sky")
  older = puffs.first_where(puff => puff.released_at == 350) else panic("it's still in the sky")
  same_moment = Grain.of(touched, 14, world.now()).at
  same_size = Grain.of(older, 22, world.now()).at

  click_sky(tab, world, Grain.of(touched, 22, world.now()).at)
  take_picture(tab)
  expect caption_of(tab).starts_with("This dust all left 73 days ago.")
  expect is_pink(sky_color(tab, world, same_moment))
    and not is_pink(sky_color(tab, world, same_size))

  ring = touched.source.comet.at + vec2(6 * world.camera.pixel(), 0)
  expect is_pink(sky_color(tab, world, ring))

  tab.click("Same size")
  take_picture(tab)
  expect caption_of(tab).starts_with("These grains are all about 3.9 microns wide.")
  expect is_green(sky_color(tab, world, same_size))
    and not is_green(sky_color(tab, world, same_moment))

  click_sky(tab, world, vec2(1.5, 0.2))
  expect caption_of(tab) == "Touch the golden fan to see how its dust is sorted."
}

fn is_pink(color: TestColor) -> Bool { color.r > color.g + 30 and color.b > color.g }

fn is_green(color: TestColor) -> Bool { color.g > color.r + 30 }

test "spreading two fingers zooms in about the comet" {
  set_time_limit(5m)
  tab = open_sky()
  var world = world_after(first_picture)
  tab.click("Pause")
  tab.finger_down(css("canvas.sky"), 700.0, 400.0, finger: 1)
  tab.finger_down(css("canvas.sky"), 800.0, 400.0, finger: 2)
  tab.finger_move(css("canvas.sky"), 850.0, 400.0, finger: 2)
  take_picture(tab)

  expect brightness(sky_color(tab, world, Vec2.zero())) < 400
  world.zoom_by(1.5)
  expect brightness(sky_color(tab, world, Vec2.zero())) > 740
}

// Puts two fingers down, the first of them at this place in the window, and spreads them.
fn pinch_from(tab: BrowserTab, at: Vec2) {
  finger_on_sky(tab, at)
  finger_on_sky(tab, at + vec2(40, 0), finger: 2)
  tab.finger_move(css("canvas.sky"), F64(at.x) + 60.0, F64(at.y), finger: 2)
  tab.finger_up(finger: 2)
  tab.finger_up(finger: 1)
}

test "a highlight is still there after a pinch to look closer" {
  tab = open_tab("/")
  finger_on_sky(tab, fan_on_day_135)
  tab.finger_up()
  pinch_from(tab, vec2(800, 400))
  expect caption_of(tab).starts_with("This dust all left 48 days ago.")
}

test "a pinch changes nothing but the zoom, wherever it starts and whatever was touched before" {
  set_time_limit(5m)
  (tab, world) = (open_tab("/"), World.new())
  if each(false, true) {
    // The finger slides to other dust, and it's that dust that has to stay lit.
    finger_on_sky(tab, fan_on_day_135)
    tab.finger_move(css("canvas.sky"), 400.0, 150.0)
    tab.finger_up()
  }

  before = tab.screen()
  pinch_from(tab, each(vec2(800, 400), fan_on_day_135, world.camera.to_window(world.comet_at())))
  expect tab.screen() == before
}

test "a finger that has slid across the fan keeps its highlight when another joins it" {
  tab = open_tab("/")
  finger_on_sky(tab, vec2(400, 150))
  tab.finger_move(css("canvas.sky"), F64(fan_on_day_135.x), F64(fan_on_day_135.y))
  finger_on_sky(tab, vec2(800, 400), finger: 2)
  expect caption_of(tab).starts_with("This dust all left 48 days ago.")
}

test "the slider pauses, and shows a day with its distance and its figures" {
  tab = open_tab("/")
  expect ends(tab) == "0 to 135" and not is_paused(tab) and not tab.is_visible("Now")

  tab.type("Timeline", "50")
  expect is_paused(tab) and tab.is_visible("Now") and caption_of(tab) == past_caption
  expect readout(tab) == "Day 50 · 0.69 AU" and figures(tab) == ["99.1%", "0.6%", "0.3%"]
  tab.type("Timeline", "100")
  expect readout(tab) == "Day 100 · 0.60 AU" and figures(tab) == ["97.7%", "1.5%", "0.8%"]
  tab.type("Timeline", "0")
  expect readout(tab) == "Day 0 · 1.03 AU" and figures(tab) == ["100.0%", "0.0%", "0.0%"]
  tab.press_in("Timeline", "right")
  expect readout(tab).starts_with("Day 1 · ") and ends(tab) == "0 to 135"

  tab.click("Now")
  expect readout(tab).starts_with("Day 135 · ") and figures(tab) == ["97.0%", "2.0%", "1.0%"]
  expect not is_paused(tab) and not tab.is_visible("Now") and caption_of(tab) != past_caption
}

test "the page draws an earlier day, and replays from there into the present" {
  set_time_limit(5m)
  tab = open_sky()
  var world = world_after(first_picture)
  tab.type("Spin", "12")
  tab.click("Dust")
  tab.type("Timeline", "100")
  world.go_to(100)
  take_picture(tab)
  expect tab.value("Spin") == "5" and tab.attribute("Dust", "aria-pressed") == "true"
  expect brightness(sky_color(tab, world, Vec2.zero())) > 740
  expect is_blue(sky_color(tab, world, downwind(world, 0.5)))

  // It's 35 days to the present, which takes under two seconds at this pace.
  tab.set_frame_rate(10)
  tab.click("Fast forward")
  tab.click("Pause")
  wait(1s)
  expect tab.is_visible("Now") and ends(tab) == "0 to 135" and tab.value("Spin") == "5"
  expect 115 < (tab.value("Timeline").to_int() else 0) < 125
  wait(1s)
  expect not tab.is_visible("Now") and tab.value("Spin") == "12"
  expect ends(tab) == "0 to {tab.value("Timeline")}" and ends(tab) != "0 to 135"
}

test "a press in the haze discards nothing, and a scrape makes that day the present" {
  tab = open_tab("/")
  tab.click("Pause")
  left = tab.screen()
  tab.type("Timeline", "100")
  drag_brush(tab, [vec2(0, -1.3)])
  tab.type("Timeline", "135")
  expect tab.screen() == left

  tab.type("Timeline", "100")
  tab.click("Scrape")
  drag_brush(tab, [vec2(0, -1.3), vec2(0, 1.3)])
  expect ends(tab) == "0 to 100" and not tab.is_visible("Now") and is_paused(tab)
  expect figures(tab) == ["97.7%", "1.5%", "0.8%"]
  tab.type("Timeline", "50")
  expect readout(tab) == "Day 50 · 0.69 AU" and figures(tab) == ["99.1%", "0.6%", "0.3%"]

  tab.click("New comet")
  expect ends(tab) == "0 to 0" and readout(tab).starts_with("Day 0 · ")
  expect not tab.is_visible("Now")
}

test "a brush that's held down while the slider moves doesn't replace the days after" {
  tab = open_tab("/")
  point_at_close_up(tab, middle)
  tab.pointer_down()
  tab.press_in("Timeline", "left")
  point_at_close_up(tab, left_end)
  expect tab.is_visible("Now") and ends(tab) == "0 to 135"
}

test "the slider follows a drag, and keeps its size and place as it does" {
  set_time_limit(5m)
  tab = open_tab("/")
  box = tab.bounding_box("Timeline")
  tab.point_at("Timeline", box.width - 5.0, box.height / 2.0)
  tab.pointer_down()
  tab.point_at("Timeline", box.width / 2.0, box.height / 2.0)
  expect readout(tab).starts_with("Day 67 ") or readout(tab).starts_with("Day 68 ")
  expect tab.is_visible("Now") and tab.bounding_box("Timeline") == box
  tab.point_at("Timeline", 1.0, box.height / 2.0)
  expect readout(tab) == "Day 0 · 1.03 AU"
}

// Clicks this day's stripe near its tip, since a press near its root would catch the comet.
fn click_stripe_of(tab: BrowserTab, world: World, day: Int) {
  click_in_window(tab, stripe_of(world, day, 40))
}

fn is_marked(color: TestColor) -> Bool { color.r > color.g + 80 and color.b > color.g + 30 }

test "the close-up marks the patches that shed the highlighted dust, by day and by night" {
  set_time_limit(5m)
  tab = open_sky()
  var world = world_after(first_picture)
  tab.type("Timeline", "100")
  world.go_to(100)
  click_stripe_of(tab, world, 60)
  shed = List.filled_by(120, id => world.scene.flight.tally.dust_shed(60, id))

  // A turn takes 15 days, so these patches face the star on the first day and away on the second.
  for day in [60, 67] {
    tab.type("Timeline", "{day}")
    world.go_to(day)
    take_picture(tab)
    seen = world.scene.flight.sites.map(site => close_up_color(tab, turned(world, site.at)))
    expect seen.map(color => is_marked(color)) == shed.map(dust => dust > 0)

    marked = List.filled_by(120, id => (shed[id], seen[id].r)).filter(pair => pair.0 > 0).sorted()
    expect marked[marked.size - 1].1 > marked[0].1 + 30
  }

  tab.click("Same size")
  take_picture(tab)
  expect not world.scene.flight.sites.any(
    site => is_marked(close_up_color(tab, turned(world, site.at)))
  )
}

test "Watch it leave goes to the day of the highlighted dust, and keeps the highlight" {
  set_time_limit(5m)
  tab = open_sky()
  var world = world_after(first_picture)
  tab.type("Timeline", "100")
  world.go_to(100)
  expect not tab.is_visible("Watch it leave")
  click_stripe_of(tab, world, 60)
  expect caption_of(tab).starts_with("This dust all left 40 days ago.")
  tab.click("Same size")
  expect not tab.is_visible("Watch it leave")
  tab.click("Same moment")

  tab.click("Pause")
  tab.click("Watch it leave")
  expect readout(tab) == "Day 60 · 0.62 AU" and is_paused(tab) and ends(tab) == "0 to 135"
  expect caption_of(tab).starts_with("This dust all left today.")

  tab.click("Pause")
  wait(1s)
  expect caption_of(tab).starts_with("This dust all left 7 days ago.")
  tab.type("Timeline", "59")
  expect caption_of(tab) == past_caption and not tab.is_visible("Watch it leave")
}

test "switching to the moment of dust that hasn't left yet ends the highlight at once" {
  tab = open_tab("/")
  tab.click("Same size")
  finger_on_sky(tab, fan_on_day_135)
  tab.finger_up()
  tab.type("Timeline", "60")
  expect caption_of(tab).starts_with("These grains are all about")
  tab.click("Same moment")
  expect caption_of(tab) == past_caption and not tab.is_visible("Watch it leave")
}

test "the timeline and both its buttons fit a phone that has a touch screen" {
  set_time_limit(5m)
  tab = open_page(has_touch_screen: true)
  finger_on_sky(tab, fan_on_day_135)
  tab.finger_up()
  tab.type("Timeline", "130")
  expect tab.is_visible("Now") and tab.is_visible("Watch it leave")
  expect_to_fit_phones(tab)
}

test "Watch it leave is disabled for dust that left before the timeline's start" {
  set_time_limit(20m)
  tab = open_sky()
  var world = world_after(first_picture)
  tab.click("Fast forward")
  tab.set_frame_rate(10)
  var frames = 0
  while world.day() < 1300 {
    world.advance(0.1, pace: 3)
    frames += 1
  }

  wait(100ms * frames)
  tab.click("Pause")
  start = world.day() - 1000
  expect ends(tab) == "{start} to {world.day()}" and readout(tab).starts_with("Day 1,30")

  tab.type("Timeline", "{start}")
  world.go_to(start)
  click_stripe_of(tab, world, 250)
  expect caption_of(tab).starts_with("This dust all left {start - 250} days ago.")
  expect tab.is_disabled("Watch it leave")

  tab.type("Timeline", "{start + 40}")
  world.go_to(start + 40)
  click_stripe_of(tab, world, start)
  expect tab.is_enabled("Watch it leave")
  expect_to_fit_phones(tab)

  tab.click("New comet")
  expect ends(tab) == "0 to 0" and not tab.is_visible("Now")
}

// Goes to day 100, scrapes the comet bare and gives it one dab, as `dabbed` does to a World.
fn dab_on_day_100(tab: BrowserTab, brush: Str) {
  tab.type("Timeline", "100")
  tab.click("Scrape")
  drag_brush(tab, List.filled_by(21, k => vec2(F32(k % 2) * 2 - 1, F32(k - 10) / 10)))
  tab.click(brush)
  drag_brush(tab, [dab_place(dabbed(:dust))])
}

fn is_primed(tab: BrowserTab) -> Bool { tab.attribute("Outburst", "aria-pressed") == "true" }

test "Outburst stays pressed while the page is paused, and three presses make one outburst" {
  set_time_limit(5m)
  tab = open_sky()
  (brush, after) = each(("Dust", "97.6% 1.5% 0.9%"), ("Ice", "97.5% 1.7% 0.8%"))
  dab_on_day_100(tab, brush)
  expect not is_primed(tab)
  for _ in 0..3 {
    tab.click("Outburst")
    wait(50ms)
    expect is_paused(tab) and is_primed(tab) and figures(tab) == ["97.7%", "1.5%", "0.8%"]
  }

  tab.click("Pause")
  wait(200ms)
  expect not is_primed(tab) and figures(tab).join(" ") == after
}

// Presses Outburst on a dab and runs on past day 141. It returns the page's twin.
fn watch_outburst(tab: BrowserTab, brush: Brush) -> World {
  dab_on_day_100(tab, brush.label)
  tab.click("Outburst")
  tab.click("Pause")
  tab.set_frame_rate(10)
  wait(6s)
  tab.set_frame_rate(60)
  wait(100ms)

  var world = dabbed(brush)
  world.prime_outburst()
  run_to_day(edit world, 145)
  world
}

test "Outburst leaves a bright stripe, which can be touched and watched as it leaves" {
  set_time_limit(5m)
  tab = open_sky()
  var world = watch_outburst(tab, :dust)
  tab.type("Timeline", "141")
  world.go_to(141)
  take_picture(tab)

  // It outshines the fan on both sides of it, at the same distance from the comet.
  stripe = dust_of(world, world.scene.flight.comet.trail.puffs[807])
  beside = [-0.6, -0.45, -0.3, 0.3, 0.45, 0.6].map(
    turn => world.comet_at() + (stripe - world.comet_at()).rotate(direction(F32(turn)))
  )
  expect brightness(sky_color(tab, world, stripe)) > brightest_of(tab, world, beside) + 80

  click_sky(tab, world, stripe)
  expect caption_of(tab).starts_with("This dust all left 40 days ago.")
  tab.click("Watch it leave")
  expect readout(tab) == "Day 101 · 0.60 AU"
}

test "Outburst on a dab of ice sends a bright knot down the blue tail" {
  set_time_limit(5m)
  tab = open_sky()
  var world = watch_outburst(tab, :ice), reached = 0
  expect figures(tab)[2] == "0.8%"
  for day in [107, 110, 113] {
    tab.type("Timeline", "{day}")
    world.go_to(day)
    take_picture(tab)
    tail = List.filled_by(
      20,
      k => brightness(sky_color(tab, world, downwind(world, 0.1 + F32(k) * 0.05))),
    )
    knot = tail.find(tail.max() else 0) else panic("some part of the tail is the brightest")
    expect knot > reached and tail[knot] > max(tail[knot - 3], tail[knot + 3]) + 100
    reached = knot
  }
}

test "Outburst works from the keyboard, and in the past it makes that day the present" {
  tab = open_tab("/")
  tab.type("Timeline", "101")
  tab.press_in("Scrape", "tab")
  tab.press(each("enter", "space"))
  expect is_primed(tab) and tab.is_focused("Outburst") and is_paused(tab)
  expect ends(tab) == "0 to 101" and not tab.is_visible("Now")
}

test "New comet lets the Outburst button up" {
  set_time_limit(5m)
  tab = open_tab("/")
  dab_on_day_100(tab, "Dust")
  tab.click("Outburst")
  tab.click("New comet")
  expect not is_primed(tab) and figures(tab) == ["100.0%", "0.0%", "0.0%"]
}

test "the guide opens and closes" {
  tab = open_tab("/")
  tab.click("How it works")
  expect tab.texts(css("dialog dt")) == [
    "The comet",
    "The dust tail",
    "The gas tail",
    "An outburst",
    "Going back",
    "Where a stripe came from",
  ]
  tab.click("Back to the sky")
  expect tab.count(css("dialog")) == 0
}

test "the guide opens at its top on a phone, where it has to scroll" {
  tab = open_tab("/")
  tab.resize(360, 640)
  tab.click("How it works")
  expect tab.bounding_box(css("dialog h2")).y > 0.0
}

test "the controls fit on a phone either way up, and don't overlap" {
  set_time_limit(5m)
  tab = open_tab("/")
  tab.click("New comet")
  expect_to_fit_phones(tab)
}

test "a throw that stays outside the frost line gets a caption that says so, and fits on a phone" {
  set_time_limit(5m)
  tab = open_page()
  var world = World.new()
  tab.click("New comet")
  world.start_over()

  comet = world.comet_at()
  point_at_sky(tab, world, comet)
  tab.pointer_down()
  sideways = comet.normalize_or_zero().perpendicular()
  point_at_sky(tab, world, comet + sideways * (126 * world.camera.pixel()))
  tab.pointer_up()
  expect caption_of(tab).starts_with("This orbit never crosses the frost line")
  expect_to_fit_phones(tab)
}

fn expect_to_fit_phones(tab: BrowserTab) {
  for (width, height) in [
    (360, 720), (740, 360), (660, 800), (601, 800), (568, 320), (360, 480), (1240, 700),
  ] {
    expect_to_fit(tab, width, height)
  }
}

fn expect_to_fit(tab: BrowserTab, width: Int, height: Int) {
  tab.resize(width, height)
  expect not tab.overflows_horizontally(css(".timeline"))
  expect not tab.overflows_horizontally(css(".telescope .panel"))
  (button, spin) = (tab.bounding_box("Outburst"), tab.bounding_box(css(".spin input")))
  expect button.height >= 24.0 and spin.width >= 60.0 and not button.overlaps(spin)
  boxes = tab.bounding_boxes(css("header, .close-up, .panel"))
  for k, box in boxes {
    expect 0.0 <= box.x and box.x + box.width <= F64(width)
    expect 0.0 <= box.y and box.y + box.height <= F64(height)
    expect not boxes[..k].any(other => other.overlaps(box))
  }
}

// Day 100, with "Now" and "Watch it leave" both showing.
fn open_full_timeline(has_touch_screen: Bool) -> BrowserTab {
  tab = open_day_100(has_touch_screen: has_touch_screen)
  finger_on_sky(tab, fan_on_day_100)
  tab.finger_up()
  expect tab.is_visible("Now") and tab.is_visible("Watch it leave")
  tab
}

test "on small phones the controls are whole and uncovered, and Spin's fast end can be tapped" {
  set_time_limit(5m)
  tab = open_full_timeline(has_touch_screen: each(true, false))
  phones = [(320, 568), (601, 360), (640, 360), (667, 375), (896, 414), (915, 412), (926, 428)]
  for (width, height) in phones { expect_to_fit(tab, width, height) }
  for (width, height) in phones {
    tab.resize(width, height)
    tab.type("Spin", "5")
    slider = tab.bounding_box(css(".spin input"))
    tab.finger_down(css(".spin input"), slider.width - 3.0, slider.height / 2.0)
    tab.finger_up()
    expect tab.value("Spin") == "15"
  }
}

// Windows within README.md's limits. Most are near them, and the first few are on them.
fn drawn_windows(count: Int) -> List<(Int, Int)> {
  var rng = random.new(1)
  var windows: List<(Int, Int)> = [(320, 553), (568, 320), (320, 1400), (2000, 320), (568, 553)]
  for k in windows.size..count {
    (width, height) = windows[k % 2]
    spread = [60, 250, 1000][rng.below(3)]
    windows.push((width + rng.below(spread), height + rng.below(spread)))
  }

  windows
}

fn holds(outer: BoundingBox, inner: BoundingBox) -> Bool {
  outer.x <= inner.x
    and inner.x + inner.width <= outer.x + outer.width
    and outer.y <= inner.y
    and inner.y + inner.height <= outer.y + outer.height
}

test "in any window within the limits, every control, figure and caption is whole and uncovered" {
  set_time_limit(10m)
  tab = open_full_timeline(has_touch_screen: each(true, false))

  // With no highlight, the caption is the longest of all.
  if each(false, true) { tab.type("Timeline", "0") }
  for (width, height) in drawn_windows(100) {
    expect_to_fit(tab, width, height)
    expect not tab.overflows_horizontally(css("header, .panel, .panel button, .mass div"))
    panels = tab.bounding_boxes(css(".panel"))
    parts = tab.bounding_boxes(css(".panel button, .panel input, .mass div, .readout"))
    for k, part in parts {
      expect panels.any(panel => holds(panel, part))
      expect not parts[..k].any(other => other.overlaps(part))
    }
  }
}

// A tab's window, and all that lies over its sky.
data Screen { window: Vec2, clearing: Clearing, covers: List<BoundingBox> }

fn screen_of(tab: BrowserTab) -> Screen {
  (sky, cell) = (tab.bounding_box(css("canvas.sky")), tab.bounding_box(css(".clearing")))
  Screen {
    window: vec2(F32(sky.width), F32(sky.height)),
    clearing: Clearing {
      top_left: vec2(F32(cell.x), F32(cell.y)),
      size: vec2(F32(cell.width), F32(cell.height)),
    },
    covers: tab.bounding_boxes(css("header, .close-up, .panel")),
  }
}

// Where a place in the sky is, when a twin's camera is put in this window.
fn Screen.place_of(self, take camera: Camera, at: Vec2) -> Vec2 {
  camera.window = @window
  camera.clearing = @clearing
  camera.to_window(at)
}

// Nothing is hidden within 30 pixels, which is as far off as a press can catch the comet.
fn Screen.is_clear_around(self, place: Vec2) -> Bool {
  around = BoundingBox { x: F64(place.x) - 30.0, y: F64(place.y) - 30.0, width: 60.0, height: 60.0 }
  holds(BoundingBox { x: 0.0, y: 0.0, width: F64(@window.x), height: F64(@window.y) }, around)
    and not @covers.any(cover => cover.overlaps(around))
}

test "on a phone, each new comet waits in the clear, and a finger can throw it" {
  set_time_limit(20m)
  tab = open_sky(size: each((375, 553), (320, 568), (568, 320), (640, 360)), has_touch_screen: true)
  var world = world_after(first_picture)
  tab.set_frame_rate(10)
  for _ in 0..10 {
    tab.tap("New comet")
    tab.tap(css("canvas.close-up"))
    wait(5s)
    world.start_over()
    for _ in 0..50 { world.advance(0.1) }
    screen = screen_of(tab)
    comet = screen.place_of(world.camera, world.comet_at())
    expect has_paint(tab) and screen.is_clear_around(comet)

    finger_on_sky(tab, comet)
    tab.finger_move(css("canvas.sky"), F64(comet.x), F64(comet.y) + 80.0)
    tab.finger_up()
    expect tab.is_visible("New comet")
  }
}

test "a phone on its side opens with the star in sight, and the comet stays in the clear" {
  set_time_limit(5m)
  tab = open_sky(size: each((568, 320), (667, 331)), has_touch_screen: true)
  screen = screen_of(tab)
  var world = world_after(first_picture)
  star = screen.place_of(world.camera, Vec2.zero())
  expect screen.is_clear_around(star) and brightness(color_in_window(tab, star)) > 740
  head = color_in_window(tab, screen.place_of(world.camera, world.comet_at()))
  expect head.g > 120 and head.g >= head.r
  for _ in 0..600 {
    expect screen.is_clear_around(screen.place_of(world.camera, world.comet_at()))
    world.advance(0.1)
  }
}

// The camera and the comet at some moment.
data Shot { camera: Camera, comet: Vec2 }

fn shot_of(world: World) -> Shot { Shot { camera: world.camera, comet: world.comet_at() } }

// Comets as they wait, as they fly after throws of all kinds, and at their stops, at several zooms.
fn drawn_shots() -> List<Shot> {
  var world = World.new(), rng = random.new(1), shots = List<Shot>()
  for _ in 0..12 {
    world.zoom_by(F32(0.5 + rng.float() * 1.5))
    world.start_over()
    for _ in 0..50 { world.advance(0.1) }
    for _ in 0..3 {
      for _ in 0..rng.below(200) {
        shots.push(shot_of(world))
        world.advance(0.1)
      }

      world.catch_comet(Vec2.zero())
      world.take_aim(direction(F32(rng.float()) * tau) * F32(10 + rng.below(200)))
      world.let_go()
    }

    for day in 0..world.last_day() by 20 {
      world.go_to(day)
      shots.push(shot_of(world))
    }
  }

  shots
}

test "in any window within the limits, the page opens on the star, and nothing covers the comet" {
  set_time_limit(10m)
  tab = open_full_timeline(has_touch_screen: each(true, false))
  tab.type("Timeline", "0")
  (opening, shots) = (World.new(), drawn_shots())
  for (width, height) in drawn_windows(100) {
    tab.resize(width, height)
    screen = screen_of(tab)
    expect screen.is_clear_around(screen.place_of(opening.camera, Vec2.zero()))
    for shot in shots + [shot_of(opening)] {
      expect screen.is_clear_around(screen.place_of(shot.camera, shot.comet))
    }
  }
}

test "the clearing stays put as the caption and the buttons change, so the sky doesn't jump" {
  set_time_limit(10m)
  tab = open_full_timeline(has_touch_screen: each(true, false))
  tab.type("Timeline", "0")
  expect caption_of(tab) == past_caption
  windows = drawn_windows(100)
  before = windows.map(size => clearing_at(tab, size))
  tab.click("New comet")
  for k, size in windows { expect clearing_at(tab, size) == before[k] }
}

fn clearing_at(tab: BrowserTab, size: (Int, Int)) -> BoundingBox {
  tab.resize(size.0, size.1)
  tab.bounding_box(css(".clearing"))
}

// These are the places that the camera gives when it has no controls to keep clear of.
test "at 960 by 600 and 1920 by 1080, the controls make no difference to how a stop is framed" {
  set_time_limit(5m)
  tab = open_full_timeline(has_touch_screen: each(true, false))
  var world = World.new()
  for (width, height, day, comet, star) in [
    (960, 600, 100, vec2(528.483, 276.751), vec2(525.263, 431.745)),
    (1920, 1080, 134, vec2(1098.879, 514.242), vec2(813.017, 685.965)),
  ] {
    tab.resize(width, height)
    world.go_to(day)
    screen = screen_of(tab)
    expect (screen.place_of(world.camera, world.comet_at()) - comet).length() < 0.01
    expect (screen.place_of(world.camera, Vec2.zero()) - star).length() < 0.01
  }
}

test "the frost line is drawn, and the wind shines where it's stirred" {
  set_time_limit(5m)
  (tab, world) = (open_sky(), world_after(first_picture))
  arc = List.filled_by(6, k => direction(F32(k) * 0.005))
  on_line = brightest_of(tab, world, arc.map(outward => outward * frost_line))
  expect on_line > brightest_of(tab, world, arc.map(outward => outward * frost_line * 1.02)) + 60

  row = List.filled_by(50, k => vec2(1.4, F32(k) * 0.005 - 0.1))
  calm = brightest_of(tab, world, row)
  point_at_sky(tab, world, vec2(1.3, -0.5))
  point_at_sky(tab, world, vec2(1.3, 0.3))
  take_picture(tab)
  expect brightest_of(tab, world, row) > calm + 80
}

test "time runs on, and can be paused, hurried, or slowed by the brush" {
  set_time_limit(5m)
  tab = open_sky()
  tab.set_frame_rate(10)
  usual = mass_lost_in(tab, 4s)
  expect usual > 0.4

  tab.click("Fast forward")
  expect mass_lost_in(tab, 4s) > usual * 1.5
  tab.point_at(css("canvas.close-up"), 100.0, 100.0)
  expect mass_lost_in(tab, 4s) < usual / 2.0
  tab.click("Pause")
  expect mass_lost_in(tab, 4s) == 0.0
}

fn mass_lost_in(tab: BrowserTab, duration: Duration) -> F64 {
  before = mass_shown(tab)
  wait(duration)
  before - mass_shown(tab)
}

fn mass_shown(tab: BrowserTab) -> F64 {
  figures(tab)[0].replace("%", "").to_float() else panic("it should be a percentage")
}

// The brightness of the star in the sky, and the average over the close-up.
fn light_in_both(tab: BrowserTab, world: World) -> (Int, Int) {
  places = List.filled_by(49, k => vec2(F32(k % 7 - 3), F32(k / 7 - 3)) * 0.3)
  (
    brightness(sky_color(tab, world, Vec2.zero())),
    places.sum(at => brightness(close_up_color(tab, at))) / places.size,
  )
}

// Runs the page and its twin on for this many frames, at ten a second and fast forward.
fn hurry_both(edit world: World, frames: Int) {
  for _ in 0..frames { world.advance(0.1, pace: 3) }
  wait(100ms * frames)
}

fn take_slow_picture(tab: BrowserTab, edit world: World) {
  tab.set_gpu_drawing(true)
  hurry_both(edit world, 1)
  tab.set_gpu_drawing(false)
}

test "a spent comet fades to black, in the sky and in the close-up, before the next one comes" {
  set_time_limit(60m)
  tab = open_sky()
  var world = world_after(first_picture)
  tab.click("Fast forward")
  tab.set_frame_rate(10)

  var scout = copy world, frames_to_fade = 0
  while scout.curtain == 0 {
    scout.advance(0.1, pace: 3)
    frames_to_fade += 1
  }

  hurry_both(edit world, frames_to_fade - 4)
  take_slow_picture(tab, edit world)
  (sky_before, close_up_before) = light_in_both(tab, world)
  expect sky_before > 740 and close_up_before > 60

  // The fade takes 20 frames, and this is the tenth.
  hurry_both(edit world, 11)
  take_slow_picture(tab, edit world)
  (sky_halfway, close_up_halfway) = light_in_both(tab, world)
  expect sky_before * 3 / 10 < sky_halfway < sky_before * 7 / 10
  expect close_up_before / 5 < close_up_halfway < close_up_before * 7 / 10
  expect world.curtain.is_near(0.5, 0.01) and mass_shown(tab) < 25.0

  hurry_both(edit world, 9)
  take_slow_picture(tab, edit world)
  expect world.curtain == 1 and light_in_both(tab, world) == (0, 0)
  hurry_both(edit world, 2)
  expect mass_shown(tab) > 90.0
  expect ends(tab) == "0 to {world.day()}" and tab.value("Timeline") == "{world.day()}"
}

test "the comet carries on where it was after the GPU is lost and found" {
  set_time_limit(5m)
  tab = open_sky()
  tab.click("New comet")
  tab.set_frame_rate(10)
  tab.lose_gpu(missing_for: 1s)
  wait(12s)
  tab.set_frame_rate(60)
  wait(100ms)
  take_picture(tab)

  var world = world_after(first_picture)
  world.start_over()
  for _ in 0..100 { world.advance(0.1) }
  expect tab.is_visible("Throw it") and brightness(sky_color(tab, world, Vec2.zero())) > 740

  // The ring round the waiting comet is somewhere along this row, since it pulses.
  row = List.filled_by(12, k => world.comet_at() + vec2(14 + F32(k), 0) * world.camera.pixel())
  expect brightest_of(tab, world, row) > 400

  // It has shed no gas, so there's no green haze round it.
  expect sky_color(tab, world, world.comet_at() * 0.975).g < 60
}

test "a browser with no GPU is told what's missing" {
  tab = open_tab("/")
  wait(100ms)
  expect tab.is_visible("This page needs a browser that has WebGPU.")
}

test "it takes a press within 30 pixels of the comet, and a drag of 8, to throw it" {
  set_time_limit(5m)
  tab = open_day_100()
  (press_y, drag, days) = each((306, 7, "0 to 135"), (306, 9, "0 to 100"), (308, 9, "0 to 135"))
  press = vec2(528, F32(press_y))
  point_in_window(tab, press)
  tab.pointer_down()
  expect caption_of(tab).starts_with("Drag the way") == (press_y == 306)
  point_in_window(tab, press + vec2(F32(drag), 0))
  tab.pointer_up()
  expect ends(tab) == days
}

// The middle of the star's white disk, which has to lie over this place in the window.
fn star_near(tab: BrowserTab, place: Vec2) -> Vec2 {
  expect brightness(color_in_window(tab, place)) > 740
  var center = place
  for axis in [vec2(1, 0), vec2(0, 1)] {
    white = List
      .filled_by(41, k => F32(k - 20))
      .filter(step => brightness(color_in_window(tab, place + axis * step)) > 740)
    center += axis * (white.sum() / F32(white.size))
  }

  center
}

test "the wheel shrinks the sky to half its size and no further, and the highlight stays" {
  set_time_limit(5m)
  tab = open_sky()
  tab.type("Timeline", "100")
  click_in_window(tab, fan_on_day_100)
  take_picture(tab)
  touched = caption_of(tab)
  expect touched.starts_with("This dust all left 55 days ago.")
  expect (star_near(tab, vec2(525, 432)) - vec2(525, 432)).length() < 1.5

  for _ in 0..30 { tab.scroll_by(css("canvas.sky"), 0.0, 200.0) }
  take_picture(tab)
  expect (star_near(tab, vec2(527, 354)) - vec2(527, 354)).length() < 1.5
  expect caption_of(tab) == touched
}

test "the day after it left, dust is said to have left 1 day ago" {
  tab = open_day_100()
  click_in_window(tab, fan_on_day_100)
  tab.click("Watch it leave")
  expect readout(tab).starts_with("Day 45 · ")
  tab.press_in("Timeline", "right")
  expect caption_of(tab).starts_with("This dust all left 1 day ago.")
}

test "a right click on the close-up paints nothing, and a left click paints" {
  tab = open_day_100()
  tab.right_click(css("canvas.close-up"))
  expect caption_of(tab) == past_caption and ends(tab) == "0 to 135"
  tab.click(css("canvas.close-up"))
  expect caption_of(tab) != past_caption and ends(tab) == "0 to 100"
}

test "a touch that's interrupted while it aims throws nothing" {
  tab = open_day_100()
  finger_on_sky(tab, comet_on_day_100)
  tab.finger_move(css("canvas.sky"), 600.0, 200.0)
  expect caption_of(tab).starts_with("Drag the way")
  tab.cancel_touch()
  expect caption_of(tab) == past_caption and ends(tab) == "0 to 135"
}

type Sweeping = not_at_all | while_paused | while_running

// A row of the sky across the blue tail, half a second after a pause and any sweep have ended.
fn tail_after(sweeping: Sweeping) -> List<TestColor> {
  tab = open_sky()
  tab.click("Pause")
  if sweeping == :while_running { tab.click("Pause") }
  for place in [vec2(620, 120), vec2(720, 330)] {
    if sweeping != :not_at_all { point_in_window(tab, place) }
    wait(50ms)
  }

  if sweeping != :while_running { tab.click("Pause") }
  wait(500ms)
  take_picture(tab)
  row = List.filled_by(20, k => color_in_window(tab, vec2(740, 180) + vec2(2, 4) * F32(k)))
  tab.close()
  row
}

test "a sweep while the page is paused stirs nothing, even once it's unpaused" {
  set_time_limit(10m)
  calm = tail_after(:not_at_all)
  expect tail_after(:while_paused) == calm

  // While it's running, the same sweep takes the tail from one end of the row to the other.
  kinked = tail_after(:while_running)
  expect is_blue(calm[5]) and not is_blue(calm[15])
  expect is_blue(kinked[15]) and not is_blue(kinked[5])
}

test "a minute in a hidden tab moves the clock on by no more than a day" {
  set_time_limit(5m)
  tab = open_sky()
  expect readout(tab).starts_with("Day 135 · ")
  tab.hide()
  wait(1m)
  tab.show()
  wait(50ms)
  expect readout(tab).starts_with("Day 136 · ")
}
