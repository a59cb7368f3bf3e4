// The close-up: its picture, and painting in it.
import math { tau }
import shading { Vec2, direction, vec2 }
import test_tabs { BrowserTab, TestColor, css, open_tab }
import ../testing/tabs {
  brightness, caption_of, click_stripe_of, close_up_color, drag_brush, ends, figures, first_picture,
  has_paint, in_close_up, left_end, middle, open_day_100, open_sky, past_caption, point_at_close_up,
  right_end, take_picture, world_after,
}
import ../testing/worlds { turned }
import ../world { brush_radius, close_up_reach }

with test_tabs

// ## The picture

test "the close-up shows ice, dust and rock, by day and by night, and jets on the day side" {
  set_time_limit(5m)
  (tab, world) = (open_sky(), world_after(first_picture))
  ice = close_up_color(tab, turned(world, vec2(-0.1, -0.45)))
  expect ice.b > ice.r + 30
  dusty = close_up_color(tab, turned(world, vec2(-0.72, -0.15)))
  expect dusty.r > dusty.b + 30

  sunward = world.comet_at().normalize_or_zero() * -1
  day = close_up_color(tab, turned(world, vec2(-0.3, 0)) + sunward * 0.2)
  night = close_up_color(tab, turned(world, vec2(-0.2, 0)) - sunward * 0.15)
  expect (night.r - night.b).abs() < 15 and brightness(day) > brightness(night) + 60 > 120

  flight = world.scene.flight
  busiest = flight.activity.find(flight.activity.max() else 0) else panic("there are no patches")
  site = flight.sites[busiest]
  jet = close_up_color(tab, turned(world, site.at + site.normal.xy().normalize_or_zero() * 0.35))
  expect brightness(jet) > 300
  expect brightness(close_up_color(tab, sunward * -1.2)) < 40
}

// The close-up's brightness at eight places on a circle the size of the brush.
fn around_brush(tab: BrowserTab, center: Vec2) -> List<Int> {
  List.filled_by(8, k => {
    brightness(close_up_color(tab, center + direction(F32(k) * tau / 8) * brush_radius))
  })
}

test "the brush's outline is drawn round the pointer, and not across from it" {
  set_time_limit(5m)
  (tab, upper_left) = (open_sky(), vec2(-0.45, -0.95))
  tab.click("Pause")
  (here, across) = (around_brush(tab, upper_left), around_brush(tab, upper_left * -1))
  inside = close_up_color(tab, upper_left)

  point_at_close_up(tab, upper_left)
  take_picture(tab)
  for k, outlined in around_brush(tab, upper_left) { expect outlined > here[k] + 200 }
  expect close_up_color(tab, upper_left) == inside
  expect around_brush(tab, upper_left * -1) == across
}

fn is_marked(color: TestColor) -> Bool { color.r > color.g + 80 and color.b > color.g + 30 }

test "the close-up marks the patches that shed the highlighted dust, by day and by night" {
  set_time_limit(5m)
  tab = open_sky()
  var world = world_after(first_picture)
  tab.type("Timeline", "100")
  world.go_to(100)
  click_stripe_of(tab, world, 60)
  shed = List.filled_by(120, id => world.scene.flight.tally.dust_shed(60, id))

  // A turn takes 15 days, so these patches face the star on the first day and away on the second.
  for day in [60, 67] {
    tab.type("Timeline", "{day}")
    world.go_to(day)
    take_picture(tab)
    seen = world.scene.flight.sites.map(site => close_up_color(tab, turned(world, site.at)))
    expect seen.map(color => is_marked(color)) == shed.map(dust => dust > 0)

    marked = List.filled_by(120, id => (shed[id], seen[id].r)).filter(pair => pair.0 > 0).sorted()
    expect marked[marked.size - 1].1 > marked[0].1 + 30
  }

  tab.click("Same size")
  take_picture(tab)
  expect not world.scene.flight.sites.any(
    site => is_marked(close_up_color(tab, turned(world, site.at)))
  )
}

// ## Painting

test "the brush paints the comet under it, and the figures for its mass add up" {
  set_time_limit(5m)
  (tab, world) = (open_sky(), world_after(first_picture))
  expect tab.texts(css(".mass dt")) == ["Comet", "Gas shed", "Dust shed"]
  expect figures(tab) == ["97.0%", "2.0%", "1.0%"]

  bare = turned(world, vec2(-0.15, 0.05))
  expect close_up_color(tab, bare).r < close_up_color(tab, bare).b + 25
  tab.type("Spin", "12")
  tab.click("Dust")
  drag_brush(tab, [bare])
  take_picture(tab)
  expect close_up_color(tab, bare).r > close_up_color(tab, bare).b + 30
  expect figures(tab)[0] == "97.0%" and tab.value("Spin") == "12"
}

test "a right click on the close-up paints nothing, and a left click paints" {
  tab = open_day_100()
  tab.right_click(css("canvas.close-up"))
  expect caption_of(tab) == past_caption and ends(tab) == "0 to 135"
  tab.click(css("canvas.close-up"))
  expect caption_of(tab) != past_caption and ends(tab) == "0 to 100"
}

// With no GPU the clock doesn't run, so the comet doesn't turn.
fn open_new_comet() -> BrowserTab {
  tab = open_tab("/")
  tab.click("New comet")
  tab.click("Pause")
  tab
}

test "a quick stroke scrapes the middle of the comet, and two presses at its ends don't" {
  tab = open_new_comet()
  drag_brush(tab, [middle])
  tab.click("Scrape")
  drag_brush(tab, [left_end])
  drag_brush(tab, [right_end])
  expect has_paint(tab)
  drag_brush(tab, [left_end, right_end])
  expect not has_paint(tab)
}

test "a stroke reaches all that presses along its path would, however it runs" {
  set_time_limit(5m)
  tab = open_new_comet()
  path: List<Vec2> = each(
    [vec2(-0.3, -0.9), vec2(-0.3, 0.9)],
    [vec2(0.9, -0.6), vec2(-0.8, 0.6)],
    [left_end, vec2(-0.2, -0.5), vec2(-0.2, 0.5), right_end],
    [vec2(-1.3, 0.2), vec2(4, -0.6)],
  )

  for k in 1..path.size {
    for step in 0..=8 {
      place = path[k - 1].mix(path[k], F32(step) / 8)
      if place.length() < close_up_reach { drag_brush(tab, [place]) }
    }
  }

  expect has_paint(tab)
  tab.click("Scrape")
  drag_brush(tab, path)
  expect not has_paint(tab)
}

test "two fingers on the close-up each make their own stroke, and aren't joined" {
  tab = open_new_comet()
  drag_brush(tab, [middle])
  tab.click("Scrape")
  (left, right) = (in_close_up(tab, left_end), in_close_up(tab, right_end))
  tab.finger_down(css("canvas.close-up"), left.0, left.1, finger: 1)
  tab.finger_down(css("canvas.close-up"), right.0, right.1, finger: 2)
  tab.finger_move(css("canvas.close-up"), left.0, left.1 + 20.0, finger: 1)
  tab.finger_move(css("canvas.close-up"), right.0, right.1 - 20.0, finger: 2)
  tab.finger_move(css("canvas.close-up"), left.0, left.1, finger: 1)
  tab.finger_up(finger: 2)
  expect has_paint(tab)

  tab.finger_move(css("canvas.close-up"), right.0, right.1, finger: 1)
  expect not has_paint(tab)
}
