// The picture of the sky: the stars, the orbit, both tails and the wind.
import shading { Vec2, direction, vec2 }
import test_tabs { TestColor, css, wait }
import ../flight { frost_line }
import ../rules/trail { Puff }
import ../testing/tabs {
  brightest_of, brightness, color_in_window, first_picture, is_blue, open_sky, point_at_sky,
  point_in_window, sky_color, take_picture, world_after,
}
import ../testing/worlds { downwind, dust_of }
import ../world { World }

with test_tabs

test "the sky has its stars, a comet with a green head, and the comet's orbit" {
  set_time_limit(5m)
  (tab, world) = (open_sky(), world_after(first_picture))
  expect brightness(sky_color(tab, world, Vec2.zero())) > 740
  corona = sky_color(tab, world, vec2(0.1, 0))
  expect corona.r > corona.b + 40
  expect brightness(sky_color(tab, world, vec2(1.2, 0.3))) < 90

  // One of the distant stars is about here in the window.
  around_star =
    List.filled_by(25, k => world.camera.to_sky(vec2(675 + F32(k % 5), 501 + F32(k / 5))))
  expect brightest_of(tab, world, around_star) > 300

  head = sky_color(tab, world, world.comet_at() * 0.975)
  expect head.g > 120 and head.g > head.r

  orbit = world.scene.flight.orbit else panic("the first comet is in orbit")
  on_path = orbit.after(orbit.period * 0.8).at
  expect brightness(sky_color(tab, world, on_path))
    > brightness(sky_color(tab, world, on_path * 1.05)) + 40
}

// The puffs of one turn of the comet, which have had ten seconds to spread out.
fn one_turn(world: World) -> List<Puff> {
  puffs = world.scene.flight.comet.trail.puffs
  puffs[puffs.size - 720..puffs.size - 600]
}

test "the dust is a golden fan, with a stripe for each burst" {
  set_time_limit(5m)
  (tab, world) = (open_sky(), world_after(first_picture))
  puffs = one_turn(world).sorted_by(puff => puff.plume.dust)
  lull = sky_color(tab, world, dust_of(world, puffs[0]))
  burst = sky_color(tab, world, dust_of(world, puffs[puffs.size - 1]))
  expect burst.r > burst.g > burst.b > 50
  expect burst.r > lull.r + 30
}

test "the fan has glints, which are small points that outshine the haze on both sides" {
  set_time_limit(5m)
  tab = open_sky()

  // These rows of the window are in the thick of the fan, and run along its stripes.
  var glints = 0
  for y in 110..150 by 5 {
    row = List.filled_by(80, k => brightness(tab.color_at(css("canvas.sky"), F64(300 + k), F64(y))))
    expect row.all(seen => seen > 120)
    for k in 2..row.size - 2 {
      if row[k] > max(row[k - 2], row[k + 2]) + 30 { glints += 1 }
    }
  }

  expect glints >= 10
}

test "the gas is a blue tail that points away from the star, and a sweep of the pointer kinks it" {
  set_time_limit(5m)
  (tab, world) = (open_sky(), world_after(first_picture))
  for along in [0.3, 0.6, 0.9] {
    expect is_blue(sky_color(tab, world, downwind(world, F32(along))))
  }

  expect not is_blue(sky_color(tab, world, downwind(world, 0.9, aside: 0.2)))

  point_at_sky(tab, world, downwind(world, 0.5, aside: -0.3))
  point_at_sky(tab, world, downwind(world, 0.5, aside: 0.4))
  wait(500ms)
  take_picture(tab)
  later = world_after(0.58)
  expect is_blue(sky_color(tab, later, downwind(later, 0.85, aside: 0.2)))
  expect not is_blue(sky_color(tab, later, downwind(later, 0.85, aside: -0.02)))
}

test "the frost line is drawn, and the wind shines where it's stirred" {
  set_time_limit(5m)
  (tab, world) = (open_sky(), world_after(first_picture))
  arc = List.filled_by(6, k => direction(F32(k) * 0.005))
  on_line = brightest_of(tab, world, arc.map(outward => outward * frost_line))
  expect on_line > brightest_of(tab, world, arc.map(outward => outward * frost_line * 1.02)) + 60

  row = List.filled_by(50, k => vec2(1.4, F32(k) * 0.005 - 0.1))
  calm = brightest_of(tab, world, row)
  point_at_sky(tab, world, vec2(1.3, -0.5))
  point_at_sky(tab, world, vec2(1.3, 0.3))
  take_picture(tab)
  expect brightest_of(tab, world, row) > calm + 80
}

type Sweeping = not_at_all | while_paused | while_running

// A row of the sky across the blue tail, half a second after a pause and any sweep have ended.
fn tail_after(sweeping: Sweeping) -> List<TestColor> {
  tab = open_sky()
  tab.click("Pause")
  if sweeping == :while_running { tab.click("Pause") }
  for place in [vec2(620, 120), vec2(720, 330)] {
    if sweeping != :not_at_all { point_in_window(tab, place) }
    wait(50ms)
  }

  if sweeping != :while_running { tab.click("Pause") }
  wait(500ms)
  take_picture(tab)
  row = List.filled_by(20, k => color_in_window(tab, vec2(740, 180) + vec2(2, 4) * F32(k)))
  tab.close()
  row
}

test "a sweep while the page is paused stirs nothing, even once it's unpaused" {
  set_time_limit(10m)
  calm = tail_after(:not_at_all)
  expect tail_after(:while_paused) == calm

  // While it's running, the same sweep takes the tail from one end of the row to the other.
  kinked = tail_after(:while_running)
  expect is_blue(calm[5]) and not is_blue(calm[15])
  expect is_blue(kinked[15]) and not is_blue(kinked[5])
}
