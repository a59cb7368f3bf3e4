import shading { Vec2, vec2 }
import ./flight { frost_line }
import ./highlight { grain_near }
import ./rules/nucleus { Brush }
import ./testing/worlds { paint_all_over, short_frame }

test "a highlight is described by its age or its size" {
  expect describe(Highlight { kinship: :moment, day: 100, grade: 9 }, 131)
    .starts_with("This dust all left 31 days ago.")
  expect describe(Highlight { kinship: :moment, day: 100, grade: 9 }, 100)
    .starts_with("This dust all left today.")
  expect describe(Highlight { kinship: :size, day: 100, grade: 23 }, 131)
    .contains("about 3.7 microns")
}

test "a highlight's age goes up by one as each day begins" {
  var world = World.new()
  world.touch_dust(world.camera.to_window(vec2(-0.3, -1.2)))
  chosen = copy world.highlight else panic("there's dust there")
  for _ in 0..20 {
    world.advance(1.0 / 60.0)
    days = world.scene.flight.comet.trail.now / 8 - chosen.day
    expect caption(world).starts_with("This dust all left {days} days ago.")
  }
}

test "a new comet's captions lead from painting to throwing" {
  var world = World.new()
  expect caption(world) == Hint.touch.line
  world.start_over()
  expect caption(world).starts_with("Paint some ice")
  world.dab(vec2(0, 0), :ice)
  expect caption(world).starts_with("Now drag")
  world.throw_anywhere()
  expect caption(world).starts_with("Nothing thaws")
}

// A new comet with one dab at its left end, just after "Throw it" has been pressed.
fn thrown_with_dab(brush: Brush) -> World {
  var world = World.new()
  world.start_over()
  world.dab(vec2(-0.75, 0), brush)
  world.throw_anywhere()
  world
}

test "a comet of pure ice gets no hint about the fan, and none about its gas until there is some" {
  var world = thrown_with_dab(:ice), has_hinted_at_gas = false
  for _ in 0..600 {
    world.advance(0.1)
    expect not mentions_dust(caption(world))
    if mentions_gas(caption(world)) {
      expect world.scene.flight.comet.trail.total.gas > 0
      has_hinted_at_gas = true
    }
  }

  expect has_hinted_at_gas
}

// What the caption says in five turns of the hints, while the sky is paused.
fn captions_in_turn(world: World) -> List<Text> {
  var paused = copy world, lines = List<Text>()
  for _ in 0..5 {
    lines.push(caption(paused))
    paused.advance(9, pace: 0)
  }

  lines
}

test "a comet that has both tails gets every hint in turn" {
  expect Set.of(captions_in_turn(World.new())).size == 5
}

test "the hints about a tail go on while it can be seen, and stop when it has faded" {
  var world = World.new()
  paint_all_over(edit world, :rock)
  for tenths in 0..260 {
    // A copy is given some ice, or the caption would only ask for that.
    var repainted = copy world
    repainted.dab(vec2(0, 0), :ice)
    lines = captions_in_turn(repainted)

    grain = grain_near(world.comet_at(), 99, world.scene.flight.comet.trail.puffs, world.now())
    expect lines.any(line => mentions_dust(line)) == (grain is not none)
    if tenths <= 30 { expect lines.any(line => mentions_gas(line)) }
    if tenths >= 50 { expect not lines.any(line => mentions_gas(line)) }
    expect lines.any(line => line.starts_with("Paint ice"))
    expect lines.any(line => line.starts_with("Catch the comet"))
    world.advance(0.1)
  }

  expect world.scene.flight.comet.trail.puffs.all(puff => puff.plume.dust == 0)
}

const never_crosses =
  "This orbit never crosses the frost line, so nothing will thaw. Try a throw nearer the star."

const too_cold = "These patches are too cold to erupt. Try a throw nearer the star."
const hurries_on = "Nothing thaws outside the frost line, so time hurries on."

// Catches the comet and drags it. `drag` is outward and sideways, and (0, 1) gives a circle.
fn throw_by(edit world: World, drag: Vec2) {
  grip = world.camera.to_window(world.comet_at())
  world.catch_comet(grip)
  world.take_aim(grip + drag.rotate(world.comet_at().normalize_or_zero()) * 120)
  world.let_go()
}

test "an orbit that stays outside the frost line is said to, until a throw that will cross it" {
  set_time_limit(3m)
  var world = World.new()
  world.start_over()
  world.dab(vec2(-0.75, 0), :dust)
  painted = world.scene.flight.comet.nucleus.patches.map(patch => patch.mass())
  throw_by(edit world, vec2(0, 1.05))
  for _ in 0..3000 {
    expect caption(world) == never_crosses
    world.advance(0.1)
  }

  expect world.scene.flight.comet.nucleus.patches.map(patch => patch.mass()) == painted
  throw_by(edit world, vec2(0, 0.6))
  expect caption(world) == hurries_on
}

// A comet with one dab of dust, which has just been thrown at 1.78 astronomical units out.
fn thrown_from_the_chill(drag: Vec2) -> World {
  var world = thrown_with_dab(:dust)
  while world.comet_at().length() > 1.78 { world.advance(short_frame) }
  throw_by(edit world, drag)
  world
}

test "after 90 quiet days inside the frost line the patches are too cold, until the next throw" {
  var world = thrown_from_the_chill(vec2(0, 1))
  thrown_at = world.now().tick
  while world.now().tick < thrown_at + 90 * 8 {
    line = caption(world)
    expect line.starts_with("Paint ice") or line.starts_with("Catch the comet")
    world.advance(short_frame)
  }

  expect world.scene.flight.comet.trail.total.mass() == 0 and caption(world) == too_cold
  throw_by(edit world, vec2(-0.5, 0.5))
  expect caption(world) != too_cold
}

// A plain search for the nearest that the orbit comes to the star.
fn nearest_approach(world: World) -> F32 {
  orbit = world.scene.flight.orbit else panic("it has been thrown")
  distances = List.filled_by(2000, k => orbit.after(orbit.period * F32(k) / 2000).at.length())
  distances.min() else panic("there are 2,000 of them")
}

test "the caption says that an orbit never crosses the frost line just when that's so" (
  brush: Brush,
  outward: i8,
  sideways: i8,
  tenths: u8,
) {
  set_time_limit(2m)

  // The first throw takes it farther out, so that the second starts from all sorts of places.
  var world = thrown_with_dab(brush)
  throw_by(edit world, vec2(0, 1.1))
  for _ in 0..tenths { world.advance(0.1) }
  throw_by(edit world, vec2(F32(outward) / 500, 1 + F32(sideways) / 500))

  margin = nearest_approach(world) - frost_line
  for _ in 0..20 {
    if margin.abs() > 0.0001 { expect (caption(world) == never_crosses) == (margin > 0) }
    world.advance(1)
  }
}

test "the caption says that the patches are too cold just when a diary of every tick does" {
  set_time_limit(3m)
  var world = thrown_with_dab(each(Brush.dust, Brush.rock))
  distance: F32 = each(1.5, 1.7, 1.78)
  while world.comet_at().length() > distance { world.advance(short_frame) }

  // Some of these orbits dip into the warm, and some leave the frost line before or after 90 days.
  throw_by(edit world, each(vec2(0, 1), vec2(0, 0.8), vec2(0, 1.03), vec2(0.1, 1)))

  // The diary goes back to the last eruption or throw. A q is a quiet tick inside, with ice.
  var diary = ""
  quiet_spell = "q".repeat(90 * 8)
  while world.now().tick < 7000 {
    (then, shed) = (world.now().tick, world.scene.flight.comet.trail.total.mass())
    had_ice = world.scene.flight.comet.nucleus.surface_ice() > 0
    world.advance(short_frame)
    if world.now().tick == then { continue }

    diary.add(
      if had_ice and world.scene.flight.body().at.length() <= frost_line { "q" } else { "-" }
    )
    if world.scene.flight.comet.trail.total.mass() > shed { diary.clear() }
    expect (caption(world) == too_cold) == diary.contains(quiet_spell)
  }
}

test "a cold comet that's scraped bare asks for ice, and one that erupts is no longer too cold" {
  var world = thrown_from_the_chill(vec2(0, 1))
  world.advance(13)
  expect caption(world) == too_cold
  paint_all_over(edit world, :rock)
  expect caption(world).starts_with("There's no ice")

  // Slowly turned, the very edge of the comet has time to thaw.
  paint_all_over(edit world, :ice)
  world.set_spin(0.1)
  for _ in 0..600 {
    expect (caption(world) == too_cold) == (world.scene.flight.comet.trail.total.gas == 0)
    if world.scene.flight.comet.trail.total.gas > 0 { break }
    world.advance(1.0 / 60.0)
  }

  expect world.scene.flight.comet.trail.total.gas > 0
}

test "the cold captions come before the one for a dug-out core, and after aiming and a highlight" {
  set_time_limit(3m)
  var world = World.new()
  while not world.scene.flight.comet.nucleus.is_dug_out() {
    world.advance(1)
    paint_all_over(edit world, :dust)
  }

  expect caption(world).starts_with("The core is down to bare rock")
  (distance, cold_caption) = each((1.81, too_cold), (1.85, never_crosses))
  throw_by(edit world, vec2(0, 2))
  while world.comet_at().length() < F32(distance) { world.advance(short_frame) }
  throw_by(edit world, vec2(0, 1))
  while caption(world) != cold_caption and world.has_fan() { world.advance(0.1) }
  expect caption(world) == cold_caption

  grain = grain_near(world.comet_at(), 99, world.scene.flight.comet.trail.puffs, world.now())
  world.touch_dust(world.camera.to_window(grain?.at else panic("the fan hasn't faded yet")))
  expect caption(world).starts_with("This dust all left")
  world.catch_comet(world.camera.to_window(world.comet_at()))
  expect caption(world).starts_with("Drag the way")
}

test "only the captions for aiming and for a highlight come before the one for the past" {
  var world = thrown_with_dab(:dust)
  world.advance(15)

  // Each of these days had a caption of its own, and the last had a hint.
  world.go_to(each(0, 5, world.last_day() - 1))
  expect caption(world).starts_with("This is the past.")

  world.go_to(world.last_day() - 1)
  grain = grain_near(world.comet_at(), 99, world.scene.flight.comet.trail.puffs, world.now())
  world.touch_dust(world.camera.to_window(grain?.at else panic("it has a fan by now")))
  expect caption(world).starts_with("This dust all left")
  world.catch_comet(world.camera.to_window(world.comet_at()))
  expect caption(world).starts_with("Drag the way")
}
