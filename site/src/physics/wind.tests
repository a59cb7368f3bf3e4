import shading { vec2 }

test "no amount of stirring makes a gust faster than the limit, or piles up gusts without end" {
  var wind = Wind.new()
  for _ in 0..100 {
    wind.stir_along(Sweep { end: vec2(1, 0.05), moved: vec2(0, 0.1), seconds: 0 })
  }

  expect wind.gusts.size == most_gusts
  expect (gust_at(wind.gusts, vec2(1, 0)) - vec2(0, fastest_gust)).length() < 0.0001
}

// The wind after the pointer has moved by this much in each tick, which was seen as so many frames.
fn swept(step: Vec2, ticks: Int, frames: Int) -> Wind {
  var wind = Wind.new()
  for frame in 0..ticks * frames {
    from = vec2(1, 0) + step / F32(frames) * F32(frame)
    wind.add_sweep(from, from + step / F32(frames), seconds: 1 / F32(ticks_per_second * frames))
    if (frame + 1) % frames == 0 { wind.tick() }
  }

  wind
}

test "a sweep stirs the same gusts, however many frames it's cut into" (
  across: i8,
  down: i8,
  ticks: u8,
  frames: u8,
) {
  // The step is one that cuts into its frames with no rounding.
  pieces = 2 + Int(frames % 7)
  step = vec2(F32(across), F32(down)) * F32(pieces) / 4096
  whole = swept(step, 1 + Int(ticks % 60), frames: 1).gusts
  cut = swept(step, 1 + Int(ticks % 60), frames: pieces).gusts
  expect cut.size == whole.size
  for k, gust in cut {
    expect (gust.at - whole[k].at).length() < 0.01
    expect (gust.velocity - whole[k].velocity).length() < 0.001
  }
}
