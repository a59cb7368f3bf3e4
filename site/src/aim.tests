import shading { vec2 }

fn dragged(drag: Vec2) -> Aim {
  Aim { comet: vec2(1, 0), grip: vec2(500, 300), pointer: vec2(500, 300) + drag }
}

fn arrow_of(aim: Aim) -> Vec2 { aim.arrow(aim.orbit() else panic("the drag is long enough")) }

test "the arrow follows a fair throw, and shows how one that's too hard is cut down" {
  expect (arrow_of(dragged(vec2(10, 110))) - vec2(10, 110)).length() < 0.01

  // It takes 1.214 times a circular orbit's speed to get from 1 unit out to 2.8.
  expect (arrow_of(dragged(vec2(0, 400))) - vec2(0, 145.7)).length() < 0.2
}

test "a hard throw past the star goes the way that it's dragged" {
  aim = Aim { ..dragged(vec2(-200, 200)), comet: vec2(1.88, 0) }
  expect (arrow_of(aim).normalize_or_zero() - vec2(-0.7071, 0.7071)).length() < 0.001
}

test "a throw straight at the star, or away from it, is turned only enough to stay in the sky" {
  drag = vec2(each(-100, 100), 0)
  aim = Aim { ..dragged(drag), comet: vec2(1.88, 0) }

  // The orbit that touches both limits passes here at 37.2 degrees to the line from the star.
  expect arrow_of(aim).normalize_or_zero().dot(drag / 100).is_near(0.796, 0.001)
}
