import shading { vec2 }

fn dragged(drag: Vec2) -> Aim {
  Aim { comet: vec2(1, 0), grip: vec2(500, 300), pointer: vec2(500, 300) + drag }
}

fn arrow_of(aim: Aim) -> Vec2 { aim.arrow(aim.orbit() else panic("the drag is long enough")) }

test "the arrow follows a fair throw, and shows how one that's too hard is cut down" {
  expect (arrow_of(dragged(vec2(10, 110))) - vec2(10, 110)).length() < 0.01

  // It takes 1.214 times a circular orbit's speed to get from 1 unit out to 2.8.
  expect (arrow_of(dragged(vec2(0, 400))) - vec2(0, 145.7)).length() < 0.2
}
