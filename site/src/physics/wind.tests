import shading { vec2 }

test "no amount of stirring makes a gust faster than the limit, or piles up gusts without end" {
  var wind = Wind.new()
  for _ in 0..100 { wind.sweep(vec2(1, -0.05), vec2(1, 0.05), seconds: 0) }
  expect wind.gusts.size == most_gusts
  expect (gust_at(wind.gusts, vec2(1, 0)) - vec2(0, fastest_gust)).length() < 0.0001
}
