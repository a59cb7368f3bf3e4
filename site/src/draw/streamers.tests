test "the gas tail is dark where there's no gas, and brighter where there's more" {
  ray = each(0, 1, ray_count - 1)
  wisp = Wisp { released_at: 100, gas: 1000, anchor: vec2(1, 0), age: 50 }
  expect ray_light(Wisp { ..wisp, gas: 0 }, ray) == rgb(0, 0, 0)
  expect ray_light(Wisp { ..wisp, gas: 4000 }, ray).b > ray_light(wisp, ray).b * 1.5 > 0
}
