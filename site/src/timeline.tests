import ./arrivals

test "no more than 1,004 days are kept, though something is changed in every tick" {
  set_time_limit(3m)
  var timeline = Timeline.new(), flight = arrivals.bare(1)
  for tick in 0..3000 * 8 {
    for _ in 0..3 { timeline.record(tick, (edit changes) => changes.spin = 1) }
    if wants_scene(tick) { timeline.keep(Scene { flight }) }
    flight.tick()
    expect timeline.scenes.size <= 251 and timeline.changes.size <= 1004 * 8
  }
}
