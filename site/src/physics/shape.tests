test "every patch is on the comet, and has both a day and a night" (seed: u16) {
  shape = Shape.new(seed)
  for site in shape.sites() {
    expect site.bulk > 0 and site.at.length() < 1.15
    day = List.filled_by(36, hour => shape.exposure(site, direction(F32(hour) * tau / 36)))
    expect day.any(exposure => exposure > 0) and day.any(exposure => exposure == 0)
  }
}

test "the side that faces the star is lit, and the far side is dark" {
  shape = Shape.new(1)
  end = shape.ground_at(vec2(-0.8, 0))
  expect shape.exposure(end, vec2(-1, 0)) > 0.8
  expect shape.exposure(end, vec2(1, 0)) == 0
}

test "the body shades the head's slope, though that faces the star" {
  var lobes = [Lobe { center: vec2(0.6, 0), radius: 0.3 }; lobe_count]
  (sunward, slope) = (vec2(-1, 0), vec2(0.4, 0))
  alone = Shape { lobes }
  expect alone.exposure(alone.ground_at(slope), sunward) > 0.5

  lobes[0] = Lobe { center: vec2(-0.4, 0), radius: 0.6 }
  joined = Shape { lobes }
  expect joined.exposure(joined.ground_at(slope), sunward) == 0
}
