test "a day is forgotten once all its dust has left the sky, so the tally stays small" {
  var tally = Tally.new()
  for day in 0..400 { tally.add(day, List.filled(patch_count, 7)) }
  expect tally.days.size == 181 and tally.dust_shed(219, 0) == 7 and tally.dust_shed(218, 0) == 0
}
