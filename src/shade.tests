test "patches are evenly spaced, from paper to black" {
  strip = Strip.parse("1m 4m")
  expect [0, 30, 60, 150, 240, 360, 480, 9999].map(time => darkness(strip, time))
    == [0, 212, 425, 637, 850, 925, 1000, 1000]
}

test "a longer bite is never shown lighter" (strip: Strip, time: u32, extra: u16) {
  if strip.patches.is_empty() { return }
  expect 0 <= darkness(strip, time) <= darkness(strip, Int(time) + extra) <= black
}
