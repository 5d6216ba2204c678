test "a strip is a list of rising times" {
  strip = Strip.parse("30s, 1:00  2m")
  expect strip.patches == [30, 60, 120]
  expect strip.as_typed() == "0:30 1:00 2:00"
}

test "a strip that can't be a test strip is refused" {
  expect Strip.parse(each("", " , ")) fails BadStrip.empty
  expect Strip.parse("0 30s") fails BadStrip.unbitten
  expect Strip.parse(each("1m 1m", "2m 1m")) fails BadStrip.not_rising
  expect Strip.parse("1m 2") fails times.BadTime.no_unit("2")
}
