import ./reading { seconds_in }

test "a time can be typed in three ways" {
  expect parse(each("1:30", "90s", " 90S ", "01:30")) == 90
  expect parse(each("4m", "4:00", "240s")) == 240
  expect parse(each("0", "0s", "0:00")) == 0
}

test "a number with no unit is refused" { expect parse("4") fails :no_unit(_) }

test "anything else is refused" {
  typed = each("", "s", "m", "-5s", "+5s", "1:5", "1:60", ":30", "1:00:00", "1.5m", "soon")
  expect parse(typed) fails :unreadable(_)
}

test "a time that's out of range is refused" {
  expect parse("4294967295s") == 4294967295
  expect parse(each("4294967296s", "9223372036854775807m")) fails :too_long(_)
}

test "a time reads back as it's shown" (seconds: Seconds) {
  expect parse(clock(seconds)) == seconds
}

test "a time on paper reads back too" (seconds: Seconds) {
  expect seconds_in(in_words(seconds)) == seconds
}

test "times are written for the screen and for paper" {
  expect [0, 5, 90, 3600].map(time => clock(time)) == ["0:00", "0:05", "1:30", "60:00"]
  expect [0, 59, 60, 90].map(time => in_words(time)) == ["0 s", "59 s", "1 min", "1 min 30 s"]
}
