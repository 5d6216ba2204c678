test "each digit has its own shape" {
  expect enlarge("+01234:56789", 90, 5) == [
    "        ██████    ██    ██████  ██████  ██  ██      ██████  ██████  ██████  ██████  ██████",
    "  ██    ██  ██  ████        ██      ██  ██  ██  ██  ██      ██          ██  ██  ██  ██  ██",
    "██████  ██  ██    ██    ██████  ██████  ██████      ██████  ██████      ██  ██████  ██████",
    "  ██    ██  ██    ██    ██          ██      ██  ██      ██  ██  ██      ██  ██  ██      ██",
    "        ██████  ██████  ██████  ██████      ██      ██████  ██████      ██  ██████  ██████",
  ]
}

test "the digits are as large as fits, and are never cut short" {
  (columns, rows, width, height) = each(
    (25, 40, 0, 0),
    (80, 4, 0, 0),
    (80, -9, 0, 0),
    (26, 40, 26, 5),
    (80, 9, 26, 5),
    (77, 40, 52, 10),
    (78, 15, 78, 15),
  )
  lines = enlarge("1:30", columns, rows)
  expect lines.size == height and lines.all(line => line.char_count() == width)
}
