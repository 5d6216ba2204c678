import ./desk { Desk, down, erase_line, escape, left, right, shows, up }
import ./plan { Plan }
import ./samples { harbor, plan_of, seascape, single_dip, valley }

test "a new plan asks for the strip, and then takes areas and their tones" {
  var desk = Desk.new(Plan.new())
  expect shows(desk.press(""), "Your test strip")
  expect shows(desk.press("30s 1m 2m\r"), "Press a to name an area")
  expect shows(desk.press("aquay\r"), "> quay 1 0:30 0:30")
  expect shows(desk.press("3"), "> quay 3 2:00 2:00")
  expect shows(desk.press("-"), "> quay 2 1:00 1:00")
  expect shows(desk.press("++"), "Your test strip doesn't have that tone.")
  expect not shows(desk.press(down), "doesn't have that tone")
}

test "README.md's first plate runs as shown" {
  var desk = Desk.new(Plan.new())
  expect shows(desk.press("30s 1m 2m 4m\raSky\r1aSea\r3aBoat\r4"), "2 warnings")
  screen = desk.press("o")
  for line in [
    "                             Dip 1 Dip 2 Dip 3",
    "  Area   Tone Target   Gets  0:30  1:30  2:00",
    "  Sky       1   0:30   0:30  D━━━━V  ·     ·",
    "  Sea       3   2:00   2:00  D━━━━━━━━━━V  ·",
    "> Boat      4   4:00   4:00  D━━━━━━━━━━━━━━━━━",
  ] {
    expect screen.contains(line)
  }

  expect shows(desk.press("sb "), "Draw Sky Draw Sea Draw Boat")
  _ = desk.wait(35s)
  next = desk.press("\r")
  expect desk.bells == 1 and shows(next, "Dip 2 of 3 Length 1:25") and shows(next, "Varnish Sky")
  expect shows(next, "out of date") and not shows(desk.press("s"), "out of date")
}

test "adding an area asks for the strip again if she skipped it" {
  var desk = Desk.new(Plan.new())
  expect not shows(desk.press(escape), "Your test strip")
  expect shows(desk.press("a"), "Your test strip")
}

test "a refused answer stays, to be mended" {
  var desk = Desk.new(Plan.new())
  expect shows(desk.press("30s 2\r"), "Minutes or seconds? Write 2m or 2s.")
  _ = desk.press("m\r")
  expect desk.app.schedule.plan.strip.patches == [30, 120]
}

test "a strip that's too short is refused, and a longer one is one step of undo" {
  var desk = Desk.new(seascape())
  screen = desk.press("t{erase_line}1m 2m\r")
  expect shows(screen, "Sea has tone 3, which this strip doesn't have.")
  expect desk.app.question is some(:set_strip)
  expect shows(desk.press(" 4m 8m\r"), "Gets 1:00 3:00 4:00 >")
  expect shows(desk.press("u"), "Gets 0:30 1:30 2:00 >")
}

test "a tone stays on the strip, the only dip stays, and neither refusal is a step of undo" {
  var desk = Desk.new(Plan.new())
  off_the_strip = "Your test strip doesn't have that tone."
  var screen = desk.press("10s 20s 30s 40s 50s 60s 70s 80s 90s 100s\raSky\r-")
  expect shows(screen, off_the_strip) and shows(screen, "> Sky 1 0:10 0:10")
  expect shows(desk.press("9+"), "> Sky 10 1:40 1:40")
  screen = desk.press("+")
  expect shows(screen, off_the_strip) and shows(screen, "> Sky 10 1:40 1:40")
  expect shows(desk.press("X"), "A plan needs at least one dip.")
  expect shows(desk.press("u"), "> Sky 9 1:30 1:30")
}

test "an area is renamed and removed, and both are undone" {
  var desk = Desk.new(harbor())
  expect shows(desk.press("{down}r{erase_line}sky\r"), "already an area called Sky")
  expect shows(desk.press("line\r"), "> skyline 3")
  expect not shows(desk.press("x"), "skyline 3")
  expect shows(desk.press("uuu"), "nothing to undo")
  expect desk.app.schedule.plan == harbor()
}

test "two areas in the wrong order are both named" {
  var desk = Desk.new(Plan.new())
  expect shows(desk.press("1m 4m\raSky\raBoat\r2"), "! Boat should be darker than Sky")
}

test "varnishing the lighter area early mends a clash, with lengths to suit" {
  var desk = Desk.new(plan_of("1m 4m", 1, [("Sky", 1, 1, 1), ("Boat", 2, 1, 1)]))
  screen = desk.press("n{left}v")
  expect shows(screen, "Gets 1:00 3:00 > Sky 1 1:00 1:00 D━━━━V · Boat 2 4:00 4:00 D━━━━━━━━━━━")
  expect shows(screen, "Sky: draw it before dip 1, and varnish it after dip 1.")
  expect not shows(screen, "should be darker")
}

test "drawing the lighter area late mends it too" {
  var desk = Desk.new(plan_of("1m 4m", 1, [("Sky", 1, 1, 1), ("Boat", 2, 1, 1)]))
  screen = desk.press("nd")
  expect shows(screen, "Gets 3:00 1:00 > Sky 1 1:00 1:00 · D━━━━━ Boat")
  expect shows(screen, "Sky: draw it before dip 2, and leave it open.")
}

test "a length is fixed, and then proposed again" {
  var desk = Desk.new(harbor())
  expect shows(desk.press("f45s\r"), "0:45* 1:15 2:00 > Sky 1 0:30 0:45")
  expect shows(desk.press("p"), "0:30 1:30 2:00 > Sky 1 0:30 0:30")
}

test "a fixed length stays through every key that isn't about it" {
  var desk = Desk.new(valley())
  _ = desk.press(right.repeat(each(0, 1, 3, 7)))
  keys = each("n", "nX", "np", "nu", "o", "d", "v", "9", "x", "aGate\r", "f1s{escape}", "t 20m\r")
  _ = desk.press(keys)
  expect desk.app.schedule.plan.dips.filter(dip => dip != :proposed) == [:fixed(25), :fixed(135)]
}

test "a dip is removed, unless an area depends on it" {
  var desk = Desk.new(harbor())
  expect shows(desk.press("X"), "This is the only dip that bites Sky.")
  screen = desk.press("{right}X")
  expect shows(screen, "Removed dip 2.") and not shows(screen, "Dip 3")
}

test "done dips have their own mark, and the rest are proposed again" {
  var desk = Desk.new(seascape([30, 110]))
  screen = desk.press("")
  expect shows(screen, "0:30✓ 1:50✓ 1:40 > Sky 1 0:30 0:30")
  expect shows(screen, "Sea 3 2:00 2:20") and shows(screen, "Boat 4 4:00 4:00")
  expect not shows(screen, "warning")
  expect shows(screen, "f correct✓ p take back X remove")
  expect shows(desk.press(right + right), "f fix time* p propose X remove")
}

test "an edit of what's bitten is refused, says why, and changes nothing" {
  (area, dip, key, reason) = each(
    (0, 0, "p", "Only the last done dip can be taken back, and that's dip 2."),
    (0, 0, "n", "Dip 2 is done, so a new dip can't come before it."),
    (0, 1, "X", "Dip 2 is done, so it can't be removed."),
    (0, 0, "x", "Dip 1 is done, and Sky lay open in it."),
    (2, 1, "d", "Dip 1 is done, and Boat lay open in it."),
    (2, 2, "d", "Dip 1 is done, and Boat lay open in it."),
    (2, 0, "v", "Dip 2 is done, and Boat lay open in it."),
    (0, 1, "v", "Dip 2 is done, and Sky wasn't open in it."),
    (0, 2, "v", "Dip 2 is done, and Sky wasn't open in it."),
  )
  var desk = Desk.new(seascape([30, 110]))
  expect shows(desk.press(down.repeat(area) + right.repeat(dip) + key), reason)
  expect desk.app.schedule.plan == seascape([30, 110]) and desk.app.dip == dip
  expect shows(desk.press("u"), "nothing to undo")
}

test "what's still to come can change, and so can names, tones and the strip" {
  (area, dip, keys, outcome) = each(
    (1, 2, "v", "Sea: draw it before dip 1, and leave it open."),
    (2, 1, "v", "Boat: draw it before dip 1, and varnish it after dip 2."),
    (0, 1, "n", "Dip 4"),
    (0, 0, "rline\r", "> Skyline 1 0:30 0:30"),
    (0, 0, "2", "> Sky 2 1:00 0:30"),
    (0, 0, "t{erase_line}1m 2m 4m 8m\r", "> Sky 1 1:00 0:30"),
  )
  var desk = Desk.new(seascape([30, 110]))
  screen = desk.press(down.repeat(area) + right.repeat(dip) + keys)
  expect shows(screen, outcome) and shows(screen, "Gets 0:30✓ 1:50✓")
}

test "a new area stays out of the done dips, and can be removed" {
  var desk = Desk.new(seascape([30, 110]))
  expect shows(desk.press("aGull\r"), "Gull: draw it before dip 3, and leave it open.")
  expect shows(desk.press("{right}d"), "Dip 2 is done, and Gull wasn't open in it.")
  expect shows(desk.press("x"), "Removed Gull.")
  expect desk.app.schedule.plan == seascape([30, 110])
}

test "once every dip is done, an area needs a new dip" {
  var desk = Desk.new(seascape([30, 90, 120]))
  screen = desk.press("a")
  expect shows(screen, "Every dip is done.") and not shows(screen, "New area")
  expect shows(desk.press("{right}{right}naGull\r"), "Gull: draw it before dip 4")
}

test "a done dip is corrected, another is taken back, and both are undone" {
  var desk = Desk.new(seascape([30, 110]))
  expect shows(desk.press("f"), "Correct this dip's time")
  expect shows(desk.press("40s\r"), "0:40✓ 1:50✓ 1:30 >")
  expect shows(desk.press("{right}p"), "0:40✓ 1:20 2:00 >")
  expect shows(desk.press("uu"), "0:30✓ 1:50✓ 1:40 >")
}

test "the planner lists every key at 80 by 24" {
  var desk = Desk.new(single_dip())
  expect desk.press("").lines().last_items(3).map(line => Text(line.trim())) == [
    "Area  a add  1-9 + - tone  r rename  x remove  o usual order  arrows cursor",
    "Dip   n new  d draw before  v varnish after  f fix time*  p propose  X remove",
    "Plan  t test strip  b bath  c checklist  s save checklist  u undo  q quit",
  ]
}

test "a table that's too large for the screen follows the cursor" {
  var desk = Desk.new(harbor())
  for number in 1..=30 { _ = desk.press("aWave {number}\rn") }
  screen = desk.press("")
  expect shows(screen, "> Wave 30") and shows(screen, "Dip 31") and shows(screen, "34 of 34")
  expect shows(desk.press(up.repeat(40) + left.repeat(40)), "Dip 1 Dip 2")
  expect shows(desk.press(""), "> Sky")
}

test "no keys break the screen, at any size" (choices: List<u8>, columns: u8, rows: u8) {
  var desk = Desk.new(harbor(), columns, rows / 4)
  _ = desk.press("")
  for choice in choices.first_items(60) {
    events = desk.session.active_events()
    desk.session.send_event(events[choice % events.size])
    _ = desk.press(
      if desk.app.question is :fix_dip | :correct_dip | :finish_dip { "{choice}s\r" } else { "" }
    )
    expect desk.app.dip < desk.app.schedule.plan.dips.size
    expect desk.app.area < desk.app.schedule.plan.areas.size or not desk.app.has_areas()
  }
}

test "a swatch changes as its area is moved, until it matches its target" {
  var desk = Desk.new(plan_of("1m 2m 3m 4m", 1, [("Sky", 1, 1, 1), ("Boat", 4, 1, 1)]))
  (pale, middle, dark) = ("░".repeat(13), "▒".repeat(13), "█".repeat(13))
  screen = desk.press("")
  expect shows(screen, "Strip ░░░1=1:00 ▒▒▒2=2:00 ▓▓▓3=3:00 ███4=4:00")
  expect shows(screen, "Target {pale} {dark} Gets {middle} {middle} Sky Boat")
  expect shows(desk.press("nd"), "Target {pale} {dark} Gets {pale} {dark} Sky Boat")
}

test "the checklist page has every warning, and scrolls to the end" {
  areas: List<(Str, Int, Int, Int)> = [
    ("A", 1, 1, 1),
    ("B", 2, 1, 1),
    ("C", 3, 1, 1),
    ("D", 4, 1, 1),
    ("E", 5, 1, 1),
  ]
  var desk = Desk.new(plan_of("1m 2m 3m 4m 5m", 1, areas))
  expect shows(desk.press(""), "4 warnings (c shows the full text)")
  expect shows(desk.press("c"), "! E should be darker than A, B, C and D")
  expect shows(desk.press(down.repeat(30)), "E 5 5 min")
  expect shows(desk.press("x" + each("c", escape)), "> A")
}

test "b and u do nothing on the checklist page" {
  var desk = Desk.new(single_dip())
  screen = desk.press("oc")
  expect ["ETCHING CHECKLIST", "Dip 1 of 3", "Dip 3 of 3"].all(line => shows(screen, line))
  expect desk.press("b") == screen and desk.press("u") == screen
  expect shows(desk.press("c"), "Gets 0:30 1:30 2:00 >")
}

test "an overbitten area shows its true target and time" {
  areas = [("Boat", 4, 1, 3), ("Sea", 3, 2, 3), ("Sky", 1, 3, 3)]
  var desk = Desk.new(plan_of("30s 1m 2m 4m", 3, areas))
  screen = desk.press("f10m\r")
  expect shows(screen, "10:00* 1:30 0:30 > Boat 4 4:00 12:00")
  expect shows(screen, "Sea 3 2:00 2:00") and shows(screen, "Sky 1 0:30 0:30")
}

test "a short screen keeps the table" {
  var desk = Desk.new(harbor(), 60, each(14..40))
  expect shows(desk.press(""), "> Sky 1 0:30 0:30")
}
