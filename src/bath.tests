import ./desk { Desk, down, escape, right, shows }
import ./plan { Plan }
import ./samples { plan_of, seascape }

test "b shows the first dip that isn't done, and b or Esc goes back" {
  var desk = Desk.new(seascape())
  screen = desk.press("b")
  expect shows(screen, "Dip 1 of 3 Length 0:30") and shows(screen, "Draw Sky Draw Sea Draw Boat")
  expect shows(desk.press("x" + each("b", escape)), "> Sky")
}

test "the bath page needs an area" {
  var desk = Desk.new(plan_of("1m", 1, []))
  expect shows(desk.press("b"), "Add an area first.")
  expect shows(desk.press("aSky\rb"), "Dip 1 of 1")
  expect shows(desk.press("u"), "Press a to name an area")
}

test "a time that she types makes the dip done, and the rest are proposed again" {
  var desk = Desk.new(seascape())
  expect shows(desk.press("bf30s\r"), "Dip 2 of 3 Length 1:30")
  screen = desk.press("f1:50\rs")
  expect shows(screen, "Dip 3 of 3 Length 1:40") and not shows(screen, "warning")
  expect desk.app.schedule.plan == seascape([30, 110])
  expect desk.app.schedule.times == [30, 140, 240]
  expect desk.saved.contains("[x] Dip for 1 min 50 s, then rinse and dry")
  expect shows(desk.press("u"), "Dip 2 of 3 Length 1:30")
}

test "a time that's refused or canceled leaves the dip to do" {
  var desk = Desk.new(seascape())
  expect shows(desk.press("bf30\r"), "Minutes or seconds?")
  expect shows(desk.press(escape), "Dip 1 of 3") and desk.app.schedule.plan == seascape()
}

test "the page says when all dips are done, and one of no time is done by Space" {
  var desk = Desk.new(seascape([30, 90, 120]))
  screen = desk.press("b")
  expect shows(screen, "All dips are done. Time in the bath: 4 min")
  expect desk.press(" f\r") == screen

  expect shows(desk.press("ba"), "Every dip is done.")
  expect shows(
    desk.press("{down}{down}{right}{right}n"),
    "Boat: draw it before dip 1, and leave it open.",
  )
  expect shows(
    desk.press("b"),
    "Dip 4 of 4 Length 0:00 This dip has no time, so keep the plate out",
  )
  expect desk.press(" ") == screen
  expect shows(desk.press("b"), "0:30✓ 1:30✓ 2:00✓ 0:00✓")
}

// Dip 1 has 60 areas to draw, and dip 2 has as many to varnish. Each of them gets a warning.
fn crowded() -> Plan {
  var built = plan_of("1m", 2, [])
  for index in 0..60 {
    built.add_area("Wave {index} of the sea")
    built.varnish_after(index, 0)
  }

  built.set_dip(0, :fixed(10))
  built
}

test "every step and warning can be reached, and the next dip starts at its first step" {
  var desk = Desk.new(crowded(), 80, each(14, 24))
  for (keys, verb) in [("b", "Draw"), ("f10s\r", "Varnish")] {
    var seen = desk.press(keys)
    expect shows(seen, "60 warnings") and shows(seen, "{verb} Wave 0 of")
    for _ in 0..121 { seen += desk.press(down) }
    for index in 0..60 {
      expect seen.contains("{verb} Wave {index} of the sea")
      expect seen.contains("! Wave {index} of the sea gets 10 s, but its target is 1 min.")
    }
  }
}

test "both pages list their keys at 80 by 24" {
  var desk = Desk.new(seascape([30]))
  expect shows(
    desk.press(""),
    "Plan t test strip b bath c checklist s save checklist u undo q quit",
  )
  screen = desk.press("b")
  expect shows(screen, "f type the time it took")
  expect shows(screen, "Keys arrows scroll s save checklist u undo b Esc back q quit")
}
