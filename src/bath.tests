import ./desk { Desk, down, escape, left, right, shows, up }
import ./digits
import ./plan { Plan }
import ./samples { Sketch, names_open_in, plan_of, seascape, shared_miss }

test "b shows the first dip that isn't done, and b or Esc goes back" {
  var desk = Desk.new(seascape())
  screen = desk.press("b")
  expect shows(screen, "Dip 1 of 3 Length 0:30") and shows(screen, "Draw Sky Draw Sea Draw Boat")
  expect shows(desk.press("x" + each("b", escape)), "> Sky")
}

test "the bath page needs an area" {
  var desk = Desk.new(plan_of("1m", 1, []))
  expect shows(desk.press("b"), "Add an area first.")
  expect shows(desk.press("aSky\rb"), "Dip 1 of 1")
  expect shows(desk.press("u"), "Press a to name an area")
}

test "a time that she types makes the dip done, and the rest are proposed again" {
  var desk = Desk.new(seascape())
  expect shows(desk.press("bf30s\r"), "Dip 2 of 3 Length 1:30")
  screen = desk.press("f1:50\rs")
  expect shows(screen, "Dip 3 of 3 Length 1:40") and not shows(screen, "warning")
  expect desk.app.schedule.plan == seascape([30, 110])
  expect desk.app.schedule.times == [30, 140, 240]
  expect desk.saved.contains("[x] Dip for 1 min 50 s, then rinse and dry")
  expect shows(desk.press("u"), "Dip 2 of 3 Length 1:30")
}

test "a time that's refused or canceled leaves the dip to do" {
  var desk = Desk.new(seascape())
  expect shows(desk.press("bf30\r"), "Minutes or seconds?")
  expect shows(desk.press(escape), "Dip 1 of 3") and desk.app.schedule.plan == seascape()
}

test "the page says when all dips are done, and one of no time is done by Space" {
  var desk = Desk.new(seascape([30, 90, 120]))
  screen = desk.press("b")
  expect shows(screen, "All dips are done. Time in the bath: 4 min")
  expect desk.press(" f\r") == screen

  expect shows(desk.press("ba"), "Every dip is done.")
  expect shows(
    desk.press("{down}{down}{right}{right}n"),
    "Boat: draw it before dip 1, and leave it open.",
  )
  expect shows(
    desk.press("b"),
    "Dip 4 of 4 Length 0:00 This dip has no time, so keep the plate out",
  )
  expect desk.press(" ") == screen
  expect shows(desk.press("b"), "0:30✓ 1:30✓ 2:00✓ 0:00✓")
}

test "the timer counts down and then over, and Enter stops it at the whole seconds" {
  var desk = Desk.new(seascape())
  expect shows(desk.press("b "), "0:30 left")
  expect shows(desk.wait(10s), "0:20 left")
  expect shows(desk.wait(19_999ms), "0:01 left") and not shows(desk.press(""), "Take the plate")
  expect shows(desk.wait(1ms), "Take the plate out! 0:00 over")
  expect shows(desk.wait(15s), "Take the plate out! 0:15 over")
  _ = desk.wait(900ms)

  screen = desk.press("\r")
  expect desk.app.schedule.plan == seascape([45])
  expect shows(screen, "Dip 2 of 3 Length 1:15 Press Space")
  expect shows(screen, "Varnish Sky Let the varnish dry ! Sky gets 45 s, but its target is 30 s.")
  expect desk.wait(5s) == screen and desk.press("\r") == screen
  expect desk.app.schedule.plan == seascape([45])
}

test "the time is in large digits too, where there's room" {
  (columns, rows, height) = each((80, 24, 10), (80, 19, 5), (40, 24, 5), (80, 18, 0), (24, 24, 0))
  var desk = Desk.new(seascape(), columns, rows)
  _ = desk.press("b ")
  for (time, small, large) in [(10s, "0:20 left", "0:20"), (35s, "0:15 over", "+0:15")] {
    screen = desk.wait(time)
    expect shows(screen, small) and shows(screen, "Draw Sky Draw Sea Draw Boat")
    expect screen.lines().filter(line => line.contains("█")).map(line => Text(line.trim()))
      == digits.enlarge(large, 1000, height).map(line => Text(line.trim()))
  }
}

test "the bell rings once at zero, whatever she does afterwards" {
  var desk = Desk.new(seascape())
  _ = desk.press(each("b ", "b f"))
  _ = desk.wait(29_900ms)
  expect desk.bells == 0
  _ = desk.wait(100ms)
  expect desk.bells == 1
  _ = desk.wait(15s)
  _ = desk.press(escape)

  // A stop is undone, and the clock goes back through zero.
  _ = desk.press("\ru")
  desk.now -= 20s
  expect shows(desk.wait(1s), "0:04 left")
  expect shows(desk.wait(10s), "0:06 over") and desk.bells == 1
}

test "each start has its own bell, and a timer that isn't running has none" {
  var desk = Desk.new(seascape())
  _ = desk.press("b ")
  _ = desk.wait(20s)
  (stop, resume) = each(("u", " "), ("\r", "u"), ("\r", " "))
  _ = desk.press(stop)
  _ = desk.wait(10m)
  expect desk.bells == 0
  _ = desk.press(resume)
  _ = desk.wait(100s)
  expect desk.bells == 1
  _ = desk.press("u ")
  _ = desk.wait(100s)
  expect desk.bells == 2
}

test "the real time replaces a fixed one, and only then is the checklist out of date" {
  var desk = Desk.new(seascape())
  expect shows(desk.press("f0:35\rsb "), "0:35 left")
  expect not shows(desk.wait(32s), "out of date")
  screen = desk.press("\r")
  expect shows(screen, "Dip 2 of 3 Length 1:28") and shows(screen, "checklist is out of date")
  var expected = seascape()
  expected.fix_dip(0, 35)
  expected.finish_dip(32, shown: 35)
  expect desk.app.schedule.plan == expected

  // Canceling leaves the length that she fixed.
  expect shows(desk.press("uub"), "0:35* 1:25")
}

test "other keys do nothing while the timer runs" {
  var desk = Desk.new(seascape())
  _ = desk.press("b ")
  screen = desk.wait(3s)
  plan = desk.app.schedule.plan
  for code in 0..128 {
    key = "{Char(u8(code))}"
    if "\rfusq\x03\x1a".contains(key) { continue }
    expect desk.press(key) == screen and desk.app.schedule.plan == plan
  }

  expect desk.saved == "" and not desk.session.has_quit()
}

test "the timer runs on behind the question, and a typed time stops it" {
  var desk = Desk.new(seascape())
  _ = desk.press("b f")
  expect shows(desk.wait(31s), "Take the plate out! 0:01 over")
  expect shows(desk.press(escape), "0:01 over") and desk.app.question is none
  expect shows(desk.press("f29s\r"), "Dip 2 of 3 Length 1:31 Press Space")
  expect desk.app.schedule.plan == seascape([29])
  expect shows(desk.press("u"), "0:01 over")
}

test "u cancels a timer or undoes a stop, from either page, and then goes on to older edits" {
  var desk = Desk.new(seascape())
  _ = desk.press("rline\rb ")
  _ = desk.wait(20s)
  _ = desk.press(each("\r", "\rb", "\r u"))
  _ = desk.wait(5s)
  expect shows(desk.press("u"), "Dip 1 of 3 Length 0:30 0:05 left")
  screen = desk.press("u")
  expect shows(screen, "Dip 1 of 3 Length 0:30 Press Space") and shows(screen, "Draw Skyline")
  _ = desk.press("u")
  expect desk.app.schedule.plan == seascape()
  expect shows(desk.press("u"), "nothing to undo")
}

test "no time has passed if the clock reads earlier than the start" {
  var desk = Desk.new(seascape())
  _ = desk.press("b ")
  desk.now -= each(1us, 1h)
  expect shows(desk.press(""), "0:30 left")
  _ = desk.press("\r")
  expect desk.app.schedule.plan == seascape([0])
}

test "a clock that has jumped past the longest time leaves her to type it" {
  var desk = Desk.new(seascape())
  _ = desk.press("b ")
  desk.now += 1s * 0x1_0000_0000
  expect shows(desk.press("\r"), "That's too long for a bath.") and desk.app.is_timing()
  desk.now -= 1s
  _ = desk.press("\r")
  expect desk.app.schedule.plan == seascape([0xffff_ffff])
}

test "a dip that's done as proposed leaves the rest alone, unless it's corrected to an overrun" {
  var desk = Desk.new(shared_miss())
  expect shows(desk.press(""), "Gets 0:34 0:00 1:09 >")
  screen = desk.press("bf34s\rb")
  expect shows(screen, "0:34✓ 0:00 1:09 >") and not shows(screen, "warning")
  expect shows(desk.press("f36s\r"), "0:36✓ 0:00 1:09 >")
  expect shows(desk.press("f40s\r"), "0:40✓ 0:20 1:00 >")
  expect shows(desk.press(each("f34s\r", "uu")), "0:34✓ 0:00 1:09 >")
}

// Both are open throughout. Dip 1 is proposed as 1:24, and the rest as 0:00.
fn sky_and_boat(dip_count: Size) -> Plan {
  plan_of("30s 1m 2m 4m", dip_count, [("Sky", 1, 1, dip_count), ("Boat", 4, 1, dip_count)])
}

test "a dip overruns if it takes more than 5 s too long, whether that's timed or typed" {
  (took, next) = each((60, 24), (84, 0), (89, 0), (90, 150))
  var desk = Desk.new(sky_and_boat(2))
  (start, stop) = each(("b ", "\r"), ("b", "f{took}s\r"), ("b ", "f{took}s\r"))
  _ = desk.press(start)
  _ = desk.wait(1s * took)
  _ = desk.press(stop)
  expect desk.app.schedule.lengths == [took, next]
}

test "a dip that she fixed makes an area overbitten, before and after it's done" {
  var desk = Desk.new(sky_and_boat(2))
  expect shows(desk.press("f1:24\r"), "1:24* 2:36 >")
  expect shows(desk.press("bf1:24\rb"), "1:24✓ 2:36 >")
}

test "a dip that's done as proposed counts once a later one has overrun" {
  var desk = Desk.new(sky_and_boat(3))
  _ = desk.press(each("", "{right}f0\r") + "bf1:24\r")
  (took, last) = each((5, 0), (6, 150))
  _ = desk.press("f{took}s\r")
  expect desk.app.schedule.lengths == [84, took, last]
}

test "an overrun counts only against the areas that lay open in it" {
  areas = [("Sky", 1, 2, 3), ("Boat", 4, 2, 3), ("Gull", 1, 1, 1)]
  var desk = Desk.new(plan_of("30s 1m 2m 4m", 3, areas))
  expect shows(desk.press("bf1m\rf1:24\rb"), "1:00✓ 1:24✓ 0:00 >")
}

test "a dip that's added after the last one went as proposed gets no time" {
  var desk = Desk.new(sky_and_boat(1))
  expect shows(desk.press("bf1:24\rbn"), "1:24✓ 0:00 >")
}

test "a dip that's taken back and done again is judged against its new length" {
  var desk = Desk.new(sky_and_boat(2))
  expect shows(desk.press("f10s\rbf1:24\rb"), "1:24✓ 2:36 >")
  expect shows(desk.press("pbf1:24\rb"), "1:24✓ 0:00 >")
}

test "a done dip that an older program saved always counts, and a later one needn't" {
  saved = `{"strip":{"patches":[30,60,120,240]},"areas":[`
    + `{"name":"Sky","tone":0,"first_dip":0,"last_dip":2},`
    + `{"name":"Boat","tone":3,"first_dip":0,"last_dip":2}],`
    + `"dips":[{"fixed":84},"proposed","proposed"],"done_count":1}`
  var desk = Desk.new(Plan.from_json(saved))
  expect shows(desk.press(""), "1:24✓ 2:36 0:00 >")
  expect shows(desk.press("f20s\rbf1:04\rb"), "0:20✓ 1:04✓ 0:00 >")
  expect shows(desk.press("f31s\r"), "0:31✓ 1:04✓ 2:25 >")
  expect shows(desk.press("{right}p{left}pbf1:24\rb"), "1:24✓ 0:00 0:00 >")
}

test "a dip that takes the length shown changes no other, however the earlier ones went" (
  sketch: Sketch,
  slips: [i8; 3],
) {
  var desk = Desk.new(sketch.plan())
  _ = desk.press("b")
  while desk.app.schedule.plan.next_dip() is some(dip) {
    shown = desk.app.schedule.lengths
    slip = if dip < slips.size { slips[dip] % 10 } else { 0 }
    took = max(shown[dip] + slip, 0)
    _ = desk.press("f{took}s\r")
    expect desk.app.schedule.plan.is_done(dip)
    if took == shown[dip] { expect desk.app.schedule.lengths == shown }
  }
}

// Dip 1 has 60 areas to draw, and dip 2 has as many to varnish. Each of them gets a warning.
fn crowded() -> Plan {
  var built = plan_of("1m", 2, [])
  for index in 0..60 {
    built.add_area("Wave {index} of the sea")
    built.varnish_after(index, 0)
  }

  built.fix_dip(0, 10)
  built
}

test "every step and warning can be reached, and the next dip starts at its first step" {
  var desk = Desk.new(crowded(), 80, each(14, 24))
  for (keys, verb) in [(each("b", "b "), "Draw"), ("f10s\r", "Varnish")] {
    var seen = desk.press(keys)
    expect shows(seen, "60 warnings") and shows(seen, "{verb} Wave 0 of")
    for _ in 0..121 { seen += desk.press(down) }
    for index in 0..60 {
      expect seen.contains("{verb} Wave {index} of the sea")
      expect seen.contains("! Wave {index} of the sea gets 10 s, but its target is 1 min.")
    }
  }
}

test "both pages list their keys at 80 by 24" {
  var desk = Desk.new(seascape([30]))
  expect shows(
    desk.press(""),
    "Plan t test strip b bath c checklist s save checklist u undo q quit",
  )
  var screen = desk.press("b")
  expect shows(screen, "Dip Space start the timer f type the time it took")
  expect shows(screen, "Keys arrows scroll s save checklist u undo b Esc back q quit")
  screen = desk.press(" ")
  expect shows(screen, "Dip Enter stop the timer f type the time it took u cancel the timer")
  expect shows(screen, "Keys arrows scroll s save checklist q quit, and leave the timer running")
}

// The length of each done dip, and the areas that lay open in it.
fn bites(desk: Desk) -> List<(Int, List<Text>)> {
  schedule = desk.app.schedule
  List.filled_by(
    schedule.plan.done_count(),
    dip => (schedule.lengths[dip], names_open_in(schedule.plan, dip)),
  )
}

test "whatever she presses, what's bitten stays bitten unless she says otherwise" (
  choices: [u8; 40],
) {
  keys = [
    up,
    down,
    left,
    right,
    "d",
    "v",
    "x",
    "n",
    "X",
    "p",
    "o",
    "a",
    "f",
    "1",
    "4",
    "t",
    "u",
    "b",
    "b",
    " ",
    "\r",
  ]
  var desk = Desk.new(seascape([40])), earlier = List.filled(1, bites(desk))
  for number, choice in choices {
    _ = desk.wait(7s)
    key = keys[choice % keys.size]
    (app, before) = (copy desk.app, bites(desk))
    _ = desk.press(key)
    question = desk.app.question
    if question is :add_area { _ = desk.press("Gull {number}\r") }
    if question is :set_strip { _ = desk.press(" {number + 5}m\r") }
    if question is :fix_dip | :correct_dip | :finish_dip { _ = desk.press("{choice}s\r") }

    var expected = copy before
    after = bites(desk)
    if key == "u" and not app.is_timing() {
      expect earlier.has(after)
      continue
    } else if app.page is :planner {
      if key == "p" and app.dip + 1 == before.size { _ = expected.pop() }
      if key == "f" and app.dip < before.size { expected[app.dip].0 = choice }
    } else if app.schedule.plan.next_dip() is some(dip) {
      open = names_open_in(app.schedule.plan, dip)
      if key == "f" { expected.push((choice, open)) }
      if key == " " and app.schedule.lengths[dip] == 0 { expected.push((0, open)) }
      if key == "\r" and app.schedule.plan.timer is some(timer) {
        expected.push(((desk.now - timer.started_at) / 1s, open))
      }
    }

    expect after == expected
    earlier.push(after)
  }
}

test "wherever she has got to, s saves the checklist, says so and disturbs nothing" (
  choices: [u8; 20],
) {
  keys = ["b", "b", "c", " ", " ", "\r", "u", "2", "n", "f40s\r"]
  rows = each(14, 19, 24)
  var saving = Desk.new(seascape(), 80, rows), other = Desk.new(seascape(), 80, rows)
  for choice in choices {
    key = keys[choice % keys.size]
    _ = other.press(key)
    screen = saving.press(key + "s")
    expect shows(screen, "Saved checklist.txt") and not shows(screen, "out of date")
    expect saving.saved == checklist.text(other.app.schedule.value)

    _ = saving.wait(17s)
    _ = other.wait(17s)
    expect saving.app.schedule.plan == other.app.schedule.plan
    expect saving.app.page == other.app.page and saving.bells == other.bells
  }
}
