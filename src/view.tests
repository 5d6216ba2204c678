import ./desk { Desk, down, erase_line, escape, left, right, shows, up }
import ./plan { Plan }
import ./proposal
import ./reading { Miss, Pair, Warnings, read_table, read_warnings }
import ./samples { Sketch, harbor, make_dip, names_open_in, plan_of, seascape, time_of, valley }

test "a new plan asks for the strip, and then takes areas and their tones" {
  var desk = Desk.new(Plan.new())
  expect shows(desk.press(""), "Your test strip")
  expect shows(desk.press("30s 1m 2m\r"), "Press a to name an area")
  expect shows(desk.press("aquay\r"), "> quay 1 0:30 0:30")
  expect shows(desk.press("3"), "> quay 3 2:00 2:00")
  expect shows(desk.press("-"), "> quay 2 1:00 1:00")
  expect shows(desk.press("++"), "Your test strip doesn't have that tone.")
  expect not shows(desk.press(down), "doesn't have that tone")
}

test "adding an area asks for the strip again if she skipped it" {
  var desk = Desk.new(Plan.new())
  expect not shows(desk.press(escape), "Your test strip")
  expect shows(desk.press("a"), "Your test strip")
}

test "a refused answer stays, to be mended" {
  var desk = Desk.new(Plan.new())
  expect shows(desk.press("30s 2\r"), "Minutes or seconds? Write 2m or 2s.")
  _ = desk.press("m\r")
  expect desk.app.schedule.plan.strip.patches == [30, 120]
}

test "a strip that's too short is refused, and a longer one is one step of undo" {
  var desk = Desk.new(seascape())
  screen = desk.press("t{erase_line}1m 2m\r")
  expect shows(screen, "Sea has tone 3, which this strip doesn't have.")
  expect desk.app.question is some(:set_strip)
  expect shows(desk.press(" 4m 8m\r"), "Gets 1:00 3:00 4:00 >")
  expect shows(desk.press("u"), "Gets 0:30 1:30 2:00 >")
}

test "a tone stays on the strip, the only dip stays, and neither refusal is a step of undo" {
  var desk = Desk.new(Plan.new())
  off_the_strip = "Your test strip doesn't have that tone."
  var screen = desk.press("10s 20s 30s 40s 50s 60s 70s 80s 90s 100s\raSky\r-")
  expect shows(screen, off_the_strip) and shows(screen, "> Sky 1 0:10 0:10")
  expect shows(desk.press("9+"), "> Sky 10 1:40 1:40")
  screen = desk.press("+")
  expect shows(screen, off_the_strip) and shows(screen, "> Sky 10 1:40 1:40")
  expect shows(desk.press("X"), "A plan needs at least one dip.")
  expect shows(desk.press("u"), "> Sky 9 1:30 1:30")
}

test "an area is renamed and removed, and both are undone" {
  var desk = Desk.new(harbor())
  expect shows(desk.press("{down}r{erase_line}sky\r"), "already an area called Sky")
  expect shows(desk.press("line\r"), "> skyline 3")
  expect not shows(desk.press("x"), "skyline 3")
  expect shows(desk.press("uuu"), "nothing to undo")
  expect desk.app.schedule.plan == harbor()
}

test "two areas in the wrong order are both named" {
  var desk = Desk.new(Plan.new())
  expect shows(desk.press("1m 4m\raSky\raBoat\r2"), "! Boat should be darker than Sky")
}

test "varnishing the lighter area early mends a clash, with lengths to suit" {
  var desk = Desk.new(plan_of("1m 4m", 1, [("Sky", 1, 1, 1), ("Boat", 2, 1, 1)]))
  screen = desk.press("n{left}v")
  expect shows(screen, "Gets 1:00 3:00 > Sky 1 1:00 1:00 D━━━━V · Boat 2 4:00 4:00 D━━━━━━━━━━━")
  expect shows(screen, "Sky: draw it before dip 1, and varnish it after dip 1.")
  expect not shows(screen, "should be darker")
}

test "drawing the lighter area late mends it too" {
  var desk = Desk.new(plan_of("1m 4m", 1, [("Sky", 1, 1, 1), ("Boat", 2, 1, 1)]))
  screen = desk.press("nd")
  expect shows(screen, "Gets 3:00 1:00 > Sky 1 1:00 1:00 · D━━━━━ Boat")
  expect shows(screen, "Sky: draw it before dip 2, and leave it open.")
}

test "a length is fixed, and then proposed again" {
  var desk = Desk.new(harbor())
  expect shows(desk.press("f45s\r"), "0:45* 1:15 2:00 > Sky 1 0:30 0:45")
  expect shows(desk.press("p"), "0:30 1:30 2:00 > Sky 1 0:30 0:30")
}

test "a fixed length stays through every key that isn't about it" {
  var desk = Desk.new(valley())
  _ = desk.press(right.repeat(each(0, 1, 3, 7)))
  keys = each("n", "nX", "np", "nu", "o", "d", "v", "9", "x", "aGate\r", "f1s{escape}", "t 20m\r")
  _ = desk.press(keys)
  expect desk.app.schedule.plan.dips.filter(dip => dip != :proposed) == [:fixed(25), :fixed(135)]
}

test "a dip is removed, unless an area depends on it" {
  var desk = Desk.new(harbor())
  expect shows(desk.press("X"), "This is the only dip that bites Sky.")
  screen = desk.press("{right}X")
  expect shows(screen, "Removed dip 2.") and not shows(screen, "Dip 3")
}

test "done dips have their own mark, and the rest are proposed again" {
  var desk = Desk.new(seascape([30, 110]))
  screen = desk.press("")
  expect shows(screen, "0:30✓ 1:50✓ 1:40 > Sky 1 0:30 0:30")
  expect shows(screen, "Sea 3 2:00 2:20") and shows(screen, "Boat 4 4:00 4:00")
  expect not shows(screen, "warning")
  expect shows(screen, "f correct✓ p take back X remove")
  expect shows(desk.press(right + right), "f fix time* p propose X remove")
}

test "an edit of what's bitten is refused, says why, and changes nothing" {
  (area, dip, key, reason) = each(
    (0, 0, "p", "Only the last done dip can be taken back, and that's dip 2."),
    (0, 0, "n", "Dip 2 is done, so a new dip can't come before it."),
    (0, 1, "X", "Dip 2 is done, so it can't be removed."),
    (0, 0, "x", "Dip 1 is done, and Sky lay open in it."),
    (2, 1, "d", "Dip 1 is done, and Boat lay open in it."),
    (2, 2, "d", "Dip 1 is done, and Boat lay open in it."),
    (2, 0, "v", "Dip 2 is done, and Boat lay open in it."),
    (0, 1, "v", "Dip 2 is done, and Sky wasn't open in it."),
    (0, 2, "v", "Dip 2 is done, and Sky wasn't open in it."),
  )
  var desk = Desk.new(seascape([30, 110]))
  expect shows(desk.press(down.repeat(area) + right.repeat(dip) + key), reason)
  expect desk.app.schedule.plan == seascape([30, 110]) and desk.app.dip == dip
  expect shows(desk.press("u"), "nothing to undo")
}

test "what's still to come can change, and so can names, tones and the strip" {
  (area, dip, keys, outcome) = each(
    (1, 2, "v", "Sea: draw it before dip 1, and leave it open."),
    (2, 1, "v", "Boat: draw it before dip 1, and varnish it after dip 2."),
    (0, 1, "n", "Dip 4"),
    (0, 0, "rline\r", "> Skyline 1 0:30 0:30"),
    (0, 0, "2", "> Sky 2 1:00 0:30"),
    (0, 0, "t{erase_line}1m 2m 4m 8m\r", "> Sky 1 1:00 0:30"),
  )
  var desk = Desk.new(seascape([30, 110]))
  screen = desk.press(down.repeat(area) + right.repeat(dip) + keys)
  expect shows(screen, outcome) and shows(screen, "Gets 0:30✓ 1:50✓")
}

test "a new area stays out of the done dips, and can be removed" {
  var desk = Desk.new(seascape([30, 110]))
  expect shows(desk.press("aGull\r"), "Gull: draw it before dip 3, and leave it open.")
  expect shows(desk.press("{right}d"), "Dip 2 is done, and Gull wasn't open in it.")
  expect shows(desk.press("x"), "Removed Gull.")
  expect desk.app.schedule.plan == seascape([30, 110])
}

test "once every dip is done, an area needs a new dip" {
  var desk = Desk.new(seascape([30, 90, 120]))
  screen = desk.press("a")
  expect shows(screen, "Every dip is done.") and not shows(screen, "New area")
  expect shows(desk.press("{right}{right}naGull\r"), "Gull: draw it before dip 4")
}

test "a done dip is corrected, another is taken back, and both are undone" {
  var desk = Desk.new(seascape([30, 110]))
  expect shows(desk.press("f"), "Correct this dip's time")
  expect shows(desk.press("40s\r"), "0:40✓ 1:50✓ 1:30 >")
  expect shows(desk.press("{right}p"), "0:40✓ 1:20 2:00 >")
  expect shows(desk.press("uu"), "0:30✓ 1:50✓ 1:40 >")
}

fn single_dip() -> Plan {
  plan_of("30s 1m 2m 4m", 1, [("Sky", 1, 1, 1), ("Sea", 3, 1, 1), ("Boat", 4, 1, 1)])
}

test "o lays out the usual order, which gives each area its target" {
  var desk = Desk.new(single_dip())
  expect shows(desk.press(""), "2 warnings")
  screen = desk.press("o")
  expect shows(screen, "Laid out 3 dips. Press u to undo.") and not shows(screen, "warning")
  expect shows(screen, "Gets 0:30 1:30 2:00 > Sky 1 0:30 0:30 D━━━━V · ·")
  expect shows(screen, "Sea 3 2:00 2:00 D━━━━━━━━━━V · Boat 4 4:00 4:00 D━━━━━━━━━━━━━━━━━")
  expect desk.app.schedule.plan == seascape()
}

test "a second o changes nothing, and isn't a step of undo" {
  var desk = Desk.new(single_dip())
  expect shows(desk.press("oo"), "The plan is already in that order.")
  expect shows(desk.press("u"), "2 warnings") and desk.app.schedule.plan == single_dip()
}

test "o leaves the rows in their order, and areas of one tone are varnished together" {
  rows = [("Boat", 4), ("Sky", 1), ("Hull", 4), ("Cloud", 1), ("Sea", 2)]
  var desk = Desk.new(plan_of("30s 1m 2m 4m", 1, rows.map(((name, tone)) => (name, tone, 1, 1))))
  table = read_table(desk.press("os"))
  expect table.columns.map(column => column.length) == [30, 30, 180]
  expect table.rows.map(row => row.name) == ["Boat", "Sky", "Hull", "Cloud", "Sea"]

  steps = desk.saved.replace("[ ]", "")
  expect shows(steps, "Dip 1 of 3 Draw Boat Draw Sky Draw Hull Draw Cloud Draw Sea Dip for 30 s")
  expect shows(steps, "Dip 2 of 3 Varnish Sky Varnish Cloud Let the varnish dry Dip for 30 s")
  expect shows(steps, "Dip 3 of 3 Varnish Sea Let the varnish dry Dip for 3 min")
}

test "o keeps the cursor on its area, and on its dip unless there are now too few" {
  before = plan_of("30s 1m 2m 4m", 6, [("Sky", 1, 6, 6), ("Boat", 4, 2, 5)])
  (dip, dip_after) = each((5, 1), (1, 1), (0, 0))
  var desk = Desk.new(before)
  screen = desk.press(down + right.repeat(dip) + "o")
  expect shows(screen, "Gets 0:30 3:30 Sky 1 0:30 0:30 D━━━━V · > Boat 4 4:00 4:00 D━━━━━━━━━━━")
  expect desk.app.area == 1 and desk.app.dip == dip_after
  _ = desk.press("u")
  expect desk.app.schedule.plan == before
}

test "o gives areas that all have one tone a single dip" {
  var desk = Desk.new(plan_of("30s 1m 2m 4m", 3, [("Sea", 3, 1, 3), ("Hill", 3, 1, 3)]))
  expect shows(desk.press("o"), "Laid out 1 dip. Press u to undo.")
  expect desk.app.schedule.lengths == [120]
}

test "o goes by the order of the tones, past the ninth too" {
  strip = "10s 20s 30s 40s 50s 60s 70s 80s 90s 100s 110s 120s"
  var desk = Desk.new(plan_of(strip, 1, [("Boat", 12, 1, 1), ("Sky", 2, 1, 1), ("Sea", 10, 1, 1)]))
  expect shows(desk.press("o"), "Gets 0:20 1:20 0:20 > Boat 12 2:00 2:00")
}

test "areas can still be moved after o" {
  var desk = Desk.new(single_dip())
  expect shows(desk.press("o{right}d"), "Sky: draw it before dip 2, and varnish it after dip 2.")
}

test "o needs an area" {
  var desk = Desk.new(each(Plan.new(), plan_of("30s 1m 2m 4m", 2, [])))
  _ = desk.press(escape)
  expect shows(desk.press("o"), "Add an area first.")
  expect shows(desk.press("u"), "nothing to undo")
}

test "o does nothing on the other pages, and is just a letter in a name" {
  var desk = Desk.new(single_dip())
  screen = desk.press(each("c", "b", "b "))
  expect desk.press("o") == screen and desk.app.schedule.plan.areas == single_dip().areas

  var naming = Desk.new(single_dip())
  expect shows(naming.press("aMoon\r"), "> Moon") and naming.app.schedule.plan.dips.size == 1
}

test "o is refused for a fixed dip that it would replace, until that's proposed" {
  var desk = Desk.new(single_dip())
  _ = desk.press("n{right}f45s\r")
  before = desk.app.schedule.plan
  expect shows(desk.press("o"), "You fixed dip 2, which this would replace. Press p on it first.")
  expect desk.app.schedule.plan == before
  expect shows(desk.press("po"), "Laid out 3 dips.") and desk.app.schedule.plan == seascape()
}

test "o lays out the rest around a first dip that's fixed or done" {
  (keys, mark) = each(("f40s\r", "*"), ("bf40s\rb", "✓"))
  var desk = Desk.new(single_dip())
  screen = desk.press(keys + "o")
  expect shows(screen, "Laid out 3 dips.") and shows(screen, "Gets 0:40{mark} 1:20 2:00 >")
  expect shows(screen, "! Sky gets 40 s, but its target is 30 s.")
  expect shows(desk.press("o"), "The plan is already in that order.")
}

test "o is refused if it would change what's bitten, and isn't then a step of undo" {
  var desk = Desk.new(seascape([30, 110]))
  expect shows(desk.press("4o"), "Dip 2 is done, and Sky wasn't open in it.")
  _ = desk.press("u")
  expect desk.app.schedule.plan == seascape([30, 110])
}

test "o is refused if keeping a done dip would take an area off its target, and isn't then a step of undo" {
  var desk = Desk.new(seascape([30]))
  screen = desk.press(each("3", "4") + "o")
  expect shows(screen, "That order would take Sea further from its target.")
  expect shows(screen, "Sea 3 2:00 2:00")
  expect shows(desk.press("u"), "> Sky 1") and desk.app.schedule.plan == seascape([30])
}

test "o is refused if keeping her fixed lengths would take an area off its target" {
  var desk = Desk.new(seascape())
  _ = desk.press("f0:30\r{right}f2:30\r{down}4")
  before = copy desk.app.schedule.plan
  expect shows(desk.press("o"), "That order would take Boat further from its target.")
  expect desk.app.schedule.plan == before and before.dips.size == 3
}

test "o names the uppermost area that it would take off its target, even by a second" {
  areas = [("Sky", 1, 1, 1), ("Hull", 4, 1, 3), ("Boat", 4, 1, 3)]
  var desk = Desk.new(plan_of("30s 1m 2m 4m", 3, areas))
  screen = desk.press("f0:30\r{right}f3:29\ro")
  expect shows(screen, "That order would take Hull further from its target.")
}

test "o isn't refused for an area that misses by no more than before" {
  var desk = Desk.new(single_dip())
  expect shows(desk.press("bf40s\rbo"), "Gets 0:40✓ 1:20 2:00 > Sky 1 0:30 0:40")
}

// The usual order for these areas, set up by hand, with every length proposed.
fn by_hand(plan: Plan) -> Plan {
  var dip_count = 0, rows = plan.areas.map(area => (area.name[..], area.tone + 1, 1, 1))
  for tone in 1..=plan.strip.patches.size {
    if not rows.any(row => row.1 == tone) { continue }
    dip_count += 1
    for edit row in rows {
      if row.1 == tone { row.3 = dip_count }
    }
  }

  plan_of(plan.strip.as_typed(), dip_count, rows)
}

// This plan in the usual order, or none if that would lose a dip that's fixed or done.
fn after_laying_out(plan: Plan) -> Plan? {
  var usual = by_hand(plan)
  for dip, length in plan.dips {
    if length is :proposed { continue }
    if dip >= usual.dips.size or names_open_in(usual, dip) != names_open_in(plan, dip) {
      return none
    }

    make_dip(edit usual, dip, like: length)
  }

  usual
}

// How many seconds each area is from its target.
fn distances(plan: Plan) -> List<Int> {
  lengths = proposal.dip_lengths(plan)
  plan.areas.map(area => {
    (time_of(area, lengths) - plan.strip.patches[area.tone]).abs()
  })
}

fn first_further_from_target(before: Plan, after: Plan) -> Text? {
  (was, now) = (distances(before), distances(after))
  for index, area in before.areas {
    if now[index] > was[index] { return Text(area.name) }
  }

  none
}

fn expect_o_and_undo(before: Plan) {
  var desk = Desk.new(before)
  screen = desk.press("o")
  expected = after_laying_out(before)
  further = first_further_from_target(before, expected else before)
  expect desk.app.schedule.plan == if further is none { expected else before } else { before }
  if further is some(name) {
    expect shows(screen, "That order would take {name} further from its target.")
  }

  expect shows(screen, "already in that order") == (expected == before)
  expect (shows(screen, "You fixed dip") or shows(screen, " is done, ")) == (expected is none)

  is_changed = desk.app.schedule.plan != before
  expect shows(screen, "Laid out") == is_changed
  expect shows(desk.press("u"), "nothing to undo") != is_changed
  expect desk.app.schedule.plan == before
}

test "o gives the order that she'd set up by hand, or says why not, and u undoes it" (
  sketch: Sketch,
) {
  expect_o_and_undo(sketch.plan())
  expect_o_and_undo(Sketch { ..sketch, dips: List.filled(sketch.dips.size, none) }.plan())
}

test "so does o when she changes a tone partway through the usual order" (
  sketch: Sketch,
  lengths: [u8?; 3],
  area: u8,
  tone: u8,
) {
  var plan = by_hand(sketch.plan())
  for dip, length in lengths.first_items(plan.dips.size) {
    seconds = length else continue
    plan.fix_dip(dip, seconds)
    if dip == plan.done_count() and dip < sketch.done { plan.finish_dip(seconds, shown: seconds) }
  }

  plan.set_tone(area % plan.areas.size, tone % plan.strip.patches.size)
  expect_o_and_undo(plan)
}

test "with no length fixed, o gives every area its target" (sketch: Sketch) {
  var desk = Desk.new(Sketch { ..sketch, dips: List.filled(sketch.dips.size, none) }.plan())
  expect not shows(desk.press("o"), "warning")
  for area in 0..sketch.areas.size { expect desk.app.schedule.miss(area) == 0 }
}

test "the planner lists every key at 80 by 24" {
  var desk = Desk.new(single_dip())
  expect desk.press("").lines().last_items(3).map(line => Text(line.trim())) == [
    "Area  a add  1-9 + - tone  r rename  x remove  o usual order  arrows cursor",
    "Dip   n new  d draw before  v varnish after  f fix time*  p propose  X remove",
    "Plan  t test strip  b bath  c checklist  s save checklist  u undo  q quit",
  ]
}

test "a table that's too large for the screen follows the cursor" {
  var desk = Desk.new(harbor())
  for number in 1..=30 { _ = desk.press("aWave {number}\rn") }
  screen = desk.press("")
  expect shows(screen, "> Wave 30") and shows(screen, "Dip 31") and shows(screen, "34 of 34")
  expect shows(desk.press(up.repeat(40) + left.repeat(40)), "Dip 1 Dip 2")
  expect shows(desk.press(""), "> Sky")
}

test "no keys break the screen, at any size" (choices: List<u8>, columns: u8, rows: u8) {
  var desk = Desk.new(harbor(), columns, rows / 4)
  _ = desk.press("")
  for choice in choices.first_items(60) {
    events = desk.session.active_events()
    desk.session.send_event(events[choice % events.size])
    _ = desk.press(
      if desk.app.question is :fix_dip | :correct_dip | :finish_dip { "{choice}s\r" } else { "" }
    )
    expect desk.app.dip < desk.app.schedule.plan.dips.size
    expect desk.app.area < desk.app.schedule.plan.areas.size or not desk.app.has_areas()
  }
}

test "a swatch changes as its area is moved, until it matches its target" {
  var desk = Desk.new(plan_of("1m 2m 3m 4m", 1, [("Sky", 1, 1, 1), ("Boat", 4, 1, 1)]))
  (pale, middle, dark) = ("░".repeat(13), "▒".repeat(13), "█".repeat(13))
  screen = desk.press("")
  expect shows(screen, "Strip ░░░1=1:00 ▒▒▒2=2:00 ▓▓▓3=3:00 ███4=4:00")
  expect shows(screen, "Target {pale} {dark} Gets {middle} {middle} Sky Boat")
  expect shows(desk.press("nd"), "Target {pale} {dark} Gets {pale} {dark} Sky Boat")
}

test "the checklist page has every warning, and scrolls to the end" {
  areas: List<(Str, Int, Int, Int)> = [
    ("A", 1, 1, 1),
    ("B", 2, 1, 1),
    ("C", 3, 1, 1),
    ("D", 4, 1, 1),
    ("E", 5, 1, 1),
  ]
  var desk = Desk.new(plan_of("1m 2m 3m 4m 5m", 1, areas))
  expect shows(desk.press(""), "4 warnings (c shows the full text)")
  expect shows(desk.press("c"), "! E should be darker than A, B, C and D")
  expect shows(desk.press(down.repeat(30)), "E 5 5 min")
  expect shows(desk.press("x" + each("c", escape)), "> A")
}

test "b and u do nothing on the checklist page" {
  var desk = Desk.new(single_dip())
  screen = desk.press("oc")
  expect ["ETCHING CHECKLIST", "Dip 1 of 3", "Dip 3 of 3"].all(line => shows(screen, line))
  expect desk.press("b") == screen and desk.press("u") == screen
  expect shows(desk.press("c"), "Gets 0:30 1:30 2:00 >")
}

// The pairs that have to be named, worked out from the lengths alone.
fn pairs_out_of_order(app: App) -> List<Pair> {
  areas = app.schedule.plan.areas
  totals = areas.map(area => time_of(area, app.schedule.lengths))
  var pairs = List<Pair>()
  for is_tie in [false, true] {
    for dark, darker in areas {
      for light, lighter in areas {
        if darker.tone <= lighter.tone or totals[dark] > totals[light] { continue }
        if is_tie != (totals[dark] == totals[light]) { continue }
        pairs.push(Pair { darker: darker.name, lighter: lighter.name, is_tie })
      }
    }
  }

  pairs
}

// The areas that are more than a quarter out and in none of those pairs, from the lengths alone.
fn other_large_misses(app: App, pairs: [Pair]) -> List<Miss> {
  plan = app.schedule.plan
  plan.areas.filter_map(area => {
    if pairs.any(pair => pair.darker == area.name or pair.lighter == area.name) { return none }
    gets = time_of(area, app.schedule.lengths)
    target = plan.strip.patches[area.tone]
    if 75 * target <= 100 * gets <= 125 * target { return none }
    Miss { name: area.name, gets, target }
  })
}

fn expect_every_warning(edit desk: Desk) {
  screen = desk.press("s")
  pairs = pairs_out_of_order(desk.app)
  misses = other_large_misses(desk.app, pairs)
  expect read_warnings(desk.saved) == Warnings { pairs, misses }

  count = Set.of(pairs.map(pair => (pair.darker, pair.is_tie))).size + misses.size
  expect shows(screen, "c shows the full text") == (count > 0)
  if count > 0 {
    expect shows(screen, " {count.with_noun("warning", "warnings")} (c shows")
  }

  if pairs.first() is some(first) {
    expect shows(screen, "! {first.darker} should be darker than {first.lighter}")
  } else {
    expect read_warnings(screen).misses == misses.first_items(3)
  }

  page = desk.read_checklist()
  expect read_warnings(page) == Warnings { pairs, misses }
  expect page.words().list() == desk.saved.words().list()
}

test "after any edit, every pair and large miss is named on the screen and in the saved checklist" (
  sketch: Sketch,
  edits: [u8; 3],
) {
  var desk = Desk.new(sketch.plan())
  keys = [
    "1",
    "5",
    "9",
    "d",
    "v",
    "n",
    "X",
    "x",
    "u",
    "p",
    "o",
    "f0\r",
    "rZ\r{escape}",
    down,
    right,
  ]
  for choice in edits { _ = desk.press(keys[choice % keys.size]) }
  expect_every_warning(edit desk)
}

test "a warning that's taller than the screen can still be read to its end" {
  var plan = plan_of("1m 4m", 1, [("Boat", 2, 1, 1)])
  for number in 1..=40 { plan.add_area("The crest of wave {number}") }
  var desk = Desk.new(plan, each(60, 80), 14)
  expect pairs_out_of_order(desk.app).size == 40
  expect_every_warning(edit desk)
}

test "the planner has the first three warnings, and counts them all" {
  areas = [("A", 1, 1, 1), ("B", 2, 1, 1), ("C", 3, 1, 1), ("D", 4, 1, 1), ("E", 5, 1, 1)]
  count = each(2..=5)
  var desk = Desk.new(plan_of("1m 2m 3m 4m 5m", 1, areas[..count]))
  screen = desk.press("")
  expect shows(screen, "{count - 1} warning")
  expect read_warnings(screen)
    == Warnings { pairs: pairs_out_of_order(desk.app).filter(pair => pair.darker != "E") }
}

test "a large miss is on the planner, on the checklist page and in the saved checklist" {
  var desk = Desk.new(plan_of("30s 1m 2m 4m", 1, [("Boat", 4, 1, 1)]))
  warning = "! Boat gets 2 min 59 s, but its target is 4 min."
  screen = desk.press("f2:59\rs")
  expect shows(screen, "1 warning (c") and shows(screen, warning)
  expect shows(desk.press("c"), warning)
  expect desk.saved.starts_with("ETCHING CHECKLIST\n\nBefore you start\n  {warning}\n\nDip 1")
}

test "an overbitten area shows its true target and time" {
  areas = [("Boat", 4, 1, 3), ("Sea", 3, 2, 3), ("Sky", 1, 3, 3)]
  var desk = Desk.new(plan_of("30s 1m 2m 4m", 3, areas))
  screen = desk.press("f10m\r")
  expect shows(screen, "10:00* 1:30 0:30 > Boat 4 4:00 12:00")
  expect shows(screen, "Sea 3 2:00 2:00") and shows(screen, "Sky 1 0:30 0:30")
}

test "a saved checklist is marked when the plan moves on" {
  var desk = Desk.new(harbor())
  expect not shows(desk.press("2"), "out of date")
  expect shows(desk.press("s"), "Saved checklist.txt")
  expect shows(desk.press("1"), "The saved checklist is out of date")
  expect not shows(desk.press(each("s", "u")), "out of date")
}

test "that mark is whole on any screen that has room for it" {
  var desk = Desk.new(harbor(), each(36..=60), 24)
  expect shows(desk.press("s2"), "The saved checklist is out of date")
}

test "a short screen keeps the table" {
  var desk = Desk.new(harbor(), 60, each(14..40))
  expect shows(desk.press(""), "> Sky 1 0:30 0:30")
}
