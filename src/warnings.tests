// Compares the warnings on the screen and in the saved checklist with a model. clashes.tests has
// their wording.
import ./app { App }
import ./desk { Desk, down, escape, right, shows }
import ./reading { Miss, Pair, Warnings, read_warnings }
import ./samples { Sketch, plan_of, time_of }

// The pairs that have to be named, worked out from the lengths alone.
fn pairs_out_of_order(app: App) -> List<Pair> {
  areas = app.schedule.plan.areas
  totals = areas.map(area => time_of(area, app.schedule.lengths))
  var pairs = List<Pair>()
  for is_tie in [false, true] {
    for dark, darker in areas {
      for light, lighter in areas {
        if darker.tone <= lighter.tone or totals[dark] > totals[light] { continue }
        if is_tie != (totals[dark] == totals[light]) { continue }
        pairs.push(Pair { darker: darker.name, lighter: lighter.name, is_tie })
      }
    }
  }

  pairs
}

// The areas that are more than a quarter out and in none of those pairs, from the lengths alone.
fn other_large_misses(app: App, pairs: [Pair]) -> List<Miss> {
  plan = app.schedule.plan
  plan.areas.filter_map(area => {
    if pairs.any(pair => pair.darker == area.name or pair.lighter == area.name) { return none }
    gets = time_of(area, app.schedule.lengths)
    target = plan.strip.patches[area.tone]
    if 75 * target <= 100 * gets <= 125 * target { return none }
    Miss { name: area.name, gets, target }
  })
}

fn expect_every_warning(edit desk: Desk) {
  screen = desk.press("s")
  pairs = pairs_out_of_order(desk.app)
  misses = other_large_misses(desk.app, pairs)
  expect read_warnings(desk.saved) == Warnings { pairs, misses }

  count = Set.of(pairs.map(pair => (pair.darker, pair.is_tie))).size + misses.size
  expect shows(screen, "c shows the full text") == (count > 0)
  if count > 0 {
    expect shows(screen, " {count.with_noun("warning", "warnings")} (c shows")
  }

  if pairs.first() is some(first) {
    expect shows(screen, "! {first.darker} should be darker than {first.lighter}")
  } else {
    expect read_warnings(screen).misses == misses.first_items(3)
  }

  page = desk.read_checklist()
  expect read_warnings(page) == Warnings { pairs, misses }
  expect page.words().list() == desk.saved.words().list()
}

test "after any edit, every pair and large miss is named on the screen and in the saved checklist" (
  sketch: Sketch,
  edits: [u8; 3],
) {
  var desk = Desk.new(sketch.plan())
  keys = [
    "1",
    "5",
    "9",
    "d",
    "v",
    "n",
    "X",
    "x",
    "u",
    "p",
    "o",
    "f0\r",
    "rZ\r{escape}",
    down,
    right,
  ]
  for choice in edits { _ = desk.press(keys[choice % keys.size]) }
  expect_every_warning(edit desk)
}

test "a warning that's taller than the screen can still be read to its end" {
  var plan = plan_of("1m 4m", 1, [("Boat", 2, 1, 1)])
  for number in 1..=40 { plan.add_area("The crest of wave {number}") }
  var desk = Desk.new(plan, each(60, 80), 14)
  expect pairs_out_of_order(desk.app).size == 40
  expect_every_warning(edit desk)
}

test "the planner has the first three warnings, and counts them all" {
  areas = [("A", 1, 1, 1), ("B", 2, 1, 1), ("C", 3, 1, 1), ("D", 4, 1, 1), ("E", 5, 1, 1)]
  count = each(2..=5)
  var desk = Desk.new(plan_of("1m 2m 3m 4m 5m", 1, areas[..count]))
  screen = desk.press("")
  expect shows(screen, "{count - 1} warning")
  expect read_warnings(screen)
    == Warnings { pairs: pairs_out_of_order(desk.app).filter(pair => pair.darker != "E") }
}

test "a large miss is on the planner, on the checklist page and in the saved checklist" {
  var desk = Desk.new(plan_of("30s 1m 2m 4m", 1, [("Boat", 4, 1, 1)]))
  warning = "! Boat gets 2 min 59 s, but its target is 4 min."
  screen = desk.press("f2:59\rs")
  expect shows(screen, "1 warning (c") and shows(screen, warning)
  expect shows(desk.press("c"), warning)
  expect desk.saved.starts_with("ETCHING CHECKLIST\n\nBefore you start\n  {warning}\n\nDip 1")
}
