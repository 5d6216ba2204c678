import server/scenarios
import ./desk { Desk, down, escape, right, shows, up }
import ./machine { leave, on_machine, open_plate, press, saved_plan, screen }
import ./plan { ShownLength }
import ./reading { read_table }
import ./samples { finish, harbor, plan_of, seascape, single_dip, spans_of }

fn laid_out(plan: Plan) -> Plan { lay_out(Schedule.new(plan)) }

test "the usual order has a dip for each tone in use, and every area is drawn at the start" {
  var plan = harbor()
  for _ in 0..each(0, 3) { plan.add_dip_after(0) }
  plan = laid_out(plan)
  expect spans_of(plan) == [(1, 1), (1, 2), (1, 3), (1, 2)]
  expect plan.dips == [:proposed, :proposed, :proposed]
}

test "the usual order needs an area" { expect laid_out(plan_of("1m", 2, [])) fails :no_areas }

test "a fixed or done dip that the usual order has too keeps its length" {
  var plan = seascape([40])
  plan.set_tone(1, 3)
  plan.set_tone(2, 1)
  plan.fix_dip(1, 45)
  plan = laid_out(plan)
  expect spans_of(plan) == [(1, 1), (1, 3), (1, 2)]
  shown = ShownLength { length: 30, was_proposed: true }
  expect plan.dips == [:done(40, shown), :fixed(45), :proposed]
}

test "the usual order is refused if it would drop a fixed dip, or open other areas in it" {
  var plan = harbor()
  plan.add_dip_after(2)
  dip = each(0..4)
  plan.fix_dip(dip, 45)
  expect laid_out(plan) fails :dip_is_fixed(refused) and refused == dip
}

test "the usual order is refused if it would change what's bitten" {
  var late = seascape([30]), paler = seascape([30, 90]), darker = seascape([30, 90])
  late.add_area("Gull")
  expect laid_out(late) fails :was_covered("Gull", 0)
  paler.set_tone(1, 0)
  expect laid_out(paler) fails :was_open("Sea", 1)
  darker.set_tone(0, 3)
  expect laid_out(darker) fails :was_covered("Sky", 1)

  // Nothing lay open in dip 2, but it's done all the same.
  var idle = plan_of("1m", 2, [("Sky", 1, 1, 1)])
  for length in [60, 0] { finish(edit idle, length) }
  expect laid_out(idle) fails :dip_is_done(1)
}

test "o lays out the usual order, which gives each area its target" {
  var desk = Desk.new(single_dip())
  expect shows(desk.press(""), "2 warnings")
  screen = desk.press("o")
  expect shows(screen, "Laid out 3 dips. Press u to undo.") and not shows(screen, "warning")
  expect shows(screen, "Gets 0:30 1:30 2:00 > Sky 1 0:30 0:30 D━━━━V · ·")
  expect shows(screen, "Sea 3 2:00 2:00 D━━━━━━━━━━V · Boat 4 4:00 4:00 D━━━━━━━━━━━━━━━━━")
  expect desk.app.schedule.plan == seascape()
}

test "a second o changes nothing, and isn't a step of undo" {
  var desk = Desk.new(single_dip())
  expect shows(desk.press("oo"), "The plan is already in that order.")
  expect shows(desk.press("u"), "2 warnings") and desk.app.schedule.plan == single_dip()
}

test "o leaves the rows in their order, and areas of one tone are varnished together" {
  rows = [("Boat", 4), ("Sky", 1), ("Hull", 4), ("Cloud", 1), ("Sea", 2)]
  var desk = Desk.new(plan_of("30s 1m 2m 4m", 1, rows.map(((name, tone)) => (name, tone, 1, 1))))
  table = read_table(desk.press("os"))
  expect table.columns.map(column => column.length) == [30, 30, 180]
  expect table.rows.map(row => row.name) == ["Boat", "Sky", "Hull", "Cloud", "Sea"]

  steps = desk.saved.replace("[ ]", "")
  expect shows(steps, "Dip 1 of 3 Draw Boat Draw Sky Draw Hull Draw Cloud Draw Sea Dip for 30 s")
  expect shows(steps, "Dip 2 of 3 Varnish Sky Varnish Cloud Let the varnish dry Dip for 30 s")
  expect shows(steps, "Dip 3 of 3 Varnish Sea Let the varnish dry Dip for 3 min")
}

test "o keeps the cursor on its area, and on its dip unless there are now too few" {
  before = plan_of("30s 1m 2m 4m", 6, [("Sky", 1, 6, 6), ("Boat", 4, 2, 5)])
  (dip, dip_after) = each((5, 1), (1, 1), (0, 0))
  var desk = Desk.new(before)
  screen = desk.press(down + right.repeat(dip) + "o")
  expect shows(screen, "Gets 0:30 3:30 Sky 1 0:30 0:30 D━━━━V · > Boat 4 4:00 4:00 D━━━━━━━━━━━")
  expect desk.app.area == 1 and desk.app.dip == dip_after
  _ = desk.press("u")
  expect desk.app.schedule.plan == before
}

test "o gives areas that all have one tone a single dip" {
  var desk = Desk.new(plan_of("30s 1m 2m 4m", 3, [("Sea", 3, 1, 3), ("Hill", 3, 1, 3)]))
  expect shows(desk.press("o"), "Laid out 1 dip. Press u to undo.")
  expect desk.app.schedule.lengths == [120]
}

test "o goes by the order of the tones, past the ninth too" {
  strip = "10s 20s 30s 40s 50s 60s 70s 80s 90s 100s 110s 120s"
  var desk = Desk.new(plan_of(strip, 1, [("Boat", 12, 1, 1), ("Sky", 2, 1, 1), ("Sea", 10, 1, 1)]))
  expect shows(desk.press("o"), "Gets 0:20 1:20 0:20 > Boat 12 2:00 2:00")
}

test "areas can still be moved after o" {
  var desk = Desk.new(single_dip())
  expect shows(desk.press("o{right}d"), "Sky: draw it before dip 2, and varnish it after dip 2.")
}

test "o needs an area" {
  var desk = Desk.new(each(Plan.new(), plan_of("30s 1m 2m 4m", 2, [])))
  _ = desk.press(escape)
  expect shows(desk.press("o"), "Add an area first.")
  expect shows(desk.press("u"), "nothing to undo")
}

test "o does nothing on the other pages, and is just a letter in a name" {
  var desk = Desk.new(single_dip())
  screen = desk.press(each("c", "b", "b "))
  expect desk.press("o") == screen and desk.app.schedule.plan.areas == single_dip().areas

  var naming = Desk.new(single_dip())
  expect shows(naming.press("aMoon\r"), "> Moon") and naming.app.schedule.plan.dips.size == 1
}

test "o is refused for a fixed dip that it would replace, until that's proposed" {
  var desk = Desk.new(single_dip())
  _ = desk.press("n{right}f45s\r")
  before = desk.app.schedule.plan
  expect shows(desk.press("o"), "You fixed dip 2, which this would replace. Press p on it first.")
  expect desk.app.schedule.plan == before
  expect shows(desk.press("po"), "Laid out 3 dips.") and desk.app.schedule.plan == seascape()
}

test "o lays out the rest around a first dip that's fixed or done" {
  (keys, mark) = each(("f40s\r", "*"), ("bf40s\rb", "✓"))
  var desk = Desk.new(single_dip())
  screen = desk.press(keys + "o")
  expect shows(screen, "Laid out 3 dips.") and shows(screen, "Gets 0:40{mark} 1:20 2:00 >")
  expect shows(screen, "! Sky gets 40 s, but its target is 30 s.")
  expect shows(desk.press("o"), "The plan is already in that order.")
}

test "o is refused if it would change what's bitten, and isn't then a step of undo" {
  var desk = Desk.new(seascape([30, 110]))
  expect shows(desk.press("4o"), "Dip 2 is done, and Sky wasn't open in it.")
  _ = desk.press("u")
  expect desk.app.schedule.plan == seascape([30, 110])
}

test "o is refused if keeping a done dip would take an area off its target, and isn't then a step of undo" {
  var desk = Desk.new(seascape([30]))
  screen = desk.press(each("3", "4") + "o")
  expect shows(screen, "That order would take Sea further from its target.")
  expect shows(screen, "Sea 3 2:00 2:00")
  expect shows(desk.press("u"), "> Sky 1") and desk.app.schedule.plan == seascape([30])
}

test "o is refused if keeping her fixed lengths would take an area off its target" {
  var desk = Desk.new(seascape())
  _ = desk.press("f0:30\r{right}f2:30\r{down}4")
  before = copy desk.app.schedule.plan
  expect shows(desk.press("o"), "That order would take Boat further from its target.")
  expect desk.app.schedule.plan == before and before.dips.size == 3
}

test "o names the uppermost area that it would take off its target, even by a second" {
  areas = [("Sky", 1, 1, 1), ("Hull", 4, 1, 3), ("Boat", 4, 1, 3)]
  var desk = Desk.new(plan_of("30s 1m 2m 4m", 3, areas))
  screen = desk.press("f0:30\r{right}f3:29\ro")
  expect shows(screen, "That order would take Hull further from its target.")
}

test "o isn't refused for an area that misses by no more than before" {
  var desk = Desk.new(single_dip())
  expect shows(desk.press("bf40s\rbo"), "Gets 0:40✓ 1:20 2:00 > Sky 1 0:30 0:40")
}

test "a change of tone leaves the order alone until the next o, which is saved" with scenarios {
  on_machine(() => {
    first = open_plate("Your test strip")
    press(first, "30s 1m 2m 4m\raSky\raSea\r3aBoat\r4o", "Laid out 3 dips.")
    press(first, "s", "Saved checklist.txt")
    press(first, "{up}{up}4", "> Sky       4")
    expect read_table(screen(first)).columns.size == 3
    expect shows(screen(first), "Sky: draw it before dip 1, and varnish it after dip 1.")

    press(first, "o", "Laid out 2 dips.")
    expect shows(screen(first), "The saved checklist is out of date")
    table = read_table(screen(first))
    expect table.columns.map(column => column.length) == [120, 120]
    expect leave(first) == 0

    expect read_table(screen(open_plate("> Sky"))) == table
    expect saved_plan()
      == plan_of("30s 1m 2m 4m", 2, [("Sky", 4, 1, 2), ("Sea", 3, 1, 1), ("Boat", 4, 1, 2)])
  })
}
