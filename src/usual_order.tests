import server/scenarios
import ./desk { shows, up }
import ./machine { leave, on_machine, open_plate, press, saved_plan, screen }
import ./plan { ShownLength }
import ./reading { read_table }
import ./samples { finish, harbor, plan_of, seascape, spans_of }

fn laid_out(plan: Plan) -> Plan { lay_out(Schedule.new(plan)) }

test "the usual order has a dip for each tone in use, and every area is drawn at the start" {
  var plan = harbor()
  for _ in 0..each(0, 3) { plan.add_dip_after(0) }
  plan = laid_out(plan)
  expect spans_of(plan) == [(1, 1), (1, 2), (1, 3), (1, 2)]
  expect plan.dips == [:proposed, :proposed, :proposed]
}

test "the usual order needs an area" { expect laid_out(plan_of("1m", 2, [])) fails :no_areas }

test "a fixed or done dip that the usual order has too keeps its length" {
  var plan = seascape([40])
  plan.set_tone(1, 3)
  plan.set_tone(2, 1)
  plan.fix_dip(1, 45)
  plan = laid_out(plan)
  expect spans_of(plan) == [(1, 1), (1, 3), (1, 2)]
  shown = ShownLength { length: 30, was_proposed: true }
  expect plan.dips == [:done(40, shown), :fixed(45), :proposed]
}

test "the usual order is refused if it would drop a fixed dip, or open other areas in it" {
  var plan = harbor()
  plan.add_dip_after(2)
  dip = each(0..4)
  plan.fix_dip(dip, 45)
  expect laid_out(plan) fails :dip_is_fixed(refused) and refused == dip
}

test "the usual order is refused if it would change what's bitten" {
  var late = seascape([30]), paler = seascape([30, 90]), darker = seascape([30, 90])
  late.add_area("Gull")
  expect laid_out(late) fails :was_covered("Gull", 0)
  paler.set_tone(1, 0)
  expect laid_out(paler) fails :was_open("Sea", 1)
  darker.set_tone(0, 3)
  expect laid_out(darker) fails :was_covered("Sky", 1)

  // Nothing lay open in dip 2, but it's done all the same.
  var idle = plan_of("1m", 2, [("Sky", 1, 1, 1)])
  for length in [60, 0] { finish(edit idle, length) }
  expect laid_out(idle) fails :dip_is_done(1)
}

test "a change of tone leaves the order alone until the next o, which is saved" with scenarios {
  on_machine(() => {
    first = open_plate("Your test strip")
    press(first, "30s 1m 2m 4m\raSky\raSea\r3aBoat\r4o", "Laid out 3 dips.")
    press(first, "s", "Saved checklist.txt")
    press(first, "{up}{up}4", "> Sky       4")
    expect read_table(screen(first)).columns.size == 3
    expect shows(screen(first), "Sky: draw it before dip 1, and varnish it after dip 1.")

    press(first, "o", "Laid out 2 dips.")
    expect shows(screen(first), "The saved checklist is out of date")
    table = read_table(screen(first))
    expect table.columns.map(column => column.length) == [120, 120]
    expect leave(first) == 0

    expect read_table(screen(open_plate("> Sky"))) == table
    expect saved_plan()
      == plan_of("30s 1m 2m 4m", 2, [("Sky", 4, 1, 2), ("Sea", 3, 1, 1), ("Boat", 4, 1, 2)])
  })
}
