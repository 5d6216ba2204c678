// Compares `o` with a model that sets up the usual order by hand, on generated plans.
import ./desk { Desk, shows }
import ./plan { Plan }
import ./proposal
import ./samples { Sketch, make_dip, names_open_in, plan_of, time_of }

// The usual order for these areas, set up by hand, with every length proposed.
fn by_hand(plan: Plan) -> Plan {
  var dip_count = 0, rows = plan.areas.map(area => (area.name[..], area.tone + 1, 1, 1))
  for tone in 1..=plan.strip.patches.size {
    if not rows.any(row => row.1 == tone) { continue }
    dip_count += 1
    for edit row in rows {
      if row.1 == tone { row.3 = dip_count }
    }
  }

  plan_of(plan.strip.as_typed(), dip_count, rows)
}

// This plan in the usual order, or none if that would lose a dip that's fixed or done.
fn after_laying_out(plan: Plan) -> Plan? {
  var usual = by_hand(plan)
  for dip, length in plan.dips {
    if length is :proposed { continue }
    if dip >= usual.dips.size or names_open_in(usual, dip) != names_open_in(plan, dip) {
      return none
    }

    make_dip(edit usual, dip, like: length)
  }

  usual
}

// How many seconds each area is from its target.
fn distances(plan: Plan) -> List<Int> {
  lengths = proposal.dip_lengths(plan)
  plan.areas.map(area => {
    (time_of(area, lengths) - plan.strip.patches[area.tone]).abs()
  })
}

fn first_further_from_target(before: Plan, after: Plan) -> Text? {
  (was, now) = (distances(before), distances(after))
  for index, area in before.areas {
    if now[index] > was[index] { return Text(area.name) }
  }

  none
}

fn expect_o_and_undo(before: Plan) {
  var desk = Desk.new(before)
  screen = desk.press("o")
  expected = after_laying_out(before)
  further = first_further_from_target(before, expected else before)
  expect desk.app.schedule.plan == if further is none { expected else before } else { before }
  if further is some(name) {
    expect shows(screen, "That order would take {name} further from its target.")
  }

  expect shows(screen, "already in that order") == (expected == before)
  expect (shows(screen, "You fixed dip") or shows(screen, " is done, ")) == (expected is none)

  is_changed = desk.app.schedule.plan != before
  expect shows(screen, "Laid out") == is_changed
  expect shows(desk.press("u"), "nothing to undo") != is_changed
  expect desk.app.schedule.plan == before
}

test "o gives the order that she'd set up by hand, or says why not, and u undoes it" (
  sketch: Sketch,
) {
  expect_o_and_undo(sketch.plan())
  expect_o_and_undo(Sketch { ..sketch, dips: List.filled(sketch.dips.size, none) }.plan())
}

test "so does o when she changes a tone partway through the usual order" (
  sketch: Sketch,
  lengths: [u8?; 3],
  area: u8,
  tone: u8,
) {
  var plan = by_hand(sketch.plan())
  for dip, length in lengths.first_items(plan.dips.size) {
    seconds = length else continue
    plan.fix_dip(dip, seconds)
    if dip == plan.done_count() and dip < sketch.done { plan.finish_dip(seconds, shown: seconds) }
  }

  plan.set_tone(area % plan.areas.size, tone % plan.strip.patches.size)
  expect_o_and_undo(plan)
}

test "with no length fixed, o gives every area its target" (sketch: Sketch) {
  var desk = Desk.new(Sketch { ..sketch, dips: List.filled(sketch.dips.size, none) }.plan())
  expect not shows(desk.press("o"), "warning")
  for area in 0..sketch.areas.size { expect desk.app.schedule.miss(area) == 0 }
}
