// Why the usual order can meet every target if no length is fixed: each dip makes up the difference
// between its tone's time and that of the tone before.
part of usual_order

// The target of the areas that are varnished after this dip, or 0 if there are none.
spec fn target_after(plan: Plan, dip: Int) -> Int {
  area = plan.areas.first_where(each => each.last_dip == dip) else return 0
  plan.strip.patches[area.tone]
}

spec fn usual_lengths(plan: Plan) -> [Int] {
  range_list(0, plan.dips.size).map(dip => target_after(plan, dip) - target_after(plan, dip - 1))
}

proof fn usual_lengths_add_up(plan: Plan, count: Int) {
  require 0 <= count <= plan.dips.size
  decreases count

  claim usual_lengths(plan)[..count].sum() == target_after(plan, count - 1)

  if count > 0 { usual_lengths_add_up(plan, count - 1) }
}

proof fn usual_lengths_meet_targets(plan: Plan) {
  require is_usual_order(plan.areas, plan.dips.size), every dip in plan.dips { dip is :proposed }

  claim proposal.meets_targets(plan, usual_lengths(plan))

  prove every area in plan.areas {
    usual_lengths(plan)[area.first_dip..area.last_dip + 1].sum() == plan.strip.patches[area.tone]
  } by {
    usual_lengths_add_up(plan, area.last_dip + 1)
  }
}

proof fn usual_order_is_exact(schedule: Schedule) {
  require is_usual_order(schedule.plan.areas, schedule.plan.dips.size)
  require every dip in schedule.plan.dips { dip is :proposed }

  claim every index, area in schedule.plan.areas {
    schedule.times[index] == schedule.plan.strip.patches[area.tone]
  }

  usual_lengths_meet_targets(schedule.plan)
  prove every area in schedule.plan.areas { not proposal.is_overbitten(schedule.plan, area) }
}
