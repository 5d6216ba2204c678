// Why the proposal meets every target whenever some lengths could. Overbitten areas are left out
// throughout, and their turn only narrows bounds that already hold the rest.
//
// Suppose that some timing is exact. The first bounds allow it, and it's inside every range that
// they're narrowed to, so they go on allowing it. No range is cut short, then, and the last one
// holds each area to its target. After that, each dip is held to one length. The bounds are closed,
// so the lengths of an area's dips add up to the time that the area is held to.
part of proposal

// The time that the plate has had in the bath at each gap.
spec data Timing { gaps: List<Int> }

spec fn time_between(timing: Timing, from: Int, to: Int) -> Int {
  (timing.gaps.get(to) else 0) - (timing.gaps.get(from) else 0)
}

// Whether the dip bites an area that isn't overbitten.
spec fn is_used(plan: Plan, dip: Int) -> Bool {
  any area in plan.areas {
    area.first_dip <= dip <= area.last_dip and not is_overbitten(plan, area)
  }
}

// It keeps her lengths, meets every target, and gives no time to a proposed dip that isn't used.
spec fn is_exact(timing: Timing, plan: Plan) -> Bool {
  every to in 0..=plan.dips.size {
    every from in 0..=to { time_between(timing, from, to) >= 0 }
  }
    and every dip in 0..plan.dips.size {
      match plan.dips[dip] {
        :fixed(length) | :done(length, _) => time_between(timing, dip, dip + 1) == length
        :proposed => is_used(plan, dip) or time_between(timing, dip, dip + 1) == 0
      }
    }
    and every area in plan.areas {
      is_overbitten(plan, area)
        or time_between(timing, area.first_dip, area.last_dip + 1) == plan.strip.patches[area.tone]
    }
}

spec fn is_reachable(plan: Plan) -> Bool {
  any timing: Timing { is_exact(timing, plan) }
}

spec fn lies_between(timing: Timing, earliest: [Int], latest: [Int]) -> Bool {
  earliest.size == latest.size and every to in 0..earliest.size {
    every from in 0..=to {
      earliest[to] - earliest[from] <= time_between(timing, from, to) <= latest[to] - latest[from]
    }
  }
}

spec fn is_square(most: [List<Int>]) -> Bool {
  every row in most { row.size == most.size }
}

// No bound could be lowered by going through a third gap.
spec fn is_closed(most: [List<Int>]) -> Bool {
  is_square(most) and every a in 0..most.size { most[a][a] == 0 } and every a in 0..most.size {
    every b in 0..most.size {
      every c in 0..most.size { most[a][c] <= most[a][b] + most[b][c] }
    }
  }
}

spec fn allows(most: [List<Int>], timing: Timing) -> Bool {
  is_square(most) and every a in 0..most.size {
    every b in 0..most.size { time_between(timing, a, b) <= most[a][b] }
  }
}

spec fn allows_exact(most: [List<Int>], plan: Plan) -> Bool {
  every timing: Timing {
    if is_exact(timing, plan) { allows(most, timing) }
  }
}

spec fn is_within(most: [List<Int>], wider: [List<Int>]) -> Bool {
  is_square(most) and is_square(wider) and most.size == wider.size and every a in 0..most.size {
    every b in 0..most.size { most[a][b] <= wider[a][b] }
  }
}

// Whether the bounds leave no other time between two gaps.
spec fn holds(most: [List<Int>], from: Int, to: Int, time: Int) -> Bool {
  is_square(most)
    and 0 <= from <= to < most.size
    and most[from][to] <= time
    and most[to][from] <= -time
}

spec fn holds_fixed(most: [List<Int>], plan: Plan) -> Bool {
  most.size == plan.dips.size + 1 and every dip in 0..plan.dips.size {
    if plan.dips[dip].known_length() is some(length) { holds(most, dip, dip + 1, length) }
  }
}

spec fn holds_targets(most: [List<Int>], plan: Plan, count: Int) -> Bool {
  every index in 0..min(count, plan.areas.size) {
    area = plan.areas[index]
    is_overbitten(plan, area)
      or holds(most, area.first_dip, area.last_dip + 1, plan.strip.patches[area.tone])
  }
}

// The bound from a to b, once the one from `from` to `to` has been lowered to `limit`.
spec fn limited(most: [List<Int>], from: Int, to: Int, limit: Int, a: Int, b: Int) -> Int {
  require is_square(most),
    0 <= from < most.size,
    0 <= to < most.size,
    0 <= a < most.size,
    0 <= b < most.size

  min(most[a][b], most[a][from] + limit + most[to][b])
}

spec fn is_limited(most: [List<Int>], before: [List<Int>], from: Int, to: Int, limit: Int) -> Bool {
  is_square(most)
    and is_square(before)
    and most.size == before.size
    and 0 <= from < most.size
    and 0 <= to < most.size
    and every a in 0..most.size {
      every b in 0..most.size { most[a][b] == limited(before, from, to, limit, a, b) }
    }
}

proof fn limiting_keeps_closed(
  most: [List<Int>],
  before: [List<Int>],
  from: Int,
  to: Int,
  limit: Int,
) {
  require is_closed(before),
    is_limited(most, before, from, to, limit),
    limit + before[to][from] >= 0

  claim is_closed(most)
}

// The time in the first `gap` dips, leaving out the proposed ones that aren't used.
spec fn useful_time(plan: Plan, lengths: [Int], gap: Int) -> Int {
  if gap <= 0 { return 0 }
  is_useful = plan.dips.get(gap - 1) is some(:fixed(_) | :done(_, _)) or is_used(plan, gap - 1)
  useful_time(plan, lengths, gap - 1) + if is_useful { lengths.get(gap - 1) else 0 } else { 0 }
}

spec fn timing_of(plan: Plan, lengths: [Int]) -> Timing {
  Timing { gaps: range_list(0, plan.dips.size + 1).map(gap => useful_time(plan, lengths, gap)) }
}

proof fn exact_timing(plan: Plan, lengths: [Int]) {
  require meets_targets(plan, lengths)

  claim is_exact(timing_of(plan, lengths), plan)
}

proof fn held_lengths_add_up(most: [List<Int>], lengths: [Int], from: Int, to: Int) {
  require is_closed(most), 0 <= from <= to <= lengths.size < most.size
  require every dip in 0..lengths.size { holds(most, dip, dip + 1, lengths[dip]) }
  decreases to

  claim holds(most, from, to, lengths[from..to].sum())

  if from < to { held_lengths_add_up(most, lengths, from, to - 1) }
}

proof fn settled_lengths_meet_targets(most: [List<Int>], plan: Plan, lengths: [Int]) {
  require is_closed(most), lengths.size == plan.dips.size < most.size
  require every dip in 0..lengths.size { holds(most, dip, dip + 1, lengths[dip]) }
  require holds_targets(most, plan, plan.areas.size)

  claim every area in plan.areas {
    is_overbitten(plan, area)
      or lengths[area.first_dip..area.last_dip + 1].sum() == plan.strip.patches[area.tone]
  } by {
    held_lengths_add_up(most, lengths, area.first_dip, area.last_dip + 1)
  }
}

// An overbitten area gets too much whatever is proposed. So if some lengths meet every target, no
// area is overbitten, and the proposal meets them all too.
pub proof fn overbitten_gets_too_much(plan: Plan, lengths: [Int]) {
  require meets_targets(plan, lengths)

  claim every area in plan.areas {
    if is_overbitten(plan, area) {
      lengths[area.first_dip..area.last_dip + 1].sum() > plan.strip.patches[area.tone]
    }
  }
}

// A dip that takes the length shown doesn't change which areas are overbitten, among those that
// still have a proposed dip.
//
// This can't be a `proof fn` like the others, since it calls `finish_dip`, which edits a plan. So
// it's code that nothing calls, and its result is `ProofOnly` because that uses spec functions.
pub fn dip_as_shown_overbites_nothing(plan: Plan, shown: Seconds) -> ProofOnly<Bool> {
  require not plan.is_all_done()
  require if plan.dips[plan.done_count()] is :fixed(length) { shown == length }
  claim result

  var after = copy plan
  after.finish_dip(shown, shown)
  proof_only(
    every area in plan.areas {
      if has_proposed_dip(after, area) { is_overbitten(after, area) == is_overbitten(plan, area) }
    }
  )
}
