// Proposes the dip lengths that bring the areas closest to their targets.
//
// Each area is allowed a range of times around its target, and all of the ranges shrink together,
// a little at a time, to nothing. A range stops shrinking where the order leaves it no choice. So
// targets that can all be met are met exactly, and areas that pull against each other share the
// miss. Misses are measured as ratios, since 10 seconds ruin a pale tone and don't show in a dark
// one. An area that's overbitten has no range, and no say until the rest are settled.
import ./plan { Area, Plan }
import ./times { Seconds }

part proofs/proposal

// A slack is how far a time may be from its target, in thousandths of the shorter of the two.
const widest_slack = 99_000

// Whether the dips that count against the area add up to more than its target by themselves.
pub spec fn is_overbitten(plan: Plan, area: Area) -> Bool {
  range_list(area.first_dip, area.last_dip + 1).sum(dip => time_against(plan, area, dip))
    > plan.strip.patches[area.tone]
}

// A fixed or done dip counts, unless it went as proposed. Then it counts only if a later dip of the
// area has overrun, or the area has no proposed dip left. That's because sharing a miss takes some
// areas past their targets on purpose.
spec fn time_against(plan: Plan, area: Area, dip: Int) -> Int {
  if not 0 <= dip < plan.dips.size { return 0 }
  length = plan.dips[dip].known_length() else return 0
  counts = not plan.went_as_proposed(dip)
    or (any later in dip + 1..=area.last_dip { plan.overran(later) })
    or not has_proposed_dip(plan, area)
  if counts { length } else { 0 }
}

spec fn has_proposed_dip(plan: Plan, area: Area) -> Bool {
  any dip in area.first_dip..=area.last_dip { plan.dips.get(dip) is some(:proposed) }
}

// Whether these lengths keep the fixed and done ones, and give every area its target unless it's
// overbitten.
pub spec fn meets_targets(plan: Plan, lengths: [Int]) -> Bool {
  lengths.size == plan.dips.size
    and every length in lengths { length >= 0 }
    and every dip in 0..plan.dips.size {
      if plan.dips[dip].known_length() is some(length) { lengths[dip] == length }
    }
    and every area in plan.areas {
      is_overbitten(plan, area)
        or lengths[area.first_dip..area.last_dip + 1].sum() == plan.strip.patches[area.tone]
    }
}

// Returns a length in seconds for each dip.
pub fn dip_lengths(plan: Plan) -> List<Int> {
  claim terminates
  claim result.size == plan.dips.size
  claim every length in result { length >= 0 }
  claim every dip in 0..plan.dips.size {
    if plan.dips[dip].known_length() is some(length) { result[dip] == length }
  }

  // If any lengths would give every area that isn't overbitten its target, these do.
  claim every other: List<Int> {
    if meets_targets(plan, other) { meets_targets(plan, result) }
  }

  overbitten = plan.areas.map(area => is_overbitten_in_one_pass(plan, area))
  var bounds = Bounds.new(plan), slack = widest_slack
  loop {
    decreases slack
    invariant slack >= 0 and holds_fixed(bounds.most, plan) and allows_exact(bounds.most, plan)

    for index, area in plan.areas {
      invariant if slack == 0 and is_reachable(plan) { holds_targets(bounds.most, plan, index) }

      if overbitten[index] { continue }
      target = plan.target(index)
      low = (target * 1000).ceil_div(1000 + slack)
      high = target * (1000 + slack) / 1000

      // So no range rules out lengths that meet the target.
      prove low <= target <= high
      bounds.narrow(area.first_dip, area.last_dip + 1, low, high)
    }

    if slack == 0 { break }
    slack = slack * 19 / 20
  }

  // Where there's still a choice, the overbitten areas get as little as they can.
  for index, area in plan.areas {
    // That takes no other area off its target.
    invariant if is_reachable(plan) { holds_targets(bounds.most, plan, plan.areas.size) }

    if overbitten[index] { bounds.narrow(area.first_dip, area.last_dip + 1, 0, 0) }
  }

  // And after them, the later dips do.
  for dip in reverse 0..plan.dips.size {
    invariant holds_fixed(bounds.most, plan)
    invariant if is_reachable(plan) { holds_targets(bounds.most, plan, plan.areas.size) }
    invariant every later in dip..plan.dips.size {
      holds(bounds.most, later, later + 1, -bounds.most[later + 1][later])
    }

    bounds.narrow(dip, dip + 1, 0, 0)
  }

  lengths = List.filled_by(plan.dips.size, dip => match plan.dips[dip] {
    :fixed(length) | :done(length, _) => Int(length)
    :proposed => bounds.least(dip, dip + 1)
  })

  prove every other: List<Int> {
    if meets_targets(plan, other) { meets_targets(plan, lengths) }
  } by {
    exact_timing(plan, other)
    settled_lengths_meet_targets(bounds.most, plan, lengths)
  }

  lengths
}

// The code for `is_overbitten`. It's kept apart from that, so that one slip can't change both.
fn is_overbitten_in_one_pass(plan: Plan, area: Area) -> Bool {
  claim result == is_overbitten(plan, area)

  var total = 0, counts_all = not plan.dips[area.first_dip..area.last_dip + 1].has(:proposed)
  for dip in reverse area.first_dip..area.last_dip + 1 {
    invariant total
      == range_list(dip, area.last_dip + 1).sum(later => time_against(plan, area, later))
    invariant counts_all
      == (not has_proposed_dip(plan, area)
        or any later in dip..=area.last_dip { plan.overran(later) })

    length = plan.dips[dip].known_length() else continue
    if counts_all or not plan.went_as_proposed(dip) { total += length }
    if plan.overran(dip) { counts_all = true }
  }

  total > plan.strip.patches[area.tone]
}

// What the lengths may still be. Gap 0 is before the first dip, and gap n is after the nth.
// `most[a][b]` is the most time in the bath from gap a to gap b, and is counted as negative if b
// comes first. It's a table of shortest paths, so every time within its bounds can be reached.
type Bounds { most: List<List<Int>> }
  claim every row in @most { row.size == @most.size }
  // Time doesn't run backward in a dip.
  claim every gap in 1..@most.size { @most[gap][gap - 1] <= 0 }
  claim is_closed(@most)

fn Bounds.new(plan: Plan) -> Bounds {
  claim result.most.size == plan.dips.size + 1
  claim holds_fixed(result.most, plan) and allows_exact(result.most, plan)

  // The earliest and the latest that each gap can come.
  var earliest: List<Int> = [0], latest: List<Int> = [0]
  for dip in 0..plan.dips.size {
    invariant earliest.size == dip + 1 and earliest.is_sorted() and latest.size == dip + 1
    invariant every to in 0..=dip {
      every from in 0..=to { earliest[to] - earliest[from] <= latest[to] - latest[from] }
    }

    invariant every done in 0..dip {
      if plan.dips[done].known_length() is some(length) {
        earliest[done + 1] - earliest[done] == length and latest[done + 1] - latest[done] == length
      }
    }

    invariant every timing: Timing {
      if is_exact(timing, plan) { lies_between(timing, earliest, latest) }
    }

    (shortest, longest) = length_range(plan, dip)
    earliest.push(earliest[dip] + shortest)
    latest.push(latest[dip] + longest)
  }

  gaps = earliest.size
  Bounds {
    most: List.filled_by(gaps, from => List.filled_by(gaps, to => {
      if from < to { latest[to] - latest[from] } else { earliest[to] - earliest[from] }
    })),
  }
}

// A dip that's longer than every open area's target would help none of them.
fn length_range(plan: Plan, dip: Size) -> (Int, Int) {
  claim 0 <= result.0 <= result.1
  claim if plan.dips[dip].known_length() is some(length) {
    result.0 == length and result.1 == length
  }

  claim every timing: Timing {
    if is_exact(timing, plan) { result.0 <= time_between(timing, dip, dip + 1) <= result.1 }
  }

  if plan.dips[dip].known_length() is some(length) { return (length, length) }
  var longest = 0
  for index, area in plan.areas {
    invariant longest >= 0 and every done in plan.areas[..index] {
      if done.first_dip <= dip <= done.last_dip { plan.strip.patches[done.tone] <= longest }
    }

    if area.is_open_in(dip) { longest = max(longest, plan.target(index)) }
  }

  (0, longest)
}

fn Bounds.least(self, from: Size, to: Size) -> Int { -@most[to][from] }

// Keeps the time between two gaps from `low` to `high`, or else as near to that as it can be.
fn Bounds.narrow(edit self, from: Size, to: Size, low: Int, high: Int) {
  require from < @most.size and to < @most.size and low <= high
  claim is_within(@most, old @most)
  claim @most[from][to] <= max(high, -(old @most)[to][from])
  claim @most[to][from] <= -min(low, (old @most)[from][to])
  claim every timing: Timing {
    if allows(old @most, timing) and low <= time_between(timing, from, to) <= high {
      allows(@most, timing) and @most[from][to] <= high and @most[to][from] <= -low
    }
  }

  @limit(from, to, max(high, @least(from, to)))
  @limit(to, from, -min(low, @most[from][to]))
}

// Lowers one bound, and all of those that follow from it.
fn Bounds.limit(edit self, from: Size, to: Size, most: Int) {
  proved require from < @most.size and to < @most.size and most + @most[to][from] >= 0
  claim is_limited(@most, old @most, from, to, most)

  if most >= @most[from][to] { return }

  onward = copy @most[to]
  spec before = @most
  for at, edit row in @most {
    invariant @most.size == before.size
    invariant every a in at..before.size { @most[a] == before[a] }

    // In the rows that are done, each bound takes the new one where that's shorter.
    invariant every a in 0..at {
      @most[a].size == before.size
        and every b in 0..before.size { @most[a][b] == limited(before, from, to, most, a, b) }
    }

    as_far_as_to = row[from] + most
    if as_far_as_to >= row[to] { continue }
    for gap, edit bound in row { bound = min(bound, as_far_as_to + onward[gap]) }
  }

  // One pass is enough, since no shortest path needs the new bound twice.
  proof limiting_keeps_closed(@most, before, from, to, most)
}
