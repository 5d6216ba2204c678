// Proposes the dip lengths that bring the areas closest to their targets.
//
// Each area is allowed a range of times around its target, and all of the ranges shrink together,
// a little at a time, to nothing. A range stops shrinking where the order leaves it no choice. So
// targets that can all be met are met exactly, and areas that pull against each other share the
// miss. Misses are measured as ratios, since 10 seconds ruin a pale tone and don't show in a dark
// one.
import ./plan { Plan }

// A slack is how far a time may be from its target, in thousandths of the shorter of the two.
const widest_slack = 99_000

// Returns a length in seconds for each dip.
pub fn dip_lengths(plan: Plan) -> List<Int> {
  claim result.size == plan.dips.size
  claim every length in result { length >= 0 }
  claim every dip in 0..plan.dips.size {
    if plan.dips[dip] is :fixed(length) { result[dip] == length }
  }

  var bounds = Bounds.new(plan), slack = widest_slack
  loop {
    for index, area in plan.areas {
      target = plan.target(index)
      low = (target * 1000).ceil_div(1000 + slack)
      high = target * (1000 + slack) / 1000
      bounds.narrow(area.first_dip, area.last_dip + 1, low, high)
    }

    if slack == 0 { break }
    slack = slack * 19 / 20
  }

  // Where there's still a choice, the later dips get as little as they can.
  for dip in reverse 0..plan.dips.size { bounds.narrow(dip, dip + 1, 0, 0) }

  List.filled_by(plan.dips.size, dip => match plan.dips[dip] {
    :fixed(length) => Int(length)
    :proposed => bounds.least(dip, dip + 1)
  })
}

// What the lengths may still be. Gap 0 is before the first dip, and gap n is after the nth.
// `most[a][b]` is the most time in the bath from gap a to gap b, and is counted as negative if b
// comes first. It's a table of shortest paths, so every time within its bounds can be reached.
type Bounds { most: List<List<Int>> }
  claim every row in @most { row.size == @most.size }
  // Time doesn't run backward in a dip.
  claim every gap in 1..@most.size { @most[gap][gap - 1] <= 0 }

fn Bounds.new(plan: Plan) -> Bounds {
  claim result.most.size == plan.dips.size + 1

  // The earliest and the latest that each gap can come.
  var earliest: List<Int> = [0], latest: List<Int> = [0]
  for dip in 0..plan.dips.size {
    invariant earliest.size == dip + 1 and earliest.is_sorted()

    (shortest, longest) = length_range(plan, dip)
    earliest.push(earliest[dip] + shortest)
    latest.push(latest[dip] + longest)
  }

  gaps = earliest.size
  Bounds {
    most: List.filled_by(gaps, from => List.filled_by(gaps, to => {
      if from < to { latest[to] - latest[from] } else { earliest[to] - earliest[from] }
    })),
  }
}

// A dip that's longer than every open area's target would help none of them.
fn length_range(plan: Plan, dip: Size) -> (Int, Int) {
  claim result.0 >= 0

  if plan.dips[dip] is :fixed(length) { return (length, length) }
  var longest = 0
  for index, area in plan.areas {
    if area.is_open_in(dip) { longest = max(longest, plan.target(index)) }
  }

  (0, longest)
}

fn Bounds.least(self, from: Size, to: Size) -> Int { -@most[to][from] }

// Keeps the time between two gaps from `low` to `high`, or else as near to that as it can be.
fn Bounds.narrow(edit self, from: Size, to: Size, low: Int, high: Int) {
  @limit(from, to, max(high, @least(from, to)))
  @limit(to, from, -min(low, @most[from][to]))
}

// Lowers one bound, and all of those that follow from it.
fn Bounds.limit(edit self, from: Size, to: Size, most: Int) {
  if most >= @most[from][to] { return }

  onward = copy @most[to]
  for edit row in @most {
    as_far_as_to = row[from] + most
    if as_far_as_to >= row[to] { continue }
    for gap, edit bound in row { bound = min(bound, as_far_as_to + onward[gap]) }
  }
}
