// A plan with a length for each dip, and the time that this gives each area.
import ./plan { Area, Plan, is_usual_order }
import ./proposal
import ./refusal { Refusal }

part proofs/schedule

pub type Schedule {
  pub readonly plan: Plan,
  pub readonly lengths: List<Int>,
  pub readonly times: List<Int>,
}
  claim @lengths.size == @plan.dips.size and @times.size == @plan.areas.size
  claim every length in @lengths { length >= 0 }
  claim every dip in 0..@lengths.size {
    if @plan.dips[dip].known_length() is some(length) { @lengths[dip] == length }
  }
  claim every index in 0..@times.size { @times[index] == open_time(@plan.areas[index], @lengths) }
  // If any lengths would give every area that isn't overbitten its target, each of those gets it.
  claim every other: List<Int> {
    if proposal.meets_targets(@plan, other) {
      every index, area in @plan.areas {
        proposal.is_overbitten(@plan, area) or @times[index] == @plan.strip.patches[area.tone]
      }
    }
  }

// The sum of the dips that come after the area is drawn and before it's varnished.
pub spec fn open_time(area: Area, lengths: [Int]) -> Int {
  claim if area.first_dip <= area.last_dip {
    result == lengths[min(area.first_dip, lengths.size)..min(area.last_dip + 1, lengths.size)].sum()
  }

  last = lengths.last() else return 0
  dip = lengths.size - 1
  open_time(area, lengths[..dip])
    + if area.first_dip <= dip and dip <= area.last_dip { last } else { 0 }
}

pub fn Schedule.new(take plan: Plan) -> Schedule {
  claim result.plan == plan

  lengths = proposal.dip_lengths(plan)
  times = plan.areas.map(area => time_in_bath(area, lengths))
  Schedule { plan, lengths, times }
}

fn time_in_bath(area: Area, lengths: [Int]) -> Int {
  claim result == open_time(area, lengths)

  var total = 0
  for dip, length in lengths {
    if area.is_open_in(dip) { total += length }
  }

  total
}

// How much longer than its target an area is bitten. It's negative if the area falls short.
pub fn Schedule.miss(self, area: Size) -> Int { @times[area] - @plan.target(area) }

// The plan in the usual order. A fixed or done dip that this keeps may no longer suit its areas, so
// it's refused if any of them would lose by it.
pub fn Schedule.laid_out(self) -> Plan {
  claim if succeeds {
    every area in 0..@times.size { Schedule.new(result).miss(area).abs() <= @miss(area).abs() }
  }

  spec is_free = every dip in @plan.dips { dip is :proposed }
  claim if is_free and not @plan.areas.is_empty() { succeeds }

  var usual = copy @plan
  usual.lay_out()
  after = Schedule.new(usual)
  proof if is_free { usual_order_is_exact(after) }
  for index, area in usual.areas {
    if after.miss(index).abs() > @miss(index).abs() { fail Refusal.further_from_target(area.name) }
  }

  usual
}
