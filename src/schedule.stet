// A plan with a length for each dip, and the time that this gives each area.
import ./plan { Area, Plan }
import ./proposal

pub type Schedule {
  pub readonly plan: Plan,
  pub readonly lengths: List<Int>,
  pub readonly times: List<Int>,
}
  claim @lengths.size == @plan.dips.size and @times.size == @plan.areas.size
  claim every length in @lengths { length >= 0 }
  claim every dip in 0..@lengths.size {
    if @plan.dips[dip].known_length() is some(length) { @lengths[dip] == length }
  }
  claim every index in 0..@times.size { @times[index] == open_time(@plan.areas[index], @lengths) }
  // If any lengths would give every area that isn't overbitten its target, each of those gets it.
  claim every other: List<Int> {
    if proposal.meets_targets(@plan, other) {
      every index, area in @plan.areas {
        proposal.is_overbitten(@plan, area) or @times[index] == @plan.strip.patches[area.tone]
      }
    }
  }

// The sum of the dips that come after the area is drawn and before it's varnished.
pub spec fn open_time(area: Area, lengths: [Int]) -> Int {
  claim if area.first_dip <= area.last_dip {
    result == lengths[min(area.first_dip, lengths.size)..min(area.last_dip + 1, lengths.size)].sum()
  }

  last = lengths.last() else return 0
  dip = lengths.size - 1
  open_time(area, lengths[..dip])
    + if area.first_dip <= dip and dip <= area.last_dip { last } else { 0 }
}

pub fn Schedule.new(take plan: Plan) -> Schedule {
  claim result.plan == plan

  lengths = proposal.dip_lengths(plan)
  times = plan.areas.map(area => time_in_bath(area, lengths))
  Schedule { plan, lengths, times }
}

fn time_in_bath(area: Area, lengths: [Int]) -> Int {
  claim result == open_time(area, lengths)

  var total = 0
  for dip, length in lengths {
    if area.is_open_in(dip) { total += length }
  }

  total
}

// How much longer than its target an area is bitten. It's negative if the area falls short.
pub fn Schedule.miss(self, area: Size) -> Int { @times[area] - @plan.target(area) }
