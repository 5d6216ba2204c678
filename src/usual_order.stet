// The edit that `o` makes, which replaces her order with the usual one.
import ./plan { Area, Plan, keeps_lengths }
import ./proposal
import ./refusal { Refusal }
import ./schedule { Schedule }

part proofs/usual_order

// The usual order has a dip for each tone in use, lightest first. Every area is drawn at the start,
// and varnished after the dip of its tone.
pub spec fn is_usual_order(areas: [Area], dip_count: Int) -> Bool {
  every area in areas { area.first_dip == 0 and area.last_dip < dip_count }
    and every dip in 0..dip_count {
      any area in areas { area.last_dip == dip }
    }
    and every one in areas {
      every other in areas { (one.tone < other.tone) == (one.last_dip < other.last_dip) }
    }
}

// Returns the schedule's plan in the usual order. It's refused if there's no area, if a dip that's
// fixed or done is in the way, or if an area would end further from its target.
pub fn lay_out(before: Schedule) -> Plan {
  require before.plan.timer is none
  spec areas = before.plan.areas
  claim if succeeds { is_usual_order(result.areas, result.dips.size) }
  claim if succeeds { keeps_lengths(before.plan.dips, result.dips) }
  claim if succeeds {
    result.strip == before.plan.strip
      and result.areas.size == areas.size
      and every index, area in areas {
        result.areas[index].name == area.name and result.areas[index].tone == area.tone
      }
  }

  claim if succeeds {
    every area in 0..areas.size {
      Schedule.new(result).miss(area).abs() <= before.miss(area).abs()
    }
  }

  spec is_free = every dip in before.plan.dips { dip is :proposed }
  claim if is_free and not areas.is_empty() { succeeds }

  if before.plan.areas.is_empty() { fail Refusal.no_areas }
  tones = tones_in_use(before.plan.areas)
  spans: List<(Size, Size)> = before.plan.areas.map(area => {
    (0, tones.find(area.tone) else panic("every area's tone is in use"))
  })

  var usual = copy before.plan
  usual.rearrange(spans, dip_count: tones.size)

  // A fixed or done dip that has been kept may no longer suit its areas.
  after = Schedule.new(usual)
  proof if is_free { usual_order_is_exact(after) }
  for index, area in usual.areas {
    if after.miss(index).abs() > before.miss(index).abs() {
      fail Refusal.further_from_target(area.name)
    }
  }

  usual
}

// Each tone that some area has, lightest first.
fn tones_in_use(areas: [Area]) -> List<Size> {
  claim every area in areas { result.has(area.tone) }
  claim every tone in result {
    any area in areas { area.tone == tone }
  }

  claim every later in 0..result.size {
    every earlier in 0..later { result[earlier] < result[later] }
  }

  var tones = areas.map(area => area.tone).sorted()
  tones.dedup()
  tones
}
