// Plans for the other tests to use.
import ./plan { Area, Dip, Plan }
import ./proposal
import ./strip { Strip }

// Each area is its name, its tone, its first dip and its last dip. These count from 1, as on the
// screen.
pub fn plan_of(patches: Str, dip_count: Size, areas: [(Str, Int, Int, Int)]) -> Plan {
  var built = Plan.new()
  built.set_strip(Strip.parse(patches))
  for _ in 1..dip_count { built.add_dip_after(0) }
  for index, (name, tone, first_dip, last_dip) in areas {
    built.add_area(name)
    built.set_tone(index, tone - 1)
    built.draw_before(index, first_dip - 1)
    built.varnish_after(index, last_dip - 1)
  }

  built
}

// The same for generated areas, each of which is a tone and the two ends of its dips, in either
// order. They're called A to Z, and then A1, B1 and so on.
pub fn lettered_plan(patches: Str, dip_count: Size, areas: [(Int, Int, Int)]) -> Plan {
  names = List.filled_by(areas.size, index => {
    "{Char(u8('A' + index % 26))}{if index < 26 { "" } else { "{index / 26}" }}"
  })

  plan_of(patches, dip_count, List.filled_by(areas.size, index => {
    (tone, one_end, other_end) = areas[index]
    (names[index][..], tone, min(one_end, other_end), max(one_end, other_end))
  }))
}

// Makes the next dip done at this time, as the bath page would.
pub fn finish(edit plan: Plan, length: Int) {
  shown = proposal.dip_lengths(plan)[plan.done_count()]
  plan.finish_dip(length, shown)
}

// Fixes or finishes a proposed dip, so that it's the same as one of another plan.
pub fn make_dip(edit plan: Plan, dip: Size, like: Dip) {
  match like {
    :proposed => {}
    :fixed(length) => plan.fix_dip(dip, length)
    :done(took, some(shown)) => {
      if not shown.was_proposed { plan.fix_dip(dip, shown.length) }
      plan.finish_dip(took, shown.length)
    }
    :done(_, none) => panic("only an older version could save that")
  }
}

// An order that can give every area its target, with dips of 0:30, 1:30 and 2:00.
pub fn harbor() -> Plan {
  plan_of("30s 1m 2m 4m", 3, [
    ("Sky", 1, 1, 1),
    ("Sea", 3, 1, 2),
    ("Boat", 4, 1, 3),
    ("Mast", 3, 3, 3),
  ])
}

// README.md's first plate before `o`, with Sky, Sea and Boat all in one dip.
pub fn single_dip() -> Plan {
  plan_of("30s 1m 2m 4m", 1, [("Sky", 1, 1, 1), ("Sea", 3, 1, 1), ("Boat", 4, 1, 1)])
}

// Sky, Sea and Boat are varnished in turn, after dips that are proposed as 0:30, 1:30 and 2:00. The
// first dips are done, at these times.
pub fn seascape(done: [Int] = []) -> Plan {
  var built = plan_of("30s 1m 2m 4m", 3, [("Sky", 1, 1, 1), ("Sea", 3, 1, 2), ("Boat", 4, 1, 3)])
  for length in done { finish(edit built, length) }
  built
}

// These areas share a miss, in dips that are proposed as 0:34, 0:00 and 1:09.
pub fn shared_miss() -> Plan {
  plan_of("30s 1m 2m 4m", 3, [("Sky", 1, 1, 2), ("Sea", 2, 3, 3), ("Boat", 3, 1, 3)])
}

// A plate that scrolls both ways at 80 by 24. No two dips have the same length, and no two areas
// get the same time, so a number in the wrong place shows.
pub fn valley() -> Plan {
  var built = plan_of("20s 40s 1m 2m 3m 5m 8m 10m 15m", 8, [
    ("Morning clouds", 1, 1, 1),
    ("Far hills", 2, 1, 2),
    ("Meadow", 3, 3, 3),
    ("River", 4, 2, 4),
    ("Road", 5, 4, 5),
    ("Barn", 6, 3, 6),
    ("Fence", 4, 7, 7),
    ("Oak", 8, 5, 8),
    ("Shadows", 9, 1, 8),
    ("Crows", 7, 7, 8),
  ])
  built.fix_dip(1, 25)
  built.fix_dip(6, 135)
  built
}

// The tests' own sum of an area's dips. It mustn't call the program's, which it checks.
pub fn time_of(area: Area, lengths: [Int]) -> Int {
  lengths[area.first_dip..area.last_dip + 1].sum()
}

// Each area's first dip and last dip, counted from 1.
pub fn spans_of(plan: Plan) -> List<(Int, Int)> {
  plan.areas.map(area => (area.first_dip + 1, area.last_dip + 1))
}

pub fn names_in(plan: Plan) -> List<Text> { plan.areas.map(area => Text(area.name)) }

pub fn names_open_in(plan: Plan, dip: Int) -> List<Text> {
  plan.areas.filter(area => area.first_dip <= dip <= area.last_dip).map(area => Text(area.name))
}

type Tone = Int where 1 <= it <= 9
type Place = Int where 0 <= it < 14
type Length = Int where 0 <= it <= 7200

// The makings of a generated plan. A dip is fixed if it has a length, and an area is a tone and the
// two ends of its dips. Up to `done` of the first dips are done, so long as they have lengths.
pub data Sketch { dips: List<Length?>, areas: List<(Tone, Place, Place)>, done: Place }
  where 1 <= dips.size <= 14 and 1 <= areas.size <= 14

pub fn Sketch.plan(self) -> Plan {
  count = @dips.size
  areas = @areas.map(((tone, a, b)) => (Int(tone), a % count + 1, b % count + 1))
  var built = lettered_plan("10s 25s 45s 1m 150s 4m 10m 25m 100m", count, areas)
  for dip, length in @dips {
    seconds = length else continue
    built.fix_dip(dip, seconds)
    if dip == built.done_count() and dip < @done { built.finish_dip(seconds, shown: seconds) }
  }

  built
}
