import random
import ./samples { Sketch, finish, harbor, lettered_plan, make_dip, plan_of, shared_miss, time_of }

test "a good order gets exact lengths" { expect dip_lengths(harbor()) == [30, 90, 120] }

test "a dip that bites nothing gets no time" {
  expect dip_lengths(Plan.new()) == [0]
  expect dip_lengths(plan_of("1m", 3, [("Sky", 1, 2, 2)])) == [0, 60, 0]
}

test "a spare dip gets no time" {
  expect dip_lengths(plan_of("1m", 2, [("Sky", 1, 1, 2)])) == [60, 0]
}

test "an order that would need a negative dip gets none, and its areas share the miss" {
  // The exact answer would be 4:00 and then -3:00. At 2:00, each is out by a factor of two.
  plan = plan_of("1m 4m", 2, [("Sky", 1, 1, 2), ("Boat", 2, 1, 1)])
  [first, second] = dip_lengths(plan) else panic("there are two dips")
  expect 117 <= first <= 123 and second == 0
}

test "a conflict doesn't spoil an area that has no part in it" {
  plan = plan_of("1m 4m 5m", 2, [("Sky", 1, 1, 1), ("Boat", 2, 1, 1), ("Hull", 3, 1, 2)])
  expect dip_lengths(plan).sum() == 300
}

test "the other dips make up for one that she fixed" {
  var plan = harbor()
  plan.fix_dip(0, 45)
  expect dip_lengths(plan) == [45, 75, 120]
}

const four_tones = "30s 1m 2m 4m"

fn with_first_dip(take plan: Plan, length: Int) -> Plan {
  plan.fix_dip(0, length)
  plan
}

test "an overbitten area doesn't spoil the rest" {
  plan = plan_of(four_tones, 3, [("Boat", 4, 1, 3), ("Sea", 3, 2, 3), ("Sky", 1, 3, 3)])
  expect dip_lengths(with_first_dip(plan, 600)) == [600, 90, 30]
}

test "it makes no difference how badly it's overbitten" {
  plan = plan_of(four_tones, 2, [("Sky", 1, 1, 2), ("Boat", 4, 2, 2)])
  first = each(120, 3600)
  expect dip_lengths(with_first_dip(plan, first)) == [first, 240]
}

test "an overbitten area is spared before a later dip is" {
  plan = plan_of(four_tones, 3, [("Sky", 1, 1, 2), ("Boat", 4, 2, 3)])
  expect dip_lengths(with_first_dip(plan, 120)) == [120, 0, 240]
}

test "if one of two overbitten areas has to get more, the upper row is spared" {
  areas = [("Sky", 1, 1, 2), ("Boat", 4, 2, 3), ("Sand", 1, 3, 4)]
  is_sky_first = each(true, false)
  var plan = plan_of(four_tones, 4, if is_sky_first { areas[..] } else { areas.reversed() })
  for dip in [0, 3] { plan.fix_dip(dip, 60) }
  expect dip_lengths(plan) == if is_sky_first { [60, 0, 240, 60] } else { [60, 240, 0, 60] }
}

test "an area is overbitten a second past its target, and not at it" {
  plan = plan_of(four_tones, 2, [("Boat", 4, 1, 2), ("Sky", 1, 2, 2)])
  expect dip_lengths(with_first_dip(plan, 241)) == [241, 30]
  expect dip_lengths(with_first_dip(plan, 240)) == [240, 27]
}

test "the longest and the shortest times can meet" {
  plan = plan_of("1s 4294967295s", 2, [("Sky", 1, 1, 1), ("Boat", 2, 1, 2)])
  expect dip_lengths(plan) == [1, 4294967294]
}

type Position = Int where 0 <= it < 8
type Length = Int where 0 <= it <= 3600

// Gives each span of dips the target that these lengths would meet, and expects it to be met.
fn expect_exact(lengths: [Int], is_fixed: [Bool], ends: [(Int, Int)]) {
  // These have no tones yet, and any that these lengths don't bite can't have one.
  spans = lettered_plan("1s", lengths.size, ends.map(((a, b)) => (1, a + 1, b + 1))).areas
  bitten = spans.filter(area => time_of(area, lengths) > 0)
  if bitten.is_empty() { return }

  targets = bitten.map(area => time_of(area, lengths))
  patches = Set.of(targets).keys().sorted()
  areas = bitten.map(area => {
    tone = patches.find(time_of(area, lengths)) else panic("each target has a patch")
    (tone + 1, area.first_dip + 1, area.last_dip + 1)
  })

  var plan = lettered_plan(patches.map(time => "{time}s").join(" "), lengths.size, areas)
  for dip in 0..lengths.size {
    if is_fixed[dip] { plan.fix_dip(dip, lengths[dip]) }
  }

  proposed = dip_lengths(plan)
  expect plan.areas.map(area => time_of(area, proposed)) == targets
}

test "targets that some lengths meet are met exactly" (
  lengths: [Length; 8],
  is_fixed: [Bool; 8],
  ends: List<(Position, Position)>,
) {
  expect_exact(lengths.map(length => Int(length)), is_fixed, ends.map(((a, b)) => (Int(a), Int(b))))
}

// The claim leaves out a call that panics, as one would if its numbers overflowed.
test "they're met on a long plan with the longest times too" {
  count = each(1, 9, 40)
  var rng = random.new(5)
  lengths = List.filled_by(count, _ => 1 + rng.below(0xffff_ffff / count))
  is_fixed = List.filled_by(count, _ => rng.below(4) == 0)
  expect_exact(lengths, is_fixed, List.filled_by(30, _ => (rng.below(count), rng.below(count))))
}

// For each area, how many times too long or too short its time is.
fn misses(plan: Plan, lengths: [Int]) -> List<F64> {
  List.filled_by(plan.areas.size, index => {
    time = F64(time_of(plan.areas[index], lengths))
    target = F64(plan.target(index))
    max(time / target, target / time)
  })
}

fn worst(ratios: [F64]) -> F64 { ratios.max_by(ratio => ratio) else 1.0 }

type Third = Int where 1 <= it <= 3

test "no other lengths do better, by a search of them all" (areas: [(Third, Third, Third); 4]) {
  plan = lettered_plan("2s 5s 9s", 3, areas.map(((tone, a, b)) => (Int(tone), Int(a), Int(b))))
  ours = misses(plan, dip_lengths(plan))
  for code in 0..1000 {
    other = misses(plan, [code / 100, code / 10 % 10, code % 10])

    // The slack shrinks by a twentieth at each step, so the worst miss is within a step of the
    // best.
    expect (worst(ours) - 1.0) * 0.95 <= worst(other) - 1.0 + 0.002

    // No area can get closer unless another gets further.
    expect other == ours or [0, 1, 2, 3].any(index => other[index] > ours[index])
  }
}

// The tests' model of which areas are overbitten, from README.md's words.
fn overbitten_areas(plan: Plan) -> List<Area> {
  plan.areas.filter(area => {
    dips = plan.dips[area.first_dip..area.last_dip + 1]
    var counted = 0, left_out = 0
    for dip in dips {
      match dip {
        :proposed => {}
        :done(took, some(shown)) if took > shown.length + 5 => {
          counted += left_out + took
          left_out = 0
        }
        :done(took, some(shown)) if shown.was_proposed => left_out += took
        :fixed(length) | :done(length, _) => counted += length
      }
    }

    if not dips.has(:proposed) { counted += left_out }
    counted > plan.strip.patches[area.tone]
  })
}

type Slip = Int where -2 <= it <= 7
type Slips = List<Slip> where it.size <= 3

// Finishes a dip for each slip, that many seconds later than was shown.
fn after_slips(take plan: Plan, slips: Slips) -> Plan {
  for slip in slips {
    dip = plan.next_dip() else break
    finish(edit plan, max(dip_lengths(plan)[dip] + slip, 0))
  }

  plan
}

fn expect_model_agrees(plan: Plan) {
  expect plan.areas.filter(area => is_overbitten_in_one_pass(plan, area)) == overbitten_areas(plan)
}

test "the model finds the same areas overbitten, however the dips went" (
  sketch: Sketch,
  slips: Slips,
) {
  expect_model_agrees(after_slips(sketch.plan(), slips))
}

test "it does where a dip takes an area past its target as proposed, or overruns" {
  slips: Slips = [each(0, 5, 6), each(0, 5, 6)]
  expect_model_agrees(after_slips(shared_miss(), slips[..each(1, 2)]))
}

fn expect_same_without_overbitten(plan: Plan) {
  overbitten = overbitten_areas(plan)
  rest = plan.areas.filter(area => not overbitten.has(area))

  // An area can't be removed from a done dip, so this is built afresh.
  rows = rest.map(area => (area.tone + 1, area.first_dip + 1, area.last_dip + 1))
  var without = lettered_plan(plan.strip.as_typed(), plan.dips.size, rows)
  for dip, length in plan.dips { make_dip(edit without, dip, like: length) }

  (ours, theirs) = (dip_lengths(plan), dip_lengths(without))
  for area in rest { expect time_of(area, ours) == time_of(area, theirs) }
}

test "the other areas get what they would if the overbitten ones weren't there" (
  sketch: Sketch,
  slips: Slips,
) {
  expect_same_without_overbitten(sketch.plan())
  expect_same_without_overbitten(after_slips(sketch.plan(), slips))
}

// All the lengths that keep the fixed ones, with none of the rest above `longest`.
fn all_lengths(plan: Plan, longest: Int) -> List<List<Int>> {
  var found: List<List<Int>> = [[]]
  for dip in plan.dips {
    choices = match dip {
      :fixed(length) | :done(length, _) => List.filled(1, Int(length))
      :proposed => List.filled_by(longest + 1, length => length)
    }

    found = found.flat_map(front => choices.map(length => front + [length]))
  }

  found
}

fn expect_least_for_overbitten(plan: Plan) {
  overbitten = overbitten_areas(plan)
  rest = plan.areas.filter(area => not overbitten.has(area))
  ours = dip_lengths(plan)
  for other in all_lengths(plan, 9) {
    if rest.any(area => time_of(area, other) != time_of(area, ours)) { continue }

    // One overbitten area can get less only if another gets more.
    if overbitten.any(area => time_of(area, other) > time_of(area, ours)) { continue }
    expect overbitten.all(area => time_of(area, other) == time_of(area, ours))
    expect ours.reversed() <= other.reversed()
  }
}

type Quarter = Int where 0 <= it < 4
type Short = Int where 0 <= it <= 12

test "overbitten areas get the least that's left, and then later dips do, by a search" (
  areas: [(Third, Quarter, Quarter); 4],
  fixed: [(Quarter, Short); 2],
  slips: Slips,
) {
  var plan = lettered_plan("2s 5s 9s", 4, areas.map(((tone, a, b)) => (Int(tone), a + 1, b + 1)))
  for (dip, length) in fixed { plan.fix_dip(dip, length) }
  expect_least_for_overbitten(plan)
  expect_least_for_overbitten(after_slips(plan, slips))
}
