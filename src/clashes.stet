// Finds and names the areas that would print in the wrong order, or far from their own tones.
import ./plan { Area }
import ./schedule { Schedule }
import ./proofs/joining { is_list_of, joined_is_list }
import ./times

// An area that's meant to be darker than some others, but gets less time than they do, or the same.
pub data Clash { darker: Size, lighter: List<Size>, is_tie: Bool }

pub spec fn is_clash(schedule: Schedule, darker: Int, lighter: Int, is_tie: Bool) -> Bool {
  areas = schedule.plan.areas
  totals = schedule.times
  0 <= darker < areas.size
    and 0 <= lighter < areas.size
    and areas[darker].tone > areas[lighter].tone
    and if is_tie { totals[darker] == totals[lighter] } else { totals[darker] < totals[lighter] }
}

// Returns the ties, or else the areas that get less time than lighter ones.
pub fn find(schedule: Schedule, is_tie: Bool) -> List<Clash> {
  spec count = schedule.times.size

  // No clash is missed.
  claim every dark in 0..count {
    every light in 0..count {
      if is_clash(schedule, dark, light, is_tie) {
        any clash in result { clash.darker == dark and clash.lighter.has(light) }
      }
    }
  }

  // No area is named without cause.
  claim every clash in result {
    clash.is_tie == is_tie
      and clash.lighter.size > 0
      and every light in clash.lighter { is_clash(schedule, clash.darker, light, is_tie) }
  }

  var found = List<Clash>()
  for darker in 0..schedule.times.size {
    lighter = lighter_than(schedule, darker, is_tie)
    if not lighter.is_empty() { found.push(Clash { darker, lighter, is_tie }) }
  }

  found
}

fn lighter_than(schedule: Schedule, darker: Size, is_tie: Bool) -> List<Size> {
  claim every light in result { is_clash(schedule, darker, light, is_tie) }
  claim every light in 0..schedule.times.size {
    if is_clash(schedule, darker, light, is_tie) { result.has(light) }
  }

  tone = schedule.plan.areas[darker].tone
  time = schedule.times[darker]
  var found = List<Size>()
  for other, area in schedule.plan.areas {
    clashes = if is_tie { schedule.times[other] == time } else { schedule.times[other] > time }
    if area.tone < tone and clashes { found.push(other) }
  }

  found
}

// Whether the warning names the clash's darker area, and then just its lighter ones.
pub spec fn names_all(warning: [u8], clash: Clash, areas: [Area]) -> Bool {
  opening = name_at(areas, clash.darker).bytes + " should be darker than ".bytes
  any list: List<u8> {
    is_list_of(list, clash.lighter.map(light => name_at(areas, light)))
      and warning.starts_with(opening + list + ", but gets ".bytes)
  }
}

spec fn name_at(areas: [Area], index: Size) -> Text {
  if index < areas.size { areas[index].name } else { "" }
}

// A sentence for each clash, with the ties last, and then one for each other area with a large
// miss.
pub fn warnings(schedule: Schedule) -> List<Text> {
  spec areas = schedule.plan.areas
  spec clashes = find(schedule, is_tie: false) + find(schedule, is_tie: true)

  // Both areas are named, in one sentence, whenever the darker doesn't get more time.
  claim every dark in 0..areas.size {
    every light in 0..areas.size {
      if areas[dark].tone > areas[light].tone and schedule.times[dark] <= schedule.times[light] {
        any clash in clashes {
          clash.darker == dark
            and clash.lighter.has(light)
            and any warning in result { names_all(warning, clash, areas) }
        }
      }
    }
  }

  // Each clash has a sentence, which lists no other area.
  claim every clash in clashes {
    any warning in result { names_all(warning, clash, areas) }
  }

  // An area that misses its target by more than a quarter is named, in a clash or by itself.
  claim every index, area in areas {
    time = schedule.times[index]
    target = schedule.plan.strip.patches[area.tone]
    if 4 * time < 3 * target or 4 * time > 5 * target {
      any clash in clashes { clash.darker == index or clash.lighter.has(index) }
        or result.has(
          "{area.name} gets {times.in_words(time)}, but its target is {times.in_words(target)}."
        )
    }
  }

  found = find(schedule, is_tie: false) + find(schedule, is_tie: true)
  misses = large_misses(schedule, named_in(found))
  found.map(clash => clash.message(schedule)) + misses.map(area => miss_message(schedule, area))
}

fn named_in(clashes: [Clash]) -> Set<Size> {
  claim every area in result {
    any clash in clashes { clash.darker == area or clash.lighter.has(area) }
  }

  var named = Set<Size>()
  for clash in clashes {
    named.add(clash.darker)
    named.extend(clash.lighter)
  }

  named
}

// Returns the other areas whose times are out by more than a quarter of their targets.
fn large_misses(schedule: Schedule, already_named: Set<Size>) -> List<Size> {
  claim every area in 0..schedule.times.size {
    target = schedule.plan.strip.patches[schedule.plan.areas[area].tone]
    if 4 * (schedule.times[area] - target).abs() > target {
      already_named.has(area) or result.has(area)
    }
  }

  var found = List<Size>()
  for area in 0..schedule.times.size {
    is_large = 4 * schedule.miss(area).abs() > schedule.plan.target(area)
    if is_large and not already_named.has(area) { found.push(area) }
  }

  found
}

fn miss_message(schedule: Schedule, area: Size) -> Text {
  time = times.in_words(schedule.times[area])
  target = times.in_words(schedule.plan.target(area))
  "{schedule.plan.areas[area].name} gets {time}, but its target is {target}."
}

fn Clash.message(self, schedule: Schedule) -> Text {
  spec areas = schedule.plan.areas
  claim names_all(result, self, areas)

  darker = schedule.plan.areas[@darker].name
  lighter = list_in_words(@lighter.map(area => Text(schedule.plan.areas[area].name)))
  time = times.in_words(schedule.times[@darker])
  outcome = if @is_tie { "the same time" } else { "less time" }
  "{darker} should be darker than {lighter}, but gets {outcome} ({time})."
}

fn list_in_words(names: [Text]) -> Text {
  require not names.is_empty()
  claim is_list_of(result, names)

  last = names.size - 1
  if last == 0 { return names[0] }
  others = names[..last].join(", ")
  proof joined_is_list(names[..last])
  "{others} and {names[last]}"
}
