// The form that a plan has in plan.json, and how it's written and read back.
part of plan

// Done dips came later than this form. So one is saved as a fixed dip, and `done_count` and
// `intended` say the rest. Reading a file checks these claims.
type SavedPlan {
  strip: Strip = Strip {},
  areas: List<Area> = [],
  dips: List<SavedDip> = [:proposed],
  done_count: Size = 0,
  // The length shown for each done dip. The first few may have none.
  intended: List<ShownLength> = [],
  timer: Timer? = none,
}
  claim @dips.size >= 1
  claim @done_count <= @dips.size and every dip in 0..@done_count { @dips[dip] is :fixed(_) }
  claim @intended.size <= @done_count
  claim @timer is none or @done_count < @dips.size
  claim every area in @areas {
    area.tone < @strip.patches.size and area.first_dip <= area.last_dip < @dips.size
  }

SavedPlan is Json { is_saved = true }

type SavedDip = proposed | fixed(Seconds)

fn saved_form(dip: Dip) -> SavedDip {
  if dip.known_length() is some(length) { :fixed(length) } else { :proposed }
}

fn SavedPlan.dip(self, dip: Size) -> Dip {
  :fixed(length) = @dips[dip] else return :proposed
  if dip < @done_count {
    :done(length, shown_for(dip, @done_count, @intended))
  } else {
    :fixed(length)
  }
}

// `intended` is lined up from the end, with the last dip that's done.
fn shown_for(dip: Size, done_count: Size, intended: [ShownLength]) -> ShownLength? {
  intended.get(dip - (done_count - intended.size))
}

spec fn stands_for(saved: SavedPlan, plan: Plan) -> Bool {
  saved.strip == plan.strip
    and saved.areas == plan.areas
    and saved.timer == plan.timer
    and saved.dips.size == plan.dips.size
    and every dip in 0..plan.dips.size { saved.dip(dip) == plan.dips[dip] }
}

fn SavedPlan.of(plan: Plan) -> SavedPlan {
  claim stands_for(result, plan)

  done_count = plan.done_count()
  var intended = List<ShownLength>()
  for dip in 0..done_count {
    invariant intended.size <= dip and every earlier in 0..dip {
      plan.dips[earlier] is :done(_, shown) and shown == shown_for(earlier, dip, intended)
    }

    if plan.dips[dip] is :done(_, some(shown)) { intended.push(shown) }
  }

  SavedPlan {
    strip: plan.strip,
    areas: plan.areas,
    dips: plan.dips.map(dip => saved_form(dip)),
    done_count,
    intended,
    timer: plan.timer,
  }
}

fn SavedPlan.plan(self) -> Plan {
  claim stands_for(self, result)

  dips = List.filled_by(@dips.size, dip => @dip(dip))
  Plan { strip: @strip, areas: @areas, dips, timer: @timer }
}

spec fn is_file_of(contents: [u8], plan: Plan) -> Bool {
  is_utf8(json.unmarked(contents)) and any saved: SavedPlan {
    stands_for(saved, plan) and json.means_as_saved(json.unmarked(contents), saved)
  }
}

pub fn Plan.to_json(self) -> Text {
  claim is_file_of(result, self)

  json.pretty(json.encode(SavedPlan.of(self))) + "\n"
}

// Decoding checks everything but the names.
pub fn Plan.from_json(contents: [u8]) -> Plan {
  claim if succeeds { has_distinct_names(result.areas) }

  // What was saved reads back as it was.
  claim every written: Plan {
    if is_file_of(contents, written) and has_distinct_names(written.areas) {
      succeeds and result == written
    }
  }

  plan = json.decode_saved<SavedPlan>(contents).plan()
  if repeated_name(plan.areas) is some(name) { fail Refusal.name_taken(name) }
  plan
}

fn repeated_name(areas: [Area]) -> Text? {
  claim (result is none) == has_distinct_names(areas)

  var keys = Set<Text>()
  for index, area in areas {
    invariant has_distinct_names(areas[..index])
    invariant every key: Text {
      keys.has(key) == any done in 0..index { unicode.name_key(areas[done].name) == key }
    }

    if not keys.add(unicode.name_key(area.name)) { return Text(area.name) }
  }

  none
}
