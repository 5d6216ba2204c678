// What she decides: the areas of the picture, their tones, and the order of the work. It also has
// how far that work has got.
import json { Json }
import unicode
import ./refusal { Refusal }
import ./strip { Strip }
import ./timer { Timer }
import ./times { Seconds }

part saved_plan

pub type Name = Text where is_name(it), "has to be one line of text"

fn is_name(text: Str) -> Bool {
  not unicode.trim(text).is_empty() and not text.chars.any(char => char.is_unsafe_to_print())
}

// An area is drawn before its first dip and varnished after its last.
pub data Area { name: Name, tone: Size, first_dip: Size, last_dip: Size }

pub fn Area.is_open_in(self, dip: Int) -> Bool { @first_dip <= dip <= @last_dip }

pub type Dip =
  // The program chooses its length.
  | proposed
  // She has chosen its length.
  | fixed(Seconds)
  // The plate has been through it. `shown` is none if an older version of the program saved it.
  | done(took: Seconds, shown: ShownLength?)

// The length that the screen showed for a dip until it was done.
pub data ShownLength { length: Seconds, was_proposed: Bool }

// The length that the proposal has to keep, or none if that's for it to choose.
pub fn Dip.known_length(self) -> Seconds? {
  // Other claims share this with the code, so it has its own.
  claim (result is none) == (self is :proposed)
  claim if self is :fixed(length) | :done(length, _) { result == length }

  match self {
    :proposed => none
    :fixed(length) | :done(length, _) => length
  }
}

// A dip may take this many seconds more than was shown without having overrun.
const leeway = 5

pub type Plan {
  pub readonly strip: Strip = Strip {},
  pub readonly areas: List<Area> = [],
  pub readonly dips: List<Dip> = [:proposed],
  // This times the first dip that isn't done.
  pub readonly timer: Timer? = none,
}
  claim @dips.size >= 1
  // No dip is done while an earlier one isn't.
  claim every later in 0..@dips.size {
    every earlier in 0..later {
      if @dips[later] is :done(_, _) { @dips[earlier] is :done(_, _) }
    }
  }
  // Only the first few can lack the length shown.
  claim every later in 0..@dips.size {
    every earlier in 0..later {
      if @dips[later] is :done(_, none) { @dips[earlier] is :done(_, none) }
    }
  }
  claim @timer is none or @dips[@dips.size - 1] is not :done(_, _)
  // Every area has a tone from the strip, and lies open for at least one dip.
  claim every area in @areas {
    area.tone < @strip.patches.size and area.first_dip <= area.last_dip < @dips.size
  }
  // Only an edit of the dips can touch a length that she fixed.
  claim every method except [
    fix_dip,
    free_dip,
    correct_dip,
    take_back_dip,
    finish_dip,
    add_dip_after,
    remove_dip,
    rearrange,
  ] { @dips == old @dips }
  // What's bitten stays bitten. The edits that are left out say what they do in their own claims.
  claim every method except [take_back_dip, finish_dip] { @done_count() == old @done_count() }
  claim every method except [correct_dip, take_back_dip] {
    every dip in 0..old @done_count() { dip < @dips.size and @dips[dip] == (old @dips)[dip] }
  }
  claim every method except [rename_area] {
    every dip in 0..old @done_count() {
      every name: Text {
        lay_open(@areas, name, dip) == lay_open(old @areas, name, dip)
      }
    }
  }
  // A plan with two areas of one name couldn't be opened again.
  claim every method {
    if has_distinct_names(old @areas) { has_distinct_names(@areas) }
  }

spec fn lay_open(areas: [Area], name: Str, dip: Int) -> Bool {
  any area in areas { area.name == name and area.first_dip <= dip <= area.last_dip }
}

pub spec fn has_distinct_names(areas: [Area]) -> Bool {
  every later in 0..areas.size {
    every earlier in 0..later {
      unicode.name_key(areas[earlier].name) != unicode.name_key(areas[later].name)
    }
  }
}

pub fn Plan.new() -> Plan {
  claim has_distinct_names(result.areas)

  Plan {}
}

// The time that would give this area its tone.
pub fn Plan.target(self, area: Size) -> strip.PatchTime { @strip.patches[@areas[area].tone] }

pub fn Plan.is_done(self, dip: Size) -> Bool { @dips.get(dip) is some(:done(_, _)) }

pub fn Plan.is_all_done(self) -> Bool { @is_done(@dips.size - 1) }

pub fn Plan.done_count(self) -> Size {
  claim result <= @dips.size
  claim every dip in 0..@dips.size { (@dips[dip] is :done(_, _)) == (dip < result) }

  @next_dip() else @dips.size
}

// The first dip that isn't done.
pub fn Plan.next_dip(self) -> Size? { @dips.find_where(dip => dip is not :done(_, _)) }

pub fn Plan.overran(self, dip: Int) -> Bool {
  @dips.get(dip) is some(:done(took, some(shown))) and took > shown.length + leeway
}

// Whether it was a proposed dip, and is done without having overrun.
pub fn Plan.went_as_proposed(self, dip: Int) -> Bool {
  @dips.get(dip) is some(:done(_, some(shown))) and shown.was_proposed and not @overran(dip)
}

// Areas keep the numbers of their tones, so a strip made with fresh acid retimes the whole plan.
pub fn Plan.set_strip(edit self, take new: Strip) {
  if @areas.first_where(area => area.tone >= new.patches.size) is some(area) {
    fail Refusal.tone_in_use(area.name, area.tone)
  }

  @strip = new
}

// The new area has the lightest tone, and lies open for every dip that isn't done.
pub fn Plan.add_area(edit self, typed: Str) {
  if @strip.patches.is_empty() { fail Refusal.no_strip }
  first_dip = @next_dip() else fail Refusal.all_done
  name = @free_name(typed, owner: none)
  @areas.push(Area { name, tone: 0, first_dip, last_dip: @dips.size - 1 })
}

pub fn Plan.rename_area(edit self, area: Size, typed: Str) {
  claim @areas
    == (old @areas).with_item_at(area, Area { ..(old @areas)[area], name: @areas[area].name })

  @areas[area].name = @free_name(typed, owner: area)
}

// The checklist tells areas apart only by their names, so two can't share one.
fn Plan.free_name(self, typed: Str, owner: Size?) -> Name {
  name = Name.of(Text(unicode.trim(typed))) else fail Refusal.bad_name
  key = unicode.name_key(name)
  for index, area in @areas {
    if owner != index and unicode.name_key(area.name) == key { fail Refusal.name_taken(area.name) }
  }

  name
}

pub fn Plan.remove_area(edit self, area: Size) {
  first_dip = @areas[area].first_dip
  if @is_done(first_dip) { fail Refusal.was_open(@areas[area].name, first_dip) }
  _ = @areas.remove(area)
}

pub fn Plan.set_tone(edit self, area: Size, tone: Int) {
  if not 0 <= tone < @strip.patches.size { fail Refusal.no_such_tone }
  @areas[area].tone = tone
}

// Moves an area's drawing. Its varnishing is pushed along if that would come first.
pub fn Plan.draw_before(edit self, area: Size, dip: Size) {
  require dip < @dips.size

  @move_area(area, first_dip: dip, last_dip: max(@areas[area].last_dip, dip))
}

// Moves an area's varnishing. Its drawing is pushed along if that would come later.
pub fn Plan.varnish_after(edit self, area: Size, dip: Size) {
  require dip < @dips.size

  @move_area(area, first_dip: min(@areas[area].first_dip, dip), last_dip: dip)
}

fn Plan.move_area(edit self, area: Size, first_dip: Size, last_dip: Size) {
  require first_dip <= last_dip < @dips.size

  @check_move(@areas[area], first_dip, last_dip)
  @areas[area].first_dip = first_dip
  @areas[area].last_dip = last_dip
}

// Fails if the move would change whether the area lay open in a done dip.
fn Plan.check_move(self, current: Area, first_dip: Size, last_dip: Size) {
  claim succeeds
    == every dip in 0..@done_count() { current.is_open_in(dip) == (first_dip <= dip <= last_dip) }

  for dip in 0..@done_count() {
    will_be_open = first_dip <= dip <= last_dip
    if current.is_open_in(dip) and not will_be_open { fail Refusal.was_open(current.name, dip) }
    if will_be_open and not current.is_open_in(dip) { fail Refusal.was_covered(current.name, dip) }
  }
}

// Gives a dip that's still to come a length of her own.
pub fn Plan.fix_dip(edit self, dip: Size, length: Seconds) {
  require @timer is none and not @is_done(dip)
  claim @dips == (old @dips).with_item_at(dip, :fixed(length))

  @dips[dip] = :fixed(length)
}

// Has the length of a dip that's still to come proposed again.
pub fn Plan.free_dip(edit self, dip: Size) {
  require @timer is none and not @is_done(dip)
  claim @dips == (old @dips).with_item_at(dip, :proposed)

  @dips[dip] = :proposed
}

// Changes the time that a done dip took. That's still judged against the same length.
pub fn Plan.correct_dip(edit self, dip: Size, took: Seconds) {
  require @timer is none and @is_done(dip)
  claim (old @dips)[dip] is :done(_, shown)
    and @dips == (old @dips).with_item_at(dip, :done(took, shown))

  if @dips[dip] is :done(_, shown) { @dips[dip] = :done(took, shown) }
}

// Makes a done dip a proposed one, if it's the last that's done.
pub fn Plan.take_back_dip(edit self, dip: Size) {
  require @timer is none and @is_done(dip)
  claim fails == (dip + 1 < old @done_count())
  claim @dips == if succeeds { (old @dips).with_item_at(dip, :proposed) } else { old @dips }

  if @is_done(dip + 1) { fail Refusal.not_last_done(@done_count() - 1) }
  @dips[dip] = :proposed
}

// Makes the next dip done, at the time that it really took in place of the one that was shown.
pub fn Plan.finish_dip(edit self, took: Seconds, shown: Seconds) {
  require not @is_all_done()
  spec next = old @done_count()
  claim @dips == (old @dips).with_item_at(next, :done(took, ShownLength {
    length: shown,
    was_proposed: (old @dips)[next] is :proposed,
  }))

  dip = @done_count()
  @dips[dip] = :done(took, ShownLength { length: shown, was_proposed: @dips[dip] is :proposed })
  @timer = none
}

pub fn Plan.set_timer(edit self, timer: Timer?) {
  require not @is_all_done()

  @timer = timer
}

// Adds a dip right after this one, with the same areas open.
pub fn Plan.add_dip_after(edit self, dip: Size) {
  require dip < @dips.size
  claim @dips
    == if succeeds {
      (old @dips)[..dip + 1] + [Dip.proposed] + (old @dips)[dip + 1..]
    } else {
      old @dips
    }

  claim fails == (dip + 1 < old @done_count())

  if @is_done(dip + 1) { fail Refusal.before_done(dip + 1) }
  @dips.insert(dip + 1, :proposed)
  for edit area in @areas {
    if area.first_dip > dip { area.first_dip += 1 }
    if area.last_dip >= dip { area.last_dip += 1 }
  }
}

pub fn Plan.remove_dip(edit self, dip: Size) {
  require dip < @dips.size and @timer is none
  claim @dips == if succeeds { (old @dips).without(dip) } else { old @dips }

  if @is_done(dip) { fail Refusal.dip_is_done(dip) }
  if @dips.size == 1 { fail Refusal.only_dip }
  if @areas.first_where(area => area.first_dip == dip and area.last_dip == dip) is some(area) {
    fail Refusal.only_dip_of(area.name)
  }

  _ = @dips.remove(dip)
  for edit area in @areas {
    if area.first_dip > dip { area.first_dip -= 1 }
    if area.last_dip >= dip { area.last_dip -= 1 }
  }
}

// Moves every area at once, among a new number of dips. Each span is an area's first and last dip.
pub fn Plan.rearrange(edit self, spans: [(Size, Size)], dip_count: Size) {
  require @timer is none and dip_count >= 1 and spans.size == @areas.size
  require every span in spans { span.0 <= span.1 < dip_count }
  claim if succeeds { @dips.size == dip_count } else { self == old self }
  claim if every dip in old @dips { dip is :proposed } { succeeds }
  claim @strip == old @strip and @areas.size == (old @areas).size
  claim if succeeds {
    every index, area in old @areas {
      @areas[index] == Area { ..area, first_dip: spans[index].0, last_dip: spans[index].1 }
    }
  }

  claim keeps_lengths(old @dips, @dips)

  moved = List.filled_by(spans.size, index => {
    Area { ..@areas[index], first_dip: spans[index].0, last_dip: spans[index].1 }
  })

  for index, area in moved { @check_move(@areas[index], area.first_dip, area.last_dip) }

  // A length that's fixed or done was meant for the areas in its dip, so that dip has to stay.
  for dip, length in @dips {
    if length is :proposed or (dip < dip_count and opens_same(@areas, moved, dip)) { continue }
    fail if @is_done(dip) { Refusal.dip_is_done(dip) } else { Refusal.dip_is_fixed(dip) }
  }

  @dips = List.filled_by(dip_count, dip => if dip < @dips.size { @dips[dip] } else { :proposed })
  @areas = moved
}

// Whether each dip that was fixed or done is as it was, and all of the others are proposed.
pub spec fn keeps_lengths(before: [Dip], after: [Dip]) -> Bool {
  every dip, length in before { length is :proposed or after.get(dip) == length }
    and every dip, length in after { length is :proposed or before.get(dip) == length }
}

fn opens_same(before: [Area], after: [Area], dip: Size) -> Bool {
  every index, area in before { area.is_open_in(dip) == after[index].is_open_in(dip) }
}
