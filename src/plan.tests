import ./samples { Sketch, finish, harbor, names_open_in, seascape, spans_of }

test "a new area has the lightest tone and is open throughout" {
  var plan = harbor()
  plan.add_area("  Gulls ")
  expect plan.areas[4] == Area { name: "Gulls", tone: 0, first_dip: 0, last_dip: 2 }
  expect plan.target(4) == 30
}

test "an area needs a strip, and a name of its own" {
  var empty = Plan.new(), plan = harbor()
  expect empty.add_area("Sky") fails :no_strip
  expect plan.add_area(each("", " ", "\u{3000}", "a\nb", "\x1b[2J")) fails :bad_name
  expect plan.add_area("sky ") fails :name_taken("Sky")
  expect plan.rename_area(1, "SKY") fails :name_taken("Sky")
  expect plan == harbor()

  plan.rename_area(0, "SKY")
  expect plan.areas[0].name == "SKY"
}

test "a tone has to be on the strip" {
  var plan = harbor()
  expect plan.set_tone(0, each(-1, 4)) fails :no_such_tone
  expect plan.set_strip(Strip.parse("1m 2m 3m")) fails :tone_in_use("Boat", 3)
  expect plan == harbor()
}

test "a new strip retimes the tones" {
  var plan = harbor()
  plan.set_strip(Strip.parse("1m 2m 4m 8m"))
  expect plan.target(1) == 240
}

test "drawing and varnishing move, and push each other along" {
  var plan = harbor()
  plan.draw_before(0, 1)
  plan.draw_before(1, 1)
  plan.varnish_after(2, 1)
  plan.varnish_after(3, 0)
  expect spans_of(plan) == [(2, 2), (2, 2), (1, 2), (1, 1)]
}

test "a new dip has the same areas open as the one before it" {
  var plan = harbor()
  plan.fix_dip(1, 45)
  plan.add_dip_after(1)
  expect spans_of(plan) == [(1, 1), (1, 3), (1, 4), (4, 4)]
  expect plan.dips == [:proposed, :fixed(45), :proposed, :proposed]
}

test "removing a dip undoes adding it" {
  var plan = harbor()
  dip = each(0..3)
  plan.add_dip_after(dip)
  plan.remove_dip(dip + each(0, 1))
  expect plan == harbor()
}

test "a dip stays if nothing else bites an area" {
  var empty = Plan.new(), plan = harbor()
  expect empty.remove_dip(0) fails :only_dip
  expect plan.remove_dip(2) fails :only_dip_of("Mast")

  plan.remove_area(3)
  plan.remove_dip(2)
  expect spans_of(plan) == [(1, 1), (1, 2), (1, 2)]
}

test "a dip is done at its real time, even if she had fixed another" {
  var plan = seascape()
  plan.fix_dip(0, 35)
  finish(edit plan, 32)
  shown = ShownLength { length: 35, was_proposed: false }
  expect plan.dips == [:done(32, shown), :proposed, :proposed] and plan.next_dip() == 1
}

test "a done dip stays done when it's corrected, and only the last is taken back" {
  var plan = seascape([30, 110])
  expect plan.take_back_dip(0) fails :not_last_done(1)
  plan.correct_dip(0, 40)
  plan.free_dip(2)
  var corrected = seascape([40])
  corrected.finish_dip(110, shown: 90)
  expect plan == corrected

  plan.take_back_dip(1)
  expect plan == seascape([40])
}

test "no edit changes the done dips, or what lay open in them" {
  var plan = seascape([30, 110])
  expect plan.add_dip_after(0) fails :before_done(1)
  expect plan.remove_dip(1) fails :dip_is_done(1)
  expect plan.remove_area(0) fails :was_open("Sky", 0)
  expect plan.draw_before(2, each(1, 2)) fails :was_open("Boat", 0)
  expect plan.varnish_after(2, 0) fails :was_open("Boat", 1)
  expect plan.varnish_after(0, each(1, 2)) fails :was_covered("Sky", 1)
  expect plan == seascape([30, 110])
}

test "the varnishing that follows the last done dip is still to come" {
  var plan = seascape([30, 110])
  plan.varnish_after(1, 2)
  plan.varnish_after(2, 1)
  expect spans_of(plan) == [(1, 1), (1, 3), (1, 2)]
}

test "a new area is open from the first dip that isn't done, and needs one" {
  var plan = seascape([30, 90, 120])
  expect plan.add_area("Gull") fails :all_done
  for _ in 0..2 { plan.add_dip_after(2) }
  plan.add_area("Gull")
  expect spans_of(plan) == [(1, 1), (1, 2), (1, 5), (4, 5)]

  // This would push its drawing along.
  expect plan.varnish_after(3, 2) fails :was_covered("Gull", 2)
}

type Move = draw | varnish | remove

// Returns whether the move was allowed.
fn Plan.make(edit self, move: Move, area: Size, dip: Size) -> Bool {
  match move {
    :draw => @draw_before(area, dip)
    :varnish => @varnish_after(area, dip)
    :remove => @remove_area(area)
  } catch _ {
    return false
  }

  true
}

test "a move is refused just when it would change which areas lay open in a done dip" (
  sketch: Sketch,
  move: Move,
) {
  before = sketch.plan()
  for area in 0..before.areas.size {
    for dip in 0..before.dips.size {
      var plan = copy before, free = Sketch { ..sketch, done: 0 }.plan()
      expect free.make(move, area, dip)
      is_harmless = every done in 0..before.done_count() {
        names_open_in(free, done) == names_open_in(before, done)
      }

      expect plan.make(move, area, dip) == is_harmless
      expect plan.areas == if is_harmless { free.areas } else { before.areas }
    }
  }
}
