// The state of the interface, and what she can do to it. Nothing here knows about the screen.
import ./checklist
import ./checklist_file { ChecklistFile }
import ./clashes
import ./folder { NotSaved }
import ./plan { Plan }
import ./refusal { Refusal }
import ./schedule { Schedule }
import ./strip { BadStrip, Strip }
import ./timer { Timer }
import ./times { BadTime, Seconds }
import ./usual_order

// Each question is named for the edit of the plan that its answer makes.
pub type Question = set_strip | add_area | rename_area | fix_dip | correct_dip | finish_dip

pub type Page = planner | checklist | bath

// The app is copied for each key, so its large parts are Frozen.
pub type App {
  pub readonly schedule: Frozen<Schedule>,
  pub readonly warnings: Frozen<List<Text>>,
  pub readonly checklist: Frozen<Text>,
  pub checklist_file: ChecklistFile = ChecklistFile.new(),
  pub readonly page: Page = :planner,
  past: List<Frozen<Plan>> = [],
  // Whether she has changed the plan in this run, even if she has undone that since.
  pub readonly was_edited: Bool = false,
  // The cursor's row and column. The row is 0 if there are no areas.
  pub readonly area: Size = 0,
  pub readonly dip: Size = 0,
  pub readonly question: Question? = none,
  pub answer: Text = "",
  // What came of the last key, such as why it was refused.
  pub notice: Text = "",
  // Why the plan couldn't be saved, for as long as that lasts.
  pub save_problem: Text = "",
}
  // The warnings and the checklist are never those of an earlier schedule.
  claim @warnings.value == clashes.warnings(@schedule.value)
  claim @checklist.value == checklist.text(@schedule.value)
  // A running timer is never out of sight.
  claim @schedule.plan.timer is none or @page is :bath

// A plan can't have areas until it has a strip, so a new one starts by asking for that.
pub fn App.new(take plan: Plan) -> App {
  schedule = Frozen.of(Schedule.new(plan))
  App {
    schedule,
    warnings: Frozen.of(clashes.warnings(schedule.value)),
    checklist: Frozen.of(checklist.text(schedule.value)),
    page: if schedule.plan.timer is none { :planner } else { :bath },
    question: if schedule.plan.strip.patches.is_empty() { :set_strip } else { none },
  }
}

pub fn App.has_areas(self) -> Bool { not @schedule.plan.areas.is_empty() }

pub fn App.is_timing(self) -> Bool { @schedule.plan.timer is not none }

pub fn App.is_on_done_dip(self) -> Bool { @schedule.plan.is_done(@dip) }

pub fn App.is_checklist_stale(self) -> Bool { @checklist_file.is_stale(@checklist.value) }

pub fn App.save_checklist(edit self, write: fn(Str) fails NotSaved) {
  @checklist_file.save(@checklist.value, write) catch e {
    @notice = "The checklist isn't saved: {e.reason()}"
    return
  }

  @notice = "Saved checklist.txt in the plan's folder."
}

fn App.set_plan(edit self, take plan: Plan) {
  @area = min(@area, max(plan.areas.size - 1, 0))
  @dip = min(@dip, plan.dips.size - 1)
  @schedule = Frozen.of(Schedule.new(plan))
  @warnings = Frozen.of(clashes.warnings(@schedule.value))
  @checklist = Frozen.of(checklist.text(@schedule.value))
  if @schedule.plan.areas.is_empty() { @page = :planner }
  if @schedule.plan.timer is not none { @page = :bath }
}

// Every edit that changes the plan ends here, as one step of undo.
fn App.step_to(edit self, take changed: Plan) {
  @past.push(Frozen.of(@schedule.plan))
  @was_edited = true
  @set_plan(changed)
}

// Tries an edit. If it's refused, the plan stays as it was and the notice says why.
fn App.change(edit self, action: fn(edit Plan) fails Refusal | BadStrip | BadTime) -> Bool {
  var changed = copy @schedule.plan
  action(edit changed) catch e {
    @notice = match e {
      Refusal(refusal) => refusal.message()
      BadStrip(problem) => Text(problem.message)
      BadTime(problem) => problem.message()
    }

    return false
  }

  @notice.clear()
  if changed != @schedule.plan { @step_to(changed) }
  true
}

pub fn App.undo(edit self) {
  claim if (old @past).last() is some(earlier) { @schedule.plan == earlier.value }

  earlier = @past.pop() else {
    @notice = "There's nothing to undo."
    return
  }

  @set_plan(earlier.into_owned())
}

pub fn App.turn_to(edit self, page: Page) {
  require not @is_timing()

  if page is :bath and not @has_areas() {
    @notice = Refusal.no_areas.message()
  } else {
    @page = page
  }
}

pub fn App.move_cursor(edit self, down: Int = 0, right: Int = 0) {
  if 0 <= @dip + right < @schedule.plan.dips.size { @dip += right }
  if 0 <= @area + down < @schedule.plan.areas.size { @area += down }
}

pub fn App.set_tone(edit self, tone: Int) {
  area = @area
  _ = @change((edit plan) => plan.set_tone(area, tone))
}

pub fn App.shift_tone(edit self, by: Int) { @set_tone(@schedule.plan.areas[@area].tone + by) }

pub fn App.remove_area(edit self) {
  area = @area
  name = Text(@schedule.plan.areas[area].name)
  if @change((edit plan) => plan.remove_area(area)) { @notice = "Removed {name}. Press u to undo." }
}

pub fn App.draw_here(edit self) {
  (area, dip) = (@area, @dip)
  _ = @change((edit plan) => plan.draw_before(area, dip))
}

pub fn App.varnish_here(edit self) {
  (area, dip) = (@area, @dip)
  _ = @change((edit plan) => plan.varnish_after(area, dip))
}

pub fn App.add_dip(edit self) {
  dip = @dip
  if @change((edit plan) => plan.add_dip_after(dip)) { @dip += 1 }
}

pub fn App.remove_dip(edit self) {
  dip = @dip
  if @change((edit plan) => plan.remove_dip(dip)) {
    @notice = "Removed dip {dip + 1}. Press u to undo."
  }
}

pub fn App.free_dip(edit self) {
  dip = @dip
  _ = @change((edit plan) => plan.free_dip(dip))
}

pub fn App.take_back_dip(edit self) {
  dip = @dip
  _ = @change((edit plan) => plan.take_back_dip(dip))
}

pub fn App.lay_out(edit self) {
  // It gives the usual order, or else changes nothing.
  claim @schedule.plan == old @schedule.plan
    or usual_order.is_usual_order(@schedule.plan.areas, @schedule.plan.dips.size)

  // It takes no area further from its target.
  claim every area in 0..(old @schedule).times.size {
    @schedule.miss(area).abs() <= (old @schedule).miss(area).abs()
  }

  // It's one step of undo if it changes the plan, and otherwise none.
  claim if @schedule.plan == old @schedule.plan {
    @past == old @past
  } else {
    @past == old @past + [Frozen.of(old @schedule.plan)]
  }

  usual = usual_order.lay_out(@schedule.value) catch e {
    @notice = e.message()
    return
  }

  if usual == @schedule.plan {
    @notice = "The plan is already in that order."
  } else {
    @notice = "Laid out {usual.dips.size.with_noun("dip", "dips")}. Press u to undo."
    @step_to(usual)
  }
}

// The length of the first dip that isn't done.
fn App.next_length(self) -> Int { @schedule.lengths[@schedule.plan.done_count()] }

// A dip of no time needs no timer.
pub fn App.start_dip(edit self, now: Moment) {
  if @next_length() == 0 { return @finish_dip(0) }
  @set_timer(Timer { started_at: now })
}

pub fn App.stop_timer(edit self, now: Moment) {
  timer = @schedule.plan.timer else return
  length = Seconds.of(timer.elapsed(now)) else {
    @notice = "That's too long for a bath. Press f to type the time that it took."
    return
  }

  @finish_dip(length)
}

// The bell rings once for each timer, as soon as its time is found to be up.
pub fn App.ring_if_due(edit self, now: Moment, ring_bell: fn()) {
  timer = @schedule.plan.timer else return
  if timer.has_rung or timer.elapsed(now) < @next_length() { return }
  ring_bell()
  @set_timer(Timer { ..timer, has_rung: true })
}

pub fn App.cancel_timer(edit self) {
  @set_timer(none)
  @notice = "Canceled the timer."
}

// This isn't a step for undo. A stop is, and the plan that it leaves behind still has the timer.
fn App.set_timer(edit self, timer: Timer?) {
  var changed = copy @schedule.plan
  changed.set_timer(timer)
  @set_plan(changed)
}

fn App.finish_dip(edit self, took: Seconds) {
  var changed = copy @schedule.plan
  changed.finish_dip(took, shown: @next_length())
  @notice.clear()
  @step_to(changed)
}

// Returns false if her answer isn't a time.
fn App.finish_dip_as_typed(edit self) -> Bool {
  took = times.parse(@answer) catch e {
    @notice = e.message()
    return false
  }

  @finish_dip(took)
  true
}

pub fn App.ask(edit self, question: Question) {
  if question is :add_area and @schedule.plan.strip.patches.is_empty() { return @ask(:set_strip) }
  if question is :add_area and @schedule.plan.is_all_done() {
    @notice = Refusal.all_done.message()
    return
  }

  @question = question
  @answer = match question {
    :set_strip => @schedule.plan.strip.as_typed()
    :add_area => ""
    :rename_area => Text(@schedule.plan.areas[@area].name)
    :fix_dip | :correct_dip | :finish_dip => ""
  }
}

pub fn App.cancel_question(edit self) { @question = none }

// An answer that's refused leaves the question open, so that she can mend it.
pub fn App.submit_answer(edit self) {
  question = @question else return
  answer = @answer
  (area, dip) = (@area, @dip)
  is_accepted = match question {
    :set_strip => @change((edit plan) => plan.set_strip(Strip.parse(answer)))
    :add_area => @change((edit plan) => plan.add_area(answer))
    :rename_area => @change((edit plan) => plan.rename_area(area, answer))
    :fix_dip => @change((edit plan) => plan.fix_dip(dip, times.parse(answer)))
    :correct_dip => @change((edit plan) => plan.correct_dip(dip, times.parse(answer)))
    :finish_dip => @finish_dip_as_typed()
  }

  if not is_accepted { return }

  @question = none
  if question is :add_area {
    @area = @schedule.plan.areas.size - 1
    @notice = "Now press the number of its tone."
  }
}
