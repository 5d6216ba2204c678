// The page that she has beside her at the bath, with one dip at a time.
part of view

// How often the clock is read while the timer runs.
const tick = 100ms

// The large digits leave this many rows for the dip's heading and a few of its steps.
const other_rows = 10

fn bath_page(edit app: App, now: Moment, ring_bell: fn()) {
  if app.is_timing() and ui.every("clock", tick) { app.ring_if_due(now, ring_bell) }

  if app.schedule.plan.next_dip() is some(dip) {
    ui.with_size((columns, rows) => dip_section(app, dip, now, columns, rows))
  } else {
    done_section(app)
  }

  notice_line(app)
  if app.is_timing() { timer_keys(edit app, now) } else { waiting_keys(edit app, now) }
}

fn dip_section(app: App, dip: Size, now: Moment, columns: Size, rows: Size) {
  schedule = app.schedule
  length = schedule.lengths[dip]
  ui.label("Dip {dip + 1} of {schedule.lengths.size}  Length {clock(length)}", style: strong)
  if schedule.plan.timer is some(timer) {
    countdown(length - timer.elapsed(now), columns, rows - other_rows)
  } else {
    ui.text(if length == 0 { checklist.keep_out } else { "Press Space as the plate goes in." })
  }

  step_list(
    app,
    checklist.round_for(schedule.plan.areas, dip, length).preparation(schedule.plan.areas),
  )
}

// The words come first, where the dialog for `f` doesn't cover them.
fn countdown(left: Int, columns: Int, rows: Int) {
  time = clock(left.abs())
  style = Style { color: if left > 0 { :usual } else { :red }, bold: true }
  if left > 0 {
    ui.text("{time} left", style: style)
  } else {
    ui.text("Take the plate out!  {time} over", style: Style { ..style, reverse: true })
  }

  large = digits.enlarge(if left < 0 { "+{time}" } else { time }, columns, rows)
  if large.is_empty() { return }
  ui.column(padding: (0, 1), style: style, () => {
    for line in large { ui.label(line, align: :center) }
  })
}

fn done_section(app: App) {
  ui.label("All dips are done.", style: strong)
  ui.text("Time in the bath: {in_words(app.schedule.lengths.sum())}")
  step_list(app, [])
}

// The warnings follow the steps. Each dip has a list of its own, so that it starts at the top.
fn step_list(app: App, steps: [Text]) {
  warning_count_line(app, hint: if steps.is_empty() { "" } else { "(after the steps)" })
  ui.scroll_list(
    "steps {app.schedule.plan.done_count()}",
    steps.size + app.warnings.size,
    index => {
      if index < steps.size {
        ui.text(steps[index])
      } else {
        ui.text("! {app.warnings[index - steps.size]}", style: Style { color: :red })
      }
    },
  )

  ui.separator()
}

fn timer_keys(edit app: App, now: Moment) {
  key_line("Dip", [
    ("Enter", "stop the timer"),
    ("f", "type the time it took"),
    ("u", "cancel the timer"),
  ])
  key_line("Keys", [
    ("arrows", "scroll"),
    ("s", "save checklist"),
    ("q", "quit, and leave the timer running"),
  ])
  if ui.is_pressed(:enter) { app.stop_timer(now) }
  if ui.is_pressed(:char('f')) { app.ask(:finish_dip) }
  if ui.is_pressed(:char('u')) { app.cancel_timer() }
}

fn waiting_keys(edit app: App, now: Moment) {
  if app.schedule.plan.next_dip() is some(dip) {
    action = if app.schedule.lengths[dip] == 0 { "mark it done" } else { "start the timer" }
    key_line("Dip", [("Space", action), ("f", "type the time it took")])
    if ui.is_pressed(:char(' ')) { app.start_dip(now) }
    if ui.is_pressed(:char('f')) { app.ask(:finish_dip) }
  }

  if ui.is_pressed(:char('u')) { app.undo() }
  if ui.is_pressed(:char('b')) or ui.is_pressed(:escape) { app.turn_to(:planner) }
  key_line("Keys", [
    ("arrows", "scroll"),
    ("s", "save checklist"),
    ("u", "undo"),
    ("b Esc", "back"),
    ("q", "quit"),
  ])
}
