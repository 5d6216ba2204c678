// The page that she has beside her at the bath, with one dip at a time.
part of view

fn bath_page(edit app: App) {
  if app.schedule.plan.next_dip() is some(dip) { dip_section(app, dip) } else { done_section(app) }
  notice_line(app)
  bath_keys(edit app)
}

fn dip_section(app: App, dip: Size) {
  schedule = app.schedule
  length = schedule.lengths[dip]
  ui.label("Dip {dip + 1} of {schedule.lengths.size}  Length {clock(length)}", style: strong)
  ui.text(if length == 0 { checklist.keep_out } else { "Press f to give the time that it took." })
  step_list(
    app,
    checklist.round_for(schedule.plan.areas, dip, length).preparation(schedule.plan.areas),
  )
}

fn done_section(app: App) {
  ui.label("All dips are done.", style: strong)
  ui.text("Time in the bath: {in_words(app.schedule.lengths.sum())}")
  step_list(app, [])
}

// The warnings follow the steps. Each dip has a list of its own, so that it starts at the top.
fn step_list(app: App, steps: [Text]) {
  warning_count_line(app, hint: if steps.is_empty() { "" } else { "(after the steps)" })
  ui.scroll_list("steps {app.schedule.plan.done_count}", steps.size + app.warnings.size, index => {
    if index < steps.size {
      ui.text(steps[index])
    } else {
      ui.text("! {app.warnings[index - steps.size]}", style: Style { color: :red })
    }
  })

  ui.separator()
}

fn bath_keys(edit app: App) {
  if app.schedule.plan.next_dip() is some(dip) {
    if app.schedule.lengths[dip] == 0 and ui.is_pressed(:char(' ')) { app.skip_dip() }
    if ui.is_pressed(:char('f')) { app.ask(:time_taken) }
    key_line("Dip", [("Space", "done"), ("f", "type the time it took")])
  }

  if ui.is_pressed(:char('u')) { app.undo() }
  if ui.is_pressed(:char('b')) or ui.is_pressed(:escape) { app.turn_to(:planner) }
  key_line("Keys", [
    ("arrows", "scroll"),
    ("s", "save checklist"),
    ("u", "undo"),
    ("b Esc", "back"),
    ("q", "quit"),
  ])
}
