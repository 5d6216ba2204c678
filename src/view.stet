// What the screen shows, and what each key does.
import extra/term_ui as ui
import extra/tui { Run, Style }
import ./app { App, Question }
import ./checklist
import ./digits
import ./folder { NotSaved }
import ./grid
import ./swatches
import ./times { clock, in_words }

part bath

const warning_rows = 3
const strong = Style { bold: true }

// How tall a swatch is on a screen with this many rows. On a short one, the table needs the room.
table swatch_rows_for(rows: Size) -> Size {
  0..=17  => 0
  18..=29 => 1
  else    => 2
}

// This runs again after every key or timer, so change the state only inside a handler.
pub fn show(edit app: App, now: Moment, ring_bell: fn(), write_checklist: fn(Str) fails NotSaved) {
  // A notice lasts until the next key, which then goes on to its own handler.
  ui.intercept_keys(_ => {
    app.notice.clear()
    false
  })

  ui.column(height: :fill, padding: (1, 0), () => {
    title_line(app)
    match app.page {
      :planner => ui.with_size((_, rows) => planner(edit app, rows))
      :checklist => checklist_page(edit app)
      :bath => bath_page(edit app, now, ring_bell)
    }
  })

  if ui.is_pressed(:char('q')) { ui.quit() }
  if ui.is_pressed(:char('s')) { app.save_checklist(write_checklist) }
  if app.question is some(question) { question_dialog(edit app, question) }
}

fn title_line(app: App) {
  // This gets a row of its own, so that it can't hide an outdated checklist.
  if not app.save_problem.is_empty() {
    ui.label(app.save_problem, style: Style { color: :red, bold: true, reverse: true })
  }

  title = "Acid Bath Planner"
  mark = if app.is_checklist_stale() { "The saved checklist is out of date" } else { "" }
  ui.with_size(height: :fixed(1), (columns, _) => ui.row(() => {
    if columns > title.size + mark.size { ui.label(title, style: Style { bold: true }) }
    ui.spacer()
    ui.label(mark, style: Style { color: :yellow })
  }))
}

fn planner(edit app: App, rows: Size) {
  swatch_rows = swatch_rows_for(rows)
  if swatch_rows > 0 {
    height = swatches.height(swatch_rows)
    ui.canvas(height: :fixed(height), (edit frame) => swatches.draw(edit frame, app, swatch_rows))
  }

  if app.has_areas() {
    ui.canvas((edit frame) => grid.draw(edit frame, app))
    ui.label(selected_steps(app), style: Style { dim: true })
    dip_keys(edit app)
    area_keys(edit app)
  } else {
    if app.question is none {
      ui.text("\nPress a to name an area of your picture, such as the sky.")
    }

    ui.spacer()
  }

  warnings(app)
  notice_line(app)

  if ui.is_pressed(:char('a')) { app.ask(:add_area) }
  if ui.is_pressed(:char('o')) { app.lay_out() }
  if ui.is_pressed(:char('t')) { app.ask(:set_strip) }
  if ui.is_pressed(:char('u')) { app.undo() }
  if ui.is_pressed(:char('c')) { app.turn_to(:checklist) }
  if ui.is_pressed(:char('b')) { app.turn_to(:bath) }
  key_line("Area", [
    ("a", "add"),
    ("1-9 + -", "tone"),
    ("r", "rename"),
    ("x", "remove"),
    ("o", "usual order"),
    ("arrows", "cursor"),
  ])
  key_line("Dip", [
    ("n", "new"),
    ("d", "draw before"),
    ("v", "varnish after"),
    ("f", if app.is_on_done_dip() { "correct✓" } else { "fix time*" }),
    ("p", if app.is_on_done_dip() { "take back" } else { "propose" }),
    ("X", "remove"),
  ])
  key_line("Plan", [
    ("t", "test strip"),
    ("b", "bath"),
    ("c", "checklist"),
    ("s", "save checklist"),
    ("u", "undo"),
    ("q", "quit"),
  ])
}

fn checklist_page(edit app: App) {
  lines = app.checklist.value.lines()
  ui.separator()
  ui.scroll_list("checklist", lines.size, index => ui.text(lines[index]))
  ui.separator()
  notice_line(app)
  if ui.is_pressed(:char('c')) or ui.is_pressed(:escape) { app.turn_to(:planner) }
  key_line("Keys", [("arrows", "scroll"), ("s", "save checklist"), ("c", "back"), ("q", "quit")])
}

// While a question is open, its dialog shows the notice.
fn notice_line(app: App) {
  ui.label(if app.question is none { app.notice } else { "" }, style: Style { color: :cyan })
}

fn key_line(title: Str, keys: [(Str, Str)]) {
  muted = Style { dim: true }
  var runs: List<Run> = [Run { text: title.pad_end(4), style: muted }]
  for (key, action) in keys {
    runs.push(Run { text: "  {key} ", style: Style { bold: true } })
    runs.push(Run { text: action, style: muted })
  }

  ui.styled_text(runs, wraps: false)
}

// The selected row of the table, in words.
fn selected_steps(app: App) -> Text {
  area = app.schedule.plan.areas[app.area]
  is_left_open = area.last_dip == app.schedule.plan.dips.size - 1
  ending = if is_left_open { "leave it open" } else { "varnish it after dip {area.last_dip + 1}" }
  "{area.name}: draw it before dip {area.first_dip + 1}, and {ending}."
}

fn dip_keys(edit app: App) {
  if ui.is_pressed(:left) { app.move_cursor(right: -1) }
  if ui.is_pressed(:right) { app.move_cursor(right: 1) }
  if ui.is_pressed(:char('d')) { app.draw_here() }
  if ui.is_pressed(:char('v')) { app.varnish_here() }
  if ui.is_pressed(:char('n')) { app.add_dip() }
  if ui.is_pressed(:char('X')) { app.remove_dip() }
  if ui.is_pressed(:char('f')) {
    app.ask(if app.is_on_done_dip() { :correct_dip } else { :fix_dip })
  }

  if ui.is_pressed(:char('p')) {
    if app.is_on_done_dip() { app.take_back_dip() } else { app.free_dip() }
  }
}

fn area_keys(edit app: App) {
  if ui.is_pressed(:up) { app.move_cursor(down: -1) }
  if ui.is_pressed(:down) { app.move_cursor(down: 1) }
  for tone, digit in "123456789".char_list() {
    if ui.is_pressed(:char(digit)) { app.set_tone(tone) }
  }

  if ui.is_pressed(:char('+')) { app.shift_tone(1) }
  if ui.is_pressed(:char('-')) { app.shift_tone(-1) }
  if ui.is_pressed(:char('r')) { app.ask(:rename_area) }
  if ui.is_pressed(:char('x')) { app.remove_area() }
}

fn warning_count_line(app: App, hint: Str) {
  ui.row(gap: 1, () => {
    if not app.warnings.is_empty() {
      ui.label(app.warnings.size.with_noun("warning", "warnings"), style: Style {
        color: :red,
        bold: true,
      })

      ui.label(hint, style: Style { dim: true })
    }

    ui.column(width: :fill, () => ui.separator())
  })
}

// These get a fixed number of rows, so that many of them can't crowd out the table.
fn warnings(app: App) {
  warning_count_line(app, hint: "(c shows the full text)")
  ui.column(height: :fixed(warning_rows), style: Style { color: :red }, () => {
    for warning in app.warnings.first_items(warning_rows) { ui.text("! {warning}") }
  })
}

table wording(question: Question) -> (Str, Str) {
  :set_strip   => ("Your test strip", "How long was each patch in the bath, in all? Start with the lightest, as in: 30s 1m 2m 4:30")
  :add_area    => ("New area", "What's this part of the picture called?")
  :rename_area => ("Rename the area", "What's this part of the picture called?")
  :fix_dip     => ("Fix this dip's length", "How long, as in 1:30, 90s or 4m? The other dips will make up for it if they can.")
  :correct_dip => ("Correct this dip's time", "How long did it really take, as in 1:30, 90s or 4m? It stays done.")
  :finish_dip  => ("The time that this dip took", "How long was the plate in the bath, as in 1:30, 90s or 4m? The dip is then done.")
}

fn question_dialog(edit app: App, question: Question) {
  (title, prompt) = wording(question)
  ui.dialog(question.name, title, width: :fixed(60), gap: 1, () => {
    ui.text(prompt)
    if ui.text_input("answer", edit app.answer) { app.submit_answer() }
    if ui.is_pressed(:escape) { app.cancel_question() }
    if app.notice.is_empty() {
      ui.label("Enter accept  Esc cancel", style: Style { dim: true })
    } else {
      ui.text(app.notice, style: Style { color: :red })
    }
  })
}
