// What the screen shows, and what each key does.
import extra/term_ui as ui
import extra/tui { Style }
import ./app { App, Question }
import ./grid

const max_warnings_shown = 2

// This runs again after every key or timer, so change the state only inside a handler.
pub fn show(edit app: App) {
  // A notice lasts until the next key, which then goes on to its own handler.
  ui.intercept_keys(_ => {
    app.notice.clear()
    false
  })

  ui.column(height: :fill, padding: (1, 0), () => {
    ui.label("Acid Bath Planner", style: Style { bold: true })
    planner(edit app)
  })

  if app.question is some(question) { question_dialog(edit app, question) }
}

fn planner(edit app: App) {
  if app.has_areas() {
    ui.canvas((edit frame) => grid.draw(edit frame, app))
    area_keys(edit app)
  } else {
    ui.text("\nPress a to name an area of your picture, such as the sky.")
    ui.spacer()
  }

  ui.separator()
  warnings(app)
  ui.label(if app.question is none { app.notice } else { "" }, style: Style { color: :cyan })

  if ui.is_pressed(:char('a'), help: "add area") { app.ask(:new_area) }
  if ui.is_pressed(:char('t'), help: "test strip") { app.ask(:strip_times) }
  if ui.is_pressed(:char('u'), help: "undo") { app.undo() }
  if ui.is_pressed(:char('q'), help: "quit") { ui.quit() }
  ui.key_help()
}

fn area_keys(edit app: App) {
  if ui.is_pressed(:up) { app.move_cursor(down: -1) }
  if ui.is_pressed(:down) { app.move_cursor(down: 1) }
  for tone, digit in "123456789".char_list() {
    if ui.is_pressed(:char(digit)) { app.set_tone(tone) }
  }

  if ui.is_pressed(:char('+'), help: "darker") { app.shift_tone(1) }
  if ui.is_pressed(:char('-'), help: "lighter") { app.shift_tone(-1) }
  if ui.is_pressed(:char('r'), help: "rename") { app.ask(:area_name) }
  if ui.is_pressed(:char('x'), help: "remove area") { app.remove_area() }
}

fn warnings(app: App) {
  style = Style { color: :red, bold: true }
  for warning in app.warnings.first_items(max_warnings_shown) {
    ui.text("! {warning}", style: style)
  }

  hidden = app.warnings.size - max_warnings_shown
  if hidden > 0 { ui.label("! And {hidden} more.", style: style) }
}

table wording(question: Question) -> (Str, Str) {
  :strip_times => ("Your test strip", "How long was each patch in the bath, in all? Start with the lightest, as in: 30s 1m 2m 4:30")
  :new_area    => ("New area", "What's this part of the picture called?")
  :area_name   => ("Rename the area", "What's this part of the picture called?")
}

fn question_dialog(edit app: App, question: Question) {
  (title, prompt) = wording(question)
  ui.dialog(question.name, title, width: :fixed(60), gap: 1, () => {
    ui.text(prompt)
    if ui.text_input("answer", edit app.answer) { app.submit_answer() }
    if ui.is_pressed(:escape) { app.cancel_question() }
    if app.notice.is_empty() {
      ui.label("Enter accept  Esc cancel", style: Style { dim: true })
    } else {
      ui.text(app.notice, style: Style { color: :red })
    }
  })
}
