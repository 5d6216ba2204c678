import ./plan { Plan }
import ./samples { harbor }

const down = "\x1b[B"
const escape = "\x1b"
const erase_line = "\x15"

// The app on a screen of its own, with no terminal.
type Desk { app: App, session: ui.Session }

fn Desk.new(take plan: Plan) -> Desk {
  Desk { app: App.new(plan), session: ui.Session.new((80, 24)) }
}

// Returns the text on the screen after these keys.
fn Desk.press(edit self, keys: Str) -> Text {
  @session.send_keys(keys)
  @session.render((edit provider) => with ui.View = edit provider { show(edit @app) }).text()
}

// Whether the screen has these words, however far apart they're spaced.
fn shows(screen: Str, words: Str) -> Bool { screen.words().list().join(" ").contains(words) }

test "a new plan asks for the strip, and then takes areas and their tones" {
  var desk = Desk.new(Plan.new())
  expect shows(desk.press(""), "Your test strip")
  expect shows(desk.press("30s 1m 2m\r"), "Press a to name an area")
  expect shows(desk.press("aquay\r"), "> quay 1 0:30 0:30")
  expect shows(desk.press("3"), "> quay 3 2:00 2:00")
  expect shows(desk.press("-"), "> quay 2 1:00 1:00")
  expect shows(desk.press("++"), "Your test strip doesn't have that tone.")
  expect not shows(desk.press(down), "doesn't have that tone")
}

test "adding an area asks for the strip again if she skipped it" {
  var desk = Desk.new(Plan.new())
  expect not shows(desk.press(escape), "Your test strip")
  expect shows(desk.press("a"), "Your test strip")
}

test "a refused answer stays, to be mended" {
  var desk = Desk.new(Plan.new())
  expect shows(desk.press("30s 2\r"), "Minutes or seconds? Write 2m or 2s.")
  _ = desk.press("m\r")
  expect desk.app.schedule.plan.strip.patches == [30, 120]
}

test "an area is renamed and removed, and both are undone" {
  var desk = Desk.new(harbor())
  expect shows(desk.press("{down}r{erase_line}sky\r"), "already an area called Sky")
  expect shows(desk.press("line\r"), "> skyline 3")
  expect not shows(desk.press("x"), "skyline 3")
  expect shows(desk.press("uuu"), "nothing to undo")
  expect desk.app.schedule.plan == harbor()
}

test "two areas in the wrong order are both named" {
  var desk = Desk.new(Plan.new())
  expect shows(desk.press("1m 4m\raSky\raBoat\r2"), "! Boat should be darker than Sky")
}
