// Runs the app on a screen of its own, with no terminal, for the other tests.
import extra/term_ui as ui
import extra/tui { Frame }
import ./app { App }
import ./plan { Plan }
import ./view

pub const down = "\x1b[B"
pub const up = "\x1b[A"
pub const left = "\x1b[D"
pub const right = "\x1b[C"
pub const escape = "\x1b"
pub const erase_line = "\x15"

pub data Desk { app: App, session: ui.Session }

pub fn Desk.new(take plan: Plan, columns: Int = 80, rows: Int = 24) -> Desk {
  Desk { app: App.new(plan), session: ui.Session.new((columns, rows)) }
}

// Returns the screen after these keys, with its colors.
pub fn Desk.frame_after(edit self, keys: Str) -> Frame {
  @session.send_keys(keys)
  @session.render((edit provider) => with ui.View = edit provider {
    view.show(edit @app, _ => {})
  })
}

// Returns the text on the screen after these keys.
pub fn Desk.press(edit self, keys: Str) -> Text { @frame_after(keys).text() }

// Whether the screen has these words, however far apart they're spaced.
pub fn shows(screen: Str, words: Str) -> Bool { screen.words().list().join(" ").contains(words) }
