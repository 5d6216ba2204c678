// Runs the app on a screen of its own, with no terminal, for the other tests.
import extra/term_ui as ui
import extra/tui { Frame }
import ./app { App }
import ./plan { Plan }
import ./view

pub const down = "\x1b[B"
pub const up = "\x1b[A"
pub const left = "\x1b[D"
pub const right = "\x1b[C"
pub const escape = "\x1b"
pub const erase_line = "\x15"

// `saved` is the checklist that was last handed over to be saved.
pub data Desk {
  app: App,
  session: ui.Session,
  saved: Text = "",
  bells: Int = 0,
  now: Moment = Moment.from_ms(1_800_000_000_700),
}

pub fn Desk.new(take plan: Plan, columns: Int = 80, rows: Int = 24) -> Desk {
  Desk { app: App.new(plan), session: ui.Session.new((columns, rows)) }
}

// Returns the screen after these keys, with its colors.
pub fn Desk.frame_after(edit self, keys: Str) -> Frame {
  @session.send_keys(keys)
  @session.render((edit provider) => with ui.View = edit provider {
    view.show(edit @app, @now, () => { @bells += 1 }, text => { @saved = text })
  })
}

// Returns the text on the screen after these keys.
pub fn Desk.press(edit self, keys: Str) -> Text { @frame_after(keys).text() }

// Returns the text on the screen once this much time has passed.
pub fn Desk.wait(edit self, time: Duration) -> Text {
  @now += time
  @session.advance(time)
  @press("")
}

// Opens the checklist and scrolls through it, and returns every row that came into view.
pub fn Desk.read_checklist(edit self) -> Text {
  var rows = checklist_rows(@press("c")), passed = List<Text>()
  loop {
    next = checklist_rows(@press(down))
    if next == rows { return (passed + rows).join("\n") }
    passed.push(rows[0])
    rows = next
  }
}

// These lie between two rules, and have a scrollbar beside them.
fn checklist_rows(screen: Str) -> List<Text> {
  lines = screen.lines()
  lines[2..lines.size - 3].map(line => line.replace("┃", "").replace("│", ""))
}

// Whether the screen has these words, however far apart they're spaced.
pub fn shows(screen: Str, words: Str) -> Bool { screen.words().list().join(" ").contains(words) }
