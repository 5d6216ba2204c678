// Runs the real main on a simulated machine, where waiting takes no time, for the other tests.
import extra/tui
import server/scenarios { HostProcess, becomes_true, read_file, start_command, write_file }
import ./main
import ./plan { Plan }

pub fn on_machine(scene: fn()) { scenarios.run(main.main, autostart: false, scene) }

pub fn screen(app: HostProcess) -> Text {
  var pane = tui.Pane.new(80, 24, 0)
  _ = pane.push(app.terminal_output().bytes)
  pane.frame(0).text()
}

// Types the keys, and waits for the screen to show the text.
pub fn press(app: HostProcess, keys: Str, expected: Str) {
  app.type_text(keys)
  expect becomes_true(2s, () => screen(app).contains(expected))
}

// Starts the program on the folder plate/ as it is, and waits for the screen to show the text.
pub fn open_plate(expected: Str) -> HostProcess {
  app = start_command("plate", has_terminal: true)
  expect becomes_true(2s, () => screen(app).contains(expected))
  app
}

// Puts this plan in that folder first.
pub fn open_with(plan: Plan) -> HostProcess {
  write_file("plate/plan.json", plan.to_json())
  open_plate("> {plan.areas[0].name}")
}

pub fn saved_plan() -> Plan {
  Plan.from_json(read_file("plate/plan.json") else panic("it's missing"))
}

pub table Exit | code: Int | code_if_unsaved: Int {
  quit_key     | 0         | 1
  control_c    | 130       | 1
  terminated   | 143       | 143
  hung_up      | 129       | 129
}

// Returns the exit code.
pub fn leave(app: HostProcess, exit: Exit = :quit_key) -> Int {
  match exit {
    :quit_key => app.type_text("q")
    :control_c => app.type_text("\x03")
    :terminated => app.signal(:term)
    :hung_up => app.signal(:hup)
  }

  app.wait_for_exit(2s) else panic("it's still running")
}
