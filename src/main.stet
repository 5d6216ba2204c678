// acid-bath FOLDER
//
// Plans the dips for an etching plate, on a full screen. The plan is saved in FOLDER as it changes.
import cli
import io
import screen_io { ScreenIo }
import terminal
import extra/term_ui as ui
import ./app { App }
import ./folder
import ./plan { Plan }
import ./plan_file { PlanFile }
import ./view

// Plans the dips for an etching plate, and keeps the plan and its checklist in FOLDER.
data Options { folder: cli.File }

Options is cli.Cli { folder as "FOLDER" }

// How long the program has to finish after a signal such as SIGTERM.
const time_to_stop = 5s
const save_interval = 200ms
const checklist_interval = 1s

// Nothing is written unless the folder has been locked, and its plan read or found to be missing.
claim before io.save(_, _, _) { folder.lock returned _ and folder.load_plan returned _ }
claim before io.update(_, _, _, _) { folder.lock returned _ and folder.load_plan returned _ }
claim never uses files except [files.read, folder.lock, io.save, io.update]

type State { app: App, plan_file: PlanFile }

// A save that fails is shown, and tried again until it works.
fn State.autosave(edit self, path: Path) {
  // The start or the end of a dip can't be done over after a crash, so those don't wait.
  is_urgent = ui.has_changed("is timing", "{@app.is_timing()}")
  if not @plan_file.is_stale(@app.schedule.plan) { return @app.save_problem.clear() }
  if ui.every("save", save_interval) or is_urgent { @save_or_show_problem(path) }

  // Ctrl-Z goes on to suspend the program, and its timers with it.
  ui.intercept_keys(event => {
    if event is :key(:char('z'), :ctrl) { @save_or_show_problem(path) }
    false
  })
}

fn State.save_or_show_problem(edit self, path: Path) {
  @plan_file.save(path, @app.schedule.plan) catch e {
    @app.save_problem = "Your plan isn't saved: {e.reason()}"
  }
}

fn ring_bell() { _ = ScreenIo.draw("\x07") }

// Takes over the terminal, runs the view until it ends, and then puts the terminal back.
fn run_on_screen(edit state: State, path: Path) -> ui.Ending {
  (ending, received) = terminal.full_screen(time_to_stop, screen => with ScreenIo = screen.io() {
    options = ui.Options { uses_mouse: false }
    ui.run(edit state, options, (edit draft, edit provider) => with ui.View = edit provider {
      draft.autosave(path)  // This comes first, so that the frame shows how it went.
      if ui.every("checklist", checklist_interval) { draft.app.checklist_file.reread(path) }
      view.show(
        edit draft.app,
        Clock.now(),
        () => ring_bell(),
        text => folder.save_checklist(path, text),
      )
    })
  })

  // If a signal stopped the program, it exits by that signal once main has returned.
  if received is some(signal) { Signals.exit_with_signal(signal) }
  ending
}

fn edit_plan(path: Path) -> u8 {
  // Once her plan has been read, nothing else in the folder keeps her from it.
  claim after folder.load_plan returned _ { run_on_screen called }

  _lock = folder.lock(path)
  loaded = folder.load_plan(path)
  opened = loaded else Plan.new()
  plan_file = PlanFile.new(opened, is_new_plate: loaded is none)
  var state = State { app: App.new(opened), plan_file }
  state.app.checklist_file.reread(path)
  var exit_code: u8 = match run_on_screen(edit state, path) {
    :quit => 0
    :interrupted => 130  // as a shell reports Ctrl-C
  } catch e {
    io.report(1, "acid-bath: can't use the terminal: {e}")
  }

  state.plan_file.ensure_saved(path, state.app.schedule.plan, state.app.was_edited) catch e {
    Console.print(state.app.schedule.plan.to_json())
    exit_code = io.report(1, "acid-bath: can't save the plan, so it's printed above: {e}")
  }

  state.app.checklist_file.reread(path)
  if state.app.is_checklist_stale() {
    io.print_error("acid-bath: checklist.txt doesn't match the plan. Run this again and press s.")
  }

  exit_code
}

pub fn main() -> u8 {
  options = cli.read<Options>("acid-bath") catch e { return cli.report(e) }
  edit_plan(options.folder.path()) catch e { io.report(1, "acid-bath: {e.message}") }
}
