import server/scenarios {
  HostProcess, becomes_true, main_host, power_loss, read_file, remove_file, set_disk_fault, wait,
  write_file,
}
import ./checklist
import ./desk { right }
import ./machine { Exit, leave, on_machine, open_plate, open_with, press, saved_plan, screen }
import ./samples { harbor, names_in, plan_of, seascape, valley }
import ./schedule { Schedule }

test "a change survives a power cut a second later" with scenarios {
  on_machine(() => {
    app = open_plate("Your test strip")
    press(app, "1m\raSky\r", "> Sky")
    wait(1s)
    power_loss()
    expect names_in(saved_plan()) == ["Sky"]
  })
}

test "a plan that's put in the folder while it's open isn't saved over" with scenarios {
  on_machine(() => {
    app = open_with(harbor())
    other = each(valley().to_json(), "an edit that isn't finished")
    write_file("plate/plan.json", other)
    press(app, "x", "Removed Sky")
    wait(1s)
    expect read_file("plate/plan.json") == other
    expect screen(app).contains("Your plan isn't saved: something else changed plan.json")

    remove_file("plate/plan.json")
    expect becomes_true(2s, () => not screen(app).contains("isn't saved"))
    expect names_in(saved_plan()) == ["Sea", "Boat", "Mast"]
  })
}

test "a failed save is shown, and tried again" with scenarios {
  on_machine(() => {
    app = open_with(harbor())
    set_disk_fault(:full)
    press(app, "x", "Your plan isn't saved")
    set_disk_fault(:ok)
    expect becomes_true(2s, () => not screen(app).contains("isn't saved"))
    expect names_in(saved_plan()) == ["Sea", "Boat", "Mast"]
  })
}

test "a change is saved within 200 ms, even while she keeps typing" with scenarios {
  on_machine(() => {
    app = open_with(harbor())
    key = each("+", right)
    app.type_text("x")
    for _ in 0..7 {
      wait(30ms)
      app.type_text(key)
    }

    expect names_in(saved_plan()) == ["Sea", "Boat", "Mast"]
  })
}

test "a change is saved before Ctrl-Z suspends the program" with scenarios {
  on_machine(() => {
    app = open_with(harbor())
    app.type_text("x\x1a")
    wait(1s)
    expect app.terminal_output().contains("\x1b[?1049l")  // This leaves the full screen.
    power_loss()
    expect names_in(saved_plan()) == ["Sea", "Boat", "Mast"]
  })
}

test "no control key keeps a change from being saved, on any page" with scenarios {
  on_machine(() => {
    app = open_with(harbor())
    app.type_text("x" + each("", "a", "c"))
    app.type_bytes([u8(each(0..32))])
    wait(250ms)
    power_loss()
    expect names_in(saved_plan()) == ["Sea", "Boat", "Mast"]
  })
}

test "a crash, a power cut or a bad disk during a save leaves whole files" with scenarios {
  on_machine(() => {
    app = open_with(harbor())
    press(app, "s", "Saved checklist.txt")
    simulate(() => {
      app.type_text("xs")
      wait(1s)
    })

    var changed = harbor()
    changed.remove_area(0)
    expect [harbor(), changed].any(plan => read_file("plate/plan.json") == plan.to_json())
    expect [harbor(), changed].any(
      plan => read_file("plate/checklist.txt") == checklist.text(Schedule.new(plan))
    )
  })
}

// A save can fail after it has replaced the file, when the folder is synced.
test "a change that's undone after a failed save doesn't come back" with scenarios {
  on_machine(() => {
    app = open_with(harbor())
    set_disk_fault(:error_after(each(0, 1)))
    press(app, "x", "Your plan isn't saved")
    press(app, "u", "> Sky")
    set_disk_fault(:ok)
    expect leave(app) == 0 and names_in(saved_plan()) == ["Sky", "Sea", "Boat", "Mast"]
  })
}

test "a failed save isn't taken for someone else's, and the next one lasts" with scenarios {
  on_machine(() => {
    app = open_with(harbor())
    set_disk_fault(:error_after(each(0, 1)))
    press(app, "x", "Your plan isn't saved")
    removes_more = each(false, true)
    if removes_more { press(app, "x", "Removed Sea") }
    set_disk_fault(:ok)
    expect becomes_true(2s, () => not screen(app).contains("isn't saved"))
    power_loss()
    expect names_in(saved_plan())
      == if removes_more { ["Boat", "Mast"] } else { ["Sea", "Boat", "Mast"] }
  })
}

fn has_printed(app: HostProcess, plan: Plan) -> Bool {
  app.terminal_output().replace("\r", "").contains(plan.to_json())
}

test "a plan.json that was removed is written again at every exit" with scenarios {
  on_machine(() => {
    app = open_with(seascape())
    remove_file("plate/plan.json")
    exit = each(Exit.all)
    expect leave(app, exit) == exit.code
    expect read_file("plate/plan.json") == seascape().to_json()
  })
}

test "her plan is printed at exit if plan.json holds something else" with scenarios {
  on_machine(() => {
    app = open_with(seascape())
    other = each(valley().to_json(), "junk")
    write_file("plate/plan.json", other)
    expect leave(app, each(:quit_key, :control_c)) == 1 and has_printed(app, seascape())
    expect app.terminal_output().contains("something else changed plan.json")
    expect read_file("plate/plan.json") == other
  })
}

test "her plan is printed at exit if plan.json can't be read or written again" with scenarios {
  on_machine(() => {
    app = open_with(seascape())
    is_denied = each(true, false)
    if is_denied {
      main_host().edit_disk(disk => { disk.denied = ["plate/plan.json"] })
    } else {
      remove_file("plate/plan.json")
      set_disk_fault(:full)
    }

    expect leave(app) == 1 and has_printed(app, seascape())
    expect app.terminal_output().contains(if is_denied { "denied" } else { "the disk is full" })
  })
}

test "nothing is written or said at exit if plan.json holds a copy of her plan" with scenarios {
  on_machine(() => {
    app = open_with(seascape())
    write_file("plate/plan.json", seascape().to_json().replace("\n", each("\n", "")))
    change_count = main_host().edit_disk(disk => disk.changes_tried)
    expect leave(app) == 0 and not app.terminal_output().contains("acid-bath:")
    expect main_host().edit_disk(disk => disk.changes_tried) == change_count
  })
}

test "a new plate leaves no plan.json until she has typed something" with scenarios {
  on_machine(() => {
    app = open_plate("Your test strip")
    has_typed = each(false, true)
    if has_typed { press(app, "1m\ruu", "nothing to undo") }
    expect leave(app, :control_c) == 130
    expect read_file("plate/plan.json") == if has_typed { Plan.new().to_json() } else { none }
  })
}

test "a new plate's empty plan is printed if another file has appeared" with scenarios {
  on_machine(() => {
    app = open_plate("Your test strip")
    write_file("plate/plan.json", "junk")
    expect leave(app, :control_c) == 1 and has_printed(app, Plan.new())
    expect app.terminal_output().contains("something else changed plan.json")
    expect read_file("plate/plan.json") == "junk"
  })
}

test "an empty plan that had been saved is written again too" with scenarios {
  on_machine(() => {
    write_file("plate/plan.json", Plan.new().to_json())
    app = open_plate("Your test strip")
    remove_file("plate/plan.json")
    expect leave(app, :control_c) == 130 and read_file("plate/plan.json") == Plan.new().to_json()
  })
}

test "a plan that can't be saved is printed at the end" with scenarios {
  on_machine(() => {
    app = open_with(harbor())
    set_disk_fault(:full)
    app.type_text("aGulls\r")
    expect leave(app) == 1 and app.terminal_output().contains(`"name": "Gulls"`)
    expect names_in(saved_plan()) == ["Sky", "Sea", "Boat", "Mast"]
  })
}

// What she does at the keys, and what something else does to plan.json meanwhile.
type Step = add_area | undo | pause | replace_file | cut_file_short | remove_file

test "whatever happens to the file, neither its plan nor hers is lost" (
  steps: [Step; 6],
  exit: Exit,
) with scenarios {
  on_machine(() => {
    app = open_with(harbor())
    var hers = harbor(), theirs: Text? = none
    for number, step in steps {
      other = plan_of("1m", 1, [("Other {number}", 1, 1, 1)]).to_json()
      match step {
        :add_area => {
          hers.add_area("Gull {number}")
          app.type_text("aGull {number}\r")
        }
        :undo => {
          if hers != harbor() { hers.remove_area(hers.areas.size - 1) }
          app.type_text("u")
        }
        :pause => wait(1s)
        :replace_file => theirs = other
        :cut_file_short => theirs = other[..40]
        :remove_file => theirs = none
      }

      if step is :remove_file { remove_file("plate/plan.json") }
      if theirs is some(contents) {
        if step is :replace_file | :cut_file_short { write_file("plate/plan.json", contents) }
        expect read_file("plate/plan.json") == contents
      }
    }

    if each(false, true) {
      hers.add_area("Last")
      app.type_text("aLast\r")
    }

    // A signal would overtake the keys that are still on their way.
    if exit is :terminated | :hung_up { wait(50ms) }
    expect leave(app, exit) == if theirs is none { exit.code } else { exit.code_if_unsaved }
    expect read_file("plate/plan.json") == (theirs else hers.to_json())
    expect has_printed(app, hers) == (theirs is not none)
  })
}
