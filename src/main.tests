// Opening a plate, and leaving it. plan_file.tests and checklist_file.tests have the saving.
import server/scenarios {
  CommandResult, main_host, read_file, run_command, start_command, write_file,
}
import ./machine { Exit, leave, on_machine, open_plate, open_with, press, saved_plan }
import ./samples { harbor, names_in, seascape }

test "a new plan is saved at once on quitting, and opens again" with scenarios {
  on_machine(() => {
    app = open_plate("Your test strip")
    app.type_text("1m 2m\raSky\r2")
    expect leave(app) == 0
    _ = open_plate("> Sky       2   2:00   2:00")
  })
}

test "a second window on the same plan is turned away" with scenarios {
  on_machine(() => {
    first = open_with(harbor())
    second = start_command("plate", has_terminal: true)
    second.type_text("xx")
    press(first, "x", "Removed Sky")
    expect leave(second) == 1

    expect leave(first) == 0 and names_in(saved_plan()) == ["Sea", "Boat", "Mast"]
  })
}

test "a second run says that the plan is open in another window" with scenarios {
  on_machine(() => {
    _ = open_with(seascape())
    expect run_command("plate")
      == CommandResult { exit_code: 1, stderr: "acid-bath: that plan is open in another window\n" }
  })
}

test "a plain file that's given for the folder is left alone" with scenarios {
  on_machine(() => {
    write_file("plate", "notes")
    result = run_command("plate")
    expect result.exit_code == 1 and read_file("plate") == "notes"
    expect result.stderr.strip_prefix("acid-bath: can't use the folder: ") is some(reason)
      and not reason.is_blank()
  })
}

test "a file that isn't a plan is left alone" with scenarios {
  on_machine(() => {
    contents = each("", "shopping list", `{"title":"another program's"}`)
    write_file("plate/plan.json", contents)
    result = run_command("plate")
    expect result.exit_code == 1 and result.stderr.contains("doesn't hold a valid plan")
    expect read_file("plate/plan.json") == contents
  })
}

test "a plan that can't be opened is left alone" with scenarios {
  on_machine(() => {
    write_file("plate/plan.json", harbor().to_json())
    main_host().edit_disk(disk => { disk.denied = ["plate/plan.json"] })
    app = start_command("plate", has_terminal: true)
    app.type_text("1m\raGulls\r")
    expect leave(app) == 1 and app.terminal_output().contains("can't read the plan")
    expect read_file("plate/plan.json") == harbor().to_json()
  })
}

test "it says so if there's no terminal" with scenarios {
  on_machine(() => {
    result = run_command("plate")
    expect result.exit_code == 1 and result.stderr.contains("can't use the terminal")
  })
}

test "Ctrl-C and signals keep the last change" with scenarios {
  on_machine(() => {
    app = open_with(harbor())
    press(app, "x", "Removed Sky")
    exit: Exit = each(:control_c, :terminated, :hung_up)
    expect leave(app, exit) == exit.code
    expect names_in(saved_plan()) == ["Sea", "Boat", "Mast"]
  })
}
