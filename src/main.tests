// These tests run the real main on a simulated machine, where waiting takes no time.
import file_details
import json
import server/scenarios {
  CommandResult, HostProcess, becomes_true, move_clock, power_loss, read_file, run_command,
  main_host, remove_file, set_disk_fault, start_command, wait, write_file,
}
import ./checklist
import ./desk { down, escape, right, shows, up }
import ./machine { Exit, leave, on_machine, open_plate, open_with, press, saved_plan, screen }
import ./reading { follow, read_table }
import ./samples { harbor, names_in, plan_of, seascape, shared_miss, valley }
import ./schedule { Schedule }

test "a new plan is saved at once on quitting, and opens again" with scenarios {
  on_machine(() => {
    app = open_plate("Your test strip")
    app.type_text("1m 2m\raSky\r2")
    expect leave(app) == 0
    _ = open_plate("> Sky       2   2:00   2:00")
  })
}

test "Ctrl-C and signals keep the last change" with scenarios {
  on_machine(() => {
    app = open_with(harbor())
    press(app, "x", "Removed Sky")
    exit: Exit = each(:control_c, :terminated, :hung_up)
    expect leave(app, exit) == exit.code
    expect names_in(saved_plan()) == ["Sea", "Boat", "Mast"]
  })
}

test "a change survives a power cut a second later" with scenarios {
  on_machine(() => {
    app = open_plate("Your test strip")
    press(app, "1m\raSky\r", "> Sky")
    wait(1s)
    power_loss()
    expect names_in(saved_plan()) == ["Sky"]
  })
}

test "a second window on the same plan is turned away" with scenarios {
  on_machine(() => {
    first = open_with(harbor())
    second = start_command("plate", has_terminal: true)
    second.type_text("xx")
    press(first, "x", "Removed Sky")
    expect leave(second) == 1

    expect leave(first) == 0 and names_in(saved_plan()) == ["Sea", "Boat", "Mast"]
  })
}

test "a second run says that the plan is open in another window" with scenarios {
  on_machine(() => {
    _ = open_with(seascape())
    expect run_command("plate")
      == CommandResult { exit_code: 1, stderr: "acid-bath: that plan is open in another window\n" }
  })
}

test "a plain file that's given for the folder is left alone" with scenarios {
  on_machine(() => {
    write_file("plate", "notes")
    result = run_command("plate")
    expect result.exit_code == 1 and read_file("plate") == "notes"
    expect result.stderr.strip_prefix("acid-bath: can't use the folder: ") is some(reason)
      and not reason.is_blank()
  })
}

test "a file that isn't a plan is left alone" with scenarios {
  on_machine(() => {
    contents = each("", "shopping list", `{"title":"another program's"}`)
    write_file("plate/plan.json", contents)
    result = run_command("plate")
    expect result.exit_code == 1 and result.stderr.contains("doesn't hold a valid plan")
    expect read_file("plate/plan.json") == contents
  })
}

test "a plan that can't be opened is left alone" with scenarios {
  on_machine(() => {
    write_file("plate/plan.json", harbor().to_json())
    main_host().edit_disk(disk => { disk.denied = ["plate/plan.json"] })
    app = start_command("plate", has_terminal: true)
    app.type_text("1m\raGulls\r")
    expect leave(app) == 1 and app.terminal_output().contains("can't read the plan")
    expect read_file("plate/plan.json") == harbor().to_json()
  })
}

test "a plan that's put in the folder while it's open isn't saved over" with scenarios {
  on_machine(() => {
    app = open_with(harbor())
    other = each(valley().to_json(), "an edit that isn't finished")
    write_file("plate/plan.json", other)
    press(app, "x", "Removed Sky")
    wait(1s)
    expect read_file("plate/plan.json") == other
    expect screen(app).contains("Your plan isn't saved: something else changed plan.json")

    remove_file("plate/plan.json")
    expect becomes_true(2s, () => not screen(app).contains("isn't saved"))
    expect names_in(saved_plan()) == ["Sea", "Boat", "Mast"]
  })
}

fn has_printed(app: HostProcess, plan: Plan) -> Bool {
  app.terminal_output().replace("\r", "").contains(plan.to_json())
}

test "a plan.json that was removed is written again at every exit" with scenarios {
  on_machine(() => {
    app = open_with(seascape())
    remove_file("plate/plan.json")
    exit = each(Exit.all)
    expect leave(app, exit) == exit.code
    expect read_file("plate/plan.json") == seascape().to_json()
  })
}

test "her plan is printed at exit if plan.json holds something else" with scenarios {
  on_machine(() => {
    app = open_with(seascape())
    other = each(valley().to_json(), "junk")
    write_file("plate/plan.json", other)
    expect leave(app, each(:quit_key, :control_c)) == 1 and has_printed(app, seascape())
    expect app.terminal_output().contains("something else changed plan.json")
    expect read_file("plate/plan.json") == other
  })
}

test "her plan is printed at exit if plan.json can't be read or written again" with scenarios {
  on_machine(() => {
    app = open_with(seascape())
    is_denied = each(true, false)
    if is_denied {
      main_host().edit_disk(disk => { disk.denied = ["plate/plan.json"] })
    } else {
      remove_file("plate/plan.json")
      set_disk_fault(:full)
    }

    expect leave(app) == 1 and has_printed(app, seascape())
    expect app.terminal_output().contains(if is_denied { "denied" } else { "the disk is full" })
  })
}

test "nothing is written or said at exit if plan.json holds a copy of her plan" with scenarios {
  on_machine(() => {
    app = open_with(seascape())
    write_file("plate/plan.json", seascape().to_json().replace("\n", each("\n", "")))
    change_count = main_host().edit_disk(disk => disk.changes_tried)
    expect leave(app) == 0 and not app.terminal_output().contains("acid-bath:")
    expect main_host().edit_disk(disk => disk.changes_tried) == change_count
  })
}

test "a new plate leaves no plan.json until she has typed something" with scenarios {
  on_machine(() => {
    app = open_plate("Your test strip")
    has_typed = each(false, true)
    if has_typed { press(app, "1m\ruu", "nothing to undo") }
    expect leave(app, :control_c) == 130
    expect read_file("plate/plan.json") == if has_typed { Plan.new().to_json() } else { none }
  })
}

test "a new plate's empty plan is printed if another file has appeared" with scenarios {
  on_machine(() => {
    app = open_plate("Your test strip")
    write_file("plate/plan.json", "junk")
    expect leave(app, :control_c) == 1 and has_printed(app, Plan.new())
    expect app.terminal_output().contains("something else changed plan.json")
    expect read_file("plate/plan.json") == "junk"
  })
}

test "an empty plan that had been saved is written again too" with scenarios {
  on_machine(() => {
    write_file("plate/plan.json", Plan.new().to_json())
    app = open_plate("Your test strip")
    remove_file("plate/plan.json")
    expect leave(app, :control_c) == 130 and read_file("plate/plan.json") == Plan.new().to_json()
  })
}

// What she does at the keys, and what something else does to plan.json meanwhile.
type Step = add_area | undo | pause | replace_file | cut_file_short | remove_file

test "whatever happens to the file, neither its plan nor hers is lost" (
  steps: [Step; 6],
  exit: Exit,
) with scenarios {
  on_machine(() => {
    app = open_with(harbor())
    var hers = harbor(), theirs: Text? = none
    for number, step in steps {
      other = plan_of("1m", 1, [("Other {number}", 1, 1, 1)]).to_json()
      match step {
        :add_area => {
          hers.add_area("Gull {number}")
          app.type_text("aGull {number}\r")
        }
        :undo => {
          if hers != harbor() { hers.remove_area(hers.areas.size - 1) }
          app.type_text("u")
        }
        :pause => wait(1s)
        :replace_file => theirs = other
        :cut_file_short => theirs = other[..40]
        :remove_file => theirs = none
      }

      if step is :remove_file { remove_file("plate/plan.json") }
      if theirs is some(contents) {
        if step is :replace_file | :cut_file_short { write_file("plate/plan.json", contents) }
        expect read_file("plate/plan.json") == contents
      }
    }

    if each(false, true) {
      hers.add_area("Last")
      app.type_text("aLast\r")
    }

    // A signal would overtake the keys that are still on their way.
    if exit is :terminated | :hung_up { wait(50ms) }
    expect leave(app, exit) == if theirs is none { exit.code } else { exit.code_if_unsaved }
    expect read_file("plate/plan.json") == (theirs else hers.to_json())
    expect has_printed(app, hers) == (theirs is not none)
  })
}

test "a failed save is shown, and tried again" with scenarios {
  on_machine(() => {
    app = open_with(harbor())
    set_disk_fault(:full)
    press(app, "x", "Your plan isn't saved")
    set_disk_fault(:ok)
    expect becomes_true(2s, () => not screen(app).contains("isn't saved"))
    expect names_in(saved_plan()) == ["Sea", "Boat", "Mast"]
  })
}

test "a change is saved within 200 ms, even while she keeps typing" with scenarios {
  on_machine(() => {
    app = open_with(harbor())
    key = each("+", right)
    app.type_text("x")
    for _ in 0..7 {
      wait(30ms)
      app.type_text(key)
    }

    expect names_in(saved_plan()) == ["Sea", "Boat", "Mast"]
  })
}

test "a change is saved before Ctrl-Z suspends the program" with scenarios {
  on_machine(() => {
    app = open_with(harbor())
    app.type_text("x\x1a")
    wait(1s)
    expect app.terminal_output().contains("\x1b[?1049l")  // This leaves the full screen.
    power_loss()
    expect names_in(saved_plan()) == ["Sea", "Boat", "Mast"]
  })
}

test "no control key keeps a change from being saved, on any page" with scenarios {
  on_machine(() => {
    app = open_with(harbor())
    app.type_text("x" + each("", "a", "c"))
    app.type_bytes([u8(each(0..32))])
    wait(250ms)
    power_loss()
    expect names_in(saved_plan()) == ["Sea", "Boat", "Mast"]
  })
}

test "a crash, a power cut or a bad disk during a save leaves whole files" with scenarios {
  on_machine(() => {
    app = open_with(harbor())
    press(app, "s", "Saved checklist.txt")
    simulate(() => {
      app.type_text("xs")
      wait(1s)
    })

    var changed = harbor()
    changed.remove_area(0)
    expect [harbor(), changed].any(plan => read_file("plate/plan.json") == plan.to_json())
    expect [harbor(), changed].any(
      plan => read_file("plate/checklist.txt") == checklist.text(Schedule.new(plan))
    )
  })
}

// A save can fail after it has replaced the file, when the folder is synced.
test "a change that's undone after a failed save doesn't come back" with scenarios {
  on_machine(() => {
    app = open_with(harbor())
    set_disk_fault(:error_after(each(0, 1)))
    press(app, "x", "Your plan isn't saved")
    press(app, "u", "> Sky")
    set_disk_fault(:ok)
    expect leave(app) == 0 and names_in(saved_plan()) == ["Sky", "Sea", "Boat", "Mast"]
  })
}

test "a failed save isn't taken for someone else's, and the next one lasts" with scenarios {
  on_machine(() => {
    app = open_with(harbor())
    set_disk_fault(:error_after(each(0, 1)))
    press(app, "x", "Your plan isn't saved")
    removes_more = each(false, true)
    if removes_more { press(app, "x", "Removed Sea") }
    set_disk_fault(:ok)
    expect becomes_true(2s, () => not screen(app).contains("isn't saved"))
    power_loss()
    expect names_in(saved_plan())
      == if removes_more { ["Boat", "Mast"] } else { ["Sea", "Boat", "Mast"] }
  })
}

test "a checklist that a failed save has replaced isn't taken for the old one" with scenarios {
  on_machine(() => {
    app = open_with(harbor())
    press(app, "sx", "out of date")
    wait(1s)
    set_disk_fault(:error_after(each(0, 1)))
    press(app, "s", "The checklist isn't saved")
    set_disk_fault(:ok)
    press(app, "u", "> Sky")
    expect screen(app).contains("out of date")
    press(app, "s", "Saved checklist.txt")
    expect not screen(app).contains("out of date")
  })
}

test "a plan that can't be saved is printed at the end" with scenarios {
  on_machine(() => {
    app = open_with(harbor())
    set_disk_fault(:full)
    app.type_text("aGulls\r")
    expect leave(app) == 1 and app.terminal_output().contains(`"name": "Gulls"`)
    expect names_in(saved_plan()) == ["Sky", "Sea", "Boat", "Mast"]
  })
}

test "it says so if there's no terminal" with scenarios {
  on_machine(() => {
    result = run_command("plate")
    expect result.exit_code == 1 and result.stderr.contains("can't use the terminal")
  })
}

test "s saves the checklist, and a later run knows when it's out of date" with scenarios {
  on_machine(() => {
    first = open_with(harbor())
    first.type_text("s")
    expect leave(first) == 0 and not first.terminal_output().contains("doesn't match")
    expect read_file("plate/checklist.txt") == checklist.text(Schedule.new(harbor()))

    second = open_plate("> Sky")
    expect not screen(second).contains("out of date")
    press(second, "2", "out of date")
    expect leave(second) == 0 and screen(second).contains("checklist.txt doesn't match the plan")
  })
}

test "a change of tone leaves the order alone until the next o, which is saved" with scenarios {
  on_machine(() => {
    first = open_plate("Your test strip")
    press(first, "30s 1m 2m 4m\raSky\raSea\r3aBoat\r4o", "Laid out 3 dips.")
    press(first, "s", "Saved checklist.txt")
    press(first, "{up}{up}4", "> Sky       4")
    expect read_table(screen(first)).columns.size == 3
    expect shows(screen(first), "Sky: draw it before dip 1, and varnish it after dip 1.")

    press(first, "o", "Laid out 2 dips.")
    expect shows(screen(first), "The saved checklist is out of date")
    table = read_table(screen(first))
    expect table.columns.map(column => column.length) == [120, 120]
    expect leave(first) == 0

    expect read_table(screen(open_plate("> Sky"))) == table
    expect saved_plan()
      == plan_of("30s 1m 2m 4m", 2, [("Sky", 4, 1, 2), ("Sea", 3, 1, 1), ("Boat", 4, 1, 2)])
  })
}

test "a plan that can't be saved doesn't hide that the checklist is out of date" with scenarios {
  on_machine(() => {
    app = open_with(harbor())
    press(app, "s", "Saved checklist.txt")
    set_disk_fault(:full)
    press(app, "2", "Your plan isn't saved")
    if each(true, false) {
      expect screen(app).contains("The saved checklist is out of date")
    }

    expect leave(app) == 1 and screen(app).contains("checklist.txt doesn't match the plan")
  })
}

test "a checklist that's replaced while the plan is open is marked" with scenarios {
  on_machine(() => {
    app = open_with(harbor())
    press(app, "s", "Saved checklist.txt")
    write_file("plate/checklist.txt", checklist.text(Schedule.new(valley())))
    if each(true, false) {
      expect becomes_true(2s, () => screen(app).contains("out of date"))
    }

    expect leave(app) == 0 and screen(app).contains("checklist.txt doesn't match the plan")
  })
}

type ChecklistStep =
  | change_tone
  | save
  | block_saving
  | replace_checklist
  | remove_checklist
  | deny_checklist
  | allow_checklist

fn set_checklist_denied(is_denied: Bool) {
  main_host().edit_disk(disk => {
    disk.denied = if is_denied { ["plate/checklist.txt"] } else { [] }
  })
}

test "she's told just when the checklist's file can't be read or isn't that of her plan" (
  starts_denied: Bool,
  steps: [ChecklistStep; 5],
) with scenarios {
  on_machine(() => {
    if starts_denied {
      write_file("plate/checklist.txt", checklist.text(Schedule.new(harbor())))
    }

    set_checklist_denied(starts_denied)
    app = open_with(harbor())
    var hers = harbor(), is_denied = starts_denied, is_stale = false
    for step in steps {
      match step {
        :change_tone => {
          tone = 1 - hers.areas[0].tone
          hers.set_tone(0, tone)
          app.type_text("{tone + 1}")
        }
        :save => app.type_text("s")
        :block_saving => write_file("plate/plan.json", "not a plan")
        :replace_checklist => write_file("plate/checklist.txt", "another checklist")
        :remove_checklist => remove_file("plate/checklist.txt")
        :deny_checklist => is_denied = true
        :allow_checklist => is_denied = false
      }

      set_checklist_denied(is_denied)
      wait(1500ms)
      is_stale = is_denied
        or (read_file("plate/checklist.txt") is some(page)
          and page != checklist.text(Schedule.new(hers)))
      expect screen(app).contains("The saved checklist is out of date") == is_stale
    }

    _ = leave(app)
    expect app.terminal_output().contains("checklist.txt doesn't match the plan") == is_stale
  })
}

test "the mark goes as soon as s replaces a checklist that couldn't be read" with scenarios {
  on_machine(() => {
    set_checklist_denied(true)
    app = open_with(harbor())
    expect screen(app).contains("out of date")
    set_checklist_denied(false)
    press(app, "s", "Saved checklist.txt")
    expect not screen(app).contains("out of date")
  })
}

test "a signal doesn't make a good checklist seem unreadable" with scenarios {
  on_machine(() => {
    app = open_with(harbor())
    press(app, "s", "Saved checklist.txt")
    exit: Exit = each(:terminated, :hung_up)
    expect leave(app, exit) == exit.code
    expect not app.terminal_output().contains("doesn't match")
  })
}

test "following the saved checklist gives each area the time that the screen showed"
    with scenarios {
  on_machine(() => {
    app = open_with(valley())
    press(app, "s{down.repeat(9)}{right.repeat(7)}", "> Crows")
    press(app, each("1", "d", "nv5", "f10s\r", "x", "1du"), "out of date")
    press(app, "s", "Saved checklist.txt")

    var shown = Map<Text, Int>()
    for row in read_table(screen(app)).rows { shown[row.name] = row.gets }
    press(app, up.repeat(9), "> Morning clouds")
    for row in read_table(screen(app)).rows { shown[row.name] = row.gets }
    expect follow(read_file("plate/checklist.txt") else panic("it wasn't saved")) == shown
  })
}

test "a checklist that can't be saved isn't reported as saved" with scenarios {
  on_machine(() => {
    write_file("plate/checklist.txt", "an older checklist")
    app = open_with(harbor())
    set_disk_fault(:full)
    press(app, "s", "The checklist isn't saved")
    expect screen(app).contains("out of date")
    expect read_file("plate/checklist.txt") == "an older checklist"
  })
}

test "a checklist that can't be read doesn't keep her from her plan" with scenarios {
  on_machine(() => {
    write_file("plate/checklist.txt/note", "in a folder")
    app = open_with(plan_of("30s 1m 2m 4m", 1, [("Sky", 1, 1, 1)]))
    expect screen(app).contains("The saved checklist is out of date")
    press(app, "aBoat\rs", "The checklist isn't saved")
    expect screen(app).contains("it's a folder") and screen(app).contains("out of date")

    expect leave(app) == 0 and screen(app).contains("checklist.txt doesn't match the plan")
    expect names_in(saved_plan()) == ["Sky", "Boat"]
    expect read_file("plate/checklist.txt/note") == "in a folder"
  })
}

fn make_link(target: Path, at: Path) {
  main_host().edit_disk(disk => with Fs, Disk, FileInfo, FileControl = edit disk {
    file_details.make_symlink(target, at) catch e { panic("{e}") }
  })
}

test "s refuses to write the checklist over the plan, and she can go on" with scenarios {
  on_machine(() => {
    (is_plan_linked, is_open_first) = (each(false, true), each(false, true))
    write_file("plate/plan.json", seascape().to_json())
    early = if is_open_first { some(open_plate("> Sky")) } else { none }
    if is_plan_linked {
      remove_file("plate/plan.json")
      write_file("plate/checklist.txt", seascape().to_json())
      make_link("checklist.txt", at: "plate/plan.json")
    } else {
      make_link("plan.json", at: "plate/checklist.txt")
    }

    app = early else open_plate("> Sky")
    press(app, "s", "The checklist isn't saved: it would replace your plan, because of a link")
    press(app, "aGull\r", "> Gull")
    expect leave(app) == 0
    rows = read_table(screen(open_plate("> Sky"))).rows
    expect rows.map(row => row.name) == ["Sky", "Sea", "Boat", "Gull"]
  })
}

test "the screen says why a save failed, however long the folder's path is" with scenarios {
  on_machine(() => {
    path = "etchings/".repeat(each(0, 4, 12)) + "plate"
    write_file("{path}/plan.json", harbor().to_json())
    app = start_command(path, has_terminal: true)
    press(app, "", "> Sky")
    set_disk_fault(:full)
    (key, problem) = each(("s", "The checklist isn't saved"), ("x", "Your plan isn't saved"))
    press(app, key, problem)
    expect screen(app).contains("the disk is full")
  })
}

test "done dips are still done when the plate is opened again" with scenarios {
  on_machine(() => {
    first = open_with(seascape())
    press(first, "bf30s\rf1:50\r", "Dip 3 of 3")
    expect leave(first) == 0

    second = open_plate("0:30✓ 1:50✓ 1:40")
    press(second, "f40s\r", "0:40✓ 1:50✓ 1:30")
    press(second, "{right}p", "0:40✓ 1:20  2:00")
  })
}

test "a done dip is judged against the same length when the plate is opened again" with scenarios {
  on_machine(() => {
    write_file("plate/plan.json", shared_miss().to_json())
    first = open_plate("0:34  0:00  1:09")
    press(first, "bf34s\r", "Dip 2 of 3")
    expect leave(first) == 0

    second = open_plate("0:34✓ 0:00  1:09")
    expect not screen(second).contains("warning")
    press(second, "f36s\r", "0:36✓ 0:00  1:09")
    press(second, "f40s\r", "0:40✓ 0:20  1:00")
    expect leave(second) == 0

    press(open_plate("0:40✓ 0:20  1:00"), "f34s\r", "0:34✓ 0:00  1:09")
  })
}

test "correcting a done dip changes just its time in plan.json" with scenarios {
  on_machine(() => {
    saved = `{"strip":{"patches":[30,60,120,240]},"areas":[`
      + `{"name":"Sky","tone":0,"first_dip":0,"last_dip":1},`
      + `{"name":"Boat","tone":3,"first_dip":0,"last_dip":1}],"dips":[{"fixed":89},"proposed"],`
      + `"done_count":1,"intended":[{"length":84,"was_proposed":true}]}`
    write_file("plate/plan.json", saved)
    app = open_plate("1:29✓ 0:00")
    press(app, "f1:30\r", "1:30✓ 2:30")
    expect leave(app) == 0
    expect read_file("plate/plan.json") == json.pretty(saved.replace("89", "90")) + "\n"
  })
}

test "the timer runs on while the program is closed" with scenarios {
  on_machine(() => {
    first = open_with(seascape())
    first.type_text("b ")
    wait(5s)
    expect leave(first) == 0
    wait(15s)

    // Opening it takes 0.4 s here, and the keys as long again.
    second = open_plate("0:10 left")
    before = screen(second)
    for key in [" ", "b", escape, "x"] {
      second.type_text(key)
      wait(100ms)
      expect screen(second) == before
    }

    press(second, "\r", "Dip 2 of 3  Length 1:40")
    expect saved_plan() == seascape([20])
    wait(4s)
    press(second, "u", "0:05 left")
    press(second, "u", "Press Space")
    expect saved_plan() == seascape()
  })
}

test "a start or a stop that the screen has shown survives a crash at once" with scenarios {
  on_machine(() => {
    is_power_cut = each(false, true)
    var app = open_with(seascape())
    for (keys, at_once, later) in [
      ("b ", "0:30 left", "0:18 left"),
      ("\r", "Dip 2 of 3", "0:12✓"),
    ] {
      app.type_text(keys)
      for _ in 0..100 {
        if not screen(app).contains(at_once) { wait(1ms) }
      }

      expect screen(app).contains(at_once)
      if is_power_cut { power_loss() } else { app.signal(:kill) }
      wait(12s)
      app = open_plate(later)
    }
  })
}

test "the timer follows the clock when that's set" with scenarios {
  on_machine(() => {
    app = open_with(seascape())
    press(app, "b ", "0:30 left")
    move_clock(1h)
    press(app, "", "59:30 over")
    move_clock(-2h)
    press(app, "", "0:30 left")
  })
}

test "a dip is still timed while the plan can't be saved" with scenarios {
  on_machine(() => {
    app = open_with(seascape())
    set_disk_fault(:full)
    press(app, "b ", "Your plan isn't saved")
    wait(3s)
    expect shows(screen(app), "Length 0:30 0:27 left")
    press(app, "\r", "Dip 2 of 3")
    set_disk_fault(:ok)
    expect becomes_true(2s, () => saved_plan() == seascape([3]))
  })
}

test "the terminal's bell rings once, in whichever run finds that the time is up" with scenarios {
  on_machine(() => {
    first = open_with(seascape())
    first.type_text("b ")
    wait(29_950ms)
    expect not first.terminal_output().contains("\x07")
    stays = each(true, false)
    if stays { wait(200ms) }
    expect leave(first) == 0
    expect first.terminal_output().count("\x07") == if stays { 1 } else { 0 }

    wait(15s)
    second = open_plate("Take the plate out!  0:15 over")
    wait(2s)
    expect second.terminal_output().count("\x07") == if stays { 0 } else { 1 }
  })
}

test "s saves the checklist when she's told to press it, though the timer runs" with scenarios {
  on_machine(() => {
    first = open_with(seascape())
    press(first, "sbf40s\r ", "1:20 left")
    expect leave(first) == 0
    expect first.terminal_output().contains("Run this again and press s.")
    timing = saved_plan()

    second = open_plate("out of date")
    press(second, "s", "Saved checklist.txt")
    expect not screen(second).contains("out of date")
    page = read_file("plate/checklist.txt") else panic("it's missing")
    expect page.contains("[x] Dip for 40 s") and page.contains("[ ] Dip for 1 min 20 s")

    wait(70s)
    expect saved_plan() == timing and not second.terminal_output().contains("\x07")
    wait(20s)
    expect second.terminal_output().count("\x07") == 1
  })
}

test "s says why it couldn't save while the timer runs" with scenarios {
  on_machine(() => {
    app = open_with(seascape())
    press(app, "b ", "0:30 left")
    set_disk_fault(:full)
    press(app, "s", "The checklist isn't saved: the disk is full")
    press(app, "", "0:28 left")
  })
}
