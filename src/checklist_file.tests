import file_details
import server/scenarios {
  becomes_true, main_host, read_file, remove_file, set_disk_fault, start_command, wait, write_file,
}
import ./checklist
import ./desk { Desk, down, right, shows, up }
import ./machine { Exit, leave, on_machine, open_plate, open_with, press, saved_plan, screen }
import ./reading { follow, read_table }
import ./samples { harbor, names_in, plan_of, seascape, valley }
import ./schedule { Schedule }

test "a saved checklist is marked when the plan moves on" {
  var desk = Desk.new(harbor())
  expect not shows(desk.press("2"), "out of date")
  expect shows(desk.press("s"), "Saved checklist.txt")
  expect shows(desk.press("1"), "The saved checklist is out of date")
  expect not shows(desk.press(each("s", "u")), "out of date")
}

test "that mark is whole on any screen that has room for it" {
  var desk = Desk.new(harbor(), each(36..=60), 24)
  expect shows(desk.press("s2"), "The saved checklist is out of date")
}

test "s saves the checklist, and a later run knows when it's out of date" with scenarios {
  on_machine(() => {
    first = open_with(harbor())
    first.type_text("s")
    expect leave(first) == 0 and not first.terminal_output().contains("doesn't match")
    expect read_file("plate/checklist.txt") == checklist.text(Schedule.new(harbor()))

    second = open_plate("> Sky")
    expect not screen(second).contains("out of date")
    press(second, "2", "out of date")
    expect leave(second) == 0 and screen(second).contains("checklist.txt doesn't match the plan")
  })
}

test "a plan that can't be saved doesn't hide that the checklist is out of date" with scenarios {
  on_machine(() => {
    app = open_with(harbor())
    press(app, "s", "Saved checklist.txt")
    set_disk_fault(:full)
    press(app, "2", "Your plan isn't saved")
    if each(true, false) {
      expect screen(app).contains("The saved checklist is out of date")
    }

    expect leave(app) == 1 and screen(app).contains("checklist.txt doesn't match the plan")
  })
}

test "a checklist that's replaced while the plan is open is marked" with scenarios {
  on_machine(() => {
    app = open_with(harbor())
    press(app, "s", "Saved checklist.txt")
    write_file("plate/checklist.txt", checklist.text(Schedule.new(valley())))
    if each(true, false) {
      expect becomes_true(2s, () => screen(app).contains("out of date"))
    }

    expect leave(app) == 0 and screen(app).contains("checklist.txt doesn't match the plan")
  })
}

type ChecklistStep =
  | change_tone
  | save
  | block_saving
  | replace_checklist
  | remove_checklist
  | deny_checklist
  | allow_checklist

fn set_checklist_denied(is_denied: Bool) {
  main_host().edit_disk(disk => {
    disk.denied = if is_denied { ["plate/checklist.txt"] } else { [] }
  })
}

test "she's told just when the checklist's file can't be read or isn't that of her plan" (
  starts_denied: Bool,
  steps: [ChecklistStep; 5],
) with scenarios {
  on_machine(() => {
    if starts_denied {
      write_file("plate/checklist.txt", checklist.text(Schedule.new(harbor())))
    }

    set_checklist_denied(starts_denied)
    app = open_with(harbor())
    var hers = harbor(), is_denied = starts_denied, is_stale = false
    for step in steps {
      match step {
        :change_tone => {
          tone = 1 - hers.areas[0].tone
          hers.set_tone(0, tone)
          app.type_text("{tone + 1}")
        }
        :save => app.type_text("s")
        :block_saving => write_file("plate/plan.json", "not a plan")
        :replace_checklist => write_file("plate/checklist.txt", "another checklist")
        :remove_checklist => remove_file("plate/checklist.txt")
        :deny_checklist => is_denied = true
        :allow_checklist => is_denied = false
      }

      set_checklist_denied(is_denied)
      wait(1500ms)
      is_stale = is_denied
        or (read_file("plate/checklist.txt") is some(page)
          and page != checklist.text(Schedule.new(hers)))
      expect screen(app).contains("The saved checklist is out of date") == is_stale
    }

    _ = leave(app)
    expect app.terminal_output().contains("checklist.txt doesn't match the plan") == is_stale
  })
}

test "the mark goes as soon as s replaces a checklist that couldn't be read" with scenarios {
  on_machine(() => {
    set_checklist_denied(true)
    app = open_with(harbor())
    expect screen(app).contains("out of date")
    set_checklist_denied(false)
    press(app, "s", "Saved checklist.txt")
    expect not screen(app).contains("out of date")
  })
}

test "a signal doesn't make a good checklist seem unreadable" with scenarios {
  on_machine(() => {
    app = open_with(harbor())
    press(app, "s", "Saved checklist.txt")
    exit: Exit = each(:terminated, :hung_up)
    expect leave(app, exit) == exit.code
    expect not app.terminal_output().contains("doesn't match")
  })
}

test "following the saved checklist gives each area the time that the screen showed"
    with scenarios {
  on_machine(() => {
    app = open_with(valley())
    press(app, "s{down.repeat(9)}{right.repeat(7)}", "> Crows")
    press(app, each("1", "d", "nv5", "f10s\r", "x", "1du"), "out of date")
    press(app, "s", "Saved checklist.txt")

    var shown = Map<Text, Int>()
    for row in read_table(screen(app)).rows { shown[row.name] = row.gets }
    press(app, up.repeat(9), "> Morning clouds")
    for row in read_table(screen(app)).rows { shown[row.name] = row.gets }
    expect follow(read_file("plate/checklist.txt") else panic("it wasn't saved")) == shown
  })
}

test "a checklist that can't be saved isn't reported as saved" with scenarios {
  on_machine(() => {
    write_file("plate/checklist.txt", "an older checklist")
    app = open_with(harbor())
    set_disk_fault(:full)
    press(app, "s", "The checklist isn't saved")
    expect screen(app).contains("out of date")
    expect read_file("plate/checklist.txt") == "an older checklist"
  })
}

test "a checklist that a failed save has replaced isn't taken for the old one" with scenarios {
  on_machine(() => {
    app = open_with(harbor())
    press(app, "sx", "out of date")
    wait(1s)
    set_disk_fault(:error_after(each(0, 1)))
    press(app, "s", "The checklist isn't saved")
    set_disk_fault(:ok)
    press(app, "u", "> Sky")
    expect screen(app).contains("out of date")
    press(app, "s", "Saved checklist.txt")
    expect not screen(app).contains("out of date")
  })
}

test "a checklist that can't be read doesn't keep her from her plan" with scenarios {
  on_machine(() => {
    write_file("plate/checklist.txt/note", "in a folder")
    app = open_with(plan_of("30s 1m 2m 4m", 1, [("Sky", 1, 1, 1)]))
    expect screen(app).contains("The saved checklist is out of date")
    press(app, "aBoat\rs", "The checklist isn't saved")
    expect screen(app).contains("it's a folder") and screen(app).contains("out of date")

    expect leave(app) == 0 and screen(app).contains("checklist.txt doesn't match the plan")
    expect names_in(saved_plan()) == ["Sky", "Boat"]
    expect read_file("plate/checklist.txt/note") == "in a folder"
  })
}

fn make_link(target: Path, at: Path) {
  main_host().edit_disk(disk => with Fs, Disk, FileInfo, FileControl = edit disk {
    file_details.make_symlink(target, at) catch e { panic("{e}") }
  })
}

test "s refuses to write the checklist over the plan, and she can go on" with scenarios {
  on_machine(() => {
    (is_plan_linked, is_open_first) = (each(false, true), each(false, true))
    write_file("plate/plan.json", seascape().to_json())
    early = if is_open_first { some(open_plate("> Sky")) } else { none }
    if is_plan_linked {
      remove_file("plate/plan.json")
      write_file("plate/checklist.txt", seascape().to_json())
      make_link("checklist.txt", at: "plate/plan.json")
    } else {
      make_link("plan.json", at: "plate/checklist.txt")
    }

    app = early else open_plate("> Sky")
    press(app, "s", "The checklist isn't saved: it would replace your plan, because of a link")
    press(app, "aGull\r", "> Gull")
    expect leave(app) == 0
    rows = read_table(screen(open_plate("> Sky"))).rows
    expect rows.map(row => row.name) == ["Sky", "Sea", "Boat", "Gull"]
  })
}

test "the screen says why a save failed, however long the folder's path is" with scenarios {
  on_machine(() => {
    path = "etchings/".repeat(each(0, 4, 12)) + "plate"
    write_file("{path}/plan.json", harbor().to_json())
    app = start_command(path, has_terminal: true)
    press(app, "", "> Sky")
    set_disk_fault(:full)
    (key, problem) = each(("s", "The checklist isn't saved"), ("x", "Your plan isn't saved"))
    press(app, key, problem)
    expect screen(app).contains("the disk is full")
  })
}

test "s saves the checklist when she's told to press it, though the timer runs" with scenarios {
  on_machine(() => {
    first = open_with(seascape())
    press(first, "sbf40s\r ", "1:20 left")
    expect leave(first) == 0
    expect first.terminal_output().contains("Run this again and press s.")
    timing = saved_plan()

    second = open_plate("out of date")
    press(second, "s", "Saved checklist.txt")
    expect not screen(second).contains("out of date")
    page = read_file("plate/checklist.txt") else panic("it's missing")
    expect page.contains("[x] Dip for 40 s") and page.contains("[ ] Dip for 1 min 20 s")

    wait(70s)
    expect saved_plan() == timing and not second.terminal_output().contains("\x07")
    wait(20s)
    expect second.terminal_output().count("\x07") == 1
  })
}

test "s says why it couldn't save while the timer runs" with scenarios {
  on_machine(() => {
    app = open_with(seascape())
    press(app, "b ", "0:30 left")
    set_disk_fault(:full)
    press(app, "s", "The checklist isn't saved: the disk is full")
    press(app, "", "0:28 left")
  })
}
