// The timer against the clock, across runs and faults. bath.tests has its page and its keys.
import server/scenarios { becomes_true, move_clock, power_loss, set_disk_fault, wait }
import ./desk { escape, shows }
import ./machine { leave, on_machine, open_plate, open_with, press, saved_plan, screen }
import ./samples { seascape }

test "the timer runs on while the program is closed" with scenarios {
  on_machine(() => {
    first = open_with(seascape())
    first.type_text("b ")
    wait(5s)
    expect leave(first) == 0
    wait(15s)

    // Opening it takes 0.4 s here, and the keys as long again.
    second = open_plate("0:10 left")
    before = screen(second)
    for key in [" ", "b", escape, "x"] {
      second.type_text(key)
      wait(100ms)
      expect screen(second) == before
    }

    press(second, "\r", "Dip 2 of 3  Length 1:40")
    expect saved_plan() == seascape([20])
    wait(4s)
    press(second, "u", "0:05 left")
    press(second, "u", "Press Space")
    expect saved_plan() == seascape()
  })
}

test "a start or a stop that the screen has shown survives a crash at once" with scenarios {
  on_machine(() => {
    is_power_cut = each(false, true)
    var app = open_with(seascape())
    for (keys, at_once, later) in [
      ("b ", "0:30 left", "0:18 left"),
      ("\r", "Dip 2 of 3", "0:12✓"),
    ] {
      app.type_text(keys)
      for _ in 0..100 {
        if not screen(app).contains(at_once) { wait(1ms) }
      }

      expect screen(app).contains(at_once)
      if is_power_cut { power_loss() } else { app.signal(:kill) }
      wait(12s)
      app = open_plate(later)
    }
  })
}

test "the timer follows the clock when that's set" with scenarios {
  on_machine(() => {
    app = open_with(seascape())
    press(app, "b ", "0:30 left")
    move_clock(1h)
    press(app, "", "59:30 over")
    move_clock(-2h)
    press(app, "", "0:30 left")
  })
}

test "a dip is still timed while the plan can't be saved" with scenarios {
  on_machine(() => {
    app = open_with(seascape())
    set_disk_fault(:full)
    press(app, "b ", "Your plan isn't saved")
    wait(3s)
    expect shows(screen(app), "Length 0:30 0:27 left")
    press(app, "\r", "Dip 2 of 3")
    set_disk_fault(:ok)
    expect becomes_true(2s, () => saved_plan() == seascape([3]))
  })
}

test "the terminal's bell rings once, in whichever run finds that the time is up" with scenarios {
  on_machine(() => {
    first = open_with(seascape())
    first.type_text("b ")
    wait(29_950ms)
    expect not first.terminal_output().contains("\x07")
    stays = each(true, false)
    if stays { wait(200ms) }
    expect leave(first) == 0
    expect first.terminal_output().count("\x07") == if stays { 1 } else { 0 }

    wait(15s)
    second = open_plate("Take the plate out!  0:15 over")
    wait(2s)
    expect second.terminal_output().count("\x07") == if stays { 0 } else { 1 }
  })
}
