import ./desk { Desk, down }
import ./plan { Plan }
import ./reading { cells }
import ./samples { Sketch, plan_of, time_of, valley }

// How bright each cell of a row is on a color screen, from 0 for black to 255 for white. Hatching
// has to be the color of its background.
fn brightness(frame: Frame, row: Int) -> List<Int> {
  var levels = List<Int>()
  for run in frame.runs()[row] {
    level = match run.style.background {
      :rgb(red, green, blue) if red == green == blue => Int(red)
      else => -1
    }

    if run.text.chars.any(char => "░▒▓█".chars.has(char)) {
      expect run.style.color == run.style.background and not run.style.reverse
    }

    levels.grow_by(run.text.char_count(), level)
  }

  levels
}

// The brightness of the swatches above an area's name.
data Swatch { name: Text, target: Int, gets: Int }

fn read_swatches(frame: Frame, areas: Int) -> List<Swatch> {
  text = frame.text()
  lines = text.lines()
  target_row = lines.find_where(line => line.starts_with("  Target")) else panic("no swatches")
  gets_row = lines.find_where(line => line.starts_with("  Gets")) else panic("no swatches")
  tall = gets_row - target_row
  names = lines[gets_row + tall]

  // Only the first letter of a name is a capital.
  letters = names.char_list()
  starts = List.filled_by(letters.size, at => at).filter(at => letters[at] is 'A'..='Z')
  expect starts.size >= min(areas, 5)

  rows = List.filled_by(2 * tall, below => brightness(frame, target_row + below))
  starts.map(at => {
    for below in 0..tall {
      expect rows[below][at..at + 6].all(level => level == rows[0][at])
      expect rows[tall + below][at..at + 6].all(level => level == rows[tall][at])
    }

    name = cells(names, at, at + 6).trim_suffix("…")
    Swatch { name, target: rows[0][at], gets: rows[tall][at] }
  })
}

test "on a color screen, the strip and the swatches run from pale to dark" {
  var desk = Desk.new(plan_of("1m 2m 3m 4m", 1, [("Sky", 1, 1, 1), ("Boat", 4, 1, 1)]))
  frame = desk.frame_after("")
  strip = brightness(frame, 1)
  expect [8, 9, 19, 29, 39].map(column => strip[column]) == [245, 197, 148, 99, 50]
  expect read_swatches(frame, 2) == [
    Swatch { name: "Sky", target: 197, gets: 149 },
    Swatch { name: "Boat", target: 50, gets: 149 },
  ]
  expect read_swatches(desk.frame_after("nd"), 2) == [
    Swatch { name: "Sky", target: 197, gets: 197 },
    Swatch { name: "Boat", target: 50, gets: 50 },
  ]
}

test "an area that's never bitten shows as paper, and one that's left in shows as ink" {
  var plan = plan_of("1m", 2, [("Sky", 1, 1, 1), ("Boat", 1, 2, 2)])
  plan.fix_dip(0, 0)
  plan.fix_dip(1, 3600)
  var desk = Desk.new(plan)
  expect read_swatches(desk.frame_after(""), 2).map(swatch => swatch.gets) == [245, 15]
}

// Every gray on the screen, with the time that its label says it stands for.
fn grays_shown(frame: Frame, app: App) -> List<(Int, Int)> {
  plan = app.schedule.plan
  var grays = List<(Int, Int)>()
  swatches = read_swatches(frame, plan.areas.size)
  for swatch in swatches {
    area = plan.areas.first_where(area => area.name.starts_with(swatch.name)) else panic("no area")
    grays.push((plan.strip.patches[area.tone], swatch.target))
    grays.push((time_of(area, app.schedule.lengths), swatch.gets))
  }

  expect swatches.any(swatch => plan.areas[app.area].name.starts_with(swatch.name))

  // A patch is followed by its label, such as 2=0:40.
  text = frame.text()
  strip = text.lines()[1]
  for at, char in strip.char_list() {
    if char != '=' { continue }
    time = plan.strip.patches[reading.number_in(cells(strip, at - 1, at)) - 1]
    expect cells(strip, at + 1, at + 7).starts_with(clock(time))
    grays.push((time, brightness(frame, 1)[at - 2]))
  }

  expect strip.contains("{plan.areas[app.area].tone + 1}=")
  grays
}

// One time has one gray, wherever it's shown, and a longer time is never lighter.
fn expect_true_grays(take plan: Plan, rows: Int) {
  var desk = Desk.new(plan, 80, rows), grays = List<(Int, Int)>()
  for steps in [0, 6, 7] {
    frame = desk.frame_after(down.repeat(steps))
    grays += grays_shown(frame, desk.app)
  }

  patches = desk.app.schedule.plan.strip.patches.map(patch => Int(patch))
  for (time, level) in grays {
    expect grays.all(((other, its_level)) => other < time or its_level <= level)
    if patches.has(time) {
      expect grays.all(
        ((other, its_level)) => other <= time or not patches.has(other) or its_level < level
      )
    }
  }
}

test "the swatches are true once they've scrolled" { expect_true_grays(valley(), each(24, 40)) }

test "the swatches are true of any plan" (sketch: Sketch, is_tall: Bool) {
  expect_true_grays(sketch.plan(), if is_tall { 40 } else { 24 })
}

test "a patch's label is whole or else left out, at any width" {
  var desk = Desk.new(valley(), each(10..=50), 24)
  screen = desk.press(down.repeat(each(0, 8)))
  patches = desk.app.schedule.plan.strip.patches
  labels = List.filled_by(patches.size, tone => "{tone + 1}={clock(patches[tone])}")
  var strip = Text(screen.lines()[1])
  for mark in ["Strip", "░", "▒", "▓", "█", "‹", "›"] { strip = strip.replace(mark, " ") }
  expect strip.words().all(word => labels.has(word))
}
