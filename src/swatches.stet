// Draws the test strip, and a swatch for each area with its target above it, on a band of paper.
import extra/tui { Frame, Style }
import ./app { App }
import ./grid { window }
import ./shade { darkness }
import ./strip { Strip }
import ./times { clock }

const paper_gray = 245
const ink_gray = 15
const on_paper = Style { color: gray(shade.black), background: gray(0) }
const margin = 8
const min_swatch_width = 7
const max_swatch_width = 14

fn gray(darkness: Int) -> tui.Color {
  require 0 <= darkness <= shade.black
  claim never panics

  level = u8(paper_gray - (paper_gray - ink_gray) * darkness / shade.black)
  :rgb(level, level, level)
}

// On a color screen, a longer bite is never a lighter gray.
pub proof fn longer_is_never_brighter(strip: Strip, shorter: Int, longer: Int) {
  require 0 <= shorter <= longer and not strip.patches.is_empty()

  claim gray(darkness(strip, shorter)) is :rgb(pale, _, _)
    and gray(darkness(strip, longer)) is :rgb(red, green, blue)
    and red == green == blue
    and red <= pale

  shade.longer_is_never_lighter(strip, shorter, longer)
}

table hatching(darkness: Int) -> Str {
  0         => " "
  1..=299   => "░"
  300..=549 => "▒"
  550..=799 => "▓"
  else      => "█"
}

// The hatching is the same gray as its background, so it shows only on a screen with no color.
fn fill(edit frame: Frame, column: Int, row: Int, width: Int, darkness: Int) {
  style = Style { color: gray(darkness), background: gray(darkness) }
  frame.put(column, row, hatching(darkness).repeat(width), style)
}

// The number of rows that `draw` needs.
pub fn height(swatch_rows: Size) -> Size { 3 + 2 * swatch_rows }

pub fn draw(edit frame: Frame, app: App, swatch_rows: Size) {
  for row in 0..frame.rows { fill(edit frame, 0, row, frame.columns, 0) }
  draw_strip(edit frame, app)

  plan = app.schedule.plan
  if not app.has_areas() { return }
  (target_row, gets_row) = (2, 2 + swatch_rows)
  frame.put(1, target_row, "Target", on_paper)
  frame.put(1, gets_row, "Gets", on_paper)

  room = frame.columns - margin - 1
  width = (room / plan.areas.size).clamp(min_swatch_width, max_swatch_width)
  (first, end) = window(plan.areas.size, room / width, app.area)
  mark_hidden(edit frame, gets_row, first > 0, end < plan.areas.size)
  for index in first..end {
    column = margin + (index - first) * width
    target = darkness(plan.strip, plan.target(index))
    gets = darkness(plan.strip, app.schedule.times[index])
    for row in 0..swatch_rows {
      fill(edit frame, column, target_row + row, width - 1, target)
      fill(edit frame, column, gets_row + row, width - 1, gets)
    }

    is_selected = index == app.area
    style = Style { ..on_paper, bold: is_selected, underline: is_selected }
    frame.put(
      column,
      gets_row + swatch_rows,
      tui.truncate(plan.areas[index].name, width - 1),
      style,
    )
  }
}

fn draw_strip(edit frame: Frame, app: App) {
  strip = app.schedule.plan.strip
  longest = strip.patches.last() else return
  frame.put(1, 0, "Strip", on_paper)

  label_width = "{strip.patches.size}={clock(longest)}".size
  width = label_width + 4
  room = (frame.columns - margin - 1) / width
  if room < 1 { return }

  selected = if app.has_areas() { app.schedule.plan.areas[app.area].tone } else { 0 }
  (first, end) = window(strip.patches.size, room, selected)
  mark_hidden(edit frame, 0, first > 0, end < strip.patches.size)
  for tone in first..end {
    column = margin + (tone - first) * width
    fill(edit frame, column, 0, 3, darkness(strip, strip.patches[tone]))
    frame.put(column + 3, 0, "{tone + 1}={clock(strip.patches[tone])}", on_paper)
  }
}

fn mark_hidden(edit frame: Frame, row: Int, has_more_left: Bool, has_more_right: Bool) {
  if has_more_left { frame.put(margin - 1, row, "‹", on_paper) }
  if has_more_right { frame.put(frame.columns - 1, row, "›", on_paper) }
}
