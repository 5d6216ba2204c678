// Draws the table, which has a row for each area and a column for each dip.
import extra/tui { Frame, Style }
import ./app { App }
import ./plan { Area, Dip }
import ./times { clock }

const muted = Style { dim: true }
const header_rows = 2

// Returns the first and the end of the items to show, keeping the selected one near the middle.
pub fn window(count: Int, room: Int, selected: Int) -> (Int, Int) {
  shown = min(count, max(room, 1))
  first = (selected - shown / 2).clamp(0, count - shown)
  (first, first + shown)
}

// How wide the table's columns are, so that their longest times fit.
type Layout { name_width: Int, time_width: Int, dip_width: Int }

fn Layout.new(app: App, columns: Int) -> Layout {
  plan = app.schedule.plan
  longest_name = plan.areas.map(area => tui.display_width(area.name)).max() else 0
  longest_time = max(plan.strip.patches.last() else 0, app.schedule.times.max() else 0)
  longest_dip = app.schedule.lengths.max() else 0
  Layout {
    name_width: max(min(longest_name, columns / 5), 6),
    time_width: max(clock(longest_time).size, 6) + 1,
    dip_width: max(clock(longest_dip).size + 1, "Dip {plan.dips.size}".size) + 1,
  }
}

fn Layout.tone_column(self) -> Int { @name_width + 3 }
fn Layout.gets_column(self) -> Int { @tone_column() + 4 + @time_width }
fn Layout.dips_column(self) -> Int { @gets_column() + @time_width + 2 }
fn Layout.room_for_dips(self, columns: Int) -> Int { (columns - @dips_column() - 1) / @dip_width }

pub fn draw(edit frame: Frame, app: App) {
  layout = Layout.new(app, frame.columns)

  // A time that's cut short would read as another time.
  if layout.room_for_dips(frame.columns) < 1 {
    return frame.put(0, 0, "Too narrow for the table", Style {})
  }

  (first, end) = window(app.schedule.plan.areas.size, frame.rows - header_rows, app.area)
  draw_areas(edit frame, app, layout, first, end)
  draw_dips(edit frame, app, layout, first, end)
}

fn draw_areas(edit frame: Frame, app: App, layout: Layout, first: Int, end: Int) {
  plan = app.schedule.plan
  (tone_column, time_width) = (layout.tone_column(), layout.time_width)

  if end - first < plan.areas.size {
    frame.put(2, 0, "{first + 1}-{end} of {plan.areas.size}", muted)
  }

  frame.put(2, 1, "Area", muted)
  frame.put(
    tone_column,
    1,
    "Tone" + "Target".pad_start(time_width) + "Gets".pad_start(time_width),
    muted,
  )

  for index in first..end {
    area = plan.areas[index]
    row = header_rows + index - first
    style = Style { bold: index == app.area }
    if index == app.area { frame.put(0, row, ">", style) }
    frame.put(2, row, tui.truncate(area.name, layout.name_width), style)

    target = clock(plan.target(index)).pad_start(time_width)
    frame.put(tone_column, row, "{area.tone + 1}".pad_start(4) + target, style)

    is_on_target = app.schedule.miss(index) == 0
    gets = clock(app.schedule.times[index]).pad_start(time_width)
    frame.put(layout.gets_column(), row, gets, Style {
      ..style,
      color: if is_on_target { :green } else { :yellow },
    })
  }
}

fn draw_dips(edit frame: Frame, app: App, layout: Layout, first_area: Int, end_area: Int) {
  plan = app.schedule.plan
  count = plan.dips.size
  (left, width) = (layout.dips_column(), layout.dip_width)
  (first, end) = window(count, layout.room_for_dips(frame.columns), app.dip)
  if first > 0 { frame.put(left - 1, 0, "‹", Style { bold: true }) }
  if end < count {
    frame.put(left + (end - first) * width, 0, "›", Style { bold: true })
  }

  for dip in first..end {
    column = left + (dip - first) * width
    length = clock(app.schedule.lengths[dip]) + mark(plan.dips[dip])
    frame.put(column, 0, "Dip {dip + 1}", Style { bold: dip == app.dip, dim: dip != app.dip })
    frame.put(column, 1, length, Style { bold: true })

    for index in first_area..end_area {
      area = plan.areas[index]
      style = Style {
        color: if area.is_open_in(dip) { :cyan } else { :usual },
        reverse: index == app.area and dip == app.dip,
      }

      frame.put(column, header_rows + index - first_area, cell(area, dip, count, width), style)
    }
  }
}

table mark(dip: Dip) -> Str {
  :proposed   => ""
  :fixed(_)   => "*"
  :done(_, _) => "✓"
}

// A bar runs through the dips in which the area is open, from D for drawn to V for varnished.
fn cell(area: Area, dip: Int, dip_count: Int, width: Int) -> Text {
  if not area.is_open_in(dip) { return "  ·".pad_end(width) }
  start = if dip == area.first_dip { "D" } else { "━" }
  end = if dip == area.last_dip and dip < dip_count - 1 { "V" } else { "━" }
  "{start}{"━".repeat(width - 2)}{end}"
}
