import ./desk { Desk, down, right, shows }
import ./reading { read_table }
import ./samples { Sketch, finish, harbor, time_of, valley }

// Every number and bar on the screen has to be that of the area and the dip that it's labeled with.
fn expect_true_table(screen: Str, app: App) {
  plan = app.schedule.plan
  lengths = app.schedule.lengths
  shown = read_table(screen)
  for at, column in shown.columns {
    dip = column.number - 1
    expect column.number == shown.columns[0].number + at
    expect column.length == lengths[dip]
    expect column.is_done == (dip < plan.done_count())
    expect column.is_fixed == (plan.dips[dip] != :proposed and not column.is_done)
  }

  expect shown.columns.any(column => column.number == app.dip + 1)
  expect screen.contains("‹Dip") == (shown.columns[0].number > 1)

  top = plan.areas.find_where(area => area.name == shown.rows[0].name) else panic("it's no area")
  expect top <= app.area < top + shown.rows.size
  expect shows(screen, "{top + 1}-{top + shown.rows.size} of {plan.areas.size}")
    == (shown.rows.size < plan.areas.size)

  for below, row in shown.rows {
    area = plan.areas[top + below]
    expect row.name == area.name and row.is_selected == (top + below == app.area)
    expect row.tone == area.tone + 1 and row.target == plan.strip.patches[area.tone]
    expect row.gets == time_of(area, lengths)
    for at, bar in row.bars {
      dip = shown.columns[at].number - 1
      expect bar.contains("━") == (area.first_dip <= dip <= area.last_dip)
      expect bar.starts_with("D") == (dip == area.first_dip)
      expect bar.ends_with("V") == (dip == area.last_dip and dip + 1 < lengths.size)
    }
  }
}

test "the table has the last areas and dips once it has scrolled both ways" {
  var desk = Desk.new(valley())
  screen = desk.press(down.repeat(9) + right.repeat(7))
  expect shows(screen, "4-10 of 10 ‹Dip 3 Dip 4 Dip 5 Dip 6 Dip 7 Dip 8")
  expect shows(screen, "Gets 1:00 0:47 2:13 0:56 2:15* 5:38 River 4 2:00 2:12")
  expect shows(screen, "> Crows 7 8:00 7:53 · · · · D━")
}

test "the table is true wherever the cursor is" {
  var desk = Desk.new(valley())
  screen = desk.press(down.repeat(each(0..10)) + right.repeat(each(0..8)))
  expect_true_table(screen, desk.app)
}

test "the longest times fit in the table" {
  var plan = valley()
  for dip in 0..8 { plan.fix_dip(dip, 0xffff_ffff - dip) }
  if each(false, true) { finish(edit plan, 0xffff_ffff) }
  var desk = Desk.new(plan)
  screen = desk.press(right.repeat(each(0..8)))
  expect_true_table(screen, desk.app)
}

test "a narrow screen doesn't show a dip of 10:15 as 1" {
  var plan = harbor()
  plan.fix_dip(0, 615)
  var desk = Desk.new(plan, 32, 24)
  screen = desk.press("")
  expect not shows(screen, "Gets 1 ")
  expect shows(screen, "Too narrow for the table")
}

type Columns = Int where 50 <= it <= 120
type Rows = Int where 14 <= it <= 40

type FewColumns = Int where 12 <= it < 50

test "on a narrow screen, the table is true or else left out" (
  sketch: Sketch,
  columns: FewColumns,
) {
  var desk = Desk.new(sketch.plan(), columns, 18)
  for keys in ["", down.repeat(13) + right.repeat(13)] {
    screen = desk.press(keys)
    if screen.contains("Too narrow") {
      expect not screen.contains("Tone") and not screen.contains("━")
    } else {
      expect_true_table(screen, desk.app)
    }
  }
}

test "the table is true of any plan, on a screen of any usable size" (
  sketch: Sketch,
  columns: Columns,
  rows: Rows,
) {
  var desk = Desk.new(sketch.plan(), columns, rows)
  for keys in ["", down.repeat(6) + right.repeat(6), down.repeat(7) + right.repeat(7)] {
    screen = desk.press(keys)
    expect_true_table(screen, desk.app)
  }
}
