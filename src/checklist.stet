// The steps to follow at the table.
import unicode
import ./clashes
import ./plan { Area }
import ./schedule { Schedule, open_time }
import ./times { in_words }

// One trip to the bath: she draws these areas, varnishes those, and then dips the plate.
pub data Round { draw: List<Size>, varnish: List<Size>, length: Int }

// Whether the area's copper is bare after these rounds, on a plate that began fully covered.
pub spec fn is_bare(area: Size, done: [Round]) -> Bool {
  last = done.last() else return false
  (is_bare(area, done[..done.size - 1]) or last.draw.has(area)) and not last.varnish.has(area)
}

// How long the acid has reached the area in these rounds.
pub spec fn bitten(area: Size, done: [Round]) -> Int {
  last = done.last() else return 0
  bitten(area, done[..done.size - 1]) + if is_bare(area, done) { last.length } else { 0 }
}

pub fn rounds(schedule: Schedule) -> List<Round> {
  // Following the steps bites each area for the time that the schedule gives.
  claim every area in 0..schedule.times.size { bitten(area, result) == schedule.times[area] }

  areas = schedule.plan.areas
  var done = List<Round>()
  for dip, length in schedule.lengths {
    invariant every area in 0..areas.size {
      is_bare(area, done) == (areas[area].first_dip < dip <= areas[area].last_dip + 1)
    }

    invariant every area in 0..areas.size {
      bitten(area, done) == open_time(areas[area], schedule.lengths[..dip])
    }

    done.push(round_for(areas, dip, length))
  }

  done
}

pub fn round_for(areas: [Area], dip: Size, length: Int) -> Round {
  claim result.length == length
  claim every area in 0..areas.size { result.draw.has(area) == (areas[area].first_dip == dip) }
  claim every area in 0..areas.size {
    result.varnish.has(area) == (areas[area].last_dip + 1 == dip)
  }

  var draw = List<Size>(), varnish = List<Size>()
  for index, area in areas {
    if area.first_dip == dip { draw.push(index) }
    if area.last_dip + 1 == dip { varnish.push(index) }
  }

  Round { draw, varnish, length }
}

pub fn text(schedule: Schedule) -> Text {
  claim every warning in clashes.warnings(schedule) { result.contains("  ! {warning}\n") }

  heading(clashes.warnings(schedule)) + steps(schedule) + totals(schedule)
}

fn heading(warnings: [Text]) -> Text {
  claim every warning in warnings { result.contains("  ! {warning}\n") }

  var page = "ETCHING CHECKLIST\n"
  if not warnings.is_empty() { page.add("\nBefore you start\n") }
  for warning in warnings { page.add("  ! {warning}\n") }

  page
}

// What she does before the plate goes in, in words.
pub fn Round.preparation(self, areas: [Area]) -> List<Text> {
  var tasks = List<Text>()
  for area in @draw { tasks.push("Draw {areas[area].name}") }
  for area in @varnish { tasks.push("Varnish {areas[area].name}") }
  if not @varnish.is_empty() { tasks.push("Let the varnish dry") }
  tasks
}

pub const keep_out = "This dip has no time, so keep the plate out of the bath."

fn steps(schedule: Schedule) -> Text {
  var page = ""
  for dip, round in rounds(schedule) {
    page.add("\nDip {dip + 1} of {schedule.lengths.size}\n")
    is_done = schedule.plan.is_done(dip)
    box = if is_done { "[x]" } else { "[ ]" }
    for task in round.preparation(schedule.plan.areas) { page.add("  {box} {task}\n") }
    if round.length == 0 {
      page.add("  {if is_done { box } else { "   " }} {keep_out}\n")
    } else {
      page.add("  {box} Dip for {in_words(round.length)}, then rinse and dry\n")
    }
  }

  page.add("\nTime in the bath: {in_words(schedule.lengths.sum())}\n\n")
  page
}

fn totals(schedule: Schedule) -> Text {
  var rows: List<List<Text>> = [["Area", "Tone", "Target", "Gets"]]
  for index, area in schedule.plan.areas {
    miss = schedule.miss(index)
    var row: List<Text> = [
      area.name,
      "{area.tone + 1}",
      in_words(schedule.plan.target(index)),
      in_words(schedule.times[index]),
    ]
    if miss != 0 {
      row.push("{in_words(miss.abs())} too {if miss > 0 { "long" } else { "short" }}")
    }

    rows.push(row)
  }

  unicode.format_table(rows, [:left, :right, :right, :right])
}
