import ./reading { follow }
import ./samples { Sketch, finish, harbor, lettered_plan, plan_of, seascape }

test "the checklist has each step in order, and the totals" {
  expect text(Schedule.new(harbor())) == """
    ETCHING CHECKLIST

    Dip 1 of 3
      [ ] Draw Sky
      [ ] Draw Sea
      [ ] Draw Boat
      [ ] Dip for 30 s, then rinse and dry

    Dip 2 of 3
      [ ] Varnish Sky
      [ ] Let the varnish dry
      [ ] Dip for 1 min 30 s, then rinse and dry

    Dip 3 of 3
      [ ] Draw Mast
      [ ] Varnish Sea
      [ ] Let the varnish dry
      [ ] Dip for 2 min, then rinse and dry

    Time in the bath: 4 min

    Area  Tone  Target   Gets
    Sky      1    30 s   30 s
    Sea      3   2 min  2 min
    Boat     4   4 min  4 min
    Mast     3   2 min  2 min

    """
}

test "the checklist warns of clashes, misses and empty dips" {
  var plan = plan_of("1m 4m", 3, [("Sky", 1, 1, 2), ("Boat", 2, 1, 1)])
  plan.fix_dip(0, 60)
  plan.fix_dip(1, 30)
  page = text(Schedule.new(plan))
  expect page.contains("! Boat should be darker than Sky, but gets less time (1 min).")
  expect page.contains("30 s too long") and page.contains("3 min too short")
  expect page.contains("keep the plate out of the bath") and not page.contains("Dip for 0")
}

test "the steps of the done dips are ticked, with their real times" {
  expect text(Schedule.new(seascape([30, 110]))).starts_with("""
    ETCHING CHECKLIST

    Dip 1 of 3
      [x] Draw Sky
      [x] Draw Sea
      [x] Draw Boat
      [x] Dip for 30 s, then rinse and dry

    Dip 2 of 3
      [x] Varnish Sky
      [x] Let the varnish dry
      [x] Dip for 1 min 50 s, then rinse and dry

    Dip 3 of 3
      [ ] Varnish Sea
      [ ] Let the varnish dry
      [ ] Dip for 1 min 40 s, then rinse and dry

    Time in the bath: 4 min
    """)
}

test "a dip of no time has no box until it's done" {
  var plan = seascape([30, 90, 120])
  plan.add_dip_after(2)
  expect text(Schedule.new(plan)).contains("Dip 4 of 4\n      This dip has no time, so keep")
  finish(edit plan, 0)
  expect text(Schedule.new(plan)).contains("Dip 4 of 4\n  [x] This dip has no time, so keep")
}

type Place = Int where 1 <= it <= 5

test "someone who follows the page gets the schedule's times" (
  areas: List<(Place, Place, Place)>,
  fixed: [u8?; 5],
) {
  rows = areas.map(((tone, one_end, other_end)) => (Int(tone), Int(one_end), Int(other_end)))
  var plan = lettered_plan("10s 45s 1m 150s 10m", 5, rows)
  for dip, length in fixed {
    if length is some(seconds) { plan.fix_dip(dip, seconds) }
  }

  schedule = Schedule.new(plan)
  expect follow(text(schedule)).entry_list().map(entry => (entry.key, entry.value)).sorted()
    == List
      .filled_by(areas.size, index => (Text(plan.areas[index].name), schedule.times[index]))
      .sorted()
}

test "the totals at the foot of the page are what its steps give" (sketch: Sketch) {
  plan = sketch.plan()
  page = text(Schedule.new(plan))
  bites = follow(page)
  lines = page.lines()
  for index, row in lines.last_items(plan.areas.size) {
    area = plan.areas[index]
    (target, gets) = (plan.strip.patches[area.tone], bites[area.name])
    var expected = "{area.name} {area.tone + 1} {in_words(target)} {in_words(gets)}"
    if gets > target { expected += " {in_words(gets - target)} too long" }
    if gets < target { expected += " {in_words(target - gets)} too short" }
    expect row.words().list().join(" ") == expected
  }
}
