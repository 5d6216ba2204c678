import ./samples { harbor }

test "an area's time is the sum of the dips in which it's open" {
  var plan = harbor()
  for dip, length in [1, 10, 100] { plan.fix_dip(dip, length) }
  schedule = Schedule.new(plan)
  expect schedule.times == [1, 11, 111, 100]
  expect schedule.miss(0) == -29
}

test "proposed lengths count as fixed ones do" {
  expect Schedule.new(harbor()).times == [30, 120, 240, 120]
}
