import ./plan { Plan }
import ./samples { harbor, plan_of }

fn messages(plan: Plan) -> List<Text> { warnings(Schedule.new(plan)) }

test "a good order has no clashes" { expect messages(each(Plan.new(), harbor())) == [] }

test "areas of one tone don't clash, whatever their times" {
  var plan = plan_of("1m", 2, [("Sky", 1, 1, 1), ("Sea", 1, 1, 2)])
  plan.fix_dip(1, 20)
  expect messages(plan) == []
}

test "a darker area with less time is named, with the lighter one" {
  var plan = plan_of("1m 4m", 2, [("Sky", 1, 1, 2), ("Boat", 2, 1, 1)])
  plan.fix_dip(0, 60)
  plan.fix_dip(1, 1)
  expect messages(plan) == ["Boat should be darker than Sky, but gets less time (1 min)."]
}

test "a wrong order is named even if the proposal evens the times out" {
  plan = plan_of("1m 4m", 2, [("Sky", 1, 1, 2), ("Boat", 2, 1, 1)])
  expect messages(plan) == ["Boat should be darker than Sky, but gets the same time (1 min 59 s)."]
}

test "every lighter area is named, and ties come last" {
  areas = [("Sky", 1, 1, 1), ("Sand", 1, 1, 1), ("Sea", 2, 1, 1), ("Boat", 3, 2, 2)]
  var plan = plan_of("1m 2m 4m", 2, areas)
  plan.fix_dip(0, 60)
  plan.fix_dip(1, 0)
  expect messages(plan) == [
    "Boat should be darker than Sky, Sand and Sea, but gets less time (0 s).",
    "Sea should be darker than Sky and Sand, but gets the same time (1 min).",
  ]
}

test "a name that's part of another is still given" {
  var plan = plan_of("30s 1m 2m 4m", 1, [("Seagull", 1, 1, 1), ("Sea", 1, 1, 1), ("Boat", 4, 1, 1)])
  plan.fix_dip(0, 60)
  expect messages(plan)
    == ["Boat should be darker than Seagull and Sea, but gets the same time (1 min)."]
}

test "each name has its own place in the list, whichever others it's part of" {
  pool = ["Sea", "Seagull", "Open Sea", "Sea and Sky", "Sky, Sea", "and", "Boa"]
  (a, b, c) = (each(pool), each(pool), each(pool))
  if a == b or b == c or a == c { return }

  (names, listed): (List<Str>, Text) =
    each(([a], "{a}"), ([a, b], "{a} and {b}"), ([a, b, c], "{a}, {b} and {c}"))
  var plan = plan_of("1m 4m", 1, [("Boat", 2, 1, 1)])
  for name in names { plan.add_area(name) }
  plan.fix_dip(0, 60)
  expect messages(plan) == ["Boat should be darker than {listed}, but gets the same time (1 min)."]
}

// The warnings when the first dip is fixed at this length.
fn messages_after(first: Int, dip_count: Size, areas: [(Str, Int, Int, Int)]) -> List<Text> {
  var plan = plan_of("30s 1m 2m 4m", dip_count, areas)
  plan.fix_dip(0, first)
  messages(plan)
}

test "a large miss is named, though the order is right" {
  expect messages_after(600, 3, [("Boat", 4, 1, 3), ("Sea", 3, 2, 3), ("Sky", 1, 3, 3)])
    == ["Boat gets 12 min, but its target is 4 min."]
  expect messages_after(120, 3, [("Sky", 1, 1, 2), ("Boat", 4, 2, 3)])
    == ["Sky gets 2 min, but its target is 30 s."]
}

test "a miss is large once it's more than a quarter, either way" {
  boat = [("Boat", 4, 1, 1)]
  expect messages_after(each(300, 180), 1, boat) == []
  expect messages_after(301, 1, boat) == ["Boat gets 5 min 1 s, but its target is 4 min."]
  expect messages_after(179, 1, boat) == ["Boat gets 2 min 59 s, but its target is 4 min."]
}

test "a small miss isn't named, even if the area is overbitten" {
  expect messages_after(each(240, 241), 2, [("Boat", 4, 1, 2), ("Sky", 1, 2, 2)]) == []
}

test "an area that's out of order isn't named again for its miss" {
  expect messages_after(each(120, 3600), 2, [("Sky", 1, 1, 2), ("Boat", 4, 2, 2)])
    == ["Boat should be darker than Sky, but gets less time (4 min)."]
}

test "an area's miss is named though its name is part of one that's out of order" {
  var plan = plan_of("30s 1m 2m 4m", 2, [("Sea", 1, 2, 2), ("Seagull", 1, 1, 1), ("Boat", 4, 1, 1)])
  plan.fix_dip(0, 60)
  plan.fix_dip(1, 0)
  expect messages(plan) == [
    "Boat should be darker than Seagull, but gets the same time (1 min).",
    "Sea gets 0 s, but its target is 30 s.",
  ]
}
