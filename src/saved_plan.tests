import ./samples { finish, harbor }

test "a plan reads back as it was saved" {
  var plan = harbor()
  plan.add_area(`Café "Nord"`)
  plan.fix_dip(1, 45)
  if each(false, true) { finish(edit plan, 32) }
  plan.set_timer(each(none, Timer { started_at: Moment.from_seconds(1_800_000_000) + 123_456us }))
  expect Plan.from_json(plan.to_json()) == plan
}

test "a plan from before dips could be done has none done, even if it's fixed" {
  plan = Plan.from_json(`{"strip":{"patches":[30]},"areas":[],"dips":[{"fixed":5},"proposed"]}`)
  expect plan.dips == [:fixed(5), :proposed] and plan.done_count() == 0
}

test "a file that was edited into nonsense is refused" {
  saved = `{"strip":{"patches":[30,60]},"dips":["proposed",{"fixed":5}],"areas":[`
    + `{"name":"Sky","tone":0,"first_dip":1,"last_dip":1},`
    + `{"name":"Sea","tone":1,"first_dip":0,"last_dip":1}]}`
  expect Plan.from_json(saved).areas.size == 2
  expect Plan.from_json(saved.replace("Sea", "SKY")) fails Refusal.name_taken("SKY")

  (good, bad) = each(
    ("30,60", "60,30"),
    ("30,60", "0,60"),
    (`"fixed":5`, `"fixed":-5`),
    (`"tone":1`, `"tone":2`),
    (`"last_dip":1`, `"last_dip":2`),
    (`"last_dip":1`, `"last_dip":0`),
    ("Sea", " "),
    (`"dips"`, `"done_count":1,"dips"`),
    (`"dips"`, `"intended":[{"length":5,"was_proposed":true}],"dips"`),
    (`"dips":["proposed"`, `"done_count":3,"dips":[{"fixed":5}`),
  )
  expect Plan.from_json(saved.replace(good, bad)) fails json.Error { .. }
}

test "a file whose done dips don't add up is refused in the file's own words" {
  (contents, reason) = each(
    (`{"dips":[{"done":5}]}`, `"dips[0].*": its name must be proposed or fixed`),
    (`{"done_count":1}`, `breaks a rule on "dips" and "done_count"`),
    (
      `{"intended":[{"length":5,"was_proposed":true}]}`,
      `breaks a rule on "done_count" and "intended"`,
    ),
    (
      `{"dips":[{"fixed":5}],"done_count":1,"timer":{"started_at":"2027-01-01T00:00:00Z"}}`,
      `breaks a rule on "dips", "done_count" and "timer"`,
    ),
  )
  expect Plan.from_json(contents) fails json.Error(problem) and "{problem}" == reason
}
