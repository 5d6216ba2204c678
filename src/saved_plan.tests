import server/scenarios { read_file, write_file }
import ./desk { right }
import ./machine { leave, on_machine, open_plate, open_with, press, screen }
import ./samples { finish, harbor, seascape, shared_miss }

test "a plan reads back as it was saved" {
  var plan = harbor()
  plan.add_area(`Café "Nord"`)
  plan.fix_dip(1, 45)
  if each(false, true) { finish(edit plan, 32) }
  plan.set_timer(each(none, Timer { started_at: Moment.from_seconds(1_800_000_000) + 123_456us }))
  expect Plan.from_json(plan.to_json()) == plan
}

test "a plan from before dips could be done has none done, even if it's fixed" {
  plan = Plan.from_json(`{"strip":{"patches":[30]},"areas":[],"dips":[{"fixed":5},"proposed"]}`)
  expect plan.dips == [:fixed(5), :proposed] and plan.done_count() == 0
}

test "a file that was edited into nonsense is refused" {
  saved = `{"strip":{"patches":[30,60]},"dips":["proposed",{"fixed":5}],"areas":[`
    + `{"name":"Sky","tone":0,"first_dip":1,"last_dip":1},`
    + `{"name":"Sea","tone":1,"first_dip":0,"last_dip":1}]}`
  expect Plan.from_json(saved).areas.size == 2
  expect Plan.from_json(saved.replace("Sea", "SKY")) fails Refusal.name_taken("SKY")

  (good, bad) = each(
    ("30,60", "60,30"),
    ("30,60", "0,60"),
    (`"fixed":5`, `"fixed":-5`),
    (`"tone":1`, `"tone":2`),
    (`"last_dip":1`, `"last_dip":2`),
    (`"last_dip":1`, `"last_dip":0`),
    ("Sea", " "),
    (`"dips"`, `"done_count":1,"dips"`),
    (`"dips"`, `"intended":[{"length":5,"was_proposed":true}],"dips"`),
    (`"dips":["proposed"`, `"done_count":3,"dips":[{"fixed":5}`),
  )
  expect Plan.from_json(saved.replace(good, bad)) fails json.Error { .. }
}

test "a file whose done dips don't add up is refused in the file's own words" {
  (contents, reason) = each(
    (`{"dips":[{"done":5}]}`, `"dips[0].*": its name must be proposed or fixed`),
    (`{"done_count":1}`, `breaks a rule on "dips" and "done_count"`),
    (
      `{"intended":[{"length":5,"was_proposed":true}]}`,
      `breaks a rule on "done_count" and "intended"`,
    ),
    (
      `{"dips":[{"fixed":5}],"done_count":1,"timer":{"started_at":"2027-01-01T00:00:00Z"}}`,
      `breaks a rule on "dips", "done_count" and "timer"`,
    ),
  )
  expect Plan.from_json(contents) fails json.Error(problem) and "{problem}" == reason
}

test "done dips are still done when the plate is opened again" with scenarios {
  on_machine(() => {
    first = open_with(seascape())
    press(first, "bf30s\rf1:50\r", "Dip 3 of 3")
    expect leave(first) == 0

    second = open_plate("0:30✓ 1:50✓ 1:40")
    press(second, "f40s\r", "0:40✓ 1:50✓ 1:30")
    press(second, "{right}p", "0:40✓ 1:20  2:00")
  })
}

test "a done dip is judged against the same length when the plate is opened again" with scenarios {
  on_machine(() => {
    write_file("plate/plan.json", shared_miss().to_json())
    first = open_plate("0:34  0:00  1:09")
    press(first, "bf34s\r", "Dip 2 of 3")
    expect leave(first) == 0

    second = open_plate("0:34✓ 0:00  1:09")
    expect not screen(second).contains("warning")
    press(second, "f36s\r", "0:36✓ 0:00  1:09")
    press(second, "f40s\r", "0:40✓ 0:20  1:00")
    expect leave(second) == 0

    press(open_plate("0:40✓ 0:20  1:00"), "f34s\r", "0:34✓ 0:00  1:09")
  })
}

test "correcting a done dip changes just its time in plan.json" with scenarios {
  on_machine(() => {
    saved = `{"strip":{"patches":[30,60,120,240]},"areas":[`
      + `{"name":"Sky","tone":0,"first_dip":0,"last_dip":1},`
      + `{"name":"Boat","tone":3,"first_dip":0,"last_dip":1}],"dips":[{"fixed":89},"proposed"],`
      + `"done_count":1,"intended":[{"length":84,"was_proposed":true}]}`
    write_file("plate/plan.json", saved)
    app = open_plate("1:29✓ 0:00")
    press(app, "f1:30\r", "1:30✓ 2:30")
    expect leave(app) == 0
    expect read_file("plate/plan.json") == json.pretty(saved.replace("89", "90")) + "\n"
  })
}
