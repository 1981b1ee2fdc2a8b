// These tests break each rule on purpose. The mutations never do, so nothing else would notice if
// one were weakened.

fn a_line() -> Line {
  Line { name: "Glass", zone: "UTC", day_start: time.TimeOfDay.of(6, 0, 0) else never, shifts: 3 }
}

fn a_filler() -> Machine {
  Machine { line_id: "glass", name: "Filler", position: 0, operators: ["ann"] }
}

fn sample_state() -> State {
  var sample = State {}
  sample.lines.insert("glass", a_line())
  sample.machines.insert("filler", a_filler())
  sample
}

// Returns the rule that stops `user_id` from making this edit. Sue is the only supervisor.
fn broken_rule(user_id: Str, make_edit: fn(edit State)) -> Text? {
  before = sample_state()
  role = if user_id == "sue" { Role.supervisor } else { Role.operator }
  var after = copy before, tx = saved_state.fake_tx(user_id, Moment.epoch(), role.rank())
  make_edit(edit after)
  saved_state.run_rules(before, after, edit tx)
  tx.broken_rule.map(error => "{error.text()}")
}

test "only a supervisor can set someone else's name" {
  expect broken_rule(each("ann", "sue"), db => db.names.put("ann", "Ann")) is none
  expect broken_rule("bo", db => db.names.put("ann", "Ann")) is not none
}

test "only a supervisor can set up a line" {
  rule = "only a supervisor can set up a line"
  expect broken_rule("sue", db => db.lines.put("cans", a_line())) is none
  expect broken_rule("ann", db => db.lines.put("cans", a_line())) == rule
  expect broken_rule("ann", db => db.lines.put("glass", Line { ..a_line(), shifts: 1 })) == rule
  taken_over = Machine { ..a_filler(), operators: ["bo"] }
  expect broken_rule("sue", db => db.machines.put("filler", taken_over)) is none
  expect broken_rule("bo", db => db.machines.put("filler", taken_over)) == rule
}

test "every machine is on a line" {
  rule = "every machine is on a line"
  expect broken_rule("sue", db => db.lines.remove("glass")) == rule
  astray = Machine { ..a_filler(), line_id: "cans" }
  expect broken_rule("sue", db => db.machines.put("filler", astray)) == rule
}
