// These tests break each rule on purpose. The mutations never do, so nothing else would notice if
// one were weakened.
import ../share/minutes { Minute, moment_of }

// Its shifts begin at minutes 0 and 480.
fn a_line() -> Line {
  Line { name: "Glass", zone: "UTC", day_start: time.TimeOfDay.of(0, 0, 0) else never, shifts: 3 }
}

fn a_filler() -> Machine {
  Machine { line_id: "glass", name: "Filler", position: 0, operators: ["ann", "cy"] }
}

fn a_fault(start: Minute, end: Minute?, machine_id: Str = "filler") -> Stop {
  Stop { machine_id, reason: :fault, start, end, reported_by: "ann" }
}

fn entry_for(take change: Change, at: Minute = 100) -> Entry {
  Entry { line_id: "glass", machine_id: "filler", at: moment_of(at), change }
}

fn withdrawal_of(was: Stop) -> Entry { entry_for(:corrected(was, none)) }

// Ann and Cy run the filler, which had a fault from minute 10 to 20, and Bo runs the capper.
fn sample_state() -> State {
  var sample = State {}
  sample.lines.insert("glass", a_line())
  sample.lines.insert("kegs", a_line())
  sample.machines.insert("filler", a_filler())
  sample.machines.insert("capper", Machine {
    line_id: "glass",
    name: "Capper",
    position: 1,
    operators: ["bo"],
  })

  sample.stops.insert("jam", a_fault(10, 20))
  lengthened = entry_for(:corrected(a_fault(10, 15), a_fault(10, 20)))
  sample.corrections.insert(("jam", 0), Private("ann", lengthened))
  sample
}

fn uncorrected() -> State {
  var sample = sample_state()
  sample.corrections.remove(("jam", 0))
  sample
}

// Returns the rule that stops `user_id` from making this edit. Sue is the only supervisor. The
// filler's revision goes from 0 to 1, unless the edit says otherwise.
fn broken_rule(
  user_id: Str,
  now: Minute = 100,
  before: State = sample_state(),
  make_edit: fn(edit State),
) -> Text? {
  role = if user_id == "sue" { Role.supervisor } else { Role.operator }
  var after = copy before, tx = saved_state.fake_tx(user_id, moment_of(now), role.rank())
  after.revisions.put("filler", Revision { number: 1 })
  make_edit(edit after)
  saved_state.run_rules(before, after, edit tx)
  tx.broken_rule.map(error => "{error.text()}")
}

test "only a supervisor can set someone else's name" {
  expect broken_rule(each("ann", "sue"), db => db.names.put("ann", "Ann")) is none
  expect broken_rule("bo", db => db.names.put("ann", "Ann")) is not none
}

test "only a supervisor can set up a line" {
  rule = "only a supervisor can set up a line"
  expect broken_rule("sue", db => db.lines.put("cans", a_line())) is none
  expect broken_rule("ann", db => db.lines.put("cans", a_line())) == rule
  expect broken_rule("ann", db => db.lines.put("glass", Line { ..a_line(), shifts: 1 })) == rule
  taken_over = Machine { ..a_filler(), operators: ["bo"] }
  expect broken_rule("sue", db => db.machines.put("filler", taken_over)) is none
  expect broken_rule("bo", db => db.machines.put("filler", taken_over)) == rule
}

test "every machine is on a line" {
  rule = "every machine is on a line"
  expect broken_rule("sue", before: uncorrected(), db => db.lines.remove("glass")) == rule
  astray = Machine { ..a_filler(), line_id: "cans" }
  expect broken_rule("sue", db => db.machines.put("seamer", astray)) == rule
}

test "a machine never changes lines" {
  expect broken_rule("sue", db => db.machines.put("filler", Machine {
    ..a_filler(),
    line_id: "kegs",
  })) == "a machine never changes lines"
}

test "no machine is given the name unexplained, though one may keep it" {
  misnamed = Machine { ..a_filler(), name: "UnExplained" }
  expect broken_rule("sue", db => db.machines.put(each("filler", "new"), misnamed))
    == "no machine is given the name unexplained"

  var before = sample_state()
  before.machines.put("filler", misnamed)
  unassigned = Machine { ..misnamed, operators: [] }
  expect broken_rule("sue", before: before, db => db.machines.put("filler", unassigned)) is none
}

test "operators report only for their own machines" {
  rule = "operators report only for their own machines"
  expect broken_rule("ann", db => db.stops.put("new", a_fault(30, 40))) is none
  expect broken_rule(each("bo", "sue"), db => db.stops.put("new", a_fault(30, 40))) == rule
  expect broken_rule("bo", db => db.stops.remove("jam")) == rule
  moved = a_fault(10, 20, machine_id: "capper")
  expect broken_rule(each("ann", "bo"), db => db.stops.put("jam", moved)) == rule
}

test "a stop stays in the name of whoever reported it" {
  rule = "a stop stays in the name of whoever reported it"
  expect broken_rule("ann", db => db.stops.put("new", Stop {
    ..a_fault(30, 40),
    reported_by: "bo",
  })) == rule

  // Neither may Ann pass hers off as Bo's, nor Cy take it over by giving it a note.
  expect broken_rule("ann", db => db.stops.put("jam", Stop {
    ..a_fault(10, 20),
    reported_by: "bo",
  })) == rule

  noted = Stop { ..a_fault(10, 20), note: "Valve 7" }
  expect broken_rule("cy", db => {
    db.stops.put("jam", noted)
    db.corrections.insert(("jam", 1), Private("cy", entry_for(:corrected(a_fault(10, 20), noted))))
  }) is none

  expect broken_rule("cy", db => db.stops.put("jam", Stop { ..noted, reported_by: "cy" })) == rule
}

test "a machine's stops never overlap" {
  rule = "a machine's stops never overlap"
  overlapping =
    each(a_fault(5, 11), a_fault(19, 25), a_fault(12, 13), a_fault(5, 25), a_fault(5, none))
  expect broken_rule("ann", db => db.stops.put("new", overlapping)) == rule
  expect broken_rule("ann", db => db.stops.put("new", each(a_fault(5, 10), a_fault(20, none))))
    is none
  elsewhere = Stop { ..a_fault(10, 20, machine_id: "capper"), reported_by: "bo" }
  expect broken_rule("bo", db => db.stops.put("new", elsewhere)) is none
  expect broken_rule("ann", db => {
    db.stops.put("first", a_fault(30, none))
    db.stops.put("second", a_fault(90, 95))
  }) == rule
}

test "no stop is reported ahead of time" {
  rule = "no stop is reported ahead of time"
  expect broken_rule("ann", db => db.stops.put("new", each(a_fault(99, 100), a_fault(100, none))))
    is none
  expect broken_rule("ann", db => db.stops.put("new", each(a_fault(99, 101), a_fault(101, none))))
    == rule
}

test "each status of a machine has a later revision" {
  rule = "each status of a machine has a later revision"
  var before = sample_state()
  before.stops.put("leak", a_fault(90, none))
  (changed, broken): (Stop, Text?) = each(
    (Stop { ..a_fault(90, none), note: "Valve 7" }, none),
    (Stop { ..a_fault(90, none), reason: :no_room }, rule),
    (a_fault(90, 100), rule),
  )
  expect broken_rule("ann", before: before, db => {
    db.stops.put("leak", changed)
    db.revisions.remove("filler")
  }) == broken

  expect broken_rule("ann", db => {
    db.stops.put("new", a_fault(100, none))
    db.revisions.remove("filler")
  }) == rule

  // Nor does one go back, to a number that a card may still be showing.
  before.revisions.put("filler", Revision { number: 2 })
  expect broken_rule("ann", before: before, _ => {}) == rule
}

test "a machine that has stops isn't deleted" {
  expect broken_rule("sue", db => db.machines.remove("capper")) is none
  expect broken_rule("sue", before: uncorrected(), db => db.machines.remove("filler"))
    == "a machine that has stops isn't deleted"
}

fn withdraw_jam(edit db: State, by: Str, entry: Entry) {
  db.stops.remove("jam")
  db.corrections.insert(("jam", 1), Private(by, entry))
}

test "no stop is changed or withdrawn unnoticed" {
  rule = "no stop is changed or withdrawn unnoticed"
  changed = each(a_fault(11, 20), a_fault(10, 100), Stop { ..a_fault(10, 20), reason: :no_room })
  expect broken_rule("ann", db => db.stops.put("jam", changed)) == rule
  expect broken_rule("ann", db => db.stops.remove("jam")) == rule
  noted = Stop { ..a_fault(10, 20), note: "Valve 7" }
  expect broken_rule("cy", db => db.stops.put("jam", noted)) == rule
  expect broken_rule("ann", db => db.stops.put("jam", noted)) is none
  expect broken_rule("ann", db => withdraw_jam(edit db, "ann", withdrawal_of(a_fault(10, 20))))
    is none
}

// This is done at minute 500, in the shift that began at 480.
fn add_stop(take stop: Stop, recorded_as: Stop?) -> Text? {
  broken_rule("ann", now: 500, db => {
    db.stops.put("new", stop)
    if recorded_as is some(it) {
      db.corrections.insert(("new", 0), Private("ann", entry_for(:added_late(it), at: 500)))
    }
  })
}

test "no stop is added late unnoticed, and no other is said to be late" {
  (late, in_time) =
    (each(a_fault(30, 40), a_fault(479, 490), a_fault(479, none)), a_fault(480, 490))
  expect add_stop(late, none) == "no stop is added late unnoticed"
  expect add_stop(late, late) is none and add_stop(in_time, none) is none

  rule = "an entry says who changed what, when and on which line"
  expect add_stop(late, a_fault(30, 31)) == rule and add_stop(in_time, in_time) == rule
}

// Sue puts the filler after the capper. Both have stops, unless the capper's is left out.
fn move_filler(entry: Change?, has_capper_stopped: Bool = true) -> Text? {
  var before = sample_state()
  if has_capper_stopped {
    before.stops.put("leak", a_fault(10, 20, machine_id: "capper"))
  }

  broken_rule("sue", before: before, db => {
    db.machines.put("filler", Machine { ..a_filler(), position: 2 })
    if entry is some(change) {
      db.corrections.insert(("filler", 0), Private("sue", entry_for(change)))
    }
  })
}

test "no machine that has stops is moved unnoticed, and its entry has the true orders" {
  (was, became): (List<Text>, List<Text>) = (["Filler", "Capper"], ["Capper", "Filler"])
  expect move_filler(none) == "no machine that has stops or a travel time is moved unnoticed"
  expect move_filler(Change.moved("Filler", was, became)) is none

  // Here it may as well be the capper that was moved.
  expect move_filler(none, has_capper_stopped: false) is none

  untruth = each(
    Change.moved("Capper", was, became),
    Change.moved("Filler", became, became),
    Change.moved("Filler", was, was),
  )
  expect move_filler(untruth) == "an entry says who changed what, when and on which line"
}

// The capper has no stops, and bottles take 3 minutes to reach it.
fn with_travel(has_stops: Bool = true) -> State {
  var sample = sample_state()
  _ = sample.machines.update("capper", it => { it.travel = 3 })
  if not has_stops { sample.stops.remove("jam") }
  sample
}

test "a machine that has a travel time isn't moved unnoticed, unless its line has no stops" {
  (has_stops, rule): (Bool, Text?) =
    each((true, "no machine that has stops or a travel time is moved unnoticed"), (false, none))
  (id, position) = each(("capper", -1), ("filler", 2))
  expect broken_rule("sue", before: with_travel(has_stops: has_stops), db => {
    _ = db.machines.update(id, it => { it.position = position })
  }) == rule
}

test "no travel time changes, comes or goes unnoticed, unless its line has no stops" {
  (has_stops, rule): (Bool, Text?) =
    each((true, "no travel time on a line that has stops changes unnoticed"), (false, none))
  before = with_travel(has_stops: has_stops)
  slow = Machine { line_id: "glass", name: "Capper", position: 1, travel: 5 }
  expect broken_rule("sue", before: before, db => db.machines.put(each("capper", "new"), slow))
    == rule
  expect broken_rule("sue", before: before, db => db.machines.remove("capper")) == rule
}

test "a travel time's entry has the true minutes" {
  lie = "an entry says who changed what, when and on which line"
  (was, became, rule): (Travel, Travel, Text?) = each((0, 5, none), (1, 5, lie), (0, 4, lie))
  expect broken_rule("sue", db => {
    db.machines.put("filler", Machine { ..a_filler(), travel: 5 })
    db.corrections.insert(("filler", 0), Private("sue", entry_for(:travel_changed(was, became))))
  }) == rule
}

// Sue renames a machine "Doser", with an entry or with none.
fn rename(id: Str, entry: Change?) -> Text? {
  broken_rule("sue", db => {
    _ = db.machines.update(id, it => { it.name = "Doser" })
    if entry is some(change) {
      db.corrections.insert((id, 0), Private("sue", Entry { ..entry_for(change), machine_id: id }))
    }
  })
}

test "no machine that has stops is renamed unnoticed, and its entry has the true names" {
  expect rename("filler", none) == "no machine that has stops is renamed unnoticed"
  expect rename("filler", Change.renamed("Filler", "Doser")) is none
    and rename("capper", none) is none

  (id, untruth) = each(
    ("filler", Change.renamed("Capper", "Doser")),
    ("filler", Change.renamed("Filler", "Capper")),
    ("capper", Change.renamed("Capper", "Doser")),
  )
  expect rename(id, untruth) == "an entry says who changed what, when and on which line"
}

// Sue saves a line's settings, with an entry that says so or with none.
fn save_line(id: Str, take line: Line, entry: Entry?) -> Text? {
  broken_rule("sue", db => {
    db.lines.put(id, line)
    if entry is some(it) { db.corrections.insert((id, 0), Private("sue", it)) }
  })
}

test "no line that has stops changes its shifts unnoticed, and its entry has the true settings" {
  changed = each(
    Line { ..a_line(), shifts: 2 },
    Line { ..a_line(), zone: "Europe/Berlin" },
    Line { ..a_line(), day_start: time.TimeOfDay.of(7, 0, 0) else never },
  )
  expect save_line("glass", changed, none) == "no line that has stops changes its shifts unnoticed"
  expect save_line("kegs", changed, none) is none
  expect save_line("glass", Line { ..a_line(), name: "Jars" }, none) is none

  (was, became) = (a_line().schedule(), changed.schedule())
  truth = Entry { ..entry_for(:rescheduled(was, became)), machine_id: none }
  expect save_line("glass", changed, truth) is none
  untruth = each(
    Entry { ..truth, change: :rescheduled(became, was) },
    Entry { ..truth, change: :rescheduled(was, was) },
    Entry { ..truth, machine_id: "filler" },
    Entry { ..truth, line_id: "kegs" },
  )
  expect save_line("glass", changed, untruth)
    == "an entry says who changed what, when and on which line"
}

test "a stop can be carried on with no entry only in the minute that it ended" {
  rule = "no stop is changed or withdrawn unnoticed"
  expect broken_rule("cy", now: 20, db => db.stops.put("jam", a_fault(10, none))) is none
  expect broken_rule("cy", now: 21, db => db.stops.put("jam", a_fault(10, none))) == rule
  changed = each(a_fault(9, none), Stop { ..a_fault(10, none), reason: :no_room })
  expect broken_rule("cy", now: 20, db => db.stops.put("jam", changed)) == rule
}

test "an entry says who changed what, when and on which line" {
  rule = "an entry says who changed what, when and on which line"
  truth = withdrawal_of(a_fault(10, 20))
  expect broken_rule("ann", db => withdraw_jam(edit db, "bo", truth)) == rule
  untruth = each(
    withdrawal_of(a_fault(10, 11)),
    entry_for(:corrected(a_fault(10, 20), a_fault(10, 11))),
    entry_for(:added_late(a_fault(10, 20))),
    Entry { ..truth, machine_id: "capper" },
    Entry { ..truth, line_id: "kegs" },
    Entry { ..truth, at: moment_of(50) },
  )
  expect broken_rule("ann", db => withdraw_jam(edit db, "ann", untruth)) == rule

  // The stop is still there, or never was.
  key = each(("jam", 1), ("made-up", 0))
  expect broken_rule("ann", db => db.corrections.insert(key, Private("ann", truth))) == rule
}

test "an entry is never changed" {
  expect broken_rule(each("ann", "sue"), db => db.corrections.remove(("jam", 0)))
    == "an entry is never changed"
}

test "a machine or a line that has entries isn't deleted" {
  rule = "a machine or a line that has entries isn't deleted"
  var before = sample_state()
  withdrawal = withdrawal_of(a_fault(10, 20, machine_id: "capper"))
  before.corrections.insert(("leak", 0), Private("bo", Entry {
    ..withdrawal,
    machine_id: "capper",
  }))

  expect broken_rule("sue", before: before, db => db.machines.remove("capper")) == rule

  // The first version could leave a line with an entry and no machine.
  expect broken_rule("sue", before: before, db => db.lines.remove("kegs")) is none
  before.corrections.insert(("dent", 0), Private("bo", Entry {
    ..withdrawal,
    line_id: "kegs",
    machine_id: "washer",
  }))

  expect broken_rule("sue", before: before, db => db.lines.remove("kegs")) == rule
}
