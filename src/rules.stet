// The rules that every change to the State has to follow, in a section for each subject.
//
// A rule takes three steps: it's worked out, `keeps_rule` checks it as the server runs, and
// `proved require` has it proved for every mutation, including any that's added later. That last
// line never runs, so the answer of `keeps_rule` needs a name, which is `kept_` and the rule's.
part of state

pub State is saved_state.Stored {
  keeps_members = true
  keeps_jobs = true
  staff_role = Role.supervisor.rank()  // The lowest rank for an export that takes `Staff`.

  // This runs after every change, whichever mutation made it. If a rule is broken, nothing is
  // saved.
  fn rules(before: State, after: State, edit tx: saved_state.Tx) {
    // A new table won't compile until it's listed here, as a reminder to give it rules.
    State { names: _, lines: _, machines: _, stops: _, corrections: _, revisions: _ } = after

    check_supervisors_rights(before, after, edit tx)
    check_machines(before, after, edit tx)
    check_who_reports(before, after, edit tx)
    check_stop_times(before, after, edit tx)
    check_revisions(before, after, edit tx)
    check_stops_are_on_record(before, after, edit tx)
    check_set_up_is_on_record(before, after, edit tx)
    check_entries_are_true(before, after, edit tx)
    check_entries_are_kept(before, after, edit tx)

    // past_blame.stet goes on from this to who is charged. It follows from the rules above, so it's
    // only proved. The `if` leaves out the tests that break them on purpose.
    if not tx.skips_proof {
      proved require if before.has_every_stops_machine() and has_no_new_entry(before, after) {
        is_quiet(before, after, minute_of(tx.now))
      }
    }
  }

  // These are also tested on the rows that a new release starts with.
  fn invariants(before: State, after: State, edit checks: saved_state.Checks) {
    State { lines, machines, stops, .. } = after

    on_a_line = machines.all_new_values(before.machines, it => it.line_id, id => lines.has(id))
      and lines.all_changes(before.lines, (id, _, _) => {
        lines.has(id) or machines.count_by(it => it.line, id) == 0
      })

    kept_on_a_line = checks.keeps_rule("every machine is on a line", on_a_line)
    proved require kept_on_a_line

    on_a_machine = stops.all_new_values(before.stops, it => it.machine_id, id => machines.has(id))
      and machines.all_changes(before.machines, (id, _, _) => {
        machines.has(id) or stops.count_by(it => it.machine, id) == 0
      })

    kept_on_a_machine = checks.keeps_rule("a machine that has stops isn't deleted", on_a_machine)
    proved require kept_on_a_machine
  }
}

// ## People, lines and machines

fn check_supervisors_rights(before: State, after: State, edit tx: saved_state.Tx) {
  State { names, lines, machines, .. } = after
  is_supervisor = tx.role >= Role.supervisor.rank()

  own_name_only = names.all_changes(before.names, (member_id, _, _) => member_id == tx.user_id)
  kept_own_name_only =
    tx.keeps_rule("only a supervisor can set someone else's name", own_name_only or is_supervisor)
  proved require kept_own_name_only

  same_set_up = lines.all_changes(before.lines, (_, _, _) => false)
    and machines.all_changes(before.machines, (_, _, _) => false)
  kept_same_set_up =
    tx.keeps_rule("only a supervisor can set up a line", is_supervisor or same_set_up)
  proved require kept_same_set_up
}

fn check_machines(before: State, after: State, edit tx: saved_state.Tx) {
  // Its stops would go with it, and leave their entries behind.
  same_line = after.machines.all_changes(before.machines, (_, previous, saved) => {
    previous is none or saved is none or previous?.line_id == saved?.line_id
  })

  kept_same_line = tx.keeps_rule("a machine never changes lines", same_line)
  proved require kept_same_line

  // One that the first version let through may keep its name.
  none_called_unexplained = after.machines.all_new_values(
    before.machines,
    it => it.name,
    name => not reads_as_unexplained(name),
  )
  kept_none_called_unexplained =
    tx.keeps_rule("no machine is given the name unexplained", none_called_unexplained)
  proved require kept_none_called_unexplained
}

// ## Stops

fn check_who_reports(before: State, after: State, edit tx: saved_state.Tx) {
  State { stops, .. } = after

  own_machines_only = stops.all_old_rows(
    before.stops,
    stop => before.is_assigned(tx.user_id, stop.machine_id),
  )
    and stops.all_new_values(
      before.stops,
      stop => stop.machine_id,
      id => before.is_assigned(tx.user_id, id),
    )
  kept_own_machines_only =
    tx.keeps_rule("operators report only for their own machines", own_machines_only)
  proved require kept_own_machines_only

  same_reporter = stops.all_changes(before.stops, (_, previous, saved) => {
    stop = saved else return true
    stop.reported_by == (previous?.reported_by else tx.user_id)
  })

  kept_same_reporter =
    tx.keeps_rule("a stop stays in the name of whoever reported it", same_reporter)
  proved require kept_same_reporter
}

fn check_stop_times(before: State, after: State, edit tx: saved_state.Tx) {
  no_overlaps = after.stops.all_changes(before.stops, (id, _, saved) => {
    stop = saved else return true
    after.clash(id, stop) is none
  })

  kept_no_overlaps = tx.keeps_rule("a machine's stops never overlap", no_overlaps)
  proved require kept_no_overlaps

  // That rule looks only at the stops that changed, and the board's proof needs it of them all.
  if not tx.skips_proof {
    proved require if before.has_no_overlaps() { after.has_no_overlaps() }
  }

  now = minute_of(tx.now)
  none_ahead = after.stops.all_changes(before.stops, (_, _, saved) => {
    stop = saved else return true
    not stop.is_ahead_of(now)
  })

  kept_none_ahead = tx.keeps_rule("no stop is reported ahead of time", none_ahead)
  proved require kept_none_ahead
}

// A press goes by the revision that its card showed, so it would miss any other change.
fn check_revisions(before: State, after: State, edit tx: saved_state.Tx) {
  State { machines, stops, revisions, .. } = after

  revised = stops.all_changes(before.stops, (_, previous, saved) => {
    id = previous?.machine_id else saved?.machine_id else return true
    reason_now(previous) == reason_now(saved)
      or after.revision(id).number > before.revision(id).number
  })
    and revisions.all_changes(before.revisions, (id, _, _) => {
      after.revision(id).number > before.revision(id).number or not machines.has(id)
    })

  kept_revised = tx.keeps_rule("each status of a machine has a later revision", revised)
  proved require kept_revised
}

// ## What has to leave an entry in Corrections

fn check_stops_are_on_record(before: State, after: State, edit tx: saved_state.Tx) {
  now = minute_of(tx.now)
  changes_on_record = after.stops.all_changes(before.stops, (id, previous, became) => {
    was = previous else return true
    not was.needs_entry(became, tx.user_id, now)
      or was.is_carried_on_as(became, now)
      or has_new_entry(before, after, id)
  })

  kept_changes_on_record =
    tx.keeps_rule("no stop is changed or withdrawn unnoticed", changes_on_record)
  proved require kept_changes_on_record

  late_stops_on_record = after.stops.all_changes(before.stops, (id, previous, saved) => {
    (none, some(stop)) = (previous, saved) else return true
    not before.is_late(stop, now) or has_new_entry(before, after, id)
  })

  kept_late_stops_on_record = tx.keeps_rule("no stop is added late unnoticed", late_stops_on_record)
  proved require kept_late_stops_on_record
}

fn check_set_up_is_on_record(before: State, after: State, edit tx: saved_state.Tx) {
  State { lines, machines, .. } = after

  // Only the order of the machines that have stops or a travel time can affect who is charged. A
  // move renumbers the others too, so one that has no entry may only pass those that have one.
  moves_on_record = machines.all_changes(before.machines, (id, previous, saved) => {
    (some(was), some(machine)) = (previous, saved) else return true
    if was.position == machine.position or not before.bears_on_blame(id, was) { return true }
    has_new_entry(before, after, id) or before.machines_of(was.line_id).all(((other_id, other)) => {
      not (other.travel > 0 or before.has_stops(other_id))
        or has_new_entry(before, after, other_id)
        or before.is_upstream(id, other_id) == after.is_upstream(id, other_id)
    })
  })

  kept_moves_on_record =
    tx.keeps_rule("no machine that has stops or a travel time is moved unnoticed", moves_on_record)
  proved require kept_moves_on_record

  // Adding or deleting a machine that has a travel time changes the travel between others too.
  travel_on_record = machines.all_changes(before.machines, (id, previous, saved) => {
    line_id = previous?.line_id else saved?.line_id else return true
    (previous?.travel else 0) == (saved?.travel else 0)
      or not before.line_has_stops(line_id)
      or has_new_entry(before, after, id)
  })

  kept_travel_on_record =
    tx.keeps_rule("no travel time on a line that has stops changes unnoticed", travel_on_record)
  proved require kept_travel_on_record

  // Only a machine that has stops can be charged, and past boards show its present name.
  renamings_on_record = machines.all_changes(before.machines, (id, previous, saved) => {
    (some(was), some(machine)) = (previous, saved) else return true
    was.name == machine.name or not before.has_stops(id) or has_new_entry(before, after, id)
  })

  kept_renamings_on_record =
    tx.keeps_rule("no machine that has stops is renamed unnoticed", renamings_on_record)
  proved require kept_renamings_on_record

  // The shifts say which stops are late.
  shifts_on_record = lines.all_changes(before.lines, (id, previous, saved) => {
    (some(was), some(line)) = (previous, saved) else return true
    was.schedule() == line.schedule()
      or not before.line_has_stops(id)
      or has_new_entry(before, after, id)
  })

  kept_shifts_on_record =
    tx.keeps_rule("no line that has stops changes its shifts unnoticed", shifts_on_record)
  proved require kept_shifts_on_record
}

fn has_new_entry(before: State, after: State, id: Str) -> Bool {
  key = before.next_entry_key(id)
  after.corrections.has(key) and not before.corrections.has(key)
}

// ## The entries themselves

// This is one rule in two halves, since its proof is slow and unsteady as a whole. They look only
// at new entries, and `check_entries_are_kept` refuses a change to any other.
fn check_entries_are_true(before: State, after: State, edit tx: saved_state.Tx) {
  State { corrections, .. } = after
  rule: Literal = "an entry says who changed what, when and on which line"
  now = minute_of(tx.now)

  // An entry opens only for its owner, so this tests who made it too.
  true_who_when_where = corrections.all_changes(before.corrections, (_, previous, saved) => {
    if previous is not none { return true }
    entry = saved?.read(private_rows.read_as(tx.user_id)) else return false
    is_on_its_line(before, entry) and entry.at == tx.now
  })

  kept_true_who_when_where = tx.keeps_rule(rule, true_who_when_where)
  proved require kept_true_who_when_where

  true_change = corrections.all_changes(before.corrections, ((id, _), previous, saved) => {
    if previous is not none { return true }
    entry = saved?.read(private_rows.read_as(tx.user_id)) else return false
    is_what_happened(before, after, id, entry, now)
  })

  kept_true_change = tx.keeps_rule(rule, true_change)
  proved require kept_true_change
}

fn is_on_its_line(db: State, entry: Entry) -> Bool {
  machine_id = entry.machine_id else return db.lines.has(entry.line_id)
  db.machines.get(machine_id)?.line_id == entry.line_id
}

fn is_what_happened(before: State, after: State, id: Str, entry: Entry, now: Minute) -> Bool {
  match entry.change {
    :corrected(was, became) => was.machine_id == entry.machine_id
      and before.stops.get(id) == some(was)
      and after.stops.get(id) == became
    :added_late(stop) => stop.machine_id == entry.machine_id
      and not before.stops.has(id)
      and after.stops.get(id) == some(stop)
      and before.is_late(stop, now)
    :moved(name, was, became) => id == entry.machine_id
      and before.machines.get(id)?.name == name
      and was == before.names_in_order(entry.line_id)
      and became == after.names_in_order(entry.line_id)
    :rescheduled(was, became) => id == entry.line_id
      and entry.machine_id is none
      and before.lines.get(id)?.schedule() == was
      and after.lines.get(id)?.schedule() == became
      and was != became
    :travel_changed(was, became) => id == entry.machine_id
      and before.machines.get(id)?.travel == was
      and after.machines.get(id)?.travel == became
      and was != became
    :renamed(was, became) => id == entry.machine_id
      and before.machines.get(id)?.name == was
      and after.machines.get(id)?.name == became
      and was != became
      and before.has_stops(id)
  }
}

fn check_entries_are_kept(before: State, after: State, edit tx: saved_state.Tx) {
  State { lines, machines, corrections, .. } = after

  entries_unchanged = corrections.all_old_rows(before.corrections, _ => false)
  kept_entries_unchanged = tx.keeps_rule("an entry is never changed", entries_unchanged)
  proved require kept_entries_unchanged

  // This can't be an invariant, since the first version may have deleted some already.
  entries_in_reach = machines.all_changes(before.machines, (id, _, _) => {
    machines.has(id) or corrections.count_by(it => it.machine, id) == 0
  })
    and lines.all_changes(before.lines, (id, _, _) => {
      lines.has(id) or corrections.count_by(it => it.line, id) == 0
    })

  kept_entries_in_reach =
    tx.keeps_rule("a machine or a line that has entries isn't deleted", entries_in_reach)
  proved require kept_entries_in_reach
}
