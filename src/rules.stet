// The rules that every change to the State has to follow. Each `proved require` has one proved for
// every mutation, including any that's added later.
part of state

pub State is saved_state.Stored {
  keeps_members = true
  keeps_jobs = true
  staff_role = Role.supervisor.rank()  // The lowest rank for an export that takes `Staff`.

  // This runs after every change, whichever mutation made it. If a rule is broken, nothing is
  // saved.
  fn rules(before: State, after: State, edit tx: saved_state.Tx) {
    State { names, lines, machines, stops, corrections, revisions } = after
    is_supervisor = tx.role >= Role.supervisor.rank()

    only_own_name = names.all_changes(before.names, (member_id, _, _) => member_id == tx.user_id)
    kept_names =
      tx.keeps_rule("only a supervisor can set someone else's name", only_own_name or is_supervisor)
    proved require kept_names

    is_layout_unchanged = lines.all_changes(before.lines, (_, _, _) => false)
      and machines.all_changes(before.machines, (_, _, _) => false)
    kept_layout =
      tx.keeps_rule("only a supervisor can set up a line", is_supervisor or is_layout_unchanged)
    proved require kept_layout

    // Its stops would go with it, and leave their corrections behind.
    is_on_same_line = machines.all_changes(before.machines, (_, previous, saved) => {
      previous is none or saved is none or previous?.line_id == saved?.line_id
    })

    kept_on_line = tx.keeps_rule("a machine never changes lines", is_on_same_line)
    proved require kept_on_line

    // One that the first version let through may keep its name.
    are_names_clear = machines.all_new_values(
      before.machines,
      it => it.name,
      name => not reads_as_unexplained(name),
    )
    kept_clear = tx.keeps_rule("no machine is given the name unexplained", are_names_clear)
    proved require kept_clear

    only_own_machines = stops.all_old_rows(
      before.stops,
      stop => before.is_assigned(tx.user_id, stop.machine_id),
    )
      and stops.all_new_values(
        before.stops,
        stop => stop.machine_id,
        id => before.is_assigned(tx.user_id, id),
      )
    kept_own_machines =
      tx.keeps_rule("operators report only for their own machines", only_own_machines)
    proved require kept_own_machines

    is_signed = stops.all_changes(before.stops, (_, previous, saved) => {
      stop = saved else return true
      stop.reported_by == (previous?.reported_by else tx.user_id)
    })

    kept_signed = tx.keeps_rule("a stop stays in the name of whoever reported it", is_signed)
    proved require kept_signed

    are_apart = stops.all_changes(before.stops, (id, _, saved) => {
      stop = saved else return true
      after.clash(id, stop) is none
    })

    kept_apart = tx.keeps_rule("a machine's stops never overlap", are_apart)
    proved require kept_apart
    if not tx.skips_proof {
      proved require if before.has_no_overlaps() { after.has_no_overlaps() }
    }

    now = minute_of(tx.now)
    have_happened = stops.all_changes(before.stops, (_, _, saved) => {
      stop = saved else return true
      not stop.is_ahead_of(now)
    })

    kept_in_the_past = tx.keeps_rule("no stop is reported ahead of time", have_happened)
    proved require kept_in_the_past

    // A press goes by the revision that its card showed, so it would miss any other change.
    are_revised = stops.all_changes(before.stops, (_, previous, saved) => {
      id = previous?.machine_id else saved?.machine_id else return true
      reason_now(previous) == reason_now(saved)
        or after.revision(id).number > before.revision(id).number
    })
      and revisions.all_changes(before.revisions, (id, _, _) => {
        after.revision(id).number > before.revision(id).number or not machines.has(id)
      })

    kept_revised = tx.keeps_rule("each status of a machine has a later revision", are_revised)
    proved require kept_revised

    is_on_record = stops.all_changes(before.stops, (id, previous, became) => {
      was = previous else return true
      not was.needs_correction(became, tx.user_id, now)
        or was.is_carried_on_as(became, now)
        or has_new_correction(before, after, id)
    })

    kept_on_record = tx.keeps_rule("no stop is changed or withdrawn unnoticed", is_on_record)
    proved require kept_on_record

    are_late_on_record = stops.all_changes(before.stops, (id, previous, saved) => {
      (none, some(stop)) = (previous, saved) else return true
      not before.is_late(stop, now) or has_new_correction(before, after, id)
    })

    kept_late_on_record = tx.keeps_rule("no stop is added late unnoticed", are_late_on_record)
    proved require kept_late_on_record

    // Only the order of the machines that have stops or a travel time can affect who is charged.
    are_moves_on_record = machines.all_changes(before.machines, (id, previous, saved) => {
      (some(was), some(machine)) = (previous, saved) else return true
      if was.position == machine.position or not before.bears_on_blame(id, was) { return true }
      has_new_correction(before, after, id)
        or before.machines_of(was.line_id).all(((other_id, other)) => {
          not (other.travel > 0 or before.has_stops(other_id))
            or has_new_correction(before, after, other_id)
            or before.is_upstream(id, other_id) == after.is_upstream(id, other_id)
        })
    })

    kept_moves_on_record = tx.keeps_rule(
      "no machine that has stops or a travel time is moved unnoticed",
      are_moves_on_record,
    )
    proved require kept_moves_on_record

    // Adding or deleting a machine that has a travel time changes the travel between others too.
    is_travel_on_record = machines.all_changes(before.machines, (id, previous, saved) => {
      line_id = previous?.line_id else saved?.line_id else return true
      (previous?.travel else 0) == (saved?.travel else 0)
        or not before.line_has_stops(line_id)
        or has_new_correction(before, after, id)
    })

    kept_travel_on_record = tx.keeps_rule(
      "no travel time on a line that has stops changes unnoticed",
      is_travel_on_record,
    )
    proved require kept_travel_on_record

    // Only a machine that has stops can be charged, and past boards show its present name.
    are_names_on_record = machines.all_changes(before.machines, (id, previous, saved) => {
      (some(was), some(machine)) = (previous, saved) else return true
      was.name == machine.name or not before.has_stops(id) or has_new_correction(before, after, id)
    })

    kept_names_on_record =
      tx.keeps_rule("no machine that has stops is renamed unnoticed", are_names_on_record)
    proved require kept_names_on_record

    // The shifts say which stops are late.
    are_shifts_on_record = lines.all_changes(before.lines, (id, previous, saved) => {
      (some(was), some(line)) = (previous, saved) else return true
      was.schedule() == line.schedule()
        or not before.line_has_stops(id)
        or has_new_correction(before, after, id)
    })

    kept_shifts_on_record =
      tx.keeps_rule("no line that has stops changes its shifts unnoticed", are_shifts_on_record)
    proved require kept_shifts_on_record

    // This rule is in two halves, which are quicker to prove apart.
    record_rule: Literal = "a correction says who changed what, when and on which line"
    is_record_filed = corrections.all_changes(before.corrections, (_, previous, saved) => {
      if previous is not none { return true }  // The next rule is about those.
      correction = saved?.read(private_rows.read_as(tx.user_id)) else return false
      is_on_its_line(before, correction) and correction.at == tx.now
    })

    kept_record_filed = tx.keeps_rule(record_rule, is_record_filed)
    proved require kept_record_filed

    is_record_true = corrections.all_changes(before.corrections, ((id, _), previous, saved) => {
      if previous is not none { return true }
      correction = saved?.read(private_rows.read_as(tx.user_id)) else return false
      is_what_happened(before, after, id, correction, now)
    })

    kept_record_true = tx.keeps_rule(record_rule, is_record_true)
    proved require kept_record_true

    is_record_fixed = corrections.all_old_rows(before.corrections, _ => false)
    kept_record = tx.keeps_rule("a correction is never changed", is_record_fixed)
    proved require kept_record

    // This can't be an invariant, since the first version may have deleted some already.
    is_record_in_reach = machines.all_changes(before.machines, (id, _, _) => {
      machines.has(id) or corrections.count_by(it => it.machine, id) == 0
    })
      and lines.all_changes(before.lines, (id, _, _) => {
        lines.has(id) or corrections.count_by(it => it.line, id) == 0
      })

    kept_in_reach =
      tx.keeps_rule("a machine or a line that has corrections isn't deleted", is_record_in_reach)
    proved require kept_in_reach

    // past_blame.stet goes on from this to who is charged.
    if not tx.skips_proof {
      proved require if before.has_every_stops_machine() and has_no_new_entry(before, after) {
        is_quiet(before, after, now)
      }
    }
  }

  // These are also tested on the rows that a new release starts with.
  fn invariants(before: State, after: State, edit checks: saved_state.Checks) {
    State { lines, machines, stops, .. } = after

    is_on_a_line = machines.all_new_values(before.machines, it => it.line_id, id => lines.has(id))
      and lines.all_changes(before.lines, (id, _, _) => {
        lines.has(id) or machines.count_by(it => it.line, id) == 0
      })

    kept_lines = checks.keeps_rule("every machine is on a line", is_on_a_line)
    proved require kept_lines

    has_a_machine = stops.all_new_values(before.stops, it => it.machine_id, id => machines.has(id))
      and machines.all_changes(before.machines, (id, _, _) => {
        machines.has(id) or stops.count_by(it => it.machine, id) == 0
      })

    kept_machines = checks.keeps_rule("a machine that has stops isn't deleted", has_a_machine)
    proved require kept_machines
  }
}

fn has_new_correction(before: State, after: State, id: Str) -> Bool {
  key = before.next_correction(id)
  after.corrections.has(key) and not before.corrections.has(key)
}

fn is_on_its_line(db: State, correction: Correction) -> Bool {
  machine_id = correction.machine_id else return db.lines.has(correction.line_id)
  db.machines.get(machine_id)?.line_id == correction.line_id
}

fn is_what_happened(
  before: State,
  after: State,
  id: Str,
  correction: Correction,
  now: Minute,
) -> Bool {
  match correction.change {
    :corrected(was, became) => was.machine_id == correction.machine_id
      and before.stops.get(id) == some(was)
      and after.stops.get(id) == became
    :added_late(stop) => stop.machine_id == correction.machine_id
      and not before.stops.has(id)
      and after.stops.get(id) == some(stop)
      and before.is_late(stop, now)
    :moved(name, was, became) => id == correction.machine_id
      and before.machines.get(id)?.name == name
      and was == before.names_in_order(correction.line_id)
      and became == after.names_in_order(correction.line_id)
    :rescheduled(was, became) => id == correction.line_id
      and correction.machine_id is none
      and before.lines.get(id)?.schedule() == was
      and after.lines.get(id)?.schedule() == became
      and was != became
    :travel_changed(was, became) => id == correction.machine_id
      and before.machines.get(id)?.travel == was
      and after.machines.get(id)?.travel == became
      and was != became
    :renamed(was, became) => id == correction.machine_id
      and before.machines.get(id)?.name == was
      and after.machines.get(id)?.name == became
      and was != became
      and before.has_stops(id)
  }
}
