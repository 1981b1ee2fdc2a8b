// What the board's claims mean, in terms of the saved rows. None of this runs.
part of board

// ## The findings

// Whether the figures are those that the charging rule gives for the line's saved stops.
pub spec fn are_true(found: Findings, db: State, line_id: Str, period: Period, now: Int) -> Bool {
  until = max(period.start, min(now, period.end))
  is_by_the_rule(found, db) and any logs: List<Log> {
    are_lanes_of(logs, db, line_id, period, until)
      and findings.are_findings_of(found, logs, period.start, until)
  }
}

// Each minute that's drawn is charged just as the saved rows say, and so alike in every period.
spec fn is_by_the_rule(found: Findings, db: State) -> Bool {
  every lane in found.lanes {
    every stop in lane.stops {
      every charge in stop.charges {
        every minute: Minute {
          if charge.from <= minute < charge.to {
            is_drawn_right(found, db, lane.machine_id, charge, minute)
          }
        }
      }
    }
  }
}

spec fn is_drawn_right(
  found: Findings,
  db: State,
  waiting: Str,
  charge: Charge,
  minute: Minute,
) -> Bool {
  place = charge.culprit
    else return every blamed: Text { not db.is_charged(waiting, blamed, minute) }
  blamed = found.lanes.get(place)?.machine_id else return false
  match charge.fault_ended {
    some(end) => db.is_charged_to_gap(waiting, blamed, minute)
      and db.has_latest_fault_ending(blamed, end, minute)
    none => db.is_charged_to_fault(waiting, blamed, minute)
  }
}

// ## The lanes

// A retired machine with no stop in the period has a lane just if it's charged there.
spec fn are_lanes_of(logs: [Log], db: State, line_id: Str, period: Period, until: Int) -> Bool {
  is_none_idle = every log in logs {
    db.machines.row(log.machine_id)?.is_retired == false
      or not log.stops.is_empty()
      or is_blamed(db, log.machine_id, period.start, until)
  }

  are_logs_of(logs, db, line_id, period)
    and is_none_idle
    and has_every_culprit(logs, db, line_id, period.start, until)
}

spec fn has_every_culprit(logs: [Log], db: State, line_id: Str, start: Int, until: Int) -> Bool {
  every machine_id: Text {
    if db.machines.row(machine_id)?.line_id == line_id and is_blamed(db, machine_id, start, until) {
      any log in logs { log.machine_id == machine_id }
    }
  }
}

spec fn is_blamed(db: State, machine_id: Str, start: Int, until: Int) -> Bool {
  any minute: Minute {
    any waiting: Text {
      start <= minute < until and db.is_charged(waiting, machine_id, minute)
    }
  }
}

// ## The logs

// Whether they're the line's machines in order. Only a retired one with no stop in the period may
// be missing.
spec fn are_logs_of(logs: [Log], db: State, line_id: Str, period: Period) -> Bool {
  are_on_the_line = every log in logs {
    db.machines.row(log.machine_id) is some(machine)
      and machine.line_id == line_id
      and machine.name == log.name
      and log.is_in_order()
      and has_saved_stops(log, db, period)
      and log.to_end == db.travel_after(log.machine_id)
      and db.is_last_fault_end(log.machine_id, period.start, log.to_end, log.earlier_fault_end)
  }

  is_none_missed = every machine_id: Text {
    if db.machines.row(machine_id) is some(machine)
        and machine.line_id == line_id
        and (not machine.is_retired or has_stop_in_period(db, machine_id, period)) {
      any log in logs { log.machine_id == machine_id }
    }
  }

  are_on_the_line and is_none_missed and every later in 0..logs.size {
    every earlier in 0..later {
      db.is_upstream(logs[earlier].machine_id, logs[later].machine_id)
    }
  }
}

spec fn has_stop_in_period(db: State, machine_id: Str, period: Period) -> Bool {
  any id: Text {
    db.stop_of(machine_id, id) is some(stop) and stop.reaches_into(period.start, period.end)
  }
}

// Whether it has all of its machine's stops that reach into the period, as they were saved.
spec fn has_saved_stops(log: Log, db: State, period: Period) -> Bool {
  are_saved = every logged in log.stops {
    db.stop_of(log.machine_id, logged.id) is some(stop)
      and stop.reaches_into(period.start, period.end)
      and (logged.reason, logged.start, logged.end, logged.note)
        == (stop.reason, stop.start, stop.end, stop.note)
      and logged.reporter == (db.names.row(stop.reported_by) else "")
  }

  are_saved and every id: Text {
    if db.stop_of(log.machine_id, id) is some(stop)
        and stop.reaches_into(period.start, period.end) {
      any logged in log.stops { logged.id == id }
    }
  }
}

// Whether the gap of an earlier fault is still on the line as the period begins.
spec fn has_gap_in_period(db: State, machine_id: Str, period: Period) -> Bool {
  any end: Minute {
    db.has_fault_ending(machine_id, end) and end <= period.start < end + db.travel_after(machine_id)
  }
}

spec fn has_every_gap(logs: [Log], db: State, line_id: Str, period: Period) -> Bool {
  every machine_id: Text {
    if db.machines.row(machine_id)?.line_id == line_id
        and has_gap_in_period(db, machine_id, period) {
      any log in logs { log.machine_id == machine_id }
    }
  }
}
