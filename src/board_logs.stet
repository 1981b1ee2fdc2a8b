// Gathers each machine's saved stops in a period into the log that findings.stet traces.
part of board

// This leaves out a retired machine that has neither a stop nor a gap in the period.
fn logs_of(db: State, line_id: Str, period: Period) -> List<Log> {
  claim if db.has_no_overlaps() {
    are_logs_of(result, db, line_id, period) and has_every_gap(result, db, line_id, period)
  }

  var logs = List<Log>()
  machines = db.machines_of(line_id)
  for done, (machine_id, machine) in machines {
    invariant every log in logs {
      every i in done..machines.size { db.is_upstream(log.machine_id, machines[i].0) }
    }

    invariant every later in 0..logs.size {
      every earlier in 0..later {
        db.is_upstream(logs[earlier].machine_id, logs[later].machine_id)
      }
    }

    invariant every i in 0..done {
      if db.has_no_overlaps()
          and (not machines[i].1.is_retired
            or has_stop_in_period(db, machines[i].0, period)
            or has_gap_in_period(db, machines[i].0, period)) {
        any log in logs { log.machine_id == machines[i].0 }
      }
    }

    log = log_of(db, machine_id, machine, db.travel_to_end(line_id, machines, done), period)
    if not (machine.is_retired and log.stops.is_empty() and log.earlier_fault_end is none) {
      logs.push(log)
    }
  }

  logs
}

fn log_of(db: State, machine_id: Str, machine: Machine, to_end: Size, period: Period) -> Log {
  claim result.machine_id == machine_id and result.name == machine.name and result.is_in_order()
  claim if db.has_no_overlaps() { has_saved_stops(result, db, period) }
  claim result.to_end == to_end
    and db.is_last_fault_end(machine_id, period.start, to_end, result.earlier_fault_end)

  stops = db.stops_between(machine_id, period.start, period.end)
  Log {
    machine_id,
    name: machine.name,
    stops: stops.map(((id, stop)) => logged_stop(db, id, stop)),
    to_end,
    earlier_fault_end: db.last_fault_end(machine_id, period.start, to_end),
  }
}

fn logged_stop(db: State, id: Str, stop: Stop) -> LoggedStop {
  Stop { reason, start, end, note, reported_by, .. } = stop
  LoggedStop { id, reason, start, end, note, reporter: account.name_of(db, reported_by) }
}
