// What a line's board shows: its machines as they are now, and its stops over a period.
part board_lemmas

import server/backend { Now, User }
import ../share/minutes { Minute, minute_of }
import ../share/zone_rules { ZoneRules }
import ./access
import ./account
import ./clocks
import ./findings { Charge, Findings, Log, LoggedStop }
import ./flow { MachineNow }
import ./periods { Period, Scale, Tick }
import ./state { Machine, State }
import ./stop { Stop }
import ./tracing { Reason }

// `my_machines` has the ids of those that the user reports for.
pub data Heading {
  name: Text,
  machines: List<MachineNow>,
  my_machines: List<Text>,
  may_set_up: Bool,
}

export query heading(user: User, now: Now, db: State, line_id: Text) -> Heading {
  claim succeeds == access.has_line(db, user, line_id)
  claim if succeeds {
    every shown in result.machines { flow.is_as_saved(db, line_id, shown) }
  }

  line = access.line(db, user, line_id)
  machines = flow.of_line(db, line_id, minute_of(now))
  Heading {
    name: line.name,
    machines,
    my_machines: machines
      .map(machine => machine.id)
      .filter(id => access.may_report_for(db, user, id)),
    may_set_up: access.is_supervisor(user),
  }
}

pub data Board {
  zone: ZoneRules,
  now: Minute,
  scale: Scale,
  period: Period,
  ticks: List<Tick>,
  findings: Findings,
}

// Traces the period that the minute `at` is in, or else the present one.
export query traced(
  user: User,
  now: Now,
  db: State,
  line_id: Text,
  scale: Scale,
  at: Minute?,
) -> Board {
  claim succeeds == access.has_line(db, user, line_id)
  claim if succeeds {
    result.now == minute_of(now)
      and result.period.start <= min(at else result.now, result.now) < result.period.end
  }

  claim if succeeds and db.has_no_overlaps() {
    are_true(result.findings, db, line_id, result.period, result.now)
  }

  (line, minute) = (access.line(db, user, line_id), minute_of(now))
  period = periods.around(line, scale, min(at else minute, minute))
  Board {
    zone: clocks.rules_of(line.zone),
    now: minute,
    scale,
    period,
    ticks: periods.ticks(period, clocks.zone_of(line)),
    findings: findings_of(db, line_id, period, minute),
  }
}

// The caller has to check that the user may see this line.
pub fn findings_of(db: State, line_id: Str, period: Period, now: Minute) -> Findings {
  claim if db.has_no_overlaps() { are_true(result, db, line_id, period, now) }

  spec until = now.clamp(period.start, period.end)
  logs = logs_of(db, line_id, period)
  found = findings.of_period(logs, period, now)

  // It takes a trace to tell whether a retired machine's gap kept anyone waiting.
  shown = logs.filter(log => has_lane(db, log, found))
  prove if db.has_no_overlaps() { are_lanes_of(shown, db, line_id, period, until) } by {
    if db.has_no_overlaps() {
      lanes_are_right(found, logs, shown, db, line_id, period, until)
    }
  }

  prove if shown.size == logs.size { identical(shown, logs) }
  board = if shown.size == logs.size { found } else { findings.of_period(shown, period, now) }

  prove if db.has_no_overlaps() { is_by_the_rule(board, db) } by {
    if db.has_no_overlaps() {
      board_is_by_the_rule(board, shown, db, line_id, period, until)
    }
  }

  board
}

// A retired machine has a lane only where it has stops, or is charged.
fn has_lane(db: State, log: Log, found: Findings) -> Bool {
  db.machines.get(log.machine_id)?.is_retired != true
    or not log.stops.is_empty()
    or has_caused_waiting(found, log.machine_id)
}

fn has_caused_waiting(found: Findings, machine_id: Str) -> Bool {
  found.ranking.any(
    rank => rank.caused > 0 and found.lanes.get(rank.place)?.machine_id == machine_id
  )
}

// This leaves out a retired machine that has neither a stop nor a gap in the period.
fn logs_of(db: State, line_id: Str, period: Period) -> List<Log> {
  claim if db.has_no_overlaps() {
    are_logs_of(result, db, line_id, period) and has_every_gap(result, db, line_id, period)
  }

  var logs = List<Log>()
  machines = db.machines_of(line_id)
  for done, (machine_id, machine) in machines {
    invariant every log in logs {
      every i in done..machines.size { db.is_upstream(log.machine_id, machines[i].0) }
    }

    invariant every later in 0..logs.size {
      every earlier in 0..later {
        db.is_upstream(logs[earlier].machine_id, logs[later].machine_id)
      }
    }

    invariant every i in 0..done {
      if db.has_no_overlaps()
          and (not machines[i].1.is_retired
            or has_a_stop(db, machines[i].0, period)
            or has_a_gap(db, machines[i].0, period)) {
        any log in logs { log.machine_id == machines[i].0 }
      }
    }

    log = log_of(db, machine_id, machine, db.travel_to_end(line_id, machines, done), period)
    if not (machine.is_retired and log.stops.is_empty() and log.earlier_fault_end is none) {
      logs.push(log)
    }
  }

  logs
}

fn log_of(db: State, machine_id: Str, machine: Machine, to_end: Size, period: Period) -> Log {
  claim result.machine_id == machine_id and result.name == machine.name and result.is_in_order()
  claim if db.has_no_overlaps() { has_saved_stops(result, db, period) }
  claim result.to_end == to_end
    and db.is_last_fault_end(machine_id, period.start, to_end, result.earlier_fault_end)

  stops = db.stops_between(machine_id, period.start, period.end)
  Log {
    machine_id,
    name: machine.name,
    stops: stops.map(((id, stop)) => logged_stop(db, id, stop)),
    to_end,
    earlier_fault_end: db.last_fault_end(machine_id, period.start, to_end),
  }
}

fn logged_stop(db: State, id: Str, stop: Stop) -> LoggedStop {
  Stop { reason, start, end, note, reported_by, .. } = stop
  LoggedStop { id, reason, start, end, note, reporter: account.name_of(db, reported_by) }
}

// ## What the claims mean

// Whether the figures are those that the charging rule gives for the line's saved stops.
pub spec fn are_true(found: Findings, db: State, line_id: Str, period: Period, now: Int) -> Bool {
  until = max(period.start, min(now, period.end))
  is_by_the_rule(found, db) and any logs: List<Log> {
    are_lanes_of(logs, db, line_id, period, until)
      and findings.are_findings_of(found, logs, period.start, until)
  }
}

// Each minute that's drawn is charged just as the saved rows say, and so alike in every period.
spec fn is_by_the_rule(found: Findings, db: State) -> Bool {
  every lane in found.lanes {
    every stop in lane.stops {
      every charge in stop.charges {
        every minute: Minute {
          if charge.from <= minute < charge.to {
            is_drawn_right(found, db, lane.machine_id, charge, minute)
          }
        }
      }
    }
  }
}

spec fn is_drawn_right(
  found: Findings,
  db: State,
  waiting: Str,
  charge: Charge,
  minute: Minute,
) -> Bool {
  place = charge.culprit
    else return every blamed: Text { not db.is_charged(waiting, blamed, minute) }
  blamed = found.lanes.get(place)?.machine_id else return false
  match charge.fault_ended {
    some(end) => db.is_charged_to_gap(waiting, blamed, minute)
      and db.has_latest_fault_ending(blamed, end, minute)
    none => db.is_charged_to_fault(waiting, blamed, minute)
  }
}

// A retired machine with no stop in the period has a lane just if it's charged there.
spec fn are_lanes_of(logs: [Log], db: State, line_id: Str, period: Period, until: Int) -> Bool {
  is_none_idle = every log in logs {
    db.machines.row(log.machine_id)?.is_retired == false
      or not log.stops.is_empty()
      or is_blamed(db, log.machine_id, period.start, until)
  }

  are_logs_of(logs, db, line_id, period)
    and is_none_idle
    and has_every_culprit(logs, db, line_id, period.start, until)
}

spec fn has_every_culprit(logs: [Log], db: State, line_id: Str, start: Int, until: Int) -> Bool {
  every machine_id: Text {
    if db.machines.row(machine_id)?.line_id == line_id and is_blamed(db, machine_id, start, until) {
      any log in logs { log.machine_id == machine_id }
    }
  }
}

spec fn is_blamed(db: State, machine_id: Str, start: Int, until: Int) -> Bool {
  any minute: Minute {
    any waiting: Text {
      start <= minute < until and db.is_charged(waiting, machine_id, minute)
    }
  }
}

// Whether they're the line's machines in order. Only a retired one with no stop in the period may
// be missing.
spec fn are_logs_of(logs: [Log], db: State, line_id: Str, period: Period) -> Bool {
  are_on_the_line = every log in logs {
    db.machines.row(log.machine_id) is some(machine)
      and machine.line_id == line_id
      and machine.name == log.name
      and log.is_in_order()
      and has_saved_stops(log, db, period)
      and log.to_end == db.travel_after(log.machine_id)
      and db.is_last_fault_end(log.machine_id, period.start, log.to_end, log.earlier_fault_end)
  }

  is_none_missed = every machine_id: Text {
    if db.machines.row(machine_id) is some(machine)
        and machine.line_id == line_id
        and (not machine.is_retired or has_a_stop(db, machine_id, period)) {
      any log in logs { log.machine_id == machine_id }
    }
  }

  are_on_the_line and is_none_missed and every later in 0..logs.size {
    every earlier in 0..later {
      db.is_upstream(logs[earlier].machine_id, logs[later].machine_id)
    }
  }
}

spec fn has_a_stop(db: State, machine_id: Str, period: Period) -> Bool {
  any id: Text {
    db.stop_of(machine_id, id) is some(stop) and stop.reaches_into(period.start, period.end)
  }
}

// Whether it has all of its machine's stops that reach into the period, as they were saved.
spec fn has_saved_stops(log: Log, db: State, period: Period) -> Bool {
  are_saved = every logged in log.stops {
    db.stop_of(log.machine_id, logged.id) is some(stop)
      and stop.reaches_into(period.start, period.end)
      and (logged.reason, logged.start, logged.end, logged.note)
        == (stop.reason, stop.start, stop.end, stop.note)
      and logged.reporter == (db.names.row(stop.reported_by) else "")
  }

  are_saved and every id: Text {
    if db.stop_of(log.machine_id, id) is some(stop)
        and stop.reaches_into(period.start, period.end) {
      any logged in log.stops { logged.id == id }
    }
  }
}
