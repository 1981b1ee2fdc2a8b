// A line's board says who stopped the line in one period, by tracing its saved stops.
// - board_logs.stet gathers those stops, and findings.stet traces them.
// - board_meaning.stet says what the claims mean, and board_lemmas.stet helps to prove them.
part board_logs
part board_meaning
part board_lemmas

import server/backend { Now, User }
import ../share/minutes { Minute, minute_of }
import ../share/zone_rules { ZoneRules }
import ./access
import ./account
import ./clocks
import ./findings { Charge, Findings, Log, LoggedStop }
import ./flow { MachineNow }
import ./periods { Period, Scale, Tick }
import ./state { Machine, State }
import ./stop { Stop }
import ./tracing { Reason }

// ## Tracing a period

pub data Board {
  zone_rules: ZoneRules,
  now: Minute,
  scale: Scale,
  period: Period,
  ticks: List<Tick>,
  findings: Findings,
}

// Traces the period that the minute `at` is in, or else the present one.
export query traced(
  user: User,
  now: Now,
  db: State,
  line_id: Text,
  scale: Scale,
  at: Minute?,
) -> Board {
  claim succeeds == access.has_line(db, user, line_id)
  claim if succeeds {
    result.now == minute_of(now)
      and result.period.start <= min(at else result.now, result.now) < result.period.end
  }

  claim if succeeds and db.has_no_overlaps() {
    are_true(result.findings, db, line_id, result.period, result.now)
  }

  (line, minute) = (access.line(db, user, line_id), minute_of(now))
  period = periods.around(line, scale, min(at else minute, minute))
  Board {
    zone_rules: clocks.rules_of(line.zone),
    now: minute,
    scale,
    period,
    ticks: periods.ticks(period, clocks.zone_of(line)),
    findings: findings_of(db, line_id, period, minute),
  }
}

// Gathers each machine's stops into a log, traces the logs, and leaves out the retired machines
// that had no part in the period. The caller has to check that the user may see this line.
pub fn findings_of(db: State, line_id: Str, period: Period, now: Minute) -> Findings {
  claim if db.has_no_overlaps() { are_true(result, db, line_id, period, now) }

  spec until = now.clamp(period.start, period.end)
  logs = logs_of(db, line_id, period)
  found = findings.of_period(logs, period, now)

  // It takes a trace to tell whether a retired machine's gap kept anyone waiting.
  shown = logs.filter(log => has_lane(db, log, found))
  prove if db.has_no_overlaps() { are_lanes_of(shown, db, line_id, period, until) } by {
    if db.has_no_overlaps() {
      lanes_are_right(found, logs, shown, db, line_id, period, until)
    }
  }

  // A machine is known by its place among the lanes, so with fewer of them it's traced again.
  prove if shown.size == logs.size { identical(shown, logs) }
  shown_findings = if shown.size == logs.size {
    found
  } else {
    findings.of_period(shown, period, now)
  }

  prove if db.has_no_overlaps() { is_by_the_rule(shown_findings, db) } by {
    if db.has_no_overlaps() {
      findings_are_by_the_rule(shown_findings, shown, db, line_id, period, until)
    }
  }

  shown_findings
}

// A retired machine has a lane only where it has stops, or is charged.
fn has_lane(db: State, log: Log, found: Findings) -> Bool {
  db.machines.get(log.machine_id)?.is_retired != true
    or not log.stops.is_empty()
    or has_caused_waiting(found, log.machine_id)
}

fn has_caused_waiting(found: Findings, machine_id: Str) -> Bool {
  found.ranking.any(
    rank => rank.caused > 0 and found.lanes.get(rank.place)?.machine_id == machine_id
  )
}

// ## The heading

// The line as it is now, whichever period is shown. `my_machines` has the ids of the machines that
// the user reports for.
pub data Heading {
  name: Text,
  machines: List<MachineNow>,
  my_machines: List<Text>,
  may_set_up: Bool,
}

export query heading(user: User, now: Now, db: State, line_id: Text) -> Heading {
  claim succeeds == access.has_line(db, user, line_id)
  claim if succeeds {
    every shown in result.machines { flow.is_as_saved(db, line_id, shown) }
  }

  line = access.line(db, user, line_id)
  machines = flow.of_line(db, line_id, minute_of(now))
  Heading {
    name: line.name,
    machines,
    my_machines: machines
      .map(machine => machine.id)
      .filter(id => access.may_report_for(db, user, id)),
    may_set_up: access.is_supervisor(user),
  }
}
