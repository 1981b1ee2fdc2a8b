// What a line's board shows: its machines as they are now, and its stops over a period.
import server/backend { Now, User }
import ../share/minutes { Minute, minute_of }
import ./access
import ./account
import ./clocks
import ./findings { Entry, Findings, Log }
import ./flow { MachineNow }
import ./periods { Period, Scale, Tick }
import ./state { State }
import ./stop { Stop }

// `my_machines` has the ids of those that the user reports for.
pub data Heading {
  name: Text,
  machines: List<MachineNow>,
  my_machines: List<Text>,
  may_set_up: Bool,
}

export query heading(user: User, db: State, line_id: Text) -> Heading {
  line = access.line(db, user, line_id)
  machines = flow.of_line(db, line_id)
  Heading {
    name: line.name,
    machines,
    my_machines: machines
      .map(machine => machine.id)
      .filter(id => access.may_report_for(db, user, id)),
    may_set_up: access.is_supervisor(user),
  }
}

pub data Board {
  zone: Text,
  now: Minute,
  scale: Scale,
  period: Period,
  ticks: List<Tick>,
  findings: Findings,
}

// Traces the period that the minute `at` is in, or else the present one.
export query traced(
  user: User,
  now: Now,
  db: State,
  line_id: Text,
  scale: Scale,
  at: Minute?,
) -> Board {
  (line, minute) = (access.line(db, user, line_id), minute_of(now))
  period = periods.around(line, scale, min(at else minute, minute))
  Board {
    zone: line.zone,
    now: minute,
    scale,
    period,
    ticks: periods.ticks(period, clocks.zone_of(line)),
    findings: findings_of(db, line_id, period, minute),
  }
}

// The caller has to check that the user may see this line.
pub fn findings_of(db: State, line_id: Str, period: Period, now: Minute) -> Findings {
  findings.of_period(logs_of(db, line_id, period), period, now)
}

// A retired machine has a lane only while it had stops.
fn logs_of(db: State, line_id: Str, period: Period) -> List<Log> {
  var logs = List<Log>()
  for (machine_id, machine) in db.machines_of(line_id) {
    entries = db.stops_between(machine_id, period.start, period.end)
      .map(((id, stop)) => entry_of(db, id, stop))
    if not (machine.is_retired and entries.is_empty()) {
      logs.push(Log { machine_id, name: machine.name, entries })
    }
  }

  logs
}

fn entry_of(db: State, id: Str, stop: Stop) -> Entry {
  Stop { reason, start, end, note, reported_by, .. } = stop
  Entry { id, reason, start, end, note, reporter: account.name_of(db, reported_by) }
}
