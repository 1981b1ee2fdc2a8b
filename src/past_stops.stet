// Reporting a stop after the event, and correcting or withdrawing one.
must only panic explicitly

import calls { Edit, Seen }
import zone { LocalTime, Zone }
import server/backend { Tx, User }
import ../share/minutes { Minute, minute_of }
import ./access
import ./clocks
import ./corrections
import ./reporting
import ./state { State }
import ./stop { Note, Stop }
import ./tracing { Reason }

// A stop as its form shows it, by the line's clocks. It has no `end` while it's going on.
pub data Report { reason: Reason, start: LocalTime, end: LocalTime?, note: Note = "" }
pub data ReportedStop { key id: Text, report: Report }

// An older date is nearly always a slip, which would hide the stop where nobody looks.
const most_days_back = 31

pub fn report_of(stop: Stop, line_zone: Zone) -> Report {
  Report {
    reason: stop.reason,
    start: clocks.local(line_zone, stop.start),
    end: stop.end.map(end => clocks.local(line_zone, end)),
    note: stop.note,
  }
}

export query one(user: User, db: State, id: Text) -> ReportedStop {
  claim succeeds == (db.stops.row(id) is some(stop) and db.is_assigned(user.id, stop.machine_id))

  saved = access.stop_to_change(db, user, id)
  ReportedStop { id, report: report_of(saved, clocks.zone_at(db, saved.machine_id)) }
}

export mutation add(user: User, edit db: State, edit tx: Tx, machine_id: Text, report: Report) {
  _ = access.machine_to_report_for(db, user, machine_id)
  (id, now) = (tx.new_id(), minute_of(tx.now))
  (start, end) = read_times(report, none, clocks.zone_at(db, machine_id), now)
  stop = Stop {
    machine_id,
    reason: report.reason,
    start,
    end,
    note: report.note,
    reported_by: user.id,
  }

  reporting.check_fits(db, id, stop, now)
  db.stops.insert(id, stop)
}

export mutation correct(
  user: User,
  edit db: State,
  edit tx: Tx,
  id: Text,
  change: Edit<Report>,
) -> Report {
  saved = access.stop_to_change(db, user, id)
  (line_zone, now) = (clocks.zone_at(db, saved.machine_id), minute_of(tx.now))
  report = change.over(report_of(saved, line_zone))
  (start, end) = read_times(report, saved, line_zone, now)
  stop = Stop { ..saved, reason: report.reason, start, end, note: report.note }
  reporting.check_fits(db, id, stop, now)
  corrections.record(edit db, tx, id, saved, stop)
  db.stops.put(id, stop)
  report_of(stop, line_zone)
}

export mutation withdraw(user: User, edit db: State, edit tx: Tx, seen: Seen<ReportedStop>) {
  id = seen.value.id
  saved = access.stop_to_change(db, user, id)
  seen.check_unchanged(ReportedStop {
    id,
    report: report_of(saved, clocks.zone_at(db, saved.machine_id)),
  })

  corrections.record(edit db, tx, id, saved, none)
  db.stops.remove(id)
}

// A time that's as it was in the `saved` stop keeps its minute, even if the clocks showed it twice.
fn read_times(report: Report, saved: Stop?, line_zone: Zone, now: Minute) -> (Minute, Minute?) {
  claim if succeeds and result.1 is some(end) { result.0 < end }

  kept_end = if report.end is some(typed) { unchanged(typed, saved?.end, line_zone) } else { none }
  start = unchanged(report.start, saved?.start, line_zone)
    else clocks.start_minute(line_zone, report.start, kept_end else now)
  if start != saved?.start and start < now - most_days_back * 24 * 60 {
    fail calls.invalid("That's over {most_days_back} days ago. Check the date.", field: "start")
  }

  typed_end = report.end else return (start, none)
  end = kept_end else clocks.end_minute(line_zone, typed_end, start)
  if end <= start {
    fail calls.invalid("A stop has to end at least a minute after it begins.", field: "end")
  }

  (start, end)
}

fn unchanged(typed: LocalTime, saved: Minute?, line_zone: Zone) -> Minute? {
  minute = try saved
  if clocks.local(line_zone, minute) == typed { minute } else { none }
}
