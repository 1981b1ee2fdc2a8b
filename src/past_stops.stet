// Reporting a stop after the event, and correcting or withdrawing one.
must only panic explicitly

import calls { Edit, Seen }
import zone { LocalTime, Zone }
import server/backend { Tx, User }
import ../share/minutes { Minute, local_time, minute_of }
import ./access
import ./clocks
import ./saving
import ./state { State }
import ./stop { Note, Stop, never_ends }
import ./tracing { Reason }

// A stop as its form shows it, by the line's clocks. It has no `end` while it's going on.
pub data Report { reason: Reason, start: LocalTime, end: LocalTime?, note: Note = "" }
pub data ReportedStop { key id: Text, report: Report }

// An older date is nearly always a slip, which would hide the stop where nobody looks.
const most_days_back = 31

pub fn report_of(stop: Stop, line_zone: Zone) -> Report {
  Report {
    reason: stop.reason,
    start: local_time(stop.start, line_zone),
    end: stop.end.map(end => local_time(end, line_zone)),
    note: stop.note,
  }
}

export query one(user: User, db: State, id: Text) -> ReportedStop {
  claim succeeds == (db.stops.row(id) is some(stop) and db.is_assigned(user.id, stop.machine_id))

  saved = access.stop_to_change(db, user, id)
  ReportedStop { id, report: report_of(saved, clocks.zone_at(db, saved.machine_id)) }
}

export mutation add(user: User, edit db: State, edit tx: Tx, machine_id: Text, report: Report) {
  _ = access.machine_to_report_for(db, user, machine_id)
  (id, now) = (tx.new_id(), minute_of(tx.now))
  (start, end) = read_times(report, none, clocks.zone_at(db, machine_id), now)
  stop = Stop {
    machine_id,
    reason: report.reason,
    start,
    end,
    note: report.note,
    reported_by: user.id,
  }

  saving.add_stop(edit db, tx, id, stop, none)
}

export mutation correct(
  user: User,
  edit db: State,
  edit tx: Tx,
  id: Text,
  change: Edit<Report>,
) -> Report {
  saved = access.stop_to_change(db, user, id)
  (line_zone, now) = (clocks.zone_at(db, saved.machine_id), minute_of(tx.now))
  report = change.over(report_of(saved, line_zone))
  (start, end) = read_times(report, saved, line_zone, now)
  stop = Stop { ..saved, reason: report.reason, start, end, note: report.note }
  saving.change_stop(edit db, tx, id, saved, stop)
  report_of(stop, line_zone)
}

export mutation withdraw(user: User, edit db: State, edit tx: Tx, seen: Seen<ReportedStop>) {
  id = seen.value.id
  saved = access.stop_to_change(db, user, id)
  seen.check_unchanged(ReportedStop {
    id,
    report: report_of(saved, clocks.zone_at(db, saved.machine_id)),
  })

  saving.change_stop(edit db, tx, id, saved, none)
}

// Finds the minutes that a form's times stand for. `saved` is the stop that it corrects, if any.
fn read_times(report: Report, saved: Stop?, line_zone: Zone, now: Minute) -> (Minute, Minute?) {
  claim if succeeds and result.1 is some(end) { result.0 < end }

  // Stops are mostly short, and reported soon after they happen. So of a time that the clocks show
  // twice, the later start and the earlier end are the likelier.
  starts = clocks.minutes_showing(line_zone, report.start, "start").reversed()
  ends: List<Minute?> = match report.end {
    some(typed) => {
      showing = clocks.minutes_showing(line_zone, typed, "end")
      as_corrected(showing, saved?.end, line_zone).map(end => some(end))
    }
    none => [none]
  }

  (start, end) = first_possible(as_corrected(starts, saved?.start, line_zone), ends, now)
  if start != saved?.start and start < now - most_days_back * 24 * 60 {
    fail calls.invalid("That's over {most_days_back} days ago. Check the date.", field: "start")
  }

  // The form for a new stop opens with its two times the same, which never means an hour.
  if (end else never_ends) <= start or (saved is none and report.end == report.start) {
    fail calls.invalid("A stop has to end at least a minute after it begins.", field: "end")
  }

  (start, end)
}

// Narrows or reorders the minutes that a time could stand for, given the one that it `was`. Left as
// it was, it keeps its minute. Changed, it's likeliest to move by as much as the form shows.
fn as_corrected(take minutes: List<Minute>, was: Minute?, line_zone: Zone) -> List<Minute> {
  saved = was else return minutes
  if minutes.has(saved) { return [saved] }
  minutes.sorted_by(minute => not clocks.are_set_alike(line_zone, minute, saved))
}

// The first start and end that could have happened. If none could, it's those that come closest, so
// that the refusal gives the right reason.
fn first_possible(starts: [Minute], ends: [Minute?], now: Minute) -> (Minute, Minute?) {
  pairs = starts.flat_map(start => ends.map(end => (start, end)))
  pairs.min_by(((start, end)) => ((end else never_ends) <= start, (end else start) > now))
    else panic("each time stands for some minute")
}
