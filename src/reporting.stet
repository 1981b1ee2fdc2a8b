// How an operator reports their machine's stops.
must only panic explicitly

import calls { Seen }
import server/backend { Tx, User }
import ../share/minutes { Minute, MinutesAgo, minute_of }
import ./access
import ./clocks
import ./corrections
import ./state { Machine, State }
import ./stop { Stop }
import ./tracing { Reason }

// What a machine is doing now. `stop_id` and `reason` are none while it's running.
pub data Status { machine_id: Text, stop_id: Text? = none, reason: Reason? = none }

pub fn status_of(db: State, machine_id: Str) -> Status {
  (stop_id, stop) = db.open_stop(machine_id) else return Status { machine_id }
  Status { machine_id, stop_id, reason: stop.reason }
}

// Says that a machine has just stopped, is now stopped for another reason, or is running again.
export mutation set_status(
  user: User,
  edit db: State,
  edit tx: Tx,
  seen: Seen<Status>,
  reason: Reason?,
) {
  (machine_id, now) = (seen.value.machine_id, minute_of(tx.now))
  machine = access.machine_to_report_for(db, user, machine_id)
  status = status_of(db, machine_id)
  if status.reason == reason { return }
  seen.check_unchanged(status, message: already_reported(machine))

  // The tests that end in a panic here and in `end_stop` are for the proofs of the rules, which
  // start from any rows at all.
  next_id = tx.new_id()
  if db.stops.has(next_id) { panic("the new id is in use") }
  if status.stop_id is some(id) { end_stop(edit db, id, machine_id, now) }
  why = reason else return

  // A stop that a wrong press has just ended is carried on, so that it doesn't count as two.
  (id, stop) = match db.stop_ended_at(machine_id, now) {
    some((last_id, last)) if last.reason == why => (last_id, Stop { ..last, end: none })
    else => (next_id, Stop { machine_id, reason: why, start: now, end: none, reported_by: user.id })
  }

  check_fits(db, id, stop, now)
  db.stops.put(id, stop)
}

// Says that a running machine stopped a few minutes ago, and is still stopped.
export mutation stopped_earlier(
  user: User,
  edit db: State,
  edit tx: Tx,
  machine_id: Text,
  reason: Reason,
  minutes_ago: MinutesAgo,
) {
  spec began = minute_of(old tx.now) - minutes_ago

  // It's refused just if the machine isn't theirs, is stopped, or has been stopped since then.
  claim succeeds
    == (old db.is_assigned(user.id, machine_id) and every other_id: Text {
      if old db.stop_of(machine_id, other_id) is some(other) {
        other.end is some(end) and end <= began
      }
    })

  // It adds one stop, and changes no other. Nothing but its start tells it from one that was
  // pressed in time, so the board can't charge it differently.
  claim if succeeds {
    any new_id: Text {
      old db.stops.row(new_id) is none
        and db.stops.row(new_id) is some(added)
        and added.start == began
        and added
          == Stop { machine_id, reason, start: added.start, end: none, reported_by: user.id }
        and every other_id: Text {
          other_id == new_id or db.stops.row(other_id) == old db.stops.row(other_id)
        }
    }
  }

  machine = access.machine_to_report_for(db, user, machine_id)
  if db.open_stop(machine_id) is not none { fail calls.invalid(already_reported(machine)) }

  (id, now) = (tx.new_id(), minute_of(tx.now))
  start = Minute.of(now - minutes_ago) else panic("the server's clock is at the start of 1970")
  stop = Stop { machine_id, reason, start, end: none, reported_by: user.id }
  check_fits(db, id, stop, now)

  // Just after a change of shift, this can move the blame for the one that's over.
  corrections.record_if_late(edit db, tx, id, stop)
  db.stops.insert(id, stop)
}

fn already_reported(machine: Machine) -> Text {
  "Someone else has just reported for {machine.name}. Check it, and press again."
}

// A stop that ends in the minute that it began has no minutes to charge, so it isn't kept. That
// also takes back a press of the wrong button.
fn end_stop(edit db: State, id: Str, machine_id: Str, now: Minute) {
  stop = db.stops.get(id) else panic("the open stop is missing")
  if stop.machine_id != machine_id or stop.end is not none { panic("that isn't the open stop") }
  if stop.start == now { return db.stops.remove(id) }
  if stop.start > now {
    fail calls.invalid(
      "By the server's clock, this stop hasn't begun yet. Ask your supervisor to check that clock."
    )
  }

  ended = Stop { ..stop, end: now }
  check_fits(db, id, ended, now)
  db.stops.put(id, ended)
}

// Refuses a stop that's ahead of time, or that overlaps another.
pub fn check_fits(db: State, id: Str, stop: Stop, now: Minute) {
  // It refuses no other.
  claim succeeds
    == (not stop.is_ahead_of(now) and every other_id: Text {
      if other_id != id and db.stop_of(stop.machine_id, other_id) is some(other) {
        not other.overlaps(stop)
      }
    })

  if stop.is_ahead_of(now) {
    fail calls.invalid(
      "That time hasn't come yet.",
      field: if stop.start > now { "start" } else { "end" },
    )
  }

  if db.clash(id, stop) is some(other) {
    fail calls.invalid(
      "This machine already has a stop {times_of(db, other)}. Its stops can't overlap."
    )
  }
}

fn times_of(db: State, stop: Stop) -> Text {
  line_zone = clocks.zone_at(db, stop.machine_id)
  start = clocks.describe(line_zone, stop.start)
  end = stop.end else return "that began {start} and is still going on"
  "from {start} to {clocks.describe(line_zone, end)}"
}
