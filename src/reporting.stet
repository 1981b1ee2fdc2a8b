// How an operator reports their machine's stops.
must only panic explicitly

import calls { CallError }
import server/backend { Tx, User }
import ../share/minutes { Minute, MinutesAgo, minute_of }
import ./access
import ./clocks
import ./corrections
import ./state { Machine, PressId, Revision, State }
import ./stop { Stop, reason_now }
import ./tracing { Reason }

// A press on a machine's card. `shown` is the number of the revision that the card was showing.
pub data Press { id: PressId, machine_id: Text, shown: Int }

// Whether the machine's latest report is the one that the card showed, or else an earlier press on
// the same screen.
fn Press.is_in_turn(self, db: State) -> Bool {
  // So no press overrules a form or another screen unseen, and none follows itself.
  claim if result and @shown != db.revision(@machine_id).number {
    db.revision(@machine_id).press is some(last) and last.screen == @id.screen and last != @id
  }

  latest = db.revision(@machine_id)
  latest.number == @shown
    or (latest.press is some(last) and last.screen == @id.screen and last.number < @id.number)
}

// Says that a machine has just stopped, is now stopped for another reason, or is running again.
// Returns whether it's running again, and its stop was dropped for having no minutes.
export mutation set_status(
  user: User,
  edit db: State,
  edit tx: Tx,
  press: Press,
  reason: Reason?,
) -> Bool {
  // A press that's out of turn changes no stop.
  claim if not press.is_in_turn(old db) {
    every id: Text { db.stops.row(id) == old db.stops.row(id) }
  }

  // Any other for their own machine is taken, unless the clock has been set back past its stops.
  claim if old db.is_assigned(user.id, press.machine_id)
      and press.is_in_turn(old db)
      and old db.has_no_overlaps()
      and every id: Text {
        if old db.stop_of(press.machine_id, id) is some(stop) {
          not stop.is_ahead_of(minute_of(old tx.now))
        }
      } {
    succeeds
  }

  // The machine is then stopped for just the reason that was pressed, if any.
  claim if succeeds and old db.has_no_overlaps() {
    every why: Reason {
      (reason == why) == any id: Text { reason_now(db.stop_of(press.machine_id, id)) == why }
    }
  }

  // If it changes a stop, it's remembered as the machine's latest report.
  claim if succeeds and db.revision(press.machine_id).press != press.id {
    every id: Text { db.stops.row(id) == old db.stops.row(id) }
  }

  claim if succeeds {
    result
      == (reason is none and any id: Text {
        old db.stops.row(id) is not none and db.stops.row(id) is none
      })
  }

  (machine_id, now) = (press.machine_id, minute_of(tx.now))
  machine = access.machine_to_report_for(db, user, machine_id)
  going_on = db.open_stop(machine_id)
  if going_on?.1.reason == reason { return false }
  if not press.is_in_turn(db) { fail newer_report(machine) }
  revise(edit db, machine_id, press.id)

  // The tests that end in a panic here and in `end_stop` are for the proofs of the rules, which
  // start from any rows at all.
  next_id = tx.new_id()
  if db.stops.has(next_id) { panic("the new id is in use") }
  if going_on is some((id, _)) { end_stop(edit db, id, machine_id, now) }
  why = reason else return going_on?.1.start == now

  // A stop that a wrong press has just ended is carried on, so that it doesn't count as two.
  (id, stop) = match db.stop_ended_at(machine_id, now) {
    some((last_id, last)) if last.reason == why => (last_id, Stop { ..last, end: none })
    else => (next_id, Stop { machine_id, reason: why, start: now, end: none, reported_by: user.id })
  }

  check_fits(db, id, stop, now)
  db.stops.put(id, stop)
  false
}

// Says that a running machine stopped a few minutes ago, and is still stopped.
export mutation stopped_earlier(
  user: User,
  edit db: State,
  edit tx: Tx,
  press: Press,
  reason: Reason,
  minutes_ago: MinutesAgo,
) {
  spec began = minute_of(old tx.now) - minutes_ago

  // It's refused just if the machine isn't theirs, has a report that the card hadn't shown, is
  // stopped, or has been stopped since then.
  claim succeeds
    == (old db.is_assigned(user.id, press.machine_id)
      and press.is_in_turn(old db)
      and every other_id: Text {
        if old db.stop_of(press.machine_id, other_id) is some(other) {
          other.end is some(end) and end <= began
        }
      })

  // It adds one stop, and changes no other. Nothing but its start tells it from one that was
  // pressed in time, so the board can't charge it differently.
  claim if succeeds {
    any new_id: Text {
      old db.stops.row(new_id) is none
        and db.stops.row(new_id) is some(added)
        and added.start == began
        and added == Stop {
          machine_id: press.machine_id,
          reason,
          start: added.start,
          end: none,
          reported_by: user.id,
        }
        and every other_id: Text {
          other_id == new_id or db.stops.row(other_id) == old db.stops.row(other_id)
        }
    }
  }

  claim if succeeds { db.revision(press.machine_id).press == press.id }

  machine_id = press.machine_id
  machine = access.machine_to_report_for(db, user, machine_id)
  if db.open_stop(machine_id) is not none or not press.is_in_turn(db) { fail newer_report(machine) }

  (id, now) = (tx.new_id(), minute_of(tx.now))
  start = Minute.of(now - minutes_ago) else panic("the server's clock is at the start of 1970")
  stop = Stop { machine_id, reason, start, end: none, reported_by: user.id }
  check_fits(db, id, stop, now)

  // Just after a change of shift, this can move the blame for the one that's over.
  corrections.record_if_late(edit db, tx, id, stop)
  db.stops.insert(id, stop)
  revise(edit db, machine_id, press.id)
}

fn newer_report(machine: Machine) -> CallError {
  calls.invalid("A newer report for {machine.name} has come in. Check it, and press again.")
}

// Call this when a form adds, changes or withdraws a stop.
pub fn revise_by_form(edit db: State, machine_id: Str, was: Stop?, became: Stop?) {
  claim if reason_now(was) != reason_now(became) { db.revision(machine_id).press is none }

  if reason_now(was) != reason_now(became) { revise(edit db, machine_id, none) }
}

fn revise(edit db: State, machine_id: Str, press: PressId?) {
  number = db.revision(machine_id).number.checked_add(1) else panic("nobody reports so often")
  db.revisions.put(machine_id, Revision { number, press })
}

// A stop that ends in the minute that it began has no minutes to charge, so it isn't kept. That
// also takes back a press of the wrong button.
fn end_stop(edit db: State, id: Str, machine_id: Str, now: Minute) {
  stop = db.stops.get(id) else panic("the open stop is missing")
  if stop.machine_id != machine_id or stop.end is not none { panic("that isn't the open stop") }
  if stop.start == now { return db.stops.remove(id) }
  if stop.start > now {
    fail calls.invalid(
      "By the server's clock, this stop hasn't begun yet. Ask your supervisor to check that clock."
    )
  }

  ended = Stop { ..stop, end: now }
  check_fits(db, id, ended, now)
  db.stops.put(id, ended)
}

// Refuses a stop that's ahead of time, or that overlaps another.
pub fn check_fits(db: State, id: Str, stop: Stop, now: Minute) {
  // It refuses no other.
  claim succeeds
    == (not stop.is_ahead_of(now) and every other_id: Text {
      if other_id != id and db.stop_of(stop.machine_id, other_id) is some(other) {
        not other.overlaps(stop)
      }
    })

  if stop.is_ahead_of(now) {
    fail calls.invalid(
      "That time hasn't come yet.",
      field: if stop.start > now { "start" } else { "end" },
    )
  }

  if db.clash(id, stop) is some(other) {
    fail calls.invalid(
      "This machine already has a stop {times_of(db, other)}. Its stops can't overlap."
    )
  }
}

fn times_of(db: State, stop: Stop) -> Text {
  line_zone = clocks.zone_at(db, stop.machine_id)
  start = clocks.describe(line_zone, stop.start)
  end = stop.end else return "that began {start} and is still going on"
  "from {start} to {clocks.describe(line_zone, end)}"
}
