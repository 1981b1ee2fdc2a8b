// What a press on a machine's card does to its stops. The forms are in past_stops.stet.
must only panic explicitly

import calls { CallError }
import server/backend { Tx, User }
import ../share/minutes { Minute, MinutesAgo, minute_of }
import ./access
import ./saving
import ./state { Machine, PressId, State }
import ./stop { Stop, reason_now }
import ./tracing { Reason }

// A press on a machine's card. `shown` is the number of the revision that the card was showing.
pub data Press { id: PressId, machine_id: Text, shown: Int }

// Whether the machine's latest report is the one that the card showed, or else an earlier press on
// the same screen.
fn Press.is_in_turn(self, db: State) -> Bool {
  // So no press overrules a form or another screen unseen, and none follows itself.
  claim if result and @shown != db.revision(@machine_id).number {
    db.revision(@machine_id).press is some(last) and last.screen == @id.screen and last != @id
  }

  latest = db.revision(@machine_id)
  latest.number == @shown
    or (latest.press is some(last) and last.screen == @id.screen and last.number < @id.number)
}

// A stop that ends in the minute that it began has no minutes to charge, so it's dropped. That also
// takes back a press of the wrong button.
pub type Outcome = taken | stop_dropped

// Says that a machine has just stopped, is now stopped for another reason, or is running again.
export mutation set_status(
  user: User,
  edit db: State,
  edit tx: Tx,
  press: Press,
  reason: Reason?,
) -> Outcome {
  // A press that's out of turn changes no stop.
  claim if not press.is_in_turn(old db) {
    every id: Text { db.stops.row(id) == old db.stops.row(id) }
  }

  // Any other for their own machine is taken, unless the clock has been set back past its stops.
  claim if old db.is_assigned(user.id, press.machine_id)
      and press.is_in_turn(old db)
      and old db.has_no_overlaps()
      and every id: Text {
        if old db.stop_of(press.machine_id, id) is some(stop) {
          not stop.is_ahead_of(minute_of(old tx.now))
        }
      } {
    succeeds
  }

  // The machine is then stopped for just the reason that was pressed, if any.
  claim if succeeds and old db.has_no_overlaps() {
    every why: Reason {
      (reason == why) == any id: Text { reason_now(db.stop_of(press.machine_id, id)) == why }
    }
  }

  // If it changes a stop, it's remembered as the machine's latest report.
  claim if succeeds and db.revision(press.machine_id).press != press.id {
    every id: Text { db.stops.row(id) == old db.stops.row(id) }
  }

  // Only Running again says that a stop was dropped.
  claim if succeeds {
    (result is :stop_dropped)
      == (reason is none and any id: Text {
        old db.stops.row(id) is not none and db.stops.row(id) is none
      })
  }

  (machine_id, now) = (press.machine_id, minute_of(tx.now))
  machine = access.machine_to_report_for(db, user, machine_id)
  going_on = db.open_stop(machine_id)
  if going_on?.1.reason == reason { return :taken }
  if not press.is_in_turn(db) { fail newer_report(machine) }
  saving.revise(edit db, machine_id, press.id)

  // The tests that end in a panic here and in `end_stop` are for the proofs of the rules, which
  // start from any rows at all.
  new_id = tx.new_id()
  if db.stops.has(new_id) { panic("the new id is in use") }

  outcome = match going_on {
    some((id, _)) => end_stop(edit db, id, machine_id, now)
    none => Outcome.taken
  }

  why = reason else return outcome
  stop = Stop { machine_id, reason: why, start: now, end: none, reported_by: user.id }
  begin_or_carry_on(edit db, new_id, stop)
  :taken
}

fn end_stop(edit db: State, id: Str, machine_id: Str, now: Minute) -> Outcome {
  stop = db.stops.get(id) else panic("the open stop is missing")
  if stop.machine_id != machine_id or stop.end is not none { panic("that isn't the open stop") }
  if stop.start > now {
    fail calls.invalid(
      "By the server's clock, this stop hasn't begun yet. Ask your supervisor to check that clock."
    )
  }

  if stop.start == now {
    db.stops.remove(id)
    return :stop_dropped
  }

  put(edit db, id, Stop { ..stop, end: now }, now)
  :taken
}

// If a stop for the same reason has only just ended, as by a wrong press, that one is carried on in
// place of the new one, so that it doesn't count as two.
fn begin_or_carry_on(edit db: State, new_id: Str, new_stop: Stop) {
  now = new_stop.start
  match db.stop_ended_at(new_stop.machine_id, now) {
    some((id, last)) if last.reason == new_stop.reason =>
      put(edit db, id, Stop { ..last, end: none }, now)
    else => put(edit db, new_id, new_stop, now)
  }
}

// A press with Now changes no minute that has passed, so there's nothing to put on record.
fn put(edit db: State, id: Str, stop: Stop, now: Minute) {
  saving.check_fits(db, id, stop, now)
  db.stops.put(id, stop)
}

// Says that a running machine stopped a few minutes ago, and is still stopped.
export mutation stopped_earlier(
  user: User,
  edit db: State,
  edit tx: Tx,
  press: Press,
  reason: Reason,
  minutes_ago: MinutesAgo,
) {
  spec began = minute_of(old tx.now) - minutes_ago

  // It's refused just if the machine isn't theirs, has a report that the card hadn't shown, is
  // stopped, or has been stopped since then.
  claim succeeds
    == (old db.is_assigned(user.id, press.machine_id)
      and press.is_in_turn(old db)
      and every other_id: Text {
        if old db.stop_of(press.machine_id, other_id) is some(other) {
          other.end is some(end) and end <= began
        }
      })

  // It adds one stop, and changes no other. Nothing but its start tells it from one that was
  // pressed in time, so the board can't charge it differently.
  claim if succeeds {
    any new_id: Text {
      old db.stops.row(new_id) is none
        and db.stops.row(new_id) is some(added)
        and added.start == began
        and added == Stop {
          machine_id: press.machine_id,
          reason,
          start: added.start,
          end: none,
          reported_by: user.id,
        }
        and every other_id: Text {
          other_id == new_id or db.stops.row(other_id) == old db.stops.row(other_id)
        }
    }
  }

  claim if succeeds { db.revision(press.machine_id).press == press.id }

  machine_id = press.machine_id
  machine = access.machine_to_report_for(db, user, machine_id)
  if db.open_stop(machine_id) is not none or not press.is_in_turn(db) { fail newer_report(machine) }

  (id, now) = (tx.new_id(), minute_of(tx.now))
  start = Minute.of(now - minutes_ago) else panic("the server's clock is at the start of 1970")
  stop = Stop { machine_id, reason, start, end: none, reported_by: user.id }

  // Just after a change of shift, this reaches into the one that's over, and so is added late.
  saving.add_stop(edit db, tx, id, stop, press.id)
}

fn newer_report(machine: Machine) -> CallError {
  calls.invalid("A newer report for {machine.name} has come in. Check it, and press again.")
}
