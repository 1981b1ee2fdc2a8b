// The steps that go with saving a stop: checking that it fits, putting the change on record, and
// raising its machine's revision. The caller has to check that the machine is the user's.
must only panic explicitly

import calls
import server/backend { Tx }
import ../share/minutes { Minute, minute_of }
import ./clocks
import ./corrections
import ./state { PressId, Revision, State }
import ./stop { Stop, reason_now }

// `press` is none if it was typed into a form.
pub fn add_stop(edit db: State, tx: Tx, id: Str, stop: Stop, press: PressId?) {
  // The proof that a late stop's entry is true needs this claim to find its way.
  claim if succeeds { old db.stops.row(id) is none and db.stops.row(id) == stop }
  claim if succeeds and stop.end is none { db.revision(stop.machine_id).press == press }

  check_fits(db, id, stop, minute_of(tx.now))
  corrections.record_late_stop(edit db, tx, id, stop)
  if stop.end is none { revise(edit db, stop.machine_id, press) }
  db.stops.insert(id, stop)
}

// Saves what a form made of a stop. `became` is none if it's being withdrawn.
pub fn change_stop(edit db: State, tx: Tx, id: Str, was: Stop, became: Stop?) {
  claim if succeeds and reason_now(was) != reason_now(became) {
    db.revision(was.machine_id).press is none
  }

  if became is some(stop) { check_fits(db, id, stop, minute_of(tx.now)) }
  corrections.record_correction(edit db, tx, id, was, became)
  if reason_now(was) != reason_now(became) { revise(edit db, was.machine_id, none) }
  match became {
    some(stop) => db.stops.put(id, stop)
    none => db.stops.remove(id)
  }
}

// Counts a change of the machine's status as its latest report.
pub fn revise(edit db: State, machine_id: Str, press: PressId?) {
  number = db.revision(machine_id).number.checked_add(1) else panic("nobody reports so often")
  db.revisions.put(machine_id, Revision { number, press })
}

// Refuses a stop that's ahead of time, or that overlaps another.
pub fn check_fits(db: State, id: Str, stop: Stop, now: Minute) {
  // It refuses no other.
  claim succeeds
    == (not stop.is_ahead_of(now) and every other_id: Text {
      if other_id != id and db.stop_of(stop.machine_id, other_id) is some(other) {
        not other.overlaps(stop)
      }
    })

  if stop.is_ahead_of(now) {
    fail calls.invalid(
      "That time hasn't come yet.",
      field: if stop.start > now { "start" } else { "end" },
    )
  }

  if db.clash(id, stop) is some(other) {
    fail calls.invalid(
      "This machine already has a stop {times_of(db, other)}. Its stops can't overlap."
    )
  }
}

fn times_of(db: State, stop: Stop) -> Text {
  line_zone = clocks.zone_at(db, stop.machine_id)
  start = clocks.describe(line_zone, stop.start)
  end = stop.end else return "that began {start} and is still going on"
  "from {start} to {clocks.describe(line_zone, end)}"
}
