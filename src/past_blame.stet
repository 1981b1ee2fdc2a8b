// Proves that the rules about what's put on record are enough: a change that leaves no entry in
// Corrections alters who is charged for no minute that has passed, unless it adds a stop that had
// begun by then. Another rule says that such a stop begins in the present shift.
part of state

// State.rules has `is_quiet` proved for every change that leaves no entry.
pub proof fn quiet_change_keeps_blame(before: State, after: State, now: Minute, minute: Minute) {
  require is_quiet(before, after, now) and minute < now
  require every id: Text {
    if before.stops.row(id) is none and after.stops.row(id) is some(added) { minute < added.start }
  }

  claim every waiting: Text {
    every blamed: Text {
      before.is_charged(waiting, blamed, minute) == after.is_charged(waiting, blamed, minute)
    }
  }

  prove every id: Text {
    every reason: Reason {
      before.is_stopped(id, reason, minute) == after.is_stopped(id, reason, minute)
    }
  }
}

// ## Who is charged

// Whether `blamed` is the nearest machine with a fault, in the direction that `waiting` waits.
spec fn State.is_charged(self, waiting: Str, blamed: Str, minute: Minute) -> Bool {
  @is_stopped(blamed, :fault, minute)
    and ((@is_stopped(waiting, :no_bottles, minute) and @is_clear_run(blamed, waiting, minute))
      or (@is_stopped(waiting, :no_room, minute) and @is_clear_run(waiting, blamed, minute)))
}

// Whether bottles flow from one machine to the other, past none that has a fault in this minute.
spec fn State.is_clear_run(self, first: Str, last: Str, minute: Minute) -> Bool {
  @feeds(first, last) and every between: Text {
    not (@feeds(first, between) and @feeds(between, last) and @is_stopped(between, :fault, minute))
  }
}

spec fn State.feeds(self, id: Str, other_id: Str) -> Bool {
  @machines.row(id)?.line_id == @machines.row(other_id)?.line_id and @is_upstream(id, other_id)
}

spec fn State.is_stopped(self, machine_id: Str, reason: Reason, minute: Minute) -> Bool {
  any id: Text {
    @stop_of(machine_id, id) is some(stop) and stop.reason == reason and stop.covers(minute)
  }
}

// ## Changes that leave no entry

spec fn has_no_new_entry(before: State, after: State) -> Bool {
  every key: CorrectionKey {
    if after.corrections.row(key) is not none { before.corrections.row(key) is not none }
  }
}

// No saved stop has gained or lost a past minute, and their machines are in the same order.
spec fn is_quiet(before: State, after: State, now: Minute) -> Bool {
  are_stops_kept = every id: Text {
    if before.stops.row(id) is some(was) {
      match after.stops.row(id) {
        some(stop) => (stop.machine_id, stop.reason, stop.start)
            == (was.machine_id, was.reason, was.start)
          and min(stop.until(), now) == min(was.until(), now)
        none => now <= was.start
      }
    }
  }

  are_stops_kept and every id: Text {
    every other_id: Text {
      if before.has_a_stop(id) and before.has_a_stop(other_id) {
        before.feeds(id, other_id) == after.feeds(id, other_id)
      }
    }
  }
}

spec fn State.has_a_stop(self, machine_id: Str) -> Bool {
  any id: Text { @stop_of(machine_id, id) is not none }
}

// State.invariants keeps this true.
spec fn State.has_every_stops_machine(self) -> Bool {
  every id: Text {
    if @stops.row(id) is some(stop) { @machines.row(stop.machine_id) is not none }
  }
}
