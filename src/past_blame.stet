// Proves that the rules about what's put on record are enough: a change that leaves no entry in
// Corrections alters who is charged for no minute that has passed, unless it adds a stop that had
// begun by then. Another rule says that such a stop begins in the present shift. Nor does it alter
// the name that such a minute is charged to.
part of state

// State.rules has `is_quiet` proved for every change that leaves no entry.
pub proof fn quiet_change_keeps_blame(before: State, after: State, now: Minute, minute: Minute) {
  require is_quiet(before, after, now) and minute < now
  require every id: Text {
    if before.stops.row(id) is none and after.stops.row(id) is some(added) { minute < added.start }
  }

  claim every waiting: Text {
    every blamed: Text {
      before.is_charged(waiting, blamed, minute) == after.is_charged(waiting, blamed, minute)
    }
  }

  // Whoever reads the board has only the name to go by.
  claim every waiting: Text {
    every blamed: Text {
      if before.is_charged(waiting, blamed, minute) {
        before.machines.row(blamed)?.name == after.machines.row(blamed)?.name
      }
    }
  }

  prove every id: Text {
    every reason: Reason {
      before.is_stopped(id, reason, minute) == after.is_stopped(id, reason, minute)
    }
  }

  prove every waiting: Text {
    every blamed: Text {
      before.is_charged_to_fault(waiting, blamed, minute)
        == after.is_charged_to_fault(waiting, blamed, minute)
    }
  }

  prove every id: Text {
    every end: Minute {
      if end <= minute {
        before.has_fault_ending(id, end) == after.has_fault_ending(id, end)
      }
    }
  }

  prove every id: Text {
    if before.has_any_stop(id) { before.travel_after(id) == after.travel_after(id) }
  } by {
    if before.has_any_stop(id) { quiet_change_keeps_travel(before, after, now, id) }
  }

  prove every source: Text {
    every waiting: Text {
      if before.has_any_stop(waiting) {
        before.is_arriving(source, waiting, minute) == after.is_arriving(source, waiting, minute)
      }
    }
  }

  prove every waiting: Text {
    every blamed: Text {
      before.is_charged_to_gap(waiting, blamed, minute)
        == after.is_charged_to_gap(waiting, blamed, minute)
    }
  } by {
    if before.is_stopped(waiting, :no_bottles, minute) {
      prove before.has_any_stop(waiting)
      prove every other: Text {
        if before.is_arriving(other, waiting, minute) { before.has_any_stop(other) }
      }
    }
  }
}

proof fn quiet_change_keeps_travel(before: State, after: State, now: Minute, id: Text) {
  require is_quiet(before, after, now) and before.has_any_stop(id)
  claim before.travel_after(id) == after.travel_after(id)

  sum_same(
    after.machine_ids(),
    other_id => after.travel_if_after(id, other_id),
    other_id => before.travel_if_after(id, other_id),
  )
  same_terms_add_up(
    before.machine_ids(),
    after.machine_ids(),
    other_id => before.travel_if_after(id, other_id),
  )
}

// ## Changes that leave no entry

spec fn has_no_new_entry(before: State, after: State) -> Bool {
  every key: EntryKey {
    if after.corrections.row(key) is not none { before.corrections.row(key) is not none }
  }
}

// No saved stop has gained or lost a past minute, and their machines have the same names and
// order, with the same travel times downstream of each.
spec fn is_quiet(before: State, after: State, now: Minute) -> Bool {
  are_stops_kept = every id: Text {
    if before.stops.row(id) is some(was) {
      match after.stops.row(id) {
        some(stop) => (stop.machine_id, stop.reason, stop.start)
            == (was.machine_id, was.reason, was.start)
          and min(stop.until(), now) == min(was.until(), now)
        none => now <= was.start
      }
    }
  }

  is_travel_kept = every id: Text {
    every other_id: Text {
      if before.has_any_stop(id) {
        before.travel_if_after(id, other_id) == after.travel_if_after(id, other_id)
      }
    }
  }

  are_names_kept = every id: Text {
    if before.has_any_stop(id) {
      before.machines.row(id)?.name == after.machines.row(id)?.name
    }
  }

  are_stops_kept and is_travel_kept and are_names_kept and every id: Text {
    every other_id: Text {
      if before.has_any_stop(id) and before.has_any_stop(other_id) {
        before.feeds(id, other_id) == after.feeds(id, other_id)
      }
    }
  }
}

spec fn State.has_any_stop(self, machine_id: Str) -> Bool {
  any id: Text { @stop_of(machine_id, id) is not none }
}

// State.invariants keeps this true.
spec fn State.has_every_stops_machine(self) -> Bool {
  every id: Text {
    if @stops.row(id) is some(stop) { @machines.row(stop.machine_id) is not none }
  }
}
