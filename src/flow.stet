// What each machine on a line is doing at this moment, and who is holding it up.
import ../share/minutes { Minute }
import ./state { State }
import ./tracing { Gaps, Reason, Snapshot }

// `culprit` names the machine that this one is waiting for, and `holding_up` names those that are
// waiting for this one. `fault_ended` says when the culprit's fault ended, if it has.
pub data MachineNow {
  key id: Text,
  name: Text,
  reason: Reason?,
  since: Minute?,
  culprit: Text?,
  fault_ended: Minute?,
  holding_up: List<Text>,
}

// The caller has to check that the user may see this line.
pub fn of_line(db: State, line_id: Str, now: Minute) -> List<MachineNow> {
  // It has the machines that are on the line now, in order, and each one's stop that's going on.
  claim every shown in result { is_as_saved(db, line_id, shown) }
  claim every id: Text {
    if db.machines.row(id) is some(machine)
        and machine.line_id == line_id
        and not machine.is_retired {
      any shown in result { shown.id == id }
    }
  }

  claim every later in 0..result.size {
    every earlier in 0..later { db.is_upstream(result[earlier].id, result[later].id) }
  }

  // Who waits for whom is worked out along the whole line.
  claim any whole: List<MachineNow> {
    is_whole_line(db, line_id, whole)
      and is_traced(db, whole, now)
      and result == whole.filter(shown => is_in_use(db, shown.id))
  }

  with_retired(db, line_id, now).filter(shown => is_in_use(db, shown.id))
}

fn is_in_use(db: State, id: Str) -> Bool { db.machines.get(id)?.is_retired == false }

// A retired machine's travel time still counts, and its gap may still be arriving.
fn with_retired(db: State, line_id: Str, now: Minute) -> List<MachineNow> {
  claim is_whole_line(db, line_id, result)
  claim is_traced(db, result, now)

  machines = db.machines_of(line_id)
  stops = machines.map(((id, _)) => db.open_stop(id).map(row => row.1))
  gaps = List.filled_by(machines.size, place => {
    to_end = db.travel_to_end(line_id, machines, place)
    latest = db.last_fault_end(machines[place].0, now, to_end)
    Gaps(to_end, if latest is some(end) { [end] } else { [] })
  })

  snapshot = Snapshot {
    minute: now,
    machines: stops.map(stop => stop?.reason),
    gaps: Frozen.of(gaps),
  }

  names: List<Text> = machines.map(((_, machine)) => machine.name)
  line = List.filled_by(machines.size, place => MachineNow {
    id: machines[place].0,
    name: names[place],
    reason: stops[place]?.reason,
    since: stops[place]?.start,
    culprit: snapshot.culprit(place).map(found => names[found]),
    fault_ended: snapshot.fault_ended(snapshot.culprit(place)),
    holding_up: snapshot.waiting_for(place).map(waiting => names[waiting]),
  })

  prove every waiting in 0..line.size {
    every source in 0..line.size {
      snapshot.is_arriving(source, waiting)
        == db.is_arriving(line[source].id, line[waiting].id, now)
    }
  }

  prove every waiting in 0..line.size {
    every blamed in 0..line.size {
      tracing.is_charged(snapshot, waiting, blamed)
        == is_waiting_for(db, line, now, waiting, blamed)
    }
  }

  spec places = range_list(0, line.size)
  prove every place in 0..line.size {
    line[place].holding_up
      == places
        .filter(waiting => is_waiting_for(db, line, now, waiting, place))
        .map(waiting => line[waiting].name)
  } by {
    filter_same(
      places,
      waiting => tracing.is_charged(snapshot, waiting, place),
      waiting => is_waiting_for(db, line, now, waiting, place),
    )
  }

  line
}

// ## What the claims mean

pub spec fn is_as_saved(db: State, line_id: Str, shown: MachineNow) -> Bool {
  db.machines.row(shown.id)?.is_retired == false and has_saved_stop(db, line_id, shown)
}

spec fn has_saved_stop(db: State, line_id: Str, shown: MachineNow) -> Bool {
  machine = db.machines.row(shown.id) else return false
  machine.line_id == line_id and machine.name == shown.name and match (shown.reason, shown.since) {
    (some(reason), some(since)) => any id: Text {
      db.stop_of(shown.id, id) is some(stop)
        and stop.end is none
        and stop.reason == reason
        and stop.start == since
    }
    (none, none) => every id: Text {
      if db.stop_of(shown.id, id) is some(stop) { stop.end is not none }
    }
    else => false
  }
}

// Whether they're all of the line's machines in order, retired or not.
spec fn is_whole_line(db: State, line_id: Str, machines: [MachineNow]) -> Bool {
  is_none_missed = every id: Text {
    if db.machines.row(id)?.line_id == line_id {
      any shown in machines { shown.id == id }
    }
  }

  is_none_missed
    and (every shown in machines { has_saved_stop(db, line_id, shown) })
    and every later in 0..machines.size {
      every earlier in 0..later { db.is_upstream(machines[earlier].id, machines[later].id) }
    }
}

spec fn is_traced(db: State, machines: [MachineNow], now: Minute) -> Bool {
  every place, shown in machines {
    has_culprit = match shown.culprit {
      some(name) => any blamed in 0..machines.size {
        is_waiting_for(db, machines, now, place, blamed)
          and machines[blamed].name == name
          and says_when_it_ended(db, machines[blamed], now, shown.fault_ended)
      }
      none => shown.fault_ended is none and every blamed in 0..machines.size {
        not is_waiting_for(db, machines, now, place, blamed)
      }
    }

    has_culprit
      and shown.holding_up
        == range_list(0, machines.size)
          .filter(waiting => is_waiting_for(db, machines, now, waiting, place))
          .map(waiting => machines[waiting].name)
  }
}

spec fn says_when_it_ended(
  db: State,
  culprit: MachineNow,
  now: Minute,
  fault_ended: Minute?,
) -> Bool {
  end = fault_ended else return culprit.reason == some(:fault)
  culprit.reason != some(:fault) and db.has_latest_fault_ending(culprit.id, end, now)
}

// Whether `blamed` is the nearest machine with a fault, in the direction that `waiting` waits. With
// no bottles and no such fault, it's the nearest whose gap is still arriving.
spec fn is_waiting_for(
  db: State,
  machines: [MachineNow],
  now: Minute,
  waiting: Int,
  blamed: Int,
) -> Bool {
  if not (0 <= waiting < machines.size and 0 <= blamed < machines.size) { return false }
  is_for_fault = machines[blamed].reason == some(:fault)
    and machines[waiting].reason
      == some(if blamed < waiting { Reason.no_bottles } else { Reason.no_room })
    and every between in min(waiting, blamed) + 1..max(waiting, blamed) {
      machines[between].reason != some(:fault)
    }

  is_for_gap = machines[waiting].reason == some(:no_bottles)
    and (every upstream in 0..waiting { machines[upstream].reason != some(:fault) })
    and db.is_arriving(machines[blamed].id, machines[waiting].id, now)
    and every between in blamed + 1..waiting {
      not db.is_arriving(machines[between].id, machines[waiting].id, now)
    }

  is_for_fault or is_for_gap
}
