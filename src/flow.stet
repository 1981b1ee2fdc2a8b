// What each machine on a line is doing at this moment, and who is holding it up.
import ../share/minutes { Minute }
import ./state { State }
import ./tracing { Activity, Reason, Snapshot }

// `culprit` names the machine that this one is waiting for, and `holding_up` names those that are
// waiting for this one. `fault_ended` says when the culprit's fault ended, if it has.
pub data MachineNow {
  key id: Text,
  name: Text,
  reason: Reason?,
  since: Minute?,
  culprit: Text?,
  fault_ended: Minute?,
  holding_up: List<Text>,
}

// The caller has to check that the user may see this line.
pub fn of_line(db: State, line_id: Str, now: Minute) -> List<MachineNow> {
  // It has the machines that are on the line now, in order, and each one's stop that's going on.
  claim every shown in result { is_as_saved(db, line_id, shown) }
  claim every id: Text {
    if db.machines.row(id) is some(machine)
        and machine.line_id == line_id
        and not machine.is_retired {
      any shown in result { shown.id == id }
    }
  }

  claim every later in 0..result.size {
    every earlier in 0..later { db.is_upstream(result[earlier].id, result[later].id) }
  }

  claim any whole: List<MachineNow> { result == whole.filter(shown => is_in_use(db, shown.id)) }

  with_retired(db, line_id, now).filter(shown => is_in_use(db, shown.id))
}

fn is_in_use(db: State, id: Str) -> Bool { db.machines.get(id)?.is_retired == false }

// A retired machine's travel time still counts, and its gap may still be arriving.
fn with_retired(db: State, line_id: Str, now: Minute) -> List<MachineNow> {
  claim every place, shown in result {
    match shown.culprit {
      some(name) => any blamed in 0..result.size {
        is_waiting_for(result, place, blamed) and result[blamed].name == name
      }
      none => every blamed in 0..result.size { not is_waiting_for(result, place, blamed) }
    }
  }

  claim every place, shown in result {
    shown.holding_up
      == range_list(0, result.size)
        .filter(waiting => is_waiting_for(result, waiting, place))
        .map(waiting => result[waiting].name)
  }

  machines = db.machines_of(line_id)
  stops = machines.map(((id, _)) => db.open_stop(id).map(row => row.1))
  snapshot = Snapshot {
    minute: now,
    machines: List.filled_by(machines.size, place => {
      to_end = state.travel_to_end(machines, place)
      fault_ended = db.last_fault_end(machines[place].0, now, to_end)
      Activity { reason: stops[place]?.reason, to_end, fault_ended }
    }),
  }

  names: List<Text> = machines.map(((_, machine)) => machine.name)
  line = List.filled_by(machines.size, place => MachineNow {
    id: machines[place].0,
    name: names[place],
    reason: stops[place]?.reason,
    since: stops[place]?.start,
    culprit: snapshot.culprit(place).map(found => names[found]),
    fault_ended: snapshot.fault_ended(snapshot.culprit(place)),
    holding_up: snapshot.waiting_for(place).map(waiting => names[waiting]),
  })

  spec places = range_list(0, line.size)
  prove every place in 0..line.size {
    line[place].holding_up == places
      .filter(waiting => is_waiting_for(line, waiting, place))
      .map(waiting => line[waiting].name)
  } by {
    prove every waiting in places {
      tracing.is_charged(snapshot, waiting, place) == is_waiting_for(line, waiting, place)
    }

    filter_same(
      places,
      waiting => tracing.is_charged(snapshot, waiting, place),
      waiting => is_waiting_for(line, waiting, place),
    )
  }

  line
}

pub spec fn is_as_saved(db: State, line_id: Str, shown: MachineNow) -> Bool {
  machine = db.machines.row(shown.id) else return false
  machine.line_id == line_id
    and not machine.is_retired
    and machine.name == shown.name
    and match (shown.reason, shown.since) {
      (some(reason), some(since)) => any id: Text {
        db.stop_of(shown.id, id) is some(stop)
          and stop.end is none
          and stop.reason == reason
          and stop.start == since
      }
      (none, none) => every id: Text {
        if db.stop_of(shown.id, id) is some(stop) { stop.end is not none }
      }
      else => false
    }
}

// Whether `blamed` is the nearest machine with a fault, in the direction that `waiting` waits.
spec fn is_waiting_for(machines: [MachineNow], waiting: Int, blamed: Int) -> Bool {
  if not (0 <= waiting < machines.size and 0 <= blamed < machines.size) { return false }
  machines[blamed].reason == some(:fault)
    and machines[waiting].reason
      == some(if blamed < waiting { Reason.no_bottles } else { Reason.no_room })
    and every between in min(waiting, blamed) + 1..max(waiting, blamed) {
      machines[between].reason != some(:fault)
    }
}
