// What each machine on a line is doing at this moment, and who is holding it up.
import ../share/minutes { Minute }
import ./state { State }
import ./tracing { Reason, Snapshot }

// `culprit` names the machine that this one is waiting for, and `holding_up` names those that are
// waiting for this one.
pub data MachineNow {
  key id: Text,
  name: Text,
  reason: Reason?,
  since: Minute?,
  culprit: Text?,
  holding_up: List<Text>,
}

// The caller has to check that the user may see this line.
pub fn of_line(db: State, line_id: Str) -> List<MachineNow> {
  machines = db.machines_of(line_id).filter(((_, machine)) => not machine.is_retired)
  stops = machines.map(((id, _)) => db.open_stop(id).map(row => row.1))
  snapshot = Snapshot { machines: stops.map(stop => stop?.reason) }
  names: List<Text> = machines.map(((_, machine)) => machine.name)
  List.filled_by(machines.size, place => MachineNow {
    id: machines[place].0,
    name: names[place],
    reason: stops[place]?.reason,
    since: stops[place]?.start,
    culprit: snapshot.culprit(place).map(found => names[found]),
    holding_up: snapshot.waiting_for(place).map(waiting => names[waiting]),
  })
}
