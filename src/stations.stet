// What an operator sees of their own machines.
import server/backend { Now, User }
import ../share/minutes { Minute, minute_of }
import ./access
import ./flow { MachineNow }
import ./reporting { Status }
import ./state { State }

pub data Station {
  line_id: Text,
  line_name: Text,
  zone: Text,
  machine: MachineNow,
  status: Status,
  now: Minute,
}

export query mine(user: User, now: Now, db: State) -> List<Station> {
  var stations = List<Station>()
  for (line_id, line) in access.lines(db, user) {
    for machine in flow.of_line(db, line_id) {
      if not db.is_assigned(user.id, machine.id) { continue }
      stations.push(Station {
        line_id,
        line_name: line.name,
        zone: line.zone,
        machine,
        status: reporting.status_of(db, machine.id),
        now: minute_of(now),
      })
    }
  }

  stations
}
