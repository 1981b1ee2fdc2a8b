// What an operator sees of their own machines.
import server/backend { Now, User }
import ../share/minutes { Minute, minute_of }
import ../share/zone_rules { ZoneRules }
import ./access
import ./clocks
import ./flow { MachineNow }
import ./state { State }
import ./stop { Note, Stop }
import ./tracing { Reason }

// The user's machines on one line. They're grouped so that the zone's rules are sent only once.
pub data LineStations { key line_id: Text, zone_rules: ZoneRules, stations: List<Station> }

pub data Station {
  line_id: Text,
  line_name: Text,
  machine: MachineNow,
  revision: Int,  // A press sends this back, to say which report the card was showing.
  now: Minute,
  latest: List<LatestStop>,
}

pub data LatestStop {
  key id: Text,
  reason: Reason,
  start: Minute,
  end: Minute?,
  note: Note,
  minutes: Int,
}

const latest_count = 5

export query mine(user: User, now: Now, db: State) -> List<LineStations> {
  claim succeeds and every line in result { are_theirs(line.stations, db, user) }

  var lines = List<LineStations>()
  for (line_id, line) in access.lines(db, user) {
    stations = stations_on(db, user, line_id, line.name, minute_of(now))
    if stations.is_empty() { continue }
    lines.push(LineStations { line_id, zone_rules: clocks.rules_of(line.zone), stations })
  }

  lines
}

fn stations_on(db: State, user: User, line_id: Str, line_name: Str, now: Minute) -> List<Station> {
  claim are_theirs(result, db, user)

  var stations = List<Station>()
  for machine in flow.of_line(db, line_id, now) {
    if not access.may_report_for(db, user, machine.id) { continue }
    stations.push(Station {
      line_id,
      line_name,
      machine,
      revision: db.revision(machine.id).number,
      now,
      latest: db.latest_stops(machine.id, latest_count).map(((id, stop)) => listed(id, stop, now)),
    })
  }

  stations
}

fn listed(id: Str, stop: Stop, now: Minute) -> LatestStop {
  Stop { reason, start, end, note, .. } = stop
  LatestStop { id, reason, start, end, note, minutes: stop.minutes(now) }
}

// Whether each is a machine of the user's as it's saved, and lists only its own stops.
spec fn are_theirs(stations: [Station], db: State, user: User) -> Bool {
  every station in stations {
    db.is_assigned(user.id, station.machine.id)
      and flow.is_as_saved(db, station.line_id, station.machine)
      and every latest in station.latest { db.stop_of(station.machine.id, latest.id) is not none }
  }
}
