// What an operator sees of their own machines.
import zone { LocalTime }
import server/backend { Now, User }
import ../share/minutes { Minute, minute_of }
import ./access
import ./clocks
import ./flow { MachineNow }
import ./past_stops { ReportedStop }
import ./state { State }

pub data Station {
  line_id: Text,
  line_name: Text,
  machine: MachineNow,
  revision: Int,  // A press sends this back, to say which report the card was showing.
  now: Minute,
  wall_clock: LocalTime,
  fault_ended: LocalTime?,  // That of `machine`, by the line's clocks.
  latest: List<LatestStop>,
}

pub data LatestStop { stop: ReportedStop, minutes: Int }

const latest_count = 5

export query mine(user: User, now: Now, db: State) -> List<Station> {
  claim succeeds and every station in result {
    db.is_assigned(user.id, station.machine.id)
      and flow.is_as_saved(db, station.line_id, station.machine)
      and every latest in station.latest {
        db.stop_of(station.machine.id, latest.stop.id) is not none
      }
  }

  minute = minute_of(now)
  var stations = List<Station>()
  for (line_id, line) in access.lines(db, user) {
    line_zone = clocks.zone_of(line)
    for machine in flow.of_line(db, line_id, minute) {
      if not access.may_report_for(db, user, machine.id) { continue }
      stations.push(Station {
        line_id,
        line_name: line.name,
        machine,
        revision: db.revision(machine.id).number,
        now: minute,
        wall_clock: clocks.local(line_zone, minute),
        fault_ended: machine.fault_ended.map(end => clocks.local(line_zone, end)),
        latest: db.latest_stops(machine.id, latest_count).map(((id, stop)) => LatestStop {
          stop: ReportedStop { id, report: past_stops.report_of(stop, line_zone) },
          minutes: stop.minutes(minute),
        }),
      })
    }
  }

  stations
}
