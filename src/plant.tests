// A small plant for scenes to start from. A scene begins on Monday 2027-03-01, just after 09:00
// UTC.
import calls { Seen }
import server/scenarios { TestClient }
import ./account { signed_in }
import ./clocks { wall }
import ./machines { add_line }
import ./past_stops { Report }
import ./people { invited }
import ./stations { Station }
import ./tracing { Reason }
import ./reporting

// Ann runs the rinser and the filler, and Bo runs the capper and the packer.
pub data Plant {
  admin: TestClient,
  ann: TestClient,
  bo: TestClient,
  ann_id: Text,
  bo_id: Text,
  line: Text,
  rinser: Text,
  filler: Text,
  capper: Text,
  packer: Text,
}

pub fn small_plant() -> Plant {
  (admin, (ann, ann_id), (bo, bo_id)) = (signed_in("admin"), invited("ann"), invited("bo"))
  (line, ids) = add_line(admin, "Glass", ["Rinser", "Filler", "Capper", "Packer"])
  for place, id in ids {
    admin.send(Server.machines.set_assigned(id, if place < 2 { ann_id } else { bo_id }, true))
  }

  Plant {
    admin,
    ann,
    bo,
    ann_id,
    bo_id,
    line,
    rinser: ids[0],
    filler: ids[1],
    capper: ids[2],
    packer: ids[3],
  }
}

pub fn station(operator: TestClient, machine_id: Str) -> Station {
  stations = operator.send(Server.stations.mine())
  copy (stations.first_where(it => it.machine.id == machine_id) else panic("it isn't theirs"))
}

// Presses one of the machine's buttons, on a screen that's up to date.
pub fn press(operator: TestClient, machine_id: Str, reason: Reason?) {
  operator.send(Server.reporting.set_status(Seen.of(station(operator, machine_id).status), reason))
}

// A stop on the scene's first day, between two times such as "08:10".
pub fn on_monday(reason: Reason, start: Str, end: Str) -> Report {
  Report { reason, start: wall("2027-03-01T{start}"), end: wall("2027-03-01T{end}") }
}
