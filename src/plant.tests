// A small plant for scenes to start from. A scene begins on Monday 2027-03-01, just after 09:00
// UTC.
import calls { Edit }
import time
import uuid
import server/scenarios { TestClient, wait }
import ../share/minutes { Minute, moment_of }
import ./account { signed_in }
import ./board
import ./clocks { utc, wall }
import ./corrections
import ./lines { Settings, usual_settings }
import ./machines { add_line }
import ./past_stops { Report, ReportedStop }
import ./people { invited }
import ./state { PressId, Travel }
import ./stations { Station }
import ./tracing { Reason }
import ./reporting { Press }

// Ann runs the rinser and the filler, and Bo runs the capper and the packer.
pub data Plant {
  admin: TestClient,
  ann: TestClient,
  bo: TestClient,
  ann_id: Text,
  bo_id: Text,
  line: Text,
  rinser: Text,
  filler: Text,
  capper: Text,
  packer: Text,
}

pub fn small_plant() -> Plant {
  (admin, (ann, ann_id), (bo, bo_id)) = (signed_in("admin"), invited("ann"), invited("bo"))
  (line, ids) = add_line(admin, "Glass", ["Rinser", "Filler", "Capper", "Packer"])
  for place, id in ids {
    admin.send(Server.machines.set_assigned(id, if place < 2 { ann_id } else { bo_id }, true))
  }

  Plant {
    admin,
    ann,
    bo,
    ann_id,
    bo_id,
    line,
    rinser: ids[0],
    filler: ids[1],
    capper: ids[2],
    packer: ids[3],
  }
}

pub fn set_zone(plant: Plant, zone: Str) {
  usual = usual_settings("Glass")
  _ = plant.admin.send(Server.lines.update(plant.line, Edit.of(usual, Settings { ..usual, zone })))
}

pub fn stations_of(operator: TestClient) -> List<Station> {
  operator.send(Server.stations.mine()).flat_map(line => line.stations)
}

pub fn station(operator: TestClient, machine_id: Str) -> Station {
  all = stations_of(operator)
  copy (all.first_where(it => it.machine.id == machine_id) else panic("it isn't theirs"))
}

// The stops that the machine's card lists, the newest first, as their forms would show them.
pub fn latest(operator: TestClient, machine_id: Str) -> List<ReportedStop> {
  station(operator, machine_id).latest.map(it => operator.send(Server.past_stops.one(it.id)))
}

// Presses one of the machine's buttons, on a screen that's up to date.
pub fn press(operator: TestClient, machine_id: Str, reason: Reason?) {
  _ = operator.send(Server.reporting.set_status(new_press(operator, machine_id), reason))
}

// The first press on a screen that shows what this operator's would now.
pub fn new_press(operator: TestClient, machine_id: Str) -> Press {
  first_press(machine_id, station(operator, machine_id).revision)
}

pub fn first_press(machine_id: Str, shown: Int) -> Press {
  Press { id: PressId { screen: uuid.v4(Random.bytes(16)), number: 1 }, machine_id, shown }
}

// A machine's stops today, as in "fault 10:00–10:12 ann".
pub fn stops_of(plant: Plant, machine_id: Str) -> List<Text> {
  board = plant.admin.send(Server.board.traced(plant.line, :day, none))
  lane = board.findings.lanes.first_where(it => it.machine_id == machine_id) else panic("no lane")
  lane.stops.map(stop => {
    logged = stop.logged
    end = logged.end.map(it => clock_of(it)) else "now"
    "{logged.reason.name} {clock_of(logged.start)}–{end} {logged.reporter}"
  })
}

pub fn clock_of(minute: Minute) -> Text {
  of_day = time.time_of_day(moment_of(minute))
  "{of_day.hour.zero_pad(2)}:{of_day.minute.zero_pad(2)}"
}

pub fn entry_count(plant: Plant) -> Int {
  plant.admin.send(Server.corrections.of_line(plant.line)).entries.size
}

// A stop on the scene's first day, between two times such as "08:10".
pub fn on_monday(reason: Reason, start: Str, end: Str) -> Report {
  Report { reason, start: wall("2027-03-01T{start}"), end: wall("2027-03-01T{end}") }
}

// Three faults in the shift that began at 06:00. Worked out by hand:
// - The capper's keeps the filler waiting for 10 minutes, the rinser for 8 and the packer for 11.
//   The packer then waits 3 more, which are unexplained.
// - The rinser's keeps the capper waiting from 08:02 to 08:20, which is 18 minutes. But for 5 of
//   those the filler has a fault too, and is nearer. The filler also waits 4 minutes for the
//   rinser.
// - The packer has no room for 6 minutes, and nothing is downstream of it.
pub fn bad_morning() -> Plant {
  plant = small_plant()
  for (machine_id, report) in [
    (plant.filler, on_monday(:no_room, "07:02", "07:12")),
    (plant.rinser, on_monday(:no_room, "07:04", "07:12")),
    (plant.rinser, on_monday(:fault, "08:00", "08:25")),
    (plant.filler, on_monday(:no_bottles, "08:01", "08:05")),
    (plant.filler, on_monday(:fault, "08:05", "08:10")),
  ] {
    plant.ann.send(Server.past_stops.add(machine_id, report))
  }

  for (machine_id, report) in [
    (
      plant.capper,
      Report { ..on_monday(:fault, "07:00", "07:12"), note: "Caps jammed in the chute" },
    ),
    (plant.packer, on_monday(:no_bottles, "07:01", "07:15")),
    (plant.capper, on_monday(:no_bottles, "08:02", "08:20")),
    (plant.packer, on_monday(:no_room, "08:40", "08:46")),
  ] {
    plant.bo.send(Server.past_stops.add(machine_id, report))
  }

  plant
}

// Waits for a time such as "14:00" on the scene's first day.
pub fn wait_until(clock: Str) { wait(moment_of(utc("2027-03-01T{clock}")) - Clock.now()) }

// Ann and Bo both run all four machines, and Sue, who is returned too, is a supervisor. There are
// no stops yet.
pub fn two_operators() -> (Plant, TestClient) {
  (plant, (sue, _)) = (small_plant(), invited("sue", :supervisor))
  for id in [copy plant.rinser, copy plant.filler, copy plant.capper, copy plant.packer] {
    for user_id in [copy plant.ann_id, copy plant.bo_id] {
      sue.send(Server.machines.set_assigned(id, user_id, true))
    }
  }

  (plant, sue)
}

// On that line it's 09:30, and Ann has just added a fault of the filler that kept the packer
// waiting from 09:00 to 09:20.
pub fn shared_line() -> (Plant, TestClient) {
  (plant, sue) = two_operators()
  wait_until("09:30")
  plant.ann.send(Server.past_stops.add(plant.filler, on_monday(:fault, "09:00", "09:20")))
  plant.ann.send(Server.past_stops.add(plant.packer, on_monday(:no_bottles, "09:00", "09:20")))
  (plant, sue)
}

pub fn set_travel(supervisor: TestClient, line_id: Str, machine_id: Str, minutes: Travel) {
  machines = copy supervisor.send(Server.machines.set_up(line_id)).machines
  was = machines.first_where(it => it.id == machine_id)?.travel else panic("it isn't on that line")
  _ = supervisor.send(Server.machines.set_travel(machine_id, Edit.of(was, minutes)))
}

// Ann runs all four machines, and Sue, who is returned too, is a supervisor. There are no stops
// yet. Bottles take 3 minutes to reach the packer from the capper, 4 from the filler and 6 from the
// rinser.
pub fn conveyor_line() -> (Plant, TestClient) {
  (plant, (sue, _)) = (small_plant(), invited("sue", :supervisor))
  for id in [copy plant.capper, copy plant.packer] {
    sue.send(Server.machines.set_assigned(id, plant.ann_id, true))
  }

  set_travel(sue, plant.line, plant.filler, 2)
  set_travel(sue, plant.line, plant.capper, 1)
  set_travel(sue, plant.line, plant.packer, 3)
  (plant, sue)
}

pub fn add_stop(plant: Plant, machine_id: Str, reason: Reason, start: Str, end: Str) {
  plant.ann.send(Server.past_stops.add(machine_id, on_monday(reason, start, end)))
}

// On that line, a fault of the filler has kept all the others waiting. It's 09:30.
pub fn filler_jam() -> (Plant, TestClient) {
  (plant, sue) = conveyor_line()
  wait_until("09:30")
  add_stop(plant, plant.filler, :fault, "09:00", "09:20")
  add_stop(plant, plant.capper, :no_bottles, "09:01", "09:22")
  add_stop(plant, plant.packer, :no_bottles, "09:04", "09:26")
  add_stop(plant, plant.rinser, :no_room, "09:02", "09:22")
  (plant, sue)
}

// The same, but only the filler and the packer have stops.
pub fn idle_capper() -> (Plant, TestClient) {
  (plant, sue) = conveyor_line()
  wait_until("09:30")
  add_stop(plant, plant.filler, :fault, "09:00", "09:20")
  add_stop(plant, plant.packer, :no_bottles, "09:04", "09:26")
  (plant, sue)
}
