// Small plants for scenes to start from. helpers.tests has what a scene then does and reads back.
import calls
import server/scenarios { TestClient }
import ./account { signed_in }
import ./helpers { add_line, add_stop, on_monday, press, set_travel, wait_until }
import ./machines
import ./past_stops { Report }
import ./people { invited }

// Ann runs the rinser and the filler, and Bo runs the capper and the packer.
pub data Plant {
  admin: TestClient,
  ann: TestClient,
  bo: TestClient,
  ann_id: Text,
  bo_id: Text,
  line: Text,
  rinser: Text,
  filler: Text,
  capper: Text,
  packer: Text,
}

pub fn small_plant() -> Plant {
  (admin, (ann, ann_id), (bo, bo_id)) = (signed_in("admin"), invited("ann"), invited("bo"))
  (line, ids) = add_line(admin, "Glass", ["Rinser", "Filler", "Capper", "Packer"])
  for place, id in ids {
    admin.send(Server.machines.set_assigned(id, if place < 2 { ann_id } else { bo_id }, true))
  }

  Plant {
    admin,
    ann,
    bo,
    ann_id,
    bo_id,
    line,
    rinser: ids[0],
    filler: ids[1],
    capper: ids[2],
    packer: ids[3],
  }
}

// Three faults in the shift that began at 06:00. Worked out by hand:
// - The capper's keeps the filler waiting for 10 minutes, the rinser for 8 and the packer for 11.
//   The packer then waits 3 more, which are unexplained.
// - The rinser's keeps the capper waiting from 08:02 to 08:20, which is 18 minutes. But for 5 of
//   those the filler has a fault too, and is nearer. The filler also waits 4 minutes for the
//   rinser.
// - The packer has no room for 6 minutes, and nothing is downstream of it.
pub fn bad_morning() -> Plant {
  plant = small_plant()
  for (machine_id, report) in [
    (plant.filler, on_monday(:no_room, "07:02", "07:12")),
    (plant.rinser, on_monday(:no_room, "07:04", "07:12")),
    (plant.rinser, on_monday(:fault, "08:00", "08:25")),
    (plant.filler, on_monday(:no_bottles, "08:01", "08:05")),
    (plant.filler, on_monday(:fault, "08:05", "08:10")),
  ] {
    plant.ann.send(Server.past_stops.add(machine_id, report))
  }

  for (machine_id, report) in [
    (
      plant.capper,
      Report { ..on_monday(:fault, "07:00", "07:12"), note: "Caps jammed in the chute" },
    ),
    (plant.packer, on_monday(:no_bottles, "07:01", "07:15")),
    (plant.capper, on_monday(:no_bottles, "08:02", "08:20")),
    (plant.packer, on_monday(:no_room, "08:40", "08:46")),
  ] {
    plant.bo.send(Server.past_stops.add(machine_id, report))
  }

  plant
}

// Ann and Bo both run all four machines, and Sue, who is returned too, is a supervisor. There are
// no stops yet.
pub fn two_operators() -> (Plant, TestClient) {
  (plant, (sue, _)) = (small_plant(), invited("sue", :supervisor))
  for id in [copy plant.rinser, copy plant.filler, copy plant.capper, copy plant.packer] {
    for user_id in [copy plant.ann_id, copy plant.bo_id] {
      sue.send(Server.machines.set_assigned(id, user_id, true))
    }
  }

  (plant, sue)
}

// On that line it's 09:30, and Ann has just added a fault of the filler that kept the packer
// waiting from 09:00 to 09:20.
pub fn shared_line() -> (Plant, TestClient) {
  (plant, sue) = two_operators()
  wait_until("09:30")
  plant.ann.send(Server.past_stops.add(plant.filler, on_monday(:fault, "09:00", "09:20")))
  plant.ann.send(Server.past_stops.add(plant.packer, on_monday(:no_bottles, "09:00", "09:20")))
  (plant, sue)
}

// Ann runs all four machines, and Sue, who is returned too, is a supervisor. There are no stops
// yet. Bottles take 3 minutes to reach the packer from the capper, 4 from the filler and 6 from the
// rinser.
pub fn conveyor_line() -> (Plant, TestClient) {
  (plant, (sue, _)) = (small_plant(), invited("sue", :supervisor))
  for id in [copy plant.capper, copy plant.packer] {
    sue.send(Server.machines.set_assigned(id, plant.ann_id, true))
  }

  set_travel(sue, plant.line, plant.filler, 2)
  set_travel(sue, plant.line, plant.capper, 1)
  set_travel(sue, plant.line, plant.packer, 3)
  (plant, sue)
}

// On that line, a fault of the filler has kept all the others waiting. It's 09:30.
pub fn filler_jam() -> (Plant, TestClient) {
  (plant, sue) = conveyor_line()
  wait_until("09:30")
  add_stop(plant, plant.filler, :fault, "09:00", "09:20")
  add_stop(plant, plant.capper, :no_bottles, "09:01", "09:22")
  add_stop(plant, plant.packer, :no_bottles, "09:04", "09:26")
  add_stop(plant, plant.rinser, :no_room, "09:02", "09:22")
  (plant, sue)
}

// The same, but only the filler and the packer have stops.
pub fn idle_capper() -> (Plant, TestClient) {
  (plant, sue) = conveyor_line()
  wait_until("09:30")
  add_stop(plant, plant.filler, :fault, "09:00", "09:20")
  add_stop(plant, plant.packer, :no_bottles, "09:04", "09:26")
  (plant, sue)
}

// On the shared line, Ann presses Fault on the rinser at 10:00, and it's now 10:10.
pub fn rinser_in_fault() -> Plant {
  (plant, _) = shared_line()
  wait_until("10:00")
  press(plant.ann, plant.rinser, :fault)
  wait_until("10:10")
  plant
}
