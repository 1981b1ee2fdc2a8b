// Waiting that's charged to a fault's gap. Most of these are on the conveyor line in plant.tests.
import server/scenarios { wait }
import ./board
import ./clocks { utc }
import ./findings { Findings }
import ./machines
import ./main { play }
import ./periods { Scale }
import ./plant {
  Plant, add_stop, conveyor_line, filler_jam, idle_capper, press, set_travel, wait_until,
}

with scenarios

fn findings_at(plant: Plant, clock: Str, scale: Scale = :shift) -> Findings {
  plant.admin.send(Server.board.traced(plant.line, scale, utc("2027-03-01T{clock}"))).findings
}

// The machines that are charged in a period, and then its unexplained minutes.
fn blame(plant: Plant, clock: Str = "09:00", scale: Scale = :shift) -> Text {
  found = findings_at(plant, clock, scale: scale)
  charged = found.ranking.filter(it => it.caused > 0).map(it => "{it.name} {it.caused}; ")
  "{charged.join("")}unexplained {found.unexplained}"
}

test "waiting is charged to a fault until its gap has passed" {
  play(() => {
    (plant, sue) = filler_jam()
    expect blame(plant) == "Filler 58; unexplained 5"
    expect findings_at(plant, "09:00").ranking[0].starved == 40
    for id in [copy plant.filler, copy plant.capper, copy plant.packer] {
      set_travel(sue, plant.line, id, 0)
    }

    expect blame(plant) == "Filler 53; unexplained 10"
  })
}

test "a fault comes before any gap, and a nearer gap before a farther" {
  play(() => {
    (plant, _) = conveyor_line()
    wait_until("09:30")
    add_stop(plant, plant.capper, :fault, "09:00", "09:10")
    add_stop(plant, plant.filler, :fault, "09:05", "09:10")
    add_stop(plant, plant.rinser, :fault, "09:11", "09:12")
    add_stop(plant, plant.packer, :no_bottles, "09:08", "09:20")
    expect blame(plant) == "Rinser 5; Capper 4; Filler 1; unexplained 2"

    // Each is the minute that a charge runs up to, and the culprit's place.
    charges = copy findings_at(plant, "09:00").lanes[3].stops[0].charges
    expect charges.map(it => (it.to % 60, it.culprit))
      == [(10, 2), (11, 2), (12, 0), (13, 2), (14, 1), (18, 0), (20, none)]
  })
}

test "a travel time applies to past stops, and counts for nothing on the first machine" {
  play(() => {
    (plant, sue) = filler_jam()
    wait_until("15:00")
    set_travel(sue, plant.line, plant.packer, 5)
    expect blame(plant) == "Filler 60; unexplained 3"

    set_travel(sue, plant.line, plant.packer, 3)
    set_travel(sue, plant.line, plant.filler, 60)
    sue.send(Server.machines.move(plant.filler, plant.rinser))
    expect blame(plant) == "Filler 40; unexplained 23"
  })
}

test "a retired machine's travel time still counts, and a moved one's goes with it" {
  play(() => {
    (plant, sue) = idle_capper()
    expect blame(plant) == "Filler 20; unexplained 2"
    sue.send(Server.machines.remove(plant.capper))
    expect blame(plant) == "Filler 20; unexplained 2"
    expect findings_at(plant, "09:00").lanes.map(it => it.name) == ["Rinser", "Filler", "Packer"]
    sue.send(Server.machines.move(plant.capper, none))
    expect blame(plant) == "Filler 19; unexplained 3"
  })
}

test "a gap counts in the shift in which it was waited for, even once its machine is retired" {
  play(() => {
    (plant, sue) = conveyor_line()
    wait_until("13:50")
    press(plant.ann, plant.filler, :fault)
    wait(5m)
    press(plant.ann, plant.packer, :no_bottles)
    wait(4m)
    press(plant.ann, plant.filler, none)
    wait(11m)
    press(plant.ann, plant.packer, none)
    wait_until("14:30")
    if each(false, true) { sue.send(Server.machines.remove(plant.filler)) }

    expect blame(plant) == "Filler 5; unexplained 0"
    expect blame(plant, clock: "14:00") == "Filler 3; unexplained 7"
    expect blame(plant, scale: :day) == "Filler 8; unexplained 7"
    afternoon = findings_at(plant, "14:00")
    expect afternoon.worst.map(it => (it.name, it.faults, it.in_fault)) == [("Filler", 0, 0)]
    expect afternoon.lanes.map(it => (it.name, it.stops.size))
      == [("Rinser", 0), ("Filler", 0), ("Capper", 0), ("Packer", 1)]
    expect afternoon.lanes[3].stops[0].charges[0].fault_ended == utc("2027-03-01T13:59")
  })
}

test "a retired machine has no lane where a nearer gap has all the waiting" {
  play(() => {
    (plant, sue) = conveyor_line()
    add_stop(plant, plant.filler, :fault, "07:50", "07:59")
    add_stop(plant, plant.capper, :fault, "07:55", "08:00")
    add_stop(plant, plant.packer, :no_bottles, "08:00", "08:10")
    for id in [copy plant.filler, copy plant.capper] { sue.send(Server.machines.remove(id)) }

    found = findings_at(plant, "08:00", scale: :hour)
    expect found.lanes.map(it => it.name) == ["Rinser", "Capper", "Packer"]
    expect found.ranking.map(it => (it.name, it.place, it.caused))
      == [("Capper", 1, 3), ("Rinser", 0, 0), ("Packer", 2, 0)]
    expect found.lanes[2].stops[0].charges.map(it => it.culprit) == [1, none]
  })
}

test "a gap can outlast several periods, and a later wait of its own machine doesn't hide it" {
  play(() => {
    (plant, sue) = conveyor_line()
    for id in [copy plant.filler, copy plant.capper, copy plant.packer] {
      set_travel(sue, plant.line, id, 60)
    }

    add_stop(plant, plant.rinser, :fault, "05:00", "05:01")
    add_stop(plant, plant.rinser, :no_room, "05:30", "05:40")
    add_stop(plant, plant.packer, :no_bottles, "07:58", "08:05")
    expect blame(plant, clock: "07:00", scale: :hour) == "Rinser 2; unexplained 0"
    expect blame(plant, clock: "08:00", scale: :hour) == "Rinser 1; unexplained 4"
    expect blame(plant) == "Rinser 3; unexplained 4"
  })
}
