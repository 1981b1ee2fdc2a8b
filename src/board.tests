import server/scenarios { wait }
import ./clocks { utc }
import ./machines
import ./main { play }
import ./past_stops
import ./people { invited }
import ./plant { Plant, bad_morning, on_monday, press, small_plant }

with scenarios

// Each machine with the waiting minutes that it caused, and then the unexplained minutes.
fn ranking_of(plant: Plant, scale: Scale, at: Minute? = none) -> Text {
  found = copy plant.admin.send(Server.board.traced(plant.line, scale, at)).findings
  "{found.ranking.map(it => "{it.name} {it.caused}").join(", ")}; {found.unexplained}"
}

test "machines are ranked by the waiting that they caused" {
  play(() => {
    expect ranking_of(bad_morning(), :shift) == "Capper 29, Rinser 17, Filler 5, Packer 0; 9"
  })
}

test "stops that cross a change of shift are shared between the two shifts" {
  play(() => {
    plant = small_plant()
    plant.ann.send(Server.past_stops.add(plant.filler, on_monday(:fault, "05:50", "06:04")))
    plant.bo.send(Server.past_stops.add(plant.capper, on_monday(:no_bottles, "05:53", "06:06")))
    plant.bo.send(Server.past_stops.add(plant.packer, on_monday(:fault, "05:40", "06:00")))
    expect ranking_of(plant, :shift, at: utc("2027-03-01T05:59"))
      == "Filler 7, Packer 0, Rinser 0, Capper 0; 0"
    expect ranking_of(plant, :shift) == "Filler 4, Rinser 0, Capper 0, Packer 0; 2"
    expect plant.bo.send(Server.board.traced(plant.line, :shift, none)).findings.lanes[3].stops
      .is_empty()
  })
}

test "a stop that's going on counts up to now, and fills the periods that it has outlasted" {
  play(() => {
    plant = small_plant()
    press(plant.ann, plant.filler, :fault)
    press(plant.bo, plant.capper, :no_bottles)
    wait(130m)
    expect ranking_of(plant, :shift).starts_with("Filler 130,")
    expect ranking_of(plant, :hour, at: utc("2027-03-01T10:30")).starts_with("Filler 60,")
    expect ranking_of(plant, :hour, at: utc("9000-01-01T00:00")).starts_with("Filler 10,")
    expect ranking_of(plant, each(:hour, :week), at: 0).starts_with("Rinser 0,")
  })
}

test "a retired machine keeps its minutes, and has no lane where it has no stops" {
  play(() => {
    plant = bad_morning()
    plant.admin.send(Server.machines.remove(plant.capper))
    expect ranking_of(plant, :shift) == "Capper 29, Rinser 17, Filler 5, Packer 0; 9"
    expect ranking_of(plant, :hour) == "Rinser 0, Filler 0, Packer 0; 0"
  })
}

test "another line's faults explain nothing, and its operators can't see this board" {
  play(() => {
    (plant, (cy, cy_id)) = (small_plant(), invited("cy"))
    (_, cans) = machines.add_line(plant.admin, "Cans", ["Seamer"])
    plant.admin.send(Server.machines.set_assigned(cans[0], cy_id, true))
    cy.send(Server.past_stops.add(cans[0], on_monday(:fault, "08:00", "08:30")))
    plant.bo.send(Server.past_stops.add(plant.capper, on_monday(:no_bottles, "08:00", "08:30")))
    expect ranking_of(plant, :shift).ends_with("; 30")
    expect cy.send(Server.board.traced(plant.line, :shift, none)) fails e and e.kind is :not_found
    expect cy.send(Server.board.heading(plant.line)) fails e and e.kind is :not_found
  })
}
