import server/scenarios { wait }
import ./clocks { utc }
import ./helpers { add_line, blame, monday_at, on_monday, press }
import ./machines
import ./main { play }
import ./past_stops
import ./people { invited }
import ./plant { bad_morning, small_plant }

with scenarios

test "machines are ranked by the waiting that they caused" {
  play(() => {
    expect blame(bad_morning(), :shift, lists_all: true)
      == "Capper 29; Rinser 17; Filler 5; Packer 0; unexplained 9"
  })
}

test "stops that cross a change of shift are shared between the two shifts" {
  play(() => {
    plant = small_plant()
    plant.ann.send(Server.past_stops.add(plant.filler, on_monday(:fault, "05:50", "06:04")))
    plant.bo.send(Server.past_stops.add(plant.capper, on_monday(:no_bottles, "05:53", "06:06")))
    plant.bo.send(Server.past_stops.add(plant.packer, on_monday(:fault, "05:40", "06:00")))
    expect blame(plant, :shift, at: monday_at("05:59"), lists_all: true)
      == "Filler 7; Packer 0; Rinser 0; Capper 0; unexplained 0"
    expect blame(plant, :shift, lists_all: true)
      == "Filler 4; Rinser 0; Capper 0; Packer 0; unexplained 2"
    expect plant.bo.send(Server.board.traced(plant.line, :shift, none)).findings.lanes[3].stops
      .is_empty()
  })
}

test "a stop that's going on counts up to now, and fills the periods that it has outlasted" {
  play(() => {
    plant = small_plant()
    press(plant.ann, plant.filler, :fault)
    press(plant.bo, plant.capper, :no_bottles)
    wait(130m)
    expect blame(plant, :shift, lists_all: true).starts_with("Filler 130;")
    expect blame(plant, :hour, at: monday_at("10:30"), lists_all: true).starts_with("Filler 60;")
    expect blame(plant, :hour, at: utc("9000-01-01T00:00"), lists_all: true)
      .starts_with("Filler 10;")
    expect blame(plant, each(:hour, :week), at: 0, lists_all: true).starts_with("Rinser 0;")
  })
}

test "a retired machine keeps its minutes, and has no lane where it has no stops" {
  play(() => {
    plant = bad_morning()
    plant.admin.send(Server.machines.remove(plant.capper))
    expect blame(plant, :shift, lists_all: true)
      == "Capper 29; Rinser 17; Filler 5; Packer 0; unexplained 9"
    expect blame(plant, :hour, lists_all: true) == "Rinser 0; Filler 0; Packer 0; unexplained 0"
  })
}

test "another line's faults explain nothing, and its operators can't see this board" {
  play(() => {
    (plant, (cy, cy_id)) = (small_plant(), invited("cy"))
    (_, cans) = add_line(plant.admin, "Cans", ["Seamer"])
    plant.admin.send(Server.machines.set_assigned(cans[0], cy_id, true))
    cy.send(Server.past_stops.add(cans[0], on_monday(:fault, "08:00", "08:30")))
    plant.bo.send(Server.past_stops.add(plant.capper, on_monday(:no_bottles, "08:00", "08:30")))
    expect blame(plant, :shift, lists_all: true).ends_with("; unexplained 30")
    expect cy.send(Server.board.traced(plant.line, :shift, none)) fails e and e.kind is :not_found
    expect cy.send(Server.board.heading(plant.line)) fails e and e.kind is :not_found
  })
}
