import ../../src/findings { Entry }

fn lanes_called(names: [Text]) -> List<Lane> {
  names.map(name => Lane { machine_id: name, name, stops: [] })
}

fn wait_with(take charges: List<Charge>) -> TracedStop {
  entry = Entry { id: "", reason: :no_room, start: 0, end: none, note: "", reporter: "ann" }
  TracedStop { entry, from: 0, to: charges.last()?.to else 0, charges, caused: 0 }
}

test "the minutes of a machine called unexplained are kept apart from the unexplained ones" {
  stop =
    wait_with([Charge { from: 0, to: 11, culprit: 0 }, Charge { from: 11, to: 14, culprit: none }])
  expect describe_charges(lanes_called(["unexplained"]), stop)
    == "unexplained (machine) 11 min, unexplained 3 min"
}
