import unicode
import ../../src/findings { LoggedStop }

fn lanes_called(names: [Text]) -> List<Lane> {
  names.map(name => Lane { machine_id: name, name, stops: [] })
}

fn wait_with(take charges: List<Charge>) -> TracedStop {
  logged = LoggedStop { id: "", reason: :no_room, start: 0, end: none, note: "", reporter: "ann" }
  TracedStop { logged, from: 0, to: charges.last()?.to else 0, charges, caused: 0 }
}

test "the minutes of a machine called unexplained are kept apart from the unexplained ones" {
  stop =
    wait_with([Charge { from: 0, to: 11, culprit: 0 }, Charge { from: 11, to: 14, culprit: none }])
  expect describe_charges(lanes_called(["unexplained"]), stop)
    == "unexplained (machine) 11 min, unexplained 3 min"
}

type Place = Int where 0 <= it <= 1
data Part { culprit: Place?, minutes: Int } where 1 <= minutes <= 20

test "whatever a machine is called, each culprit has a figure and a label of its own" (
  parts: List<Part>,
) {
  lanes = lanes_called([each("Rinser", "unexplained", "UNEXPLAINED", "Unexplained "), "Filler"])
  var charges = List<Charge>(), culprits = Set<Place?>()
  for part in parts {
    from = charges.last()?.to else 0
    charges.push(Charge {
      from,
      to: from + part.minutes,
      culprit: part.culprit.map(it => Size(it)),
    })

    _ = culprits.add(part.culprit)
  }

  if parts.is_empty() { return }
  var labels = Set<Text>(), figures = List<Int?>()
  for piece in describe_charges(lanes, wait_with(charges)).split_text(", ") {
    (label, figure) = piece.replace(" min", "").cut_last(' ')
    expect labels.add(unicode.name_key(label))
    figures.push(figure?.replace(",", "").to_int())
  }

  var totals = List<Int?>()
  for culprit in culprits {
    totals.push(parts.filter(it => it.culprit == culprit).sum(it => it.minutes))
  }

  expect figures == totals
}
