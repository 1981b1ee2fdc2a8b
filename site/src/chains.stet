// Follows a board's charges from a wait to its faults, and from a fault to its waits.
import ../../share/unexplained { reads_as_unexplained }
import ../../src/findings { Charge, Lane, TracedStop }

// A stop, with the place, the id and the name of its machine.
pub data PlacedStop { place: Size, machine_id: Text, machine: Text, stop: TracedStop }

pub fn find(lanes: [Lane], id: Str) -> PlacedStop? {
  for place, lane in lanes {
    if lane.stops.first_where(stop => stop.logged.id == id) is some(stop) {
      return PlacedStop { place, machine_id: lane.machine_id, machine: lane.name, stop }
    }
  }

  none
}

// How many of a charge's minutes fall to this fault, which is a stop of the machine at `place`.
pub fn minutes_due_to(charge: Charge, place: Size, fault: TracedStop) -> Int {
  if charge.culprit != place or fault.logged.reason != :fault { return 0 }
  if charge.fault_ended is some(end) {
    return if fault.logged.end == end { charge.to - charge.from } else { 0 }
  }

  max(min(charge.to, fault.to) - max(charge.from, fault.from), 0)
}

// Whether `stop`, at `place`, is the chosen stop, kept it waiting, or waited for it.
pub fn is_linked(chosen: PlacedStop, place: Size, stop: TracedStop) -> Bool {
  stop.logged.id == chosen.stop.logged.id
    or chosen.stop.charges.any(charge => minutes_due_to(charge, place, stop) > 0)
    or stop.charges.any(charge => minutes_due_to(charge, chosen.place, chosen.stop) > 0)
}

// The machines that waited for a fault, and for how many minutes each did.
pub fn waiting_for(lanes: [Lane], fault: PlacedStop) -> List<(Text, Int)> {
  var waiting = List<(Text, Int)>()
  for lane in lanes {
    minutes = lane.stops.sum(
      stop => stop.charges.sum(charge => minutes_due_to(charge, fault.place, fault.stop))
    )
    if minutes > 0 { waiting.push((lane.name, minutes)) }
  }

  waiting
}

// As in "Rinser 13 min, Filler 5 min", or "unexplained 6 min".
pub fn describe_charges(lanes: [Lane], stop: TracedStop) -> Text {
  var totals = Map<Size?, Int>()
  for charge in stop.charges {
    totals.get_or_insert(charge.culprit, 0) += charge.to - charge.from
  }

  parts = totals.map((culprit, minutes) => {
    name = culprit.map(place => culprit_name(lanes[place])) else "unexplained"
    "{name} {minutes.with_commas()} min"
  })

  parts.join(", ")
}

// No machine can be named "unexplained" now, but an older one may have that name.
pub fn culprit_name(lane: Lane) -> Text {
  if reads_as_unexplained(lane.name) { "{lane.name} (machine)" } else { lane.name }
}
