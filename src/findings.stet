// Traces a line's stops over one period, and puts the answers in the form that the board draws.
import ../share/minutes { Minute }
import ./periods { Period }
import ./timeline { Span }
import ./tracing { Reason, Snapshot }

// A stop as it was reported. It has no `end` while it's going on.
pub data Entry { id: Text, reason: Reason, start: Minute, end: Minute?, note: Text, reporter: Text }

// A machine, with its stops that reach into the period, the earliest first.
pub data Log { machine_id: Text, name: Text, entries: List<Entry> }

// Some minutes of a wait. `culprit` is the place of the machine that they're charged to, if any.
pub data Charge { from: Minute, to: Minute, culprit: Size? }

// `from` and `to` are the part of the stop that's in the period and has already passed. A wait has
// `charges` that cover that part, and a fault has the waiting minutes that it `caused`.
pub data TracedStop { entry: Entry, from: Minute, to: Minute, charges: List<Charge>, caused: Int }

pub data Lane { machine_id: Text, name: Text, stops: List<TracedStop> }

// `starved` is the part of `caused` that was spent downstream, with no bottles coming.
pub data Rank { key place: Size, name: Text, caused: Int, starved: Int, faults: Int, in_fault: Int }

// The lanes are in the line's order, and the ranking starts with the worst machine.
pub data Findings { lanes: List<Lane>, ranking: List<Rank>, unexplained: Int }

pub fn of_period(logs: [Log], period: Period, now: Minute) -> Findings {
  (origin, length) = (period.start, now.clamp(period.start, period.end) - period.start)
  spans = logs.map(log => log.entries.map(entry => span_of(entry, origin, length)))
  minutes = timeline.snapshots(spans, length)
  total = tracing.tally(minutes, logs.size)

  lanes = List.filled_by(logs.size, place => Lane {
    machine_id: logs[place].machine_id,
    name: logs[place].name,
    stops: logs[place].entries.map(entry => traced(entry, place, minutes, origin)),
  })

  in_fault = List.filled_by(logs.size, place => timeline.minutes_in_fault(minutes, place))
  ranking = timeline.ranking(total.caused, in_fault).map(place => Rank {
    place,
    name: logs[place].name,
    caused: total.caused[place],
    starved: lanes[place + 1..].sum(lane => charged_to(place, lane)),
    faults: logs[place].entries.count(entry => entry.reason is :fault),
    in_fault: in_fault[place],
  })

  Findings { lanes, ranking, unexplained: total.unexplained }
}

// Cuts a stop down to the `length` minutes from `origin`, and counts its minutes from there.
fn span_of(entry: Entry, origin: Minute, length: Size) -> Span {
  claim result.reason == entry.reason and result.start <= length and result.end <= length
  claim every minute in 0..length {
    (result.start <= minute < result.end)
      == (entry.start <= origin + minute
        and (if entry.end is some(end) { origin + minute < end } else { true }))
  }

  Span {
    start: (entry.start - origin).clamp(0, length),
    end: if entry.end is some(end) { (end - origin).clamp(0, length) } else { length },
    reason: entry.reason,
  }
}

fn traced(entry: Entry, place: Size, minutes: [Snapshot], origin: Minute) -> TracedStop {
  Span { start, end, .. } = span_of(entry, origin, minutes.size)
  var stop = TracedStop { entry, from: origin + start, to: origin + end, charges: [], caused: 0 }
  if entry.reason is :fault {
    stop.caused = minutes[start..end].sum(minute => minute.waiting_for(place).size)
  } else {
    stop.charges = timeline.stretches(minutes, place, start, end).map(stretch => Charge {
      from: origin + stretch.start,
      to: origin + stretch.end,
      culprit: stretch.culprit,
    })
  }

  stop
}

fn charged_to(culprit: Size, lane: Lane) -> Int {
  charges = lane.stops.flat_map(stop => stop.charges.filter(charge => charge.culprit == culprit))
  charges.sum(charge => charge.to - charge.from)
}
