// Traces a line's stops over one period, and puts the answers in the form that the board draws.
part findings_meaning
part findings_lemmas

import ../share/minutes { Minute }
import ./periods { Period }
import ./sums { counts_alike, parts_add_up, sums_alike }
import ./timeline { Span }
import ./tracing { Gaps, Reason, Snapshot }

// A stop as it was reported. It has no `end` while it's going on.
pub data LoggedStop {
  id: Text,
  reason: Reason,
  start: Minute,
  end: Minute?,
  note: Text,
  reporter: Text,
} where start < (end else start + 1)

// A machine, with its stops that reach into the period, the earliest first. Bottles take `to_end`
// minutes from it to the line's last machine. If the gap of an earlier fault was still on its way
// there as the period began, `earlier_fault_end` says when the latest such fault ended.
pub data Log {
  machine_id: Text,
  name: Text,
  stops: List<LoggedStop>,
  to_end: Size = 0,
  earlier_fault_end: Minute? = none,
}

// Whether each of its stops has ended by the time that the next begins.
pub fn Log.is_in_order(self) -> Bool {
  claim result == every later in 0..@stops.size {
    every earlier in 0..later {
      @stops[earlier].end is some(end) and end <= @stops[later].start
    }
  }

  for i in 1..@stops.size {
    invariant every later in 0..i {
      every earlier in 0..later {
        @stops[earlier].end is some(end) and end <= @stops[later].start
      }
    }

    end = @stops[i - 1].end else return false
    if end > @stops[i].start { return false }
  }

  true
}

// Some minutes of a wait. `culprit` is the place of the machine that they're charged to, if any.
// If they were spent waiting for its gap, `fault_ended` says when the fault ended.
pub data Charge { from: Minute, to: Minute, culprit: Size?, fault_ended: Minute? = none }

// `from` and `to` are the part of the stop that's in the period and has already passed. A wait has
// `charges` that cover that part, and a fault has the waiting minutes that it `caused` in the
// period, with those of its gap.
pub data TracedStop {
  logged: LoggedStop,
  from: Minute,
  to: Minute,
  charges: List<Charge>,
  caused: Int,
}

pub data Lane { machine_id: Text, name: Text, stops: List<TracedStop> }

// `starved` is the part of `caused` that was spent downstream, with no bottles coming.
pub data Rank { key place: Size, name: Text, caused: Int, starved: Int, faults: Int, in_fault: Int }

// The lanes are in the line's order, and the ranking starts with the `worst`, which are those that
// stopped the line.
pub data Findings { lanes: List<Lane>, ranking: List<Rank>, worst: List<Rank>, unexplained: Int }

pub fn of_period(logs: [Log], period: Period, now: Minute) -> Findings {
  require every log in logs { log.is_in_order() }

  spec until = now.clamp(period.start, period.end)
  claim are_findings_of(result, logs, period.start, until)

  // No minute is lost or charged twice: the figures add up to the lengths of the reported waits.
  claim result.ranking.sum(rank => rank.caused) + result.unexplained
    == logs.sum(log => waiting_minutes(log, period.start, until))

  // What a machine's faults are each said to have caused adds up to its minutes in the ranking,
  // apart from those before its first fault in the period, which are an earlier fault's.
  claim every rank in result.ranking {
    result.lanes[rank.place].stops.sum(stop => stop.caused)
        + carried_over(logs, rank.place, period.start, until)
      == rank.caused
  } by {
    faults_add_up(result.lanes[rank.place], logs, rank.place, 0, period.start, until)
    range_list_join(
      period.start,
      first_fault_start(logs[rank.place].stops, period.start, until),
      until,
    )
  }

  (origin, length) = (period.start, now.clamp(period.start, period.end) - period.start)
  minutes = snapshots_of(logs, origin, length)
  total = tracing.tally(minutes, logs.size)
  lanes = List.filled_by(logs.size, place => lane_of(logs, place, minutes, origin))

  in_fault = List.filled_by(logs.size, place => timeline.minutes_in_fault(minutes, place))
  starved = List.filled_by(logs.size, place => charged_downstream(place, lanes))
  prove every place in 0..logs.size {
    starved[place] == starved_minutes(logs, place, origin, until)
  } by {
    starved_adds_up(lanes, logs, place, origin, until)
  }

  proof totals_alike(minutes, logs, origin)
  ranking = timeline.ranking(total.caused, in_fault).map(place => Rank {
    place,
    name: logs[place].name,
    caused: total.caused[place],
    starved: starved[place],
    faults: logs[place].stops.count(logged => logged.reason is :fault),
    in_fault: in_fault[place],
  })

  proof waits_add_up(minutes, logs, origin)
  proof ranks_add_up(ranking, total.caused)
  Findings { lanes, ranking, worst: worst_of(ranking), unexplained: total.unexplained }
}

fn worst_of(ranking: [Rank]) -> List<Rank> {
  claim are_worst_of(result, ranking)

  most = ranking.max_by(rank => rank.caused)?.caused else 0
  ranking.filter(rank => rank.caused > 0 and rank.caused == most)
}

fn snapshots_of(logs: [Log], origin: Minute, length: Size) -> List<Snapshot> {
  proved require every log in logs { log.is_in_order() }
  claim result.size == length and are_snapshots_of(result, logs, origin)

  spans = logs.map(log => log.stops.map(logged => span_of(logged, origin, length)))
  gaps = Frozen.of(logs.map(log => Gaps(log.to_end, fault_ends(log))))
  timeline.snapshots(spans, gaps, origin, length)
}

fn fault_ends(log: Log) -> List<Minute> {
  claim every end: Minute { result.has(end) == log.has_fault_ending(end) }

  var ends = log.stops.filter_map(logged => if logged.reason is :fault { logged.end } else { none })
  if log.earlier_fault_end is some(end) { ends.push(end) }
  ends
}

fn lane_of(logs: [Log], place: Size, minutes: [Snapshot], origin: Minute) -> Lane {
  proved require place < logs.size and are_snapshots_of(minutes, logs, origin)
  proved require logs[place].is_in_order()
  claim is_lane_of(result, logs, place, origin, origin + minutes.size)

  Lane {
    machine_id: logs[place].machine_id,
    name: logs[place].name,
    stops: List.filled_by(logs[place].stops.size, i => traced(logs, place, i, minutes, origin)),
  }
}

// Cuts a stop down to the `length` minutes from `origin`, and counts its minutes from there.
fn span_of(logged: LoggedStop, origin: Minute, length: Size) -> Span {
  claim result.reason == logged.reason and result.start <= result.end <= length
  claim every minute in 0..length {
    (result.start <= minute < result.end)
      == (logged.start <= origin + minute
        and (if logged.end is some(end) { origin + minute < end } else { true }))
  }

  Span {
    start: (logged.start - origin).clamp(0, length),
    end: if logged.end is some(end) { (end - origin).clamp(0, length) } else { length },
    reason: logged.reason,
  }
}

// Traces the stop at `index` in one machine's log.
fn traced(
  logs: [Log],
  place: Size,
  index: Size,
  minutes: [Snapshot],
  origin: Minute,
) -> TracedStop {
  proved require place < logs.size and are_snapshots_of(minutes, logs, origin)
  proved require index < logs[place].stops.size and logs[place].is_in_order()
  claim is_traced(result, logs, place, index, origin, origin + minutes.size)

  logged = logs[place].stops[index]
  Span { start, end, .. } = span_of(logged, origin, minutes.size)
  var stop = TracedStop { logged, from: origin + start, to: origin + end, charges: [], caused: 0 }

  proof traces_alike(minutes, logs, origin)
  if logged.reason is :fault {
    // It's the machine's latest fault until the next one begins.
    next_fault = logs[place].stops[index + 1..].first_where(later => later.reason is :fault)
    next = next_fault.map(fault => span_of(fault, origin, minutes.size).start) else minutes.size
    proof sums_alike(
      minutes[start..next],
      origin + start,
      minute => minute.waiting_for(place).size,
      minute => held_up(logs, minute, place),
    )
    stop.caused = minutes[start..next].sum(minute => minute.waiting_for(place).size)
  } else {
    prove every minute in start..end {
      is_verdict_of(minutes[minute], logs, origin + minute, place)
    } by {
      minute_traces_alike(minutes[minute], logs, origin + minute, place)
    }

    stop.charges = timeline.stretches(minutes, place, start, end).map(stretch => Charge {
      from: origin + stretch.start,
      to: origin + stretch.end,
      culprit: stretch.culprit,
      fault_ended: stretch.fault_ended,
    })
  }

  stop
}

fn charged_downstream(culprit: Size, lanes: [Lane]) -> Int {
  require culprit < lanes.size
  claim result == lanes[culprit + 1..].sum(lane => charged_in_lane(lane, culprit))

  lanes[culprit + 1..].sum(lane => charged_to(culprit, lane))
}

fn charged_to(culprit: Size, lane: Lane) -> Int {
  claim result == charged_in_lane(lane, culprit)

  lane.stops.sum(stop => stop.charges.sum(charge => minutes_charged(charge, culprit)))
}

fn minutes_charged(charge: Charge, culprit: Size) -> Int {
  if charge.culprit == culprit { charge.to - charge.from } else { 0 }
}
