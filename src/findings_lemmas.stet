// The steps that take the proofs from snapshots back to reported stops. None of this runs.
part of findings

spec fn is_snapshot_of(snapshot: Snapshot, logs: [Log], minute: Int) -> Bool {
  snapshot.minute == minute
    and are_gaps_of(snapshot.gaps, logs)
    and snapshot.machines.size == logs.size
    and every place in 0..logs.size {
      (snapshot.machines[place] == some(:fault)) == logs[place].is_stopped(:fault, minute)
        and (snapshot.machines[place] == some(:no_bottles))
          == logs[place].is_stopped(:no_bottles, minute)
        and (snapshot.machines[place] == some(:no_room)) == logs[place].is_stopped(:no_room, minute)
    }
}

spec fn are_gaps_of(gaps: [Gaps], logs: [Log]) -> Bool {
  gaps.size == logs.size and every place, log in logs {
    gaps[place].to_end == log.to_end
      and every end: Minute { gaps[place].fault_ends.has(end) == log.has_fault_ending(end) }
  }
}

spec fn are_snapshots_of(minutes: [Snapshot], logs: [Log], origin: Int) -> Bool {
  every i, snapshot in minutes { is_snapshot_of(snapshot, logs, origin + i) }
}

spec fn is_verdict_of(snapshot: Snapshot, logs: [Log], minute: Int, waiting: Size) -> Bool {
  if waiting >= snapshot.machines.size { return false }
  culprit = snapshot.culprit(waiting)
  is_verdict(logs, minute, waiting, culprit, snapshot.fault_ended(culprit))
}

// A snapshot's culprits are those that the rule gives.
proof fn minute_traces_alike(snapshot: Snapshot, logs: [Log], minute: Int, waiting: Size) {
  require is_snapshot_of(snapshot, logs, minute), waiting < logs.size
  claim every blamed in 0..logs.size {
    tracing.is_charged(snapshot, waiting, blamed) == is_charged(logs, minute, waiting, blamed)
  }

  claim (snapshot.is_waiting(waiting) and snapshot.culprit(waiting) is none)
    == is_unexplained(logs, minute, waiting)

  claim if snapshot.is_waiting(waiting) { is_verdict_of(snapshot, logs, minute, waiting) }

  prove every source in 0..logs.size {
    snapshot.is_arriving(source, waiting) == is_arriving(logs, minute, waiting, source)
  }
}

proof fn traces_alike(minutes: [Snapshot], logs: [Log], origin: Int) {
  require are_snapshots_of(minutes, logs, origin)
  claim every i, snapshot in minutes {
    every blamed in 0..logs.size {
      tracing.charged_in(snapshot, blamed) == held_up(logs, origin + i, blamed)
    }
  } by {
    prove every waiting in 0..logs.size {
      tracing.is_charged(snapshot, waiting, blamed) == is_charged(logs, origin + i, waiting, blamed)
    } by {
      minute_traces_alike(snapshot, logs, origin + i, waiting)
    }
  }
}

// Adding up the snapshots gives the figures that the rule does.
proof fn totals_alike(minutes: [Snapshot], logs: [Log], origin: Int) {
  require are_snapshots_of(minutes, logs, origin)

  spec until = origin + minutes.size
  claim every blamed in 0..logs.size {
    minutes.sum(snapshot => tracing.charged_in(snapshot, blamed))
      == caused_minutes(logs, blamed, origin, until)
  } by {
    traces_alike(minutes, logs, origin)
    sums_alike(
      minutes,
      origin,
      snapshot => tracing.charged_in(snapshot, blamed),
      minute => held_up(logs, minute, blamed),
    )
  }

  claim minutes.sum(tracing.unexplained_in) == unexplained_minutes(logs, origin, until) by {
    prove every i, snapshot in minutes {
      tracing.unexplained_in(snapshot) == unexplained_count(logs, origin + i)
    } by {
      prove every waiting in 0..logs.size {
        tracing.is_unexplained(snapshot, waiting) == is_unexplained(logs, origin + i, waiting)
      } by {
        minute_traces_alike(snapshot, logs, origin + i, waiting)
      }
    }

    sums_alike(minutes, origin, tracing.unexplained_in, minute => unexplained_count(logs, minute))
  }

  claim every place, log in logs {
    minutes.count(snapshot => snapshot.has_fault(place)) == fault_minutes(log, origin, until)
  } by {
    counts_alike(
      minutes,
      origin,
      snapshot => snapshot.has_fault(place),
      minute => log.is_stopped(:fault, minute),
    )
  }
}

spec fn waits(log: Log, minute: Int) -> Int {
  Int(log.is_stopped(:no_bottles, minute) or log.is_stopped(:no_room, minute))
}

// Counting the waiting machines in each minute gives the same as adding up the waits' lengths.
proof fn waits_add_up(minutes: [Snapshot], logs: [Log], origin: Int) {
  require are_snapshots_of(minutes, logs, origin), every log in logs { log.is_in_order() }

  spec until = origin + minutes.size
  claim minutes.sum(tracing.waiting_in) == logs.sum(log => waiting_minutes(log, origin, until))

  prove every i, snapshot in minutes {
    tracing.waiting_in(snapshot) == logs.sum(log => waits(log, origin + i))
  } by {
    sums_alike(
      logs,
      0,
      log => waits(log, origin + i),
      place => Int(0 <= place < logs.size and snapshot.is_waiting(place)),
    )
  }

  sums_alike(minutes, origin, tracing.waiting_in, minute => logs.sum(log => waits(log, minute)))
  prove every log in logs {
    waiting_minutes(log, origin, until)
      == range_list(origin, until).sum(minute => waits(log, minute))
  } by {
    one_log_adds_up(log, origin, until)
  }

  sum_by_rows_or_columns(
    logs,
    range_list(origin, until),
    (log, minute) => waits(log, minute),
    log => waiting_minutes(log, origin, until),
    minute => logs.sum(log => waits(log, minute)),
  )
}

proof fn one_log_adds_up(log: Log, start: Int, until: Int) {
  require log.is_in_order(), start <= until
  claim waiting_minutes(log, start, until)
    == range_list(start, until).sum(minute => waits(log, minute))

  prove every logged in log.stops {
    logged.waiting_minutes(start, until)
      == range_list(logged.start_within(start, until), logged.end_within(start, until))
        .sum(minute => waits(log, minute))
  } by {
    spec weight = Int(logged.reason is not :fault)
    sum_bounds(
      range_list(logged.start_within(start, until), logged.end_within(start, until)),
      minute => waits(log, minute),
      weight,
      weight,
    )
  }

  parts_add_up(
    log.stops,
    start,
    until,
    logged => logged.start_within(start, until),
    logged => logged.end_within(start, until),
    logged => logged.waiting_minutes(start, until),
    minute => waits(log, minute),
  )
}

proof fn ranks_add_up(ranking: [Rank], caused: [Int]) {
  require is_permutation(ranking.map(rank => rank.place), range_list(0, caused.size))
  require every rank in ranking {
    rank.place < caused.size and rank.caused == caused[rank.place]
  }

  claim ranking.sum(rank => rank.caused) == caused.sum()

  permutation_sum(
    ranking.map(rank => Int(rank.place)),
    range_list(0, caused.size),
    place => caused.get(place) else 0,
  )
  sums_alike(caused, 0, minutes => minutes, place => caused.get(place) else 0)
}

// The faults from `index` on have all the minutes from the first of them, with none between.
proof fn faults_add_up(lane: Lane, logs: [Log], place: Size, index: Size, start: Int, until: Int) {
  require is_lane_of(lane, logs, place, start, until), logs[place].is_in_order(), start <= until
  require index <= lane.stops.size
  decreases lane.stops.size - index

  spec first = first_fault_start(logs[place].stops[index..], start, until)
  claim lane.stops[index..].sum(stop => stop.caused) == caused_minutes(logs, place, first, until)

  if index < lane.stops.size {
    faults_add_up(lane, logs, place, index + 1, start, until)
    spec next = first_fault_start(logs[place].stops[index + 1..], start, until)
    prove first
      == if logs[place].stops[index].reason is :fault { lane.stops[index].from } else { next }
    range_list_join(first, next, until)
  }
}

spec fn charged_in_lane(lane: Lane, culprit: Size) -> Int {
  lane.stops.sum(stop => stop.charges.sum(charge => minutes_charged(charge, culprit)))
}

proof fn starved_adds_up(lanes: [Lane], logs: [Log], blamed: Size, start: Int, until: Int) {
  require blamed < lanes.size == logs.size, start <= until, every log in logs { log.is_in_order() }
  require every place, lane in lanes { is_lane_of(lane, logs, place, start, until) }
  claim lanes[blamed + 1..].sum(lane => charged_in_lane(lane, blamed))
    == starved_minutes(logs, blamed, start, until)

  prove every waiting, lane in lanes {
    charged_in_lane(lane, blamed) == charged_minutes(logs, waiting, blamed, start, until)
  } by {
    lane_adds_up(lane, logs, waiting, blamed, start, until)
  }

  sums_alike(
    lanes[blamed + 1..],
    blamed + 1,
    lane => charged_in_lane(lane, blamed),
    waiting => charged_minutes(logs, waiting, blamed, start, until),
  )
}

// The charges in a lane that name `blamed` have just the minutes that the rule charges to it.
proof fn lane_adds_up(lane: Lane, logs: [Log], waiting: Int, blamed: Size, start: Int, until: Int) {
  require is_lane_of(lane, logs, waiting, start, until), logs[waiting].is_in_order(), start <= until
  claim charged_in_lane(lane, blamed) == charged_minutes(logs, waiting, blamed, start, until)

  prove every stop in lane.stops {
    stop.charges.sum(charge => minutes_charged(charge, blamed))
      == charged_minutes(logs, waiting, blamed, stop.from, stop.to)
  } by {
    if stop.logged.reason is :fault {
      prove every minute in stop.from..stop.to { not is_charged(logs, minute, waiting, blamed) }
      sum_bounds(
        range_list(stop.from, stop.to),
        minute => Int(is_charged(logs, minute, waiting, blamed)),
        0,
        0,
      )
    } else {
      charges_add_up(stop.charges, logs, waiting, blamed, stop.from, stop.to)
    }
  }

  parts_add_up(
    lane.stops,
    start,
    until,
    stop => stop.from,
    stop => stop.to,
    stop => stop.charges.sum(charge => minutes_charged(charge, blamed)),
    minute => Int(is_charged(logs, minute, waiting, blamed)),
  )
}

proof fn charges_add_up(
  charges: [Charge],
  logs: [Log],
  waiting: Int,
  blamed: Size,
  from: Int,
  to: Int,
) {
  require 0 <= waiting < logs.size,
    logs[waiting].is_in_order(),
    are_end_to_end(charges, from, to),
    every charge in charges { is_fair(charge, logs, waiting) }
  claim from <= to
  claim charges.sum(charge => minutes_charged(charge, blamed))
    == charged_minutes(logs, waiting, blamed, from, to)

  if charges.last() is some(last) {
    charges_add_up(charges[..charges.size - 1], logs, waiting, blamed, from, last.from)
    range_list_join(from, last.from, to)
    spec weight = Int(last.culprit == blamed)
    prove every minute in last.from..to { Int(is_charged(logs, minute, waiting, blamed)) == weight }
    sum_bounds(
      range_list(last.from, to),
      minute => Int(is_charged(logs, minute, waiting, blamed)),
      weight,
      weight,
    )
  }
}

// A machine has minutes in the ranking just if some machine waited for it.
pub proof fn caused_some(logs: [Log], blamed: Int, start: Int, until: Int) {
  claim (caused_minutes(logs, blamed, start, until) > 0) == any minute in start..until {
    any waiting in 0..logs.size { is_charged(logs, minute, waiting, blamed) }
  }
}
