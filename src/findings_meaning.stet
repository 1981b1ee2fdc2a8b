// What the board's figures have to be, in terms of the stops that were reported. This is the rule
// from SPEC.md once more, and it shares no code with the tracing that it judges. None of it runs.
part of findings

pub spec fn LoggedStop.covers(self, minute: Int) -> Bool {
  @start <= minute and (if @end is some(end) { minute < end } else { true })
}

pub spec fn Log.is_stopped(self, reason: Reason, minute: Int) -> Bool {
  any logged in @stops { logged.reason == reason and logged.covers(minute) }
}

pub spec fn Log.has_fault_ending(self, end: Int) -> Bool {
  (@earlier_fault_end is some(earlier) and earlier == end) or any logged in @stops {
    logged.reason is :fault and logged.end is some(own) and own == end
  }
}

// Whether the last of its faults to have ended by `minute` ended at `end`.
pub spec fn Log.has_latest_fault_ending(self, end: Minute, minute: Int) -> Bool {
  @has_fault_ending(end) and end <= minute and every other: Minute {
    if @has_fault_ending(other) { other <= end or minute < other }
  }
}

// ## One minute

pub spec fn is_charged(logs: [Log], minute: Int, waiting: Int, blamed: Int) -> Bool {
  is_charged_to_fault(logs, minute, waiting, blamed)
    or is_charged_to_gap(logs, minute, waiting, blamed)
}

// Whether `blamed` is the nearest machine with a fault, in the direction that `waiting` waits.
pub spec fn is_charged_to_fault(logs: [Log], minute: Int, waiting: Int, blamed: Int) -> Bool {
  if not (0 <= waiting < logs.size and 0 <= blamed < logs.size and waiting != blamed) {
    return false
  }

  logs[blamed].is_stopped(:fault, minute)
    and logs[waiting].is_stopped(if blamed < waiting { :no_bottles } else { :no_room }, minute)
    and every between in min(waiting, blamed) + 1..max(waiting, blamed) {
      not logs[between].is_stopped(:fault, minute)
    }
}

// Whether `waiting` has no bottles and no fault upstream, and `blamed` is the nearest machine whose
// gap is still arriving.
pub spec fn is_charged_to_gap(logs: [Log], minute: Int, waiting: Int, blamed: Int) -> Bool {
  is_arriving(logs, minute, waiting, blamed)
    and logs[waiting].is_stopped(:no_bottles, minute)
    and (every upstream in 0..waiting { not logs[upstream].is_stopped(:fault, minute) })
    and every between in blamed + 1..waiting { not is_arriving(logs, minute, waiting, between) }
}

// A gap is still arriving from a fault's end, for as many minutes as the travel to `waiting`.
pub spec fn is_arriving(logs: [Log], minute: Int, waiting: Int, source: Int) -> Bool {
  0 <= source < waiting < logs.size and any end: Minute {
    logs[source].has_fault_ending(end)
      and end <= minute < end + logs[source].to_end - logs[waiting].to_end
  }
}

// Whether a machine waits with no fault anywhere in that direction, and for no gap.
pub spec fn is_unexplained(logs: [Log], minute: Int, waiting: Int) -> Bool {
  if not (0 <= waiting < logs.size) { return false }
  if logs[waiting].is_stopped(:no_bottles, minute) {
    every upstream in 0..waiting {
      not logs[upstream].is_stopped(:fault, minute)
        and not is_arriving(logs, minute, waiting, upstream)
    }
  } else if logs[waiting].is_stopped(:no_room, minute) {
    every downstream in waiting + 1..logs.size { not logs[downstream].is_stopped(:fault, minute) }
  } else {
    false
  }
}

// How many machines are waiting for `blamed`.
spec fn held_up(logs: [Log], minute: Int, blamed: Int) -> Int {
  range_list(0, logs.size).count(waiting => is_charged(logs, minute, waiting, blamed))
}

spec fn unexplained_count(logs: [Log], minute: Int) -> Int {
  range_list(0, logs.size).count(waiting => is_unexplained(logs, minute, waiting))
}

// ## The minutes from `start` up to `until`

pub spec fn are_findings_of(found: Findings, logs: [Log], start: Int, until: Int) -> Bool {
  found.lanes.size == logs.size
    and (every place, lane in found.lanes { is_lane_of(lane, logs, place, start, until) })
    and is_ranking_of(found.ranking, logs, start, until)
    and are_worst_of(found.worst, found.ranking)
    and found.unexplained == unexplained_minutes(logs, start, until)
}

pub spec fn caused_minutes(logs: [Log], blamed: Int, start: Int, until: Int) -> Int {
  range_list(start, until).sum(minute => held_up(logs, minute, blamed))
}

// The part of those that came before its first fault in the period.
spec fn carried_over(logs: [Log], blamed: Int, start: Int, until: Int) -> Int {
  log = logs.get(blamed) else return 0
  caused_minutes(logs, blamed, start, first_fault_start(log.stops, start, until))
}

spec fn first_fault_start(stops: [LoggedStop], start: Int, until: Int) -> Int {
  first = stops.first_where(logged => logged.reason is :fault) else return until
  first.start_within(start, until)
}

// The part that one machine spent waiting.
spec fn charged_minutes(logs: [Log], waiting: Int, blamed: Int, start: Int, until: Int) -> Int {
  range_list(start, until).sum(minute => Int(is_charged(logs, minute, waiting, blamed)))
}

// The part that was spent downstream.
spec fn starved_minutes(logs: [Log], blamed: Int, start: Int, until: Int) -> Int {
  range_list(blamed + 1, logs.size)
    .sum(waiting => charged_minutes(logs, waiting, blamed, start, until))
}

spec fn unexplained_minutes(logs: [Log], start: Int, until: Int) -> Int {
  range_list(start, until).sum(minute => unexplained_count(logs, minute))
}

spec fn waiting_minutes(log: Log, start: Int, until: Int) -> Int {
  log.stops.sum(logged => logged.waiting_minutes(start, until))
}

spec fn LoggedStop.waiting_minutes(self, start: Int, until: Int) -> Int {
  if @reason is :fault { 0 } else { @end_within(start, until) - @start_within(start, until) }
}

spec fn LoggedStop.start_within(self, start: Int, until: Int) -> Int {
  max(start, min(@start, until))
}

spec fn LoggedStop.end_within(self, start: Int, until: Int) -> Int {
  max(start, min(@end else until, until))
}

spec fn fault_minutes(log: Log, start: Int, until: Int) -> Int {
  range_list(start, until).count(minute => log.is_stopped(:fault, minute))
}

// Every machine is in it once, with the most waiting first, and the longer in fault of two that
// tie.
spec fn is_ranking_of(ranking: [Rank], logs: [Log], start: Int, until: Int) -> Bool {
  is_permutation(ranking.map(rank => rank.place), range_list(0, logs.size))
    and (every rank in ranking { is_rank_of(rank, logs, start, until) })
    and every i in 1..ranking.size {
      (ranking[i - 1].caused, ranking[i - 1].in_fault) >= (ranking[i].caused, ranking[i].in_fault)
    }
}

// Nobody is named unless they caused some waiting and nobody caused more, and nobody is named
// without all those who caused as much.
spec fn are_worst_of(worst: [Rank], ranking: [Rank]) -> Bool {
  (every rank in worst { ranking.has(rank) }) and every rank in ranking {
    worst.has(rank) == (rank.caused > 0 and every other in ranking { other.caused <= rank.caused })
  }
}

spec fn is_rank_of(rank: Rank, logs: [Log], start: Int, until: Int) -> Bool {
  log = logs.get(rank.place) else return false
  rank.name == log.name
    and rank.caused == caused_minutes(logs, rank.place, start, until)
    and rank.starved == starved_minutes(logs, rank.place, start, until)
    and rank.faults == log.stops.count(logged => logged.reason is :fault)
    and rank.in_fault == fault_minutes(log, start, until)
}

spec fn is_lane_of(lane: Lane, logs: [Log], place: Int, start: Int, until: Int) -> Bool {
  0 <= place < logs.size
    and lane.machine_id == logs[place].machine_id
    and lane.name == logs[place].name
    and lane.stops.size == logs[place].stops.size
    and every i, stop in lane.stops { is_traced(stop, logs, place, i, start, until) }
}

// A fault has all that's charged to its machine until that machine's next fault begins.
spec fn is_traced(
  stop: TracedStop,
  logs: [Log],
  place: Int,
  index: Int,
  start: Int,
  until: Int,
) -> Bool {
  if not (0 <= place < logs.size and 0 <= index < logs[place].stops.size) { return false }
  next_fault = first_fault_start(logs[place].stops[index + 1..], start, until)
  stop.logged == logs[place].stops[index]
    and stop.from == stop.logged.start_within(start, until)
    and stop.to == stop.logged.end_within(start, until)
    and if stop.logged.reason is :fault {
      stop.charges.is_empty() and stop.caused == caused_minutes(logs, place, stop.from, next_fault)
    } else {
      stop.caused == 0
        and are_end_to_end(stop.charges, stop.from, stop.to)
        and every charge in stop.charges { is_fair(charge, logs, place) }
    }
}

// Whether they take in each minute from `from` up to `to` just once.
spec fn are_end_to_end(charges: [Charge], from: Int, to: Int) -> Bool {
  if charges.is_empty() { return from == to }
  charges[0].from == from
    and charges[charges.size - 1].to == to
    and (every charge in charges { charge.from < charge.to })
    and every i in 1..charges.size { charges[i - 1].to == charges[i].from }
}

spec fn is_fair(charge: Charge, logs: [Log], waiting: Int) -> Bool {
  every minute in charge.from..charge.to {
    is_verdict(logs, minute, waiting, charge.culprit, charge.fault_ended)
  }
}

pub spec fn is_verdict(
  logs: [Log],
  minute: Int,
  waiting: Int,
  culprit: Size?,
  fault_ended: Minute?,
) -> Bool {
  match (culprit, fault_ended) {
    (some(blamed), none) => is_charged_to_fault(logs, minute, waiting, blamed)
    (some(blamed), some(end)) => is_charged_to_gap(logs, minute, waiting, blamed)
      and logs[blamed].has_latest_fault_ending(end, minute)
    (none, _) => fault_ended is none and is_unexplained(logs, minute, waiting)
  }
}

// ## Travel times only explain waiting

// A minute that's charged when they're all 0 is charged to the same machine whatever they are.
pub proof fn travel_takes_no_blame_away(
  logs: [Log],
  without: [Log],
  minute: Int,
  waiting: Int,
  blamed: Int,
) {
  require without.size == logs.size
    and every place, log in without { log.to_end == 0 and log.stops == logs[place].stops }

  require every log in logs { log.is_in_order() }
  require is_charged(without, minute, waiting, blamed)
  claim every other: Int {
    is_charged(logs, minute, waiting, other) == (other == blamed)
  }
}
