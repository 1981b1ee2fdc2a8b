// What the board's figures have to be, in terms of the stops that were reported. This is the rule
// from SPEC.md once more, and it shares no code with the tracing that it judges. None of it runs.
part of findings

pub spec fn Entry.covers(self, minute: Int) -> Bool {
  @start <= minute and (if @end is some(end) { minute < end } else { true })
}

pub spec fn Log.is_stopped(self, reason: Reason, minute: Int) -> Bool {
  any entry in @entries { entry.reason == reason and entry.covers(minute) }
}

// ## One minute

// Whether `blamed` is the nearest machine with a fault, in the direction that `waiting` waits.
spec fn is_charged(logs: [Log], minute: Int, waiting: Int, blamed: Int) -> Bool {
  if not (0 <= waiting < logs.size and 0 <= blamed < logs.size and waiting != blamed) {
    return false
  }

  logs[blamed].is_stopped(:fault, minute)
    and logs[waiting].is_stopped(if blamed < waiting { :no_bottles } else { :no_room }, minute)
    and every between in min(waiting, blamed) + 1..max(waiting, blamed) {
      not logs[between].is_stopped(:fault, minute)
    }
}

// Whether a machine waits with no fault anywhere in that direction.
spec fn is_unexplained(logs: [Log], minute: Int, waiting: Int) -> Bool {
  if not (0 <= waiting < logs.size) { return false }
  if logs[waiting].is_stopped(:no_bottles, minute) {
    every upstream in 0..waiting { not logs[upstream].is_stopped(:fault, minute) }
  } else if logs[waiting].is_stopped(:no_room, minute) {
    every downstream in waiting + 1..logs.size { not logs[downstream].is_stopped(:fault, minute) }
  } else {
    false
  }
}

// How many machines are waiting for `blamed`.
spec fn held_up(logs: [Log], minute: Int, blamed: Int) -> Int {
  range_list(0, logs.size).count(waiting => is_charged(logs, minute, waiting, blamed))
}

spec fn unexplained_count(logs: [Log], minute: Int) -> Int {
  range_list(0, logs.size).count(waiting => is_unexplained(logs, minute, waiting))
}

// ## The minutes from `start` up to `until`

pub spec fn are_findings_of(found: Findings, logs: [Log], start: Int, until: Int) -> Bool {
  found.lanes.size == logs.size
    and (every place, lane in found.lanes { is_lane_of(lane, logs, place, start, until) })
    and is_ranking_of(found.ranking, logs, start, until)
    and are_worst_of(found.worst, found.ranking)
    and found.unexplained == unexplained_minutes(logs, start, until)
}

spec fn caused_minutes(logs: [Log], blamed: Int, start: Int, until: Int) -> Int {
  range_list(start, until).sum(minute => held_up(logs, minute, blamed))
}

// The part of those that one machine spent waiting.
spec fn charged_minutes(logs: [Log], waiting: Int, blamed: Int, start: Int, until: Int) -> Int {
  range_list(start, until).sum(minute => Int(is_charged(logs, minute, waiting, blamed)))
}

// The part that was spent downstream.
spec fn starved_minutes(logs: [Log], blamed: Int, start: Int, until: Int) -> Int {
  range_list(blamed + 1, logs.size)
    .sum(waiting => charged_minutes(logs, waiting, blamed, start, until))
}

spec fn unexplained_minutes(logs: [Log], start: Int, until: Int) -> Int {
  range_list(start, until).sum(minute => unexplained_count(logs, minute))
}

spec fn waiting_minutes(log: Log, start: Int, until: Int) -> Int {
  log.entries.sum(entry => entry.waiting_minutes(start, until))
}

spec fn Entry.waiting_minutes(self, start: Int, until: Int) -> Int {
  if @reason is :fault { 0 } else { @end_within(start, until) - @start_within(start, until) }
}

spec fn Entry.start_within(self, start: Int, until: Int) -> Int { max(start, min(@start, until)) }

spec fn Entry.end_within(self, start: Int, until: Int) -> Int {
  max(start, min(@end else until, until))
}

spec fn fault_minutes(log: Log, start: Int, until: Int) -> Int {
  range_list(start, until).count(minute => log.is_stopped(:fault, minute))
}

// Every machine is in it once, with the most waiting first, and the longer in fault of two that
// tie.
spec fn is_ranking_of(ranking: [Rank], logs: [Log], start: Int, until: Int) -> Bool {
  is_permutation(ranking.map(rank => rank.place), range_list(0, logs.size))
    and (every rank in ranking { is_rank_of(rank, logs, start, until) })
    and every i in 1..ranking.size {
      (ranking[i - 1].caused, ranking[i - 1].in_fault) >= (ranking[i].caused, ranking[i].in_fault)
    }
}

// Nobody is named unless they caused some waiting and nobody caused more, and nobody is named
// without all those who caused as much.
spec fn are_worst_of(worst: [Rank], ranking: [Rank]) -> Bool {
  (every rank in worst { ranking.has(rank) }) and every rank in ranking {
    worst.has(rank) == (rank.caused > 0 and every other in ranking { other.caused <= rank.caused })
  }
}

spec fn is_rank_of(rank: Rank, logs: [Log], start: Int, until: Int) -> Bool {
  log = logs.get(rank.place) else return false
  rank.name == log.name
    and rank.caused == caused_minutes(logs, rank.place, start, until)
    and rank.starved == starved_minutes(logs, rank.place, start, until)
    and rank.faults == log.entries.count(entry => entry.reason is :fault)
    and rank.in_fault == fault_minutes(log, start, until)
}

spec fn is_lane_of(lane: Lane, logs: [Log], place: Int, start: Int, until: Int) -> Bool {
  0 <= place < logs.size
    and lane.machine_id == logs[place].machine_id
    and lane.name == logs[place].name
    and lane.stops.size == logs[place].entries.size
    and every i, stop in lane.stops {
      stop.entry == logs[place].entries[i] and is_traced(stop, logs, place, start, until)
    }
}

spec fn is_traced(stop: TracedStop, logs: [Log], place: Int, start: Int, until: Int) -> Bool {
  stop.from == stop.entry.start_within(start, until)
    and stop.to == stop.entry.end_within(start, until)
    and if stop.entry.reason is :fault {
      stop.charges.is_empty() and stop.caused == caused_minutes(logs, place, stop.from, stop.to)
    } else {
      stop.caused == 0
        and are_end_to_end(stop.charges, stop.from, stop.to)
        and every charge in stop.charges { is_fair(charge, logs, place) }
    }
}

// Whether they take in each minute from `from` up to `to` just once.
spec fn are_end_to_end(charges: [Charge], from: Int, to: Int) -> Bool {
  if charges.is_empty() { return from == to }
  charges[0].from == from
    and charges[charges.size - 1].to == to
    and (every charge in charges { charge.from < charge.to })
    and every i in 1..charges.size { charges[i - 1].to == charges[i].from }
}

spec fn is_fair(charge: Charge, logs: [Log], waiting: Int) -> Bool {
  every minute in charge.from..charge.to {
    match charge.culprit {
      some(blamed) => is_charged(logs, minute, waiting, blamed)
      none => is_unexplained(logs, minute, waiting)
    }
  }
}
