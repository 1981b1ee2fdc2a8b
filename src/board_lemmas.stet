// The steps that take the board's proof from its logs back to the saved rows. None of this runs.
part of board

// ## One minute

proof fn stops_alike(logs: [Log], db: State, line_id: Str, period: Period, minute: Minute) {
  require are_logs_of(logs, db, line_id, period), period.start <= minute < period.end
  claim every log in logs {
    every reason: Reason {
      log.is_stopped(reason, minute) == db.is_stopped(log.machine_id, reason, minute)
    }
  }

  claim every id: Text {
    every reason: Reason {
      if db.machines.row(id)?.line_id == line_id and db.is_stopped(id, reason, minute) {
        any log in logs { log.machine_id == id }
      }
    }
  }

  claim every first, log in logs {
    every last, other in logs { db.feeds(log.machine_id, other.machine_id) == (first < last) }
  }
}

// A log has only ends of its machine's faults. It misses none whose gap is on the line, unless it
// has a later one.
proof fn ends_alike(log: Log, db: State, period: Period, minute: Minute) {
  require has_saved_stops(log, db, period), period.start <= minute < period.end
  require db.is_last_fault_end(log.machine_id, period.start, log.to_end, log.earlier_fault_end)
  claim every end: Minute {
    if log.has_fault_ending(end) { db.has_fault_ending(log.machine_id, end) }
  }

  claim every end: Minute {
    if db.has_fault_ending(log.machine_id, end) and end <= minute < end + log.to_end {
      any later: Minute { log.has_fault_ending(later) and end <= later <= minute }
    }
  }
}

proof fn gaps_alike(
  logs: [Log],
  db: State,
  line_id: Str,
  period: Period,
  minute: Minute,
  waiting: Size,
) {
  require are_logs_of(logs, db, line_id, period), period.start <= minute < period.end
  require waiting < logs.size
  claim every source, log in logs {
    findings.is_arriving(logs, minute, waiting, source)
      == db.is_arriving(log.machine_id, logs[waiting].machine_id, minute)
  } by {
    stops_alike(logs, db, line_id, period, minute)
    ends_alike(log, db, period, minute)
  }
}

proof fn faults_charge_alike(
  logs: [Log],
  db: State,
  line_id: Str,
  period: Period,
  minute: Minute,
  waiting: Size,
  blamed: Size,
) {
  require are_logs_of(logs, db, line_id, period), period.start <= minute < period.end
  require waiting < logs.size, blamed < logs.size
  claim findings.is_charged_to_fault(logs, minute, waiting, blamed)
    == db.is_charged_to_fault(logs[waiting].machine_id, logs[blamed].machine_id, minute)

  stops_alike(logs, db, line_id, period, minute)
}

// A gap that's left out isn't the nearest, since its machine would then be a culprit.
proof fn gaps_charge_alike(
  logs: [Log],
  db: State,
  line_id: Str,
  period: Period,
  until: Int,
  minute: Minute,
  waiting: Size,
  blamed: Size,
) {
  require are_logs_of(logs, db, line_id, period), period.start <= minute < until <= period.end
  require has_every_culprit(logs, db, line_id, period.start, until)
  require waiting < logs.size, blamed < logs.size

  spec waiting_id = logs[waiting].machine_id
  claim findings.is_charged_to_gap(logs, minute, waiting, blamed)
    == db.is_charged_to_gap(waiting_id, logs[blamed].machine_id, minute)

  stops_alike(logs, db, line_id, period, minute)
  gaps_alike(logs, db, line_id, period, minute, waiting)
  if findings.is_charged_to_gap(logs, minute, waiting, blamed) {
    state.one_gap_is_nearest(db, db.machine_ids(), waiting_id, minute)
    prove db.is_arriving(logs[blamed].machine_id, waiting_id, minute)
    prove any nearest: Text { db.is_charged_to_gap(waiting_id, nearest, minute) }
    prove every nearest: Text {
      if db.is_charged_to_gap(waiting_id, nearest, minute) {
        db.is_charged(waiting_id, nearest, minute) and is_blamed(db, nearest, period.start, until)
      }
    }

    prove any log in logs { db.is_charged_to_gap(waiting_id, log.machine_id, minute) }
  }
}

proof fn charges_alike(logs: [Log], db: State, line_id: Str, period: Period, until: Int) {
  require are_logs_of(logs, db, line_id, period), until <= period.end
  require has_every_culprit(logs, db, line_id, period.start, until)
  claim every minute: Minute {
    every waiting in 0..logs.size {
      every blamed in 0..logs.size {
        if period.start <= minute < until {
          findings.is_charged(logs, minute, waiting, blamed)
            == db.is_charged(logs[waiting].machine_id, logs[blamed].machine_id, minute)
        }
      }
    }
  } by {
    if period.start <= minute < until {
      faults_charge_alike(logs, db, line_id, period, minute, waiting, blamed)
      gaps_charge_alike(logs, db, line_id, period, until, minute, waiting, blamed)
    }
  }
}

// ## The whole period

proof fn culprit_has_stop_or_gap(db: State, id: Text, period: Period, until: Int) {
  require until <= period.end
  claim if is_blamed(db, id, period.start, until) {
    has_stop_in_period(db, id, period) or has_gap_in_period(db, id, period)
  }
}

proof fn ranked_if_blamed(
  found: Findings,
  logs: [Log],
  db: State,
  line_id: Str,
  period: Period,
  until: Int,
  place: Size,
) {
  require are_logs_of(logs, db, line_id, period),
    period.start <= until <= period.end,
    place < logs.size
  require has_every_culprit(logs, db, line_id, period.start, until)
  require findings.are_findings_of(found, logs, period.start, until)
  claim has_caused_waiting(found, logs[place].machine_id)
    == is_blamed(db, logs[place].machine_id, period.start, until)

  spec id = logs[place].machine_id
  charges_alike(logs, db, line_id, period, until)
  findings.caused_some(logs, place, period.start, until)
  prove every minute: Minute {
    every waiting: Text {
      if period.start <= minute < until and db.is_charged(waiting, id, minute) {
        any log in logs { log.machine_id == waiting }
      }
    }
  }

  prove every other, log in logs { (log.machine_id == id) == (other == place) }
  permutation_has_same_items(found.ranking.map(rank => Int(rank.place)), range_list(0, logs.size))
  prove range_list(0, logs.size)[place] == place
  prove any rank in found.ranking { rank.place == place }
  prove has_caused_waiting(found, id)
    == (findings.caused_minutes(logs, place, period.start, until) > 0)
}

proof fn lanes_are_right(
  found: Findings,
  logs: [Log],
  shown: [Log],
  db: State,
  line_id: Str,
  period: Period,
  until: Int,
) {
  require are_logs_of(logs, db, line_id, period), has_every_gap(logs, db, line_id, period)
  require period.start <= until <= period.end,
    findings.are_findings_of(found, logs, period.start, until)
  require identical(shown, logs.filter(log => has_lane(db, log, found)))
  claim are_lanes_of(shown, db, line_id, period, until)

  prove every id: Text {
    if is_blamed(db, id, period.start, until) {
      has_stop_in_period(db, id, period) or has_gap_in_period(db, id, period)
    }
  } by {
    culprit_has_stop_or_gap(db, id, period, until)
  }

  prove has_every_culprit(logs, db, line_id, period.start, until)
  prove every place, log in logs {
    has_caused_waiting(found, log.machine_id) == is_blamed(db, log.machine_id, period.start, until)
  } by {
    ranked_if_blamed(found, logs, db, line_id, period, until, place)
  }

  prove are_logs_of(shown, db, line_id, period)
  prove has_every_culprit(shown, db, line_id, period.start, until)
}

proof fn verdict_is_by_the_rule(
  found: Findings,
  logs: [Log],
  db: State,
  line_id: Str,
  period: Period,
  until: Int,
  waiting: Size,
  charge: Charge,
  minute: Minute,
) {
  require are_logs_of(logs, db, line_id, period), period.start <= minute < until <= period.end
  require has_every_culprit(logs, db, line_id, period.start, until), waiting < logs.size
  require found.lanes.size == logs.size,
    every place, lane in found.lanes { lane.machine_id == logs[place].machine_id }
  require findings.is_verdict(logs, minute, waiting, charge.culprit, charge.fault_ended)
  claim is_drawn_right(found, db, logs[waiting].machine_id, charge, minute)

  if charge.culprit is some(blamed) {
    faults_charge_alike(logs, db, line_id, period, minute, waiting, blamed)
    gaps_charge_alike(logs, db, line_id, period, until, minute, waiting, blamed)
    ends_alike(logs[blamed], db, period, minute)
  } else {
    charges_alike(logs, db, line_id, period, until)
    prove logs[waiting].is_in_order()
    prove every blamed in 0..logs.size { not findings.is_charged(logs, minute, waiting, blamed) }
    prove every id: Text {
      if db.is_charged(logs[waiting].machine_id, id, minute) {
        is_blamed(db, id, period.start, until) and db.machines.row(id)?.line_id == line_id
      }
    }
  }
}

proof fn findings_are_by_the_rule(
  found: Findings,
  logs: [Log],
  db: State,
  line_id: Str,
  period: Period,
  until: Int,
) {
  require are_lanes_of(logs, db, line_id, period, until), period.start <= until <= period.end
  require findings.are_findings_of(found, logs, period.start, until)
  claim is_by_the_rule(found, db)

  prove every waiting, lane in found.lanes {
    every stop in lane.stops {
      every charge in stop.charges {
        every minute: Minute {
          if charge.from <= minute < charge.to {
            is_drawn_right(found, db, lane.machine_id, charge, minute)
          }
        }
      }
    }
  } by {
    if charge.from <= minute < charge.to {
      verdict_is_by_the_rule(found, logs, db, line_id, period, until, waiting, charge, minute)
    }
  }
}
