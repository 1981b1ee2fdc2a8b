// The steps that take the proofs from snapshots back to reported stops. None of this runs.
part of findings

spec fn is_snapshot_of(snapshot: Snapshot, logs: [Log], minute: Int) -> Bool {
  snapshot.machines.size == logs.size and every place in 0..logs.size {
    (snapshot.machines[place] == some(:fault)) == logs[place].is_stopped(:fault, minute)
      and (snapshot.machines[place] == some(:no_bottles))
        == logs[place].is_stopped(:no_bottles, minute)
      and (snapshot.machines[place] == some(:no_room)) == logs[place].is_stopped(:no_room, minute)
  }
}

spec fn are_snapshots_of(minutes: [Snapshot], logs: [Log], origin: Int) -> Bool {
  every i, snapshot in minutes { is_snapshot_of(snapshot, logs, origin + i) }
}

// A snapshot's culprits are those that the rule gives.
proof fn minute_traces_alike(snapshot: Snapshot, logs: [Log], minute: Int, waiting: Size) {
  require is_snapshot_of(snapshot, logs, minute), waiting < logs.size
  claim every blamed in 0..logs.size {
    tracing.is_charged(snapshot, waiting, blamed) == is_charged(logs, minute, waiting, blamed)
  }

  claim (snapshot.is_waiting(waiting) and snapshot.culprit(waiting) is none)
    == is_unexplained(logs, minute, waiting)
}

proof fn traces_alike(minutes: [Snapshot], logs: [Log], origin: Int) {
  require are_snapshots_of(minutes, logs, origin)
  claim every i, snapshot in minutes {
    every blamed in 0..logs.size {
      tracing.charged_in(snapshot, blamed) == held_up(logs, origin + i, blamed)
    }
  } by {
    prove every waiting in 0..logs.size {
      tracing.is_charged(snapshot, waiting, blamed) == is_charged(logs, origin + i, waiting, blamed)
    } by {
      minute_traces_alike(snapshot, logs, origin + i, waiting)
    }
  }
}

// Adding up the snapshots gives the figures that the rule does.
proof fn totals_alike(minutes: [Snapshot], logs: [Log], origin: Int) {
  require are_snapshots_of(minutes, logs, origin)

  spec until = origin + minutes.size
  claim every blamed in 0..logs.size {
    minutes.sum(snapshot => tracing.charged_in(snapshot, blamed))
      == caused_minutes(logs, blamed, origin, until)
  } by {
    traces_alike(minutes, logs, origin)
    sums_alike(
      minutes,
      origin,
      snapshot => tracing.charged_in(snapshot, blamed),
      minute => held_up(logs, minute, blamed),
    )
  }

  claim minutes.sum(tracing.unexplained_in) == unexplained_minutes(logs, origin, until) by {
    prove every i, snapshot in minutes {
      tracing.unexplained_in(snapshot) == unexplained_count(logs, origin + i)
    } by {
      prove every waiting in 0..logs.size {
        tracing.is_unexplained(snapshot, waiting) == is_unexplained(logs, origin + i, waiting)
      } by {
        minute_traces_alike(snapshot, logs, origin + i, waiting)
      }
    }

    sums_alike(minutes, origin, tracing.unexplained_in, minute => unexplained_count(logs, minute))
  }

  claim every place, log in logs {
    minutes.count(snapshot => snapshot.has_fault(place)) == fault_minutes(log, origin, until)
  } by {
    counts_alike(
      minutes,
      origin,
      snapshot => snapshot.has_fault(place),
      minute => log.is_stopped(:fault, minute),
    )
  }
}

proof fn counts_alike<T: Exact>(
  items: [T],
  origin: Int,
  by_item: fn(T) -> Bool,
  by_number: fn(Int) -> Bool,
) {
  require every i, item in items { by_item(item) == by_number(origin + i) }
  claim items.count(by_item) == range_list(origin, origin + items.size).count(by_number)

  if items.size > 0 {
    counts_alike(items[..items.size - 1], origin, by_item, by_number)
  }
}

proof fn sums_alike<T: Exact>(
  items: [T],
  origin: Int,
  by_item: fn(T) -> Int,
  by_number: fn(Int) -> Int,
) {
  require every i, item in items { by_item(item) == by_number(origin + i) }
  claim items.sum(by_item) == range_list(origin, origin + items.size).sum(by_number)

  if items.size > 0 {
    sums_alike(items[..items.size - 1], origin, by_item, by_number)
  }
}
