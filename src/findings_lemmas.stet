// The steps that take the proofs from snapshots back to reported stops. None of this runs.
part of findings

spec fn is_snapshot_of(snapshot: Snapshot, logs: [Log], minute: Int) -> Bool {
  snapshot.machines.size == logs.size and every place in 0..logs.size {
    (snapshot.machines[place] == some(:fault)) == logs[place].is_stopped(:fault, minute)
      and (snapshot.machines[place] == some(:no_bottles))
        == logs[place].is_stopped(:no_bottles, minute)
      and (snapshot.machines[place] == some(:no_room)) == logs[place].is_stopped(:no_room, minute)
  }
}

spec fn are_snapshots_of(minutes: [Snapshot], logs: [Log], origin: Int) -> Bool {
  every i, snapshot in minutes { is_snapshot_of(snapshot, logs, origin + i) }
}

// A snapshot's culprits are those that the rule gives.
proof fn minute_traces_alike(snapshot: Snapshot, logs: [Log], minute: Int, waiting: Size) {
  require is_snapshot_of(snapshot, logs, minute), waiting < logs.size
  claim every blamed in 0..logs.size {
    tracing.is_charged(snapshot, waiting, blamed) == is_charged(logs, minute, waiting, blamed)
  }

  claim (snapshot.is_waiting(waiting) and snapshot.culprit(waiting) is none)
    == is_unexplained(logs, minute, waiting)
}

proof fn traces_alike(minutes: [Snapshot], logs: [Log], origin: Int) {
  require are_snapshots_of(minutes, logs, origin)
  claim every i, snapshot in minutes {
    every blamed in 0..logs.size {
      tracing.charged_in(snapshot, blamed) == held_up(logs, origin + i, blamed)
    }
  } by {
    prove every waiting in 0..logs.size {
      tracing.is_charged(snapshot, waiting, blamed) == is_charged(logs, origin + i, waiting, blamed)
    } by {
      minute_traces_alike(snapshot, logs, origin + i, waiting)
    }
  }
}

proof fn sums_alike<T: Exact>(
  items: [T],
  origin: Int,
  by_item: fn(T) -> Int,
  by_number: fn(Int) -> Int,
) {
  require every i, item in items { by_item(item) == by_number(origin + i) }
  claim items.sum(by_item) == range_list(origin, origin + items.size).sum(by_number)

  if items.size > 0 {
    sums_alike(items[..items.size - 1], origin, by_item, by_number)
  }
}
