// Who is charged for a minute, in terms of the saved rows alone. No period comes into it, and none
// of it runs. The board and past_blame.stet are proved against it, and flow.stet against its gaps.
part of state

pub spec fn State.is_charged(self, waiting: Str, blamed: Str, minute: Minute) -> Bool {
  @is_charged_to_fault(waiting, blamed, minute) or @is_charged_to_gap(waiting, blamed, minute)
}

// Whether `blamed` is the nearest machine with a fault, in the direction that `waiting` waits.
pub spec fn State.is_charged_to_fault(self, waiting: Str, blamed: Str, minute: Minute) -> Bool {
  @is_stopped(blamed, :fault, minute)
    and ((@is_stopped(waiting, :no_bottles, minute) and @is_clear_run(blamed, waiting, minute))
      or (@is_stopped(waiting, :no_room, minute) and @is_clear_run(waiting, blamed, minute)))
}

// Whether bottles flow from one machine to the other, past none that has a fault in this minute.
spec fn State.is_clear_run(self, first: Str, last: Str, minute: Minute) -> Bool {
  @feeds(first, last) and every between: Text {
    not (@feeds(first, between) and @feeds(between, last) and @is_stopped(between, :fault, minute))
  }
}

// Whether `waiting` has no bottles and no fault upstream, and `blamed` is the nearest machine whose
// gap is still arriving.
pub spec fn State.is_charged_to_gap(self, waiting: Str, blamed: Str, minute: Minute) -> Bool {
  @is_stopped(waiting, :no_bottles, minute)
    and @is_arriving(blamed, waiting, minute)
    and (every other: Text {
      not (@feeds(other, waiting) and @is_stopped(other, :fault, minute))
    })
    and every other: Text {
      not (@feeds(blamed, other) and @is_arriving(other, waiting, minute))
    }
}

pub spec fn State.is_arriving(self, source: Str, waiting: Str, minute: Minute) -> Bool {
  @feeds(source, waiting) and any end: Minute {
    @has_fault_ending(source, end)
      and end <= minute < end + @travel_after(source) - @travel_after(waiting)
  }
}

// The travel times of all the machines downstream of this one, retired or not.
pub spec fn State.travel_after(self, id: Str) -> Int {
  claim result >= 0

  @machine_ids().sum(other_id => @travel_if_after(id, other_id))
}

pub spec fn State.machine_ids(self) -> [Text] {
  claim has_no_repeats(result)
  claim every id: Text { result.has(id) == (@machines.row(id) is not none) }

  @machines.entries().map(row => row.0)
}

spec fn State.travel_if_after(self, id: Str, other_id: Str) -> Int {
  if @feeds(id, other_id) { @travel_of(other_id) } else { 0 }
}

spec fn State.travel_of(self, id: Str) -> Int { @machines.row(id)?.travel else 0 }

pub spec fn State.feeds(self, id: Str, other_id: Str) -> Bool {
  @machines.row(id)?.line_id == @machines.row(other_id)?.line_id and @is_upstream(id, other_id)
}

pub spec fn State.is_stopped(self, machine_id: Str, reason: Reason, minute: Minute) -> Bool {
  any id: Text {
    @stop_of(machine_id, id) is some(stop) and stop.reason == reason and stop.covers(minute)
  }
}

pub spec fn State.has_fault_ending(self, machine_id: Str, end: Minute) -> Bool {
  any id: Text {
    @stop_of(machine_id, id) is some(stop) and stop.reason is :fault and stop.end == end
  }
}

// Whether the last of a machine's faults to have ended by `minute` ended at `end`.
pub spec fn State.has_latest_fault_ending(
  self,
  machine_id: Str,
  end: Minute,
  minute: Minute,
) -> Bool {
  @has_fault_ending(machine_id, end) and end <= minute and every other: Minute {
    if @has_fault_ending(machine_id, other) { other <= end or minute < other }
  }
}

// The rule never gives two answers, so two periods that both follow it agree.
pub proof fn is_charged_once(db: State, waiting: Text, blamed: Text, other: Text, minute: Minute) {
  require db.has_no_overlaps()
  require db.is_charged(waiting, blamed, minute), db.is_charged(waiting, other, minute)
  claim blamed == other
}

// If any of these machines' gaps is arriving, one of them is the nearest.
pub proof fn one_gap_is_nearest(db: State, ids: [Text], waiting: Str, minute: Minute) {
  decreases ids.size
  claim (every id in ids { not db.is_arriving(id, waiting, minute) }) or any id in ids {
    db.is_arriving(id, waiting, minute) and every other in ids {
      not (db.feeds(id, other) and db.is_arriving(other, waiting, minute))
    }
  }

  if ids.size > 0 { one_gap_is_nearest(db, ids[1..], waiting, minute) }
}
