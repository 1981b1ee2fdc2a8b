// Ways of finding rows in the State. None of these asks who the user is, which access.stet does.
part of state

// A line's machines with their ids, from the first that bottles reach to the last.
pub fn State.machines_of(self, line_id: Str) -> List<(Text, Machine)> {
  claim @are_machines_of(line_id, result)

  var found = @machines.all_with_key(it => it.line, line_id).to_list()
  found.sort_by(((_, machine)) => machine.position)
  found
}

pub spec fn State.are_machines_of(self, line_id: Str, rows: [(Text, Machine)]) -> Bool {
  are_on_the_line = every (id, machine) in rows {
    @machines.row(id) == machine and machine.line_id == line_id
  }

  is_none_missed = every id: Text {
    if @machines.row(id)?.line_id == line_id {
      any row in rows { row.0 == id }
    }
  }

  are_on_the_line and is_none_missed and every later in 0..rows.size {
    every earlier in 0..later { @is_upstream(rows[earlier].0, rows[later].0) }
  }
}

// The minutes that bottles take from the machine at `place` to the last of its line's `machines`.
pub fn State.travel_to_end(self, line_id: Str, machines: [(Text, Machine)], place: Size) -> Size {
  proved require @are_machines_of(line_id, machines) and place < machines.size
  claim result == @travel_after(machines[place].0)

  spec id = machines[place].0
  spec later_ids = machines[place + 1..].map(row => row.0)
  proof same_terms_add_up(later_ids, @machine_ids(), other_id => @travel_if_after(id, other_id))
  proof sum_same(
    machines[place + 1..],
    row => @travel_if_after(id, row.0),
    row => Int(row.1.travel),
  )
  machines[place + 1..].sum(row => Int(row.1.travel))
}

pub fn State.names_in_order(self, line_id: Str) -> List<Text> {
  @machines_of(line_id).map(((_, machine)) => machine.name)
}

// Whether one machine comes before another. If two had the same position, the older would be first.
pub fn State.is_upstream(self, id: Str, other_id: Str) -> Bool {
  (some(machine), some(other)) = (@machines.get(id), @machines.get(other_id)) else return false
  machine.position < other.position or (machine.position == other.position and id < other_id)
}

// The line that a saved machine is on, with its id.
pub fn State.line_of(self, machine_id: Str) -> (Text, Line) {
  id = @machines.get(machine_id)?.line_id else panic("the caller has found this machine")
  (id, @lines.get(id) else panic("every machine is on a line"))
}

pub fn State.has_stops(self, machine_id: Str) -> Bool {
  claim result == any id: Text { @stop_of(machine_id, id) is not none }

  @stops.count_by(it => it.machine, machine_id) > 0
}

// Whether any of a line's machines has a stop, even a retired one.
pub fn State.line_has_stops(self, line_id: Str) -> Bool {
  claim result == any id: Text {
    @stops.row(id) is some(stop) and @machines.row(stop.machine_id)?.line_id == line_id
  }

  @machines.all_with_key(it => it.line, line_id).keys().any(id => @has_stops(id))
}

// Whether moving or deleting this machine could change who is charged for a minute.
pub fn State.bears_on_blame(self, id: Str, machine: Machine) -> Bool {
  claim result == any stop_id: Text {
    @stops.row(stop_id) is some(stop)
      and (stop.machine_id == id
        or (machine.travel > 0 and @machines.row(stop.machine_id)?.line_id == machine.line_id))
  }

  @has_stops(id) or (machine.travel > 0 and @line_has_stops(machine.line_id))
}

// A machine's newest stops with their ids, the newest first.
pub fn State.latest_stops(self, machine_id: Str, count: Int) -> List<(Text, Stop)> {
  claim every (id, stop) in result { @stop_of(machine_id, id) == stop }

  @stops.all_by(it => it.ending).under(machine_id).reversed().limit(count).to_list()
}

// A machine's stops that have a minute from `start` up to `end`, the earliest first.
pub fn State.stops_between(
  self,
  machine_id: Str,
  start: Minute,
  end: Minute,
) -> List<(Text, Stop)> {
  claim every (id, stop) in result {
    @stop_of(machine_id, id) == stop and stop.reaches_into(start, end)
  }

  // None is missed, even one that begins before `start` or ends after `end`.
  claim if @has_no_overlaps() {
    every id: Text {
      if @stop_of(machine_id, id) is some(stop) and stop.reaches_into(start, end) {
        any row in result { row.0 == id }
      }
    }
  }

  claim every later in 0..result.size {
    every earlier in 0..later { result[earlier].1.until() <= result[later].1.start }
  }

  // Stops don't overlap, so of those that end after `end`, only the first can have begun before it.
  last_end = @next_ending(machine_id, end) else never_ends
  found = @stops_ending(machine_id, start, last_end).filter(((_, stop)) => stop.start < end)
  for i in 1..found.size {
    // A proof doesn't know that an index gives each row only once.
    if found[i - 1].1.until() > found[i].1.start { panic("a machine's stops never overlap") }
  }

  found
}

// When a machine's latest fault ended, of those that had by `minute`. It's none if that was
// `within` or more minutes before.
pub fn State.last_fault_end(self, machine_id: Str, minute: Minute, within: Size) -> Minute? {
  claim @is_last_fault_end(machine_id, minute, within, result)

  @stops_ending(machine_id, max(minute - within, 0), minute)
    .filter_map(((_, stop)) => if stop.reason is :fault { stop.end } else { none })
    .max()
}

pub spec fn State.is_last_fault_end(
  self,
  machine_id: Str,
  minute: Int,
  within: Int,
  found: Minute?,
) -> Bool {
  (if found is some(end) {
    @has_fault_ending(machine_id, end) and end <= minute < end + within
  })
    and every end: Minute {
      if @has_fault_ending(machine_id, end) and end <= minute < end + within {
        found is some(latest) and end <= latest
      }
    }
}

// A machine's stops that end after one minute and no later than another.
fn State.stops_ending(self, machine_id: Str, after: Minute, through: Int) -> List<(Text, Stop)> {
  claim every (id, stop) in result { @stops.row(id) == stop }
  claim every (_, stop) in result { stop.machine_id == machine_id }
  claim every (_, stop) in result { after < stop.until() }
  claim every (_, stop) in result { stop.until() <= through }
  claim every id: Text {
    if @stops.row(id) is some(stop)
        and stop.machine_id == machine_id
        and after < stop.until() <= through {
      any row in result { row.0 == id }
    }
  }

  rows = @stops
    .all_by(it => it.ending)
    .after((machine_id, after))
    .through((machine_id, through))
    .to_list()
  prove every id: Text {
    if @stops.row(id) is some(stop)
        and stop.machine_id == machine_id
        and after < stop.until() <= through {
      rows.map(row => row.0).has(id)
    }
  }

  rows
}

// When a machine's first stop to end after `minute` ends.
fn State.next_ending(self, machine_id: Str, minute: Minute) -> Int? {
  claim if result is some(end) {
    end > minute and any id: Text {
      @stops.row(id) is some(stop) and stop.machine_id == machine_id and stop.until() == end
    }
  }

  later =
    @stops.all_by(it => it.ending).after((machine_id, minute)).through((machine_id, never_ends))
  later.limit(1).to_list().first().map(((_, stop)) => stop.until())
}

// The saved stop that has this id, if it's this machine's.
pub spec fn State.stop_of(self, machine_id: Str, id: Str) -> Stop? {
  stop = try @stops.row(id)
  if stop.machine_id == machine_id { stop } else { none }
}

// State.rules has it proved that every change keeps this true.
pub spec fn State.has_no_overlaps(self) -> Bool {
  every id: Text {
    every other_id: Text {
      if id != other_id and @stops.row(id) is some(stop) and @stops.row(other_id) is some(other) {
        stop.machine_id != other.machine_id
          or stop.until() <= other.start
          or other.until() <= stop.start
      }
    }
  }
}

pub proof fn new_state_has_no_overlaps() { claim State {}.has_no_overlaps() }

// The stop that a machine is in now, with its id.
pub fn State.open_stop(self, machine_id: Str) -> (Text, Stop)? {
  claim match result {
    some((id, stop)) =>
      @stops.row(id) == stop and stop.machine_id == machine_id and stop.end is none
    none => every id: Text {
      if @stops.row(id) is some(stop) and stop.machine_id == machine_id { stop.end is not none }
    }
  }

  @stops.all_with_key(it => it.ending, (machine_id, never_ends)).to_list().pop()
}

pub fn State.revision(self, machine_id: Str) -> Revision {
  @revisions.get(machine_id) else Revision {}
}

// A machine's stop that ended at this minute, with its id.
pub fn State.stop_ended_at(self, machine_id: Str, minute: Minute) -> (Text, Stop)? {
  claim if result is some((id, stop)) {
    @stops.row(id) == stop and stop.machine_id == machine_id and stop.end == minute
  }

  @stops.all_with_key(it => it.ending, (machine_id, minute)).to_list().pop()
}

// Returns another stop of the same machine that shares a minute with this one, if there's any.
pub fn State.clash(self, id: Str, stop: Stop) -> Stop? {
  claim (result is none) == every other_id: Text {
    if other_id != id and @stops.row(other_id) is some(other) {
      other.machine_id != stop.machine_id or not other.overlaps(stop)
    }
  }

  // Only the stops that end after this one begins are read, and those are usually few.
  ending_later = @stops
    .all_by(it => it.ending)
    .after((stop.machine_id, stop.start))
    .through((stop.machine_id, never_ends))
  for other_id in ending_later.keys() {
    other = @stops.get(other_id) else continue
    if other_id != id and other.machine_id == stop.machine_id and other.overlaps(stop) {
      return other
    }
  }

  none
}

// Whether a stop begins before the shift that its line is in now.
pub fn State.is_late(self, stop: Stop, now: Minute) -> Bool {
  stop.start < now and stop.start < periods.around(@line_of(stop.machine_id).1, :shift, now).start
}

pub fn State.next_entry_key(self, id: Str) -> EntryKey {
  claim result.0 == id

  (id, @corrections.count_under(id))
}

pub fn State.is_assigned(self, user_id: Str, machine_id: Str) -> Bool {
  claim result == (@machines.row(machine_id) is some(machine) and machine.operators.has(user_id))

  @machines.get(machine_id) is some(machine) and machine.operators.has(user_id)
}
