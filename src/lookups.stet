// Ways of finding rows in the State. None of these asks who the user is, which access.stet does.
part of state

// A line's machines with their ids, from the first that bottles reach to the last.
pub fn State.machines_of(self, line_id: Str) -> List<(Text, Machine)> {
  var found = @machines.all_with_key(it => it.line, line_id).to_list()
  found.sort_by(((_, machine)) => machine.position)
  found
}

// The line that a saved machine is on, with its id.
pub fn State.line_of(self, machine_id: Str) -> (Text, Line) {
  id = @machines.get(machine_id)?.line_id else panic("the caller has found this machine")
  (id, @lines.get(id) else panic("every machine is on a line"))
}

// A machine's newest stops with their ids, the newest first.
pub fn State.latest_stops(self, machine_id: Str, count: Int) -> List<(Text, Stop)> {
  @stops.all_by(it => it.ending).under(machine_id).reversed().limit(count).to_list()
}

// A machine's stops that have a minute from `start` up to `end`, the earliest first.
pub fn State.stops_between(
  self,
  machine_id: Str,
  start: Minute,
  end: Minute,
) -> List<(Text, Stop)> {
  var found = List<(Text, Stop)>()
  for row in @stops.all_by(it => it.ending).under(machine_id).after((machine_id, start)) {
    // Stops don't overlap, so the rest begin later still.
    if row.value().start >= end { break }
    found.push((row.key(), row.value()))
  }

  found
}

// The stop that a machine is in now, with its id.
pub fn State.open_stop(self, machine_id: Str) -> (Text, Stop)? {
  @stops.all_with_key(it => it.ending, (machine_id, never_ends)).to_list().pop()
}

// Returns another stop of the same machine that shares a minute with this one, if there's any.
pub fn State.clash(self, id: Str, stop: Stop) -> Stop? {
  claim (result is none) == every other_id: Text {
    if other_id != id and @stops.row(other_id) is some(other) {
      other.machine_id != stop.machine_id or not other.overlaps(stop)
    }
  }

  // Only the stops that end after this one begins are read, and those are usually few.
  ending_later = @stops
    .all_by(it => it.ending)
    .after((stop.machine_id, stop.start))
    .through((stop.machine_id, never_ends))
  for other_id in ending_later.keys() {
    other = @stops.get(other_id) else continue
    if other_id != id and other.machine_id == stop.machine_id and other.overlaps(stop) {
      return other
    }
  }

  none
}

pub fn State.next_correction(self, stop_id: Str) -> CorrectionKey {
  claim result.0 == stop_id

  (stop_id, @corrections.count_under(stop_id))
}

pub fn State.is_assigned(self, user_id: Str, machine_id: Str) -> Bool {
  claim result == (@machines.row(machine_id) is some(machine) and machine.operators.has(user_id))

  @machines.get(machine_id) is some(machine) and machine.operators.has(user_id)
}
