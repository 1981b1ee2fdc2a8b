// A slow, plain model of one line, written from SPEC.md and NOTES.md. It calls none of the server's
// code. history.tests compares the two.
import ./tracing { Reason }

pub data Stop { reason: Reason, start: Int, end: Int?, note: Text = "", reporter: Text }

pub data Machine {
  id: Text,
  name: Text,
  operators: Set<Text> = Set(),
  is_retired: Bool = false,
  travel: Int = 0,
  stops: List<Stop> = [],
}

pub type Change =
  | corrected(was: Stop, became: Stop?)
  | added_late(stop: Stop)
  | moved(name: Text, was: List<Text>, became: List<Text>)
  | rescheduled(was: Int, became: Int)
  | travel_changed(was: Int, became: Int)
  | renamed(was: Text, became: Text)

// `machine` is its present name.
pub data Entry { person: Text, at: Int, machine: Text?, change: Change }

// The machines are in the line's order, and the newest entry is first.
// Shifts last eight hours, and one of them begins at `shift_change`.
pub data Model { now: Int, shift_change: Int, machines: List<Machine>, entries: List<Entry> = [] }

pub fn Model.shift_start(self) -> Int { @now - (@now - @shift_change).floor_mod(8 * 60) }

pub fn Stop.covers(self, minute: Int) -> Bool {
  @start <= minute and minute < (@end else minute + 1)
}

pub fn Machine.stop_at(self, minute: Int) -> Stop? {
  @stops.first_where(stop => stop.covers(minute))
}

// ## Changes
// Each returns whether it's allowed, and changes nothing if it isn't.

pub fn Model.press(edit self, person: Str, place: Int, reason: Reason?) -> Bool {
  now = @now
  edit machine = @machines[place]
  if not machine.operators.has(person) { return false }
  if machine.stop_at(now)?.reason == reason { return true }

  machine.stops.retain(stop => stop.start < now)
  for edit stop in machine.stops { stop.end = stop.end else now }
  why = reason else return true
  match machine.stops.find_where(stop => stop.end == now and stop.reason == why) {
    some(last) => machine.stops[last].end = none
    none => machine.stops.push(Stop { reason: why, start: now, end: none, reporter: person })
  }

  true
}

pub fn Model.press_earlier(edit self, person: Str, place: Int, reason: Reason, ago: Int) -> Bool {
  @machines[place].stop_at(@now) is none
    and @add(place, Stop { reason, start: @now - ago, end: none, reporter: person })
}

pub fn Model.add(edit self, place: Int, stop: Stop) -> Bool {
  if not (@machines[place].operators.has(stop.reporter) and @fits(stop, @machines[place].stops)) {
    return false
  }

  @machines[place].stops.push(stop)
  if stop.start < @shift_start() { @record(stop.reporter, place, :added_late(stop)) }
  true
}

// `became` is none to withdraw it.
pub fn Model.correct(edit self, person: Str, place: Int, was: Stop, became: Stop?) -> Bool {
  if not @machines[place].operators.has(person) { return false }
  var stops = @machines[place].stops.filter(stop => stop != was)
  if became is some(stop) {
    if not @fits(stop, stops) { return false }
    stops.push(stop)
  }

  @machines[place].stops = stops
  if not @is_harmless(person, was, became) { @record(person, place, :corrected(was, became)) }
  true
}

fn Model.record(edit self, person: Str, place: Int, take change: Change) {
  @entries.insert(0, Entry { person, at: @now, machine: @machines[place].name, change })
}

fn Model.fits(self, stop: Stop, others: [Stop]) -> Bool {
  last_minute = if stop.end is some(end) { end - 1 } else { @now }
  if stop.start > last_minute or (stop.end else @now) > @now { return false }
  for minute in stop.start..=last_minute {
    if others.any(other => other.covers(minute)) { return false }
  }

  true
}

fn Model.is_harmless(self, person: Str, was: Stop, became: Stop?) -> Bool {
  stop = became else return was.start == @now
  (stop.reason, stop.start) == (was.reason, was.start)
    and (stop.end == was.end or (was.end is none and stop.end == @now))
    and (stop.note == was.note or (was.note == "" and person == was.reporter))
}

// Puts a machine before another, or else last.
pub fn Model.move(edit self, place: Int, before: Int?) -> Bool {
  if before == place { return false }
  (next, was) = (before else @machines.size, @machines.map(it => it.name))
  (machine, new_place) = (@machines.remove(place), if next > place { next - 1 } else { next })
  @machines.insert(new_place, machine)
  if new_place != place and @counts_as_stopped(new_place) {
    @record(
      "Admin",
      new_place,
      :moved(@machines[new_place].name, was, @machines.map(it => it.name)),
    )
  }

  true
}

pub fn Model.rename(edit self, place: Int, name: Str) -> Bool {
  was = copy @machines[place].name
  if @machines.any(it => it.name != was and it.name.equals_no_case_ascii(name)) { return false }
  @machines[place].name = name
  for edit entry in @entries {
    if entry.machine == was { entry.machine = name }
  }

  if name != was and not @machines[place].stops.is_empty() {
    @record("Admin", place, :renamed(was, name))
  }

  true
}

pub fn Model.remove(edit self, place: Int) -> Bool {
  if @machines[place].stop_at(@now) is not none { return false }
  name = copy @machines[place].name
  if not @counts_as_stopped(place) and not @entries.any(it => it.machine == name) {
    _ = @machines.remove(place)
  } else {
    @machines[place].is_retired = true
    @machines[place].operators = Set()
  }

  true
}

pub fn Model.change_shifts_at(edit self, minute: Int) {
  if minute != @shift_change and @has_stops() {
    change = Change.rescheduled(@shift_change, minute)
    @entries.insert(0, Entry { person: "Admin", at: @now, machine: none, change })
  }

  @shift_change = minute
}

pub fn Model.set_travel(edit self, place: Int, minutes: Int) {
  was = @machines[place].travel
  if minutes != was and @has_stops() { @record("Admin", place, :travel_changed(was, minutes)) }
  @machines[place].travel = minutes
}

// On a line that has stops, a machine whose travel time is above 0 is treated as one that has some.
fn Model.counts_as_stopped(self, place: Int) -> Bool {
  @has_stops() and (@machines[place].travel > 0 or not @machines[place].stops.is_empty())
}

fn Model.has_stops(self) -> Bool { @machines.any(it => not it.stops.is_empty()) }

pub fn Model.set_assigned(edit self, place: Int, person: Str, is_assigned: Bool) -> Bool {
  edit machine = @machines[place]
  if is_assigned and machine.is_retired { return false }
  if is_assigned {
    _ = machine.operators.add(person)
  } else {
    _ = machine.operators.swap_remove(person)
  }

  true
}

// ## Tracing

// The place of the machine that this one is waiting for, and that machine's fault, if there's any.
pub fn Model.cause(self, place: Int, minute: Int) -> (Int, Stop)? {
  reason = @machines[place].stop_at(minute)?.reason
  step = match reason {
    some(:no_bottles) => -1
    some(:no_room) => 1
    else => return none
  }

  var other = place + step
  while 0 <= other < @machines.size {
    if @machines[other].stop_at(minute) is some(stop) and stop.reason is :fault {
      return (other, stop)
    }

    other += step
  }

  if reason is some(:no_room) { return none }
  for source in reverse 0..place {
    travel = @machines[source + 1..place + 1].sum(it => it.travel)
    faults = @machines[source].stops.filter(it => it.reason is :fault and it.start <= minute)
    if faults.any(it => it.end is some(end) and minute < end + travel) {
      return (source, faults.max_by(it => it.start) else never)
    }
  }

  none
}

// One minute for which one machine waited. `fault_ended` is set if the culprit's fault was over.
pub data Wait { machine: Text, minute: Int, reason: Reason, culprit: Text?, fault_ended: Int? }

// The waits are in the line's order, and each machine's earliest is first.
pub fn Model.waits(self, start: Int, end: Int) -> List<Wait> {
  var waits = List<Wait>()
  for place, machine in @machines {
    for minute in start..end {
      stop = machine.stop_at(minute) else continue
      if stop.reason is :fault { continue }
      cause = @cause(place, minute)
      waits.push(Wait {
        machine: machine.name,
        minute,
        reason: stop.reason,
        culprit: cause.map(it => @machines[it.0].name),
        fault_ended: if cause is some((_, fault)) and not fault.covers(minute) {
          fault.end
        } else {
          none
        },
      })
    }
  }

  waits
}
