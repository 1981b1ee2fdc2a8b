// What the server saves, and the rules that it follows. Rows are held in memory, and each change is
// synced to a log on disk before the reply is sent.
import time
import server/members
import server/private_rows { Private }
import server/saved_state
import server/store
import ../share/minutes { Minute, minute_of }
import ./roles { Role }
import ./stop { Stop, never_ends }

// A form shows the message that follows each `where`.
pub type UserName = Text
  where not it.is_blank() and it.char_count() <= 100, "Enter a name of up to 100 characters."

pub type Name = Text
  where not it.is_blank() and it.char_count() <= 40, "Enter a name of up to 40 characters."

pub type ShiftCount = Int where 1 <= it <= 4, "A day has from 1 to 4 shifts."

// The line's day begins at `day_start`, by the clocks of `zone`, and is cut into equal shifts.
pub data Line { name: Name, zone: Text, day_start: time.TimeOfDay, shifts: ShiftCount }

// Bottles flow toward a higher `position`. `operators` has the ids of those who report for it.
// A retired machine has been taken off the line, but keeps its place for its past stops.
pub data Machine {
  line_id: Text,
  name: Name,
  position: Int,
  operators: List<Text> = [],
  is_retired: Bool = false,
} where not is_retired or operators.is_empty()

pub data MachineIndexes { line: store.Index<Text> }

pub MachineIndexes is store.Indexes<Text, Machine> {
  fn add_keys(edit self, _id: Text, machine: Machine) { @line.add(machine.line_id) }
}

// `ending` has a machine's id and the minute at which each of its stops ends.
pub data StopIndexes { machine: store.Index<Text>, ending: store.Index<(Text, Int)> }

pub StopIndexes is store.Indexes<Text, Stop> {
  fn add_keys(edit self, _id: Text, stop: Stop) {
    @machine.add(stop.machine_id)
    @ending.add((stop.machine_id, stop.until()))
  }
}

// A stop as it was, and what someone made of it. `became` is none if they withdrew it.
pub data Correction { line_id: Text, at: Moment, was: Stop, became: Stop? }

pub data CorrectionIndexes { line: store.Index<(Text, Moment)> }

pub CorrectionIndexes is store.Indexes<(Text, Int), Private<Correction>> {
  fn add_keys(edit self, _key: (Text, Int), stored: Private<Correction>) {
    correction = copy stored.read_for_index(@line)
    @line.add((correction.line_id, correction.at))
  }
}

pub type State {
  // By user id. Show these to others, and not email addresses.
  pub names: store.Table<Text, UserName> = store.Table(),
  pub lines: store.Table<Text, Line> = store.Table(),  // by id
  pub machines: store.Table<Text, Machine, store.InMemory, MachineIndexes> = store.Table(),
  pub stops: store.Table<Text, Stop, store.InMemory, StopIndexes> = store.Table(),

  // The key is a stop's id and a count from 0, and the owner is whoever made the correction.
  pub corrections: store.Table<(
    Text,
    Int,
  ), Private<Correction>, store.InMemory, CorrectionIndexes> = store.Table(),
}

pub State is store.Tables

// A line's machines with their ids, from the first that bottles reach to the last.
pub fn State.machines_of(self, line_id: Str) -> List<(Text, Machine)> {
  var found = @machines.all_with_key(it => it.line, line_id).to_list()
  found.sort_by(((_, machine)) => machine.position)
  found
}

// The line that a saved machine is on, with its id.
pub fn State.line_of(self, machine_id: Str) -> (Text, Line) {
  id = @machines.get(machine_id)?.line_id else panic("the caller has found this machine")
  (id, @lines.get(id) else panic("every machine is on a line"))
}

// A machine's newest stops with their ids, the newest first.
pub fn State.latest_stops(self, machine_id: Str, count: Int) -> List<(Text, Stop)> {
  @stops.all_by(it => it.ending).under(machine_id).reversed().limit(count).to_list()
}

// A machine's stops that have a minute from `start` up to `end`, the earliest first.
pub fn State.stops_between(
  self,
  machine_id: Str,
  start: Minute,
  end: Minute,
) -> List<(Text, Stop)> {
  var found = List<(Text, Stop)>()
  for row in @stops.all_by(it => it.ending).under(machine_id).after((machine_id, start)) {
    // Stops don't overlap, so the rest begin later still.
    if row.value().start >= end { break }
    found.push((row.key(), row.value()))
  }

  found
}

// The stop that a machine is in now, with its id.
pub fn State.open_stop(self, machine_id: Str) -> (Text, Stop)? {
  @stops.all_with_key(it => it.ending, (machine_id, never_ends)).to_list().pop()
}

// Returns another stop of the same machine that shares a minute with this one, if there's any.
pub fn State.clash(self, id: Str, stop: Stop) -> Stop? {
  claim (result is none) == every other_id: Text {
    if other_id != id and @stops.row(other_id) is some(other) {
      other.machine_id != stop.machine_id or not other.overlaps(stop)
    }
  }

  // Only the stops that end after this one begins are read, and those are usually few.
  ending_later = @stops
    .all_by(it => it.ending)
    .after((stop.machine_id, stop.start))
    .through((stop.machine_id, never_ends))
  for other_id in ending_later.keys() {
    other = @stops.get(other_id) else continue
    if other_id != id and other.machine_id == stop.machine_id and other.overlaps(stop) {
      return other
    }
  }

  none
}

pub fn State.next_correction(self, stop_id: Str) -> (Text, Int) {
  (stop_id, @corrections.count_under(stop_id))
}

pub fn State.is_assigned(self, user_id: Str, machine_id: Str) -> Bool {
  claim result == (@machines.row(machine_id) is some(machine) and machine.operators.has(user_id))

  @machines.get(machine_id) is some(machine) and machine.operators.has(user_id)
}

pub const database = saved_state.Database<State>.new()

// Users sign in with an email address that they've shown is theirs. Their session is in a cookie.
pub const store_options: saved_state.Options = saved_state.Options {
  members: members.Options {
    token_transport: :cookie,
    names: :confirmed_emails,
    // So that an admin who leaves can be removed by another. Any admin can then demote or disable
    // the rest, so say that in your README.
    top_role: Role.admin.rank(),
  },
}

pub State is saved_state.Stored {
  keeps_members = true
  keeps_jobs = true
  staff_role = Role.supervisor.rank()  // The lowest rank for an export that takes `Staff`.

  // This runs after every change, whichever mutation made it. If a rule is broken, nothing is
  // saved.
  fn rules(before: State, after: State, edit tx: saved_state.Tx) {
    State { names, lines, machines, stops, corrections } = after
    is_supervisor = tx.role >= Role.supervisor.rank()

    only_own_name = names.all_changes(before.names, (member_id, _, _) => member_id == tx.user_id)
    tx.guard_rule("only a supervisor can set someone else's name", only_own_name or is_supervisor)

    is_layout_unchanged = lines.all_changes(before.lines, (_, _, _) => false)
      and machines.all_changes(before.machines, (_, _, _) => false)
    kept_layout =
      tx.keeps_rule("only a supervisor can set up a line", is_supervisor or is_layout_unchanged)
    proved require kept_layout

    only_own_machines = stops.all_old_rows(
      before.stops,
      stop => before.is_assigned(tx.user_id, stop.machine_id),
    )
      and stops.all_new_values(
        before.stops,
        stop => stop.machine_id,
        id => before.is_assigned(tx.user_id, id),
      )
    kept_own_machines =
      tx.keeps_rule("operators report only for their own machines", only_own_machines)
    proved require kept_own_machines

    are_apart = stops.all_changes(before.stops, (id, _, saved) => {
      stop = saved else return true
      after.clash(id, stop) is none
    })

    kept_apart = tx.keeps_rule("a machine's stops never overlap", are_apart)
    proved require kept_apart

    now = minute_of(tx.now)
    have_happened = stops.all_changes(before.stops, (_, _, saved) => {
      stop = saved else return true
      not stop.is_ahead_of(now)
    })

    kept_in_the_past = tx.keeps_rule("no stop is reported ahead of time", have_happened)
    proved require kept_in_the_past

    is_on_record = stops.all_changes(before.stops, (id, previous, became) => {
      was = previous else return true
      if not was.needs_correction(became, now) { return true }
      stored = corrections.get(before.next_correction(id)) else return false
      stored.read(private_rows.read_as(tx.user_id)) is some(correction)
        and correction.was == was
        and correction.became == became
    })

    kept_on_record = tx.keeps_rule("no stop is changed or withdrawn unnoticed", is_on_record)
    proved require kept_on_record

    is_record_fixed = corrections.all_old_rows(before.corrections, _ => false)
    kept_record = tx.keeps_rule("a correction is never changed", is_record_fixed)
    proved require kept_record
  }

  // These are also tested on the rows that a new release starts with.
  fn invariants(before: State, after: State, edit checks: saved_state.Checks) {
    State { lines, machines, stops, .. } = after

    is_on_a_line = machines.all_new_values(before.machines, it => it.line_id, id => lines.has(id))
      and lines.all_changes(before.lines, (id, _, _) => {
        lines.has(id) or machines.count_by(it => it.line, id) == 0
      })

    kept_lines = checks.keeps_rule("every machine is on a line", is_on_a_line)
    proved require kept_lines

    has_a_machine = stops.all_new_values(before.stops, it => it.machine_id, id => machines.has(id))
      and machines.all_changes(before.machines, (id, _, _) => {
        machines.has(id) or stops.count_by(it => it.machine, id) == 0
      })

    kept_machines = checks.keeps_rule("a machine that has stops isn't deleted", has_a_machine)
    proved require kept_machines
  }
}
