// What the server saves. Rows are held in memory, and each change is synced to a log on disk before
// the reply is sent.
part charging
part lookups
part past_blame
part rules
part upgrades

import time
import uuid { Uuid }
import server/members
import server/private_rows { Private }
import server/saved_state
import server/store
import ../share/minutes { Minute, minute_of }
import ../share/unexplained { reads_as_unexplained }
import ./periods
import ./roles { Role }
import ./stop { Stop, never_ends, reason_now }
import ./sums { has_no_repeats, same_terms_add_up }
import ./tracing { Reason }

// A form shows the message that follows each `where`.
pub type UserName = Text
  where not it.is_blank() and it.char_count() <= 100, "Enter a name of up to 100 characters."

pub type Name = Text
  where not it.is_blank() and it.char_count() <= 40, "Enter a name of up to 40 characters."

pub type ShiftCount = Int where 1 <= it <= 4, "A day has from 1 to 4 shifts."

// The minutes that bottles take to reach a machine from the one before it.
pub type Travel = Int where 0 <= it <= 60, "Enter whole minutes, from 0 to 60."

// The line's day begins at `day_start`, by the clocks of `zone`, and is cut into equal shifts.
pub data Line { name: Name, zone: Text, day_start: time.TimeOfDay, shifts: ShiftCount }

// The settings that say where a line's shifts begin.
pub data Schedule { zone: Text, day_start: time.TimeOfDay, shifts: ShiftCount }

pub fn Line.schedule(self) -> Schedule {
  claim (result.zone, result.day_start, result.shifts) == (@zone, @day_start, @shifts)

  Schedule { zone: @zone, day_start: @day_start, shifts: @shifts }
}

// Bottles flow toward a higher `position`. `operators` has the ids of those who report for it.
// A retired machine has been taken off the line, but keeps its place and its travel time for
// past stops and entries.
pub data Machine {
  line_id: Text,
  name: Name,
  position: Int,
  operators: List<Text> = [],
  is_retired: Bool = false,
  travel: Travel = 0,
} where not is_retired or operators.is_empty()

pub data MachineIndexes { line: store.Index<Text> }

pub MachineIndexes is store.Indexes<Text, Machine> {
  fn add_keys(edit self, _id: Text, machine: Machine) { @line.add(machine.line_id) }
}

pub type Machines = store.Table<Text, Machine, store.InMemory, MachineIndexes>

// `ending` has a machine's id and the minute at which each of its stops ends.
pub data StopIndexes { machine: store.Index<Text>, ending: store.Index<(Text, Int)> }

pub StopIndexes is store.Indexes<Text, Stop> {
  fn add_keys(edit self, _id: Text, stop: Stop) {
    @machine.add(stop.machine_id)
    @ending.add((stop.machine_id, stop.until()))
  }
}

// A screen makes up its own id, and numbers its presses in the order that they're made.
pub data PressId { screen: Uuid, number: Int }

// `number` goes up whenever a machine's status changes, which is when it stops, runs again or is
// stopped for another reason. `press` made the latest change, unless a form did.
pub data Revision { number: Int = 0, press: PressId? = none }

pub type Change =
  | corrected(was: Stop, became: Stop?)  // `became` is none if it was withdrawn.
  | added_late(stop: Stop)
  | moved(name: Text, was: List<Text>, became: List<Text>)  // The names are those of that time.
  | rescheduled(was: Schedule, became: Schedule)
  | travel_changed(was: Travel, became: Travel)
  | renamed(was: Text, became: Text)

// An entry in a line's Corrections, where a corrected stop is just one kind of change. It has no
// `machine_id` if it's about the whole line. upgrades.stet has its earlier versions.
pub data Entry { line_id: Text, machine_id: Text?, at: Moment, change: Change }

// The id of the stop, the machine or the line that was changed, and how many entries it had before
// this one.
pub type EntryKey = (Text, Int)

// Its owner is whoever made it.
pub type OwnedEntry = Private<Entry>

// `made` has a line's id and the time of each of its entries.
pub data EntryIndexes {
  line: store.Index<Text>,
  machine: store.Index<Text>,
  made: store.Index<(Text, Moment)>,
}

pub EntryIndexes is store.Indexes<EntryKey, OwnedEntry> {
  fn add_keys(edit self, _key: EntryKey, stored: OwnedEntry) {
    entry = copy stored.read_for_index(@line)
    @line.add(entry.line_id)
    if entry.machine_id is some(id) { @machine.add(id) }
    @made.add((entry.line_id, entry.at))
  }
}

pub type Corrections = store.Table<EntryKey, OwnedEntry, store.InMemory, EntryIndexes>

// Lines, machines and stops are kept by id.
pub type State {
  // By user id. Show these to others, and not email addresses.
  pub names: store.Table<Text, UserName> = store.Table(),
  pub lines: store.Table<Text, Line> = store.Table(),
  pub machines: Machines = store.Table(),
  pub stops: store.Table<Text, Stop, store.InMemory, StopIndexes> = store.Table(),
  pub corrections: Corrections = store.Table(),
  pub revisions: store.Table<Text, Revision> = store.Table(),  // by machine id
}

pub State is store.Tables

pub const database = saved_state.Database<State>.new()

// Users sign in with an email address that they've shown is theirs. Their session is in a cookie.
pub const store_options: saved_state.Options = saved_state.Options {
  members: members.Options {
    token_transport: :cookie,
    names: :confirmed_emails,
    // So that an admin who leaves can be removed by another. Any admin can then demote or disable
    // the rest.
    top_role: Role.admin.rank(),
  },
}
