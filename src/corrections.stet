// A line's Corrections has an entry for each stop that was corrected, withdrawn or added late, and
// for changes to its set-up. The ranking lays blame, so a shift that's over mustn't change quietly.
must only panic explicitly

import server/backend { Tx, User }
import server/private_rows { Private }
import ../share/minutes { Minute, minute_of }
import ../share/zone_rules { ZoneRules }
import ./access
import ./account
import ./clocks
import ./state { Change, Entry, EntryKey, Machine, Schedule, State, Travel }
import ./stop { Note, Stop }
import ./tracing { Reason }

// ## Leaving an entry
// There's a function for each kind of change, which leaves an entry only if that change needs one.

// `became` is none if the stop is being withdrawn.
pub fn record_correction(edit db: State, tx: Tx, id: Str, was: Stop, became: Stop?) {
  if was.needs_entry(became, tx.user_id, minute_of(tx.now)) {
    file(edit db, tx, :stop(id, was.machine_id), :corrected(was, became))
  }
}

pub fn record_late_stop(edit db: State, tx: Tx, id: Str, stop: Stop) {
  if db.is_late(stop, minute_of(tx.now)) {
    file(edit db, tx, :stop(id, stop.machine_id), :added_late(stop))
  }
}

// Call this after moving a machine. `was` has the names of its line's machines in their old order.
pub fn record_move(edit db: State, tx: Tx, id: Str, machine: Machine, take was: List<Text>) {
  if db.bears_on_blame(id, machine) {
    file(edit db, tx, :machine(id), :moved(machine.name, was, db.names_in_order(machine.line_id)))
  }
}

pub fn record_travel(edit db: State, tx: Tx, id: Str, machine: Machine, became: Travel) {
  if machine.travel != became and db.line_has_stops(machine.line_id) {
    file(edit db, tx, :machine(id), :travel_changed(machine.travel, became))
  }
}

pub fn record_renaming(edit db: State, tx: Tx, id: Str, was: Str, became: Str) {
  if was != became and db.has_stops(id) { file(edit db, tx, :machine(id), :renamed(was, became)) }
}

pub fn record_schedule(edit db: State, tx: Tx, id: Str, was: Schedule, became: Schedule) {
  if was != became and db.line_has_stops(id) {
    file(edit db, tx, :line(id), :rescheduled(was, became))
  }
}

// What an entry is about.
type Subject = stop(id: Text, machine_id: Text) | machine(id: Text) | line(id: Text)

fn file(edit db: State, tx: Tx, take subject: Subject, take change: Change) {
  (id, machine_id): (Text, Text?) = match take subject {
    :stop(stop_id, its_machine) => (stop_id, its_machine)
    :machine(own_id) => (own_id, own_id)
    :line(own_id) => (own_id, none)
  }

  line_id = if machine_id is some(it) { db.line_of(it).0 } else { id }
  entry = Entry { line_id, machine_id, at: tx.now, change }
  db.corrections.insert(db.next_entry_key(id), Private(tx.user_id, entry))
}

// ## Showing the entries

pub data Version { reason: Reason, start: Minute, end: Minute?, note: Note }

pub type ShownChange =
  | corrected(was: Version, became: Version?)
  | added_late(stop: Version)
  | moved(name: Text, was: List<Text>, became: List<Text>)
  | rescheduled(was: Schedule, became: Schedule)
  | travel_changed(was: Travel, became: Travel)
  | renamed(was: Text, became: Text)

pub data ShownEntry { key id: Text, at: Minute, person: Text, machine: Text?, change: ShownChange }

// `has_more` says that older entries were left out.
pub data ShownCorrections {
  zone_rules: ZoneRules,
  entries: List<ShownEntry> = [],
  has_more: Bool = false,
}

const most_shown = 1_000

// The newest come first.
export query of_line(user: User, db: State, line_id: Text) -> ShownCorrections {
  claim succeeds == access.has_line(db, user, line_id)

  // It has this line's entries that the user may open, and no others.
  claim if succeeds {
    every listed in result.entries {
      any key: EntryKey { is_listed_as(db, user, line_id, key, listed) }
    }
  }

  claim if succeeds and result.has_more { result.entries.size == 1_000 }
  claim if succeeds and not result.has_more {
    every key: EntryKey {
      if db.corrections.row(key) is some(stored)
          and access.entry(user, stored)?.line_id == line_id {
        any listed in result.entries { is_listed_as(db, user, line_id, key, listed) }
      }
    }
  }

  var log = ShownCorrections { zone_rules: clocks.rules_of(access.line(db, user, line_id).zone) }
  keys = newest_first(db, user, line_id)
  for done, (id, number) in keys {
    invariant every listed in log.entries {
      any key: EntryKey { is_listed_as(db, user, line_id, key, listed) }
    }

    invariant every i in 0..done {
      if db.corrections.row(keys[i]) is some(row) and access.entry(user, row) is not none {
        any listed in log.entries { is_listed_as(db, user, line_id, keys[i], listed) }
      }
    }

    stored = db.corrections.get((id, number)) else panic("the index has just given its key")
    entry = access.entry(user, stored) else continue
    if log.entries.size == most_shown { return ShownCorrections { ..log, has_more: true } }
    log.entries.push(shown(db, "{id}-{number}", stored.owner, entry))
  }

  log
}

// `user` is only for the claims, which need someone to open each entry.
fn newest_first(db: State, user: User, line_id: Str) -> List<EntryKey> {
  claim every key in result {
    if db.corrections.row(key) is some(stored) and access.entry(user, stored) is some(entry) {
      entry.line_id == line_id
    }
  }

  claim every key: EntryKey {
    if db.corrections.row(key) is some(stored) and access.entry(user, stored)?.line_id == line_id {
      result.has(key)
    }
  }

  db.corrections.all_by(it => it.made).under(line_id).reversed().keys()
}

spec fn is_listed_as(
  db: State,
  user: User,
  line_id: Str,
  key: EntryKey,
  listed: ShownEntry,
) -> Bool {
  stored = db.corrections.row(key) else return false
  entry = access.entry(user, stored) else return false
  entry.line_id == line_id
    and listed.id == "{key.0}-{key.1}"
    and listed.at == minute_of(entry.at)
    and listed.person == (db.names.row(stored.owner) else "")
    and match entry.change {
      :corrected(was, became) =>
        listed.change == :corrected(version_of(was), became.map(stop => version_of(stop)))
      :added_late(stop) => listed.change == :added_late(version_of(stop))
      :moved(name, was, became) => listed.change == :moved(name, was, became)
      :rescheduled(was, became) => listed.change == :rescheduled(was, became)
      :travel_changed(was, became) => listed.change == :travel_changed(was, became)
      :renamed(was, became) => listed.change == :renamed(was, became)
    }
}

fn shown(db: State, id: Str, user_id: Str, entry: Entry) -> ShownEntry {
  ShownEntry {
    id,
    at: minute_of(entry.at),
    person: account.name_of(db, user_id),
    machine: entry.machine_id.map(it => db.machines.get(it)?.name else "A removed machine"),
    change: match entry.change {
      :corrected(was, became) => :corrected(version_of(was), became.map(stop => version_of(stop)))
      :added_late(stop) => :added_late(version_of(stop))
      :moved(name, was, became) => :moved(name, was, became)
      :rescheduled(was, became) => :rescheduled(was, became)
      :travel_changed(was, became) => :travel_changed(was, became)
      :renamed(was, became) => :renamed(was, became)
    },
  }
}

fn version_of(stop: Stop) -> Version {
  claim (result.reason, result.start, result.end, result.note)
    == (stop.reason, stop.start, stop.end, stop.note)

  Version { reason: stop.reason, start: stop.start, end: stop.end, note: stop.note }
}
