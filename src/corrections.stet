// The record of stops that were changed, withdrawn or added late, and of changes to a line's
// set-up. The ranking lays blame, so a shift that's over mustn't be able to change quietly.
must only panic explicitly

import server/backend { Tx, User }
import server/private_rows { Private }
import ../share/minutes { Minute, minute_of }
import ../share/zone_rules { ZoneRules }
import ./access
import ./account
import ./clocks
import ./state { Change, Correction, CorrectionKey, Machine, Schedule, State, Travel }
import ./stop { Note, Stop }
import ./tracing { Reason }

// Call this before changing a stop. `became` is none if it's being withdrawn.
pub fn record(edit db: State, tx: Tx, stop_id: Str, was: Stop, became: Stop?) {
  if was.needs_correction(became, tx.user_id, minute_of(tx.now)) {
    file(edit db, tx, stop_id, was.machine_id, :corrected(was, became))
  }
}

pub fn record_if_late(edit db: State, tx: Tx, stop_id: Str, stop: Stop) {
  if db.is_late(stop, minute_of(tx.now)) {
    file(edit db, tx, stop_id, stop.machine_id, :added_late(stop))
  }
}

// Call this after moving a machine. `was` has the names of its line's machines in their old order.
pub fn record_move(edit db: State, tx: Tx, id: Str, machine: Machine, take was: List<Text>) {
  if db.bears_on_blame(id, machine) {
    file(edit db, tx, id, id, :moved(machine.name, was, db.names_in_order(machine.line_id)))
  }
}

pub fn record_travel(edit db: State, tx: Tx, id: Str, machine: Machine, became: Travel) {
  if machine.travel != became and db.line_has_stops(machine.line_id) {
    file(edit db, tx, id, id, :travel_changed(machine.travel, became))
  }
}

pub fn record_name(edit db: State, tx: Tx, id: Str, was: Str, became: Str) {
  if was != became and db.has_stops(id) { file(edit db, tx, id, id, :renamed(was, became)) }
}

pub fn record_schedule(edit db: State, tx: Tx, line_id: Str, was: Schedule, became: Schedule) {
  if was != became and db.line_has_stops(line_id) {
    change = Change.rescheduled(was, became)
    correction = Correction { line_id, machine_id: none, at: tx.now, change }
    db.corrections.insert(db.next_correction(line_id), Private(tx.user_id, correction))
  }
}

fn file(edit db: State, tx: Tx, id: Str, machine_id: Str, take change: Change) {
  correction = Correction { line_id: db.line_of(machine_id).0, machine_id, at: tx.now, change }
  db.corrections.insert(db.next_correction(id), Private(tx.user_id, correction))
}

pub data Version { reason: Reason, start: Minute, end: Minute?, note: Note }

pub type ShownChange =
  | corrected(was: Version, became: Version?)
  | added_late(stop: Version)
  | moved(name: Text, was: List<Text>, became: List<Text>)
  | rescheduled(was: Schedule, became: Schedule)
  | travel_changed(was: Travel, became: Travel)
  | renamed(was: Text, became: Text)

pub data ShownCorrection {
  key id: Text,
  at: Minute,
  person: Text,
  machine: Text?,
  change: ShownChange,
}

// `has_more` says that older corrections were left out.
pub data CorrectionLog {
  zone: ZoneRules,
  corrections: List<ShownCorrection> = [],
  has_more: Bool = false,
}

const most_shown = 1_000

// The newest come first.
export query of_line(user: User, db: State, line_id: Text) -> CorrectionLog {
  claim succeeds == access.has_line(db, user, line_id)

  // It has this line's corrections that the user may open, and no others.
  claim if succeeds {
    every listed in result.corrections {
      any key: CorrectionKey { is_listed_as(db, user, line_id, key, listed) }
    }
  }

  claim if succeeds and result.has_more { result.corrections.size == 1_000 }
  claim if succeeds and not result.has_more {
    every key: CorrectionKey {
      if db.corrections.row(key) is some(stored)
          and access.correction(user, stored)?.line_id == line_id {
        any listed in result.corrections { is_listed_as(db, user, line_id, key, listed) }
      }
    }
  }

  var log = CorrectionLog { zone: clocks.rules_of(access.line(db, user, line_id).zone) }
  keys = newest_first(db, user, line_id)
  for done, (id, number) in keys {
    invariant every listed in log.corrections {
      any key: CorrectionKey { is_listed_as(db, user, line_id, key, listed) }
    }

    invariant every i in 0..done {
      if db.corrections.row(keys[i]) is some(row) and access.correction(user, row) is not none {
        any listed in log.corrections { is_listed_as(db, user, line_id, keys[i], listed) }
      }
    }

    stored = db.corrections.get((id, number)) else panic("the index has just given its key")
    correction = access.correction(user, stored) else continue
    if log.corrections.size == most_shown { return CorrectionLog { ..log, has_more: true } }
    log.corrections.push(shown(db, "{id}-{number}", stored.owner, correction))
  }

  log
}

// `user` is only for the claims, which need someone to open each correction.
fn newest_first(db: State, user: User, line_id: Str) -> List<CorrectionKey> {
  claim every key in result {
    if db.corrections.row(key) is some(stored)
        and access.correction(user, stored) is some(correction) {
      correction.line_id == line_id
    }
  }

  claim every key: CorrectionKey {
    if db.corrections.row(key) is some(stored)
        and access.correction(user, stored)?.line_id == line_id {
      result.has(key)
    }
  }

  db.corrections.all_by(it => it.made).under(line_id).reversed().keys()
}

spec fn is_listed_as(
  db: State,
  user: User,
  line_id: Str,
  key: CorrectionKey,
  listed: ShownCorrection,
) -> Bool {
  stored = db.corrections.row(key) else return false
  correction = access.correction(user, stored) else return false
  correction.line_id == line_id
    and listed.id == "{key.0}-{key.1}"
    and listed.at == minute_of(correction.at)
    and listed.person == (db.names.row(stored.owner) else "")
    and match correction.change {
      :corrected(was, became) =>
        listed.change == :corrected(version_of(was), became.map(stop => version_of(stop)))
      :added_late(stop) => listed.change == :added_late(version_of(stop))
      :moved(name, was, became) => listed.change == :moved(name, was, became)
      :rescheduled(was, became) => listed.change == :rescheduled(was, became)
      :travel_changed(was, became) => listed.change == :travel_changed(was, became)
      :renamed(was, became) => listed.change == :renamed(was, became)
    }
}

fn shown(db: State, id: Str, user_id: Str, correction: Correction) -> ShownCorrection {
  ShownCorrection {
    id,
    at: minute_of(correction.at),
    person: account.name_of(db, user_id),
    machine: correction.machine_id.map(it => db.machines.get(it)?.name else "A removed machine"),
    change: match correction.change {
      :corrected(was, became) => :corrected(version_of(was), became.map(stop => version_of(stop)))
      :added_late(stop) => :added_late(version_of(stop))
      :moved(name, was, became) => :moved(name, was, became)
      :rescheduled(was, became) => :rescheduled(was, became)
      :travel_changed(was, became) => :travel_changed(was, became)
      :renamed(was, became) => :renamed(was, became)
    },
  }
}

fn version_of(stop: Stop) -> Version {
  claim (result.reason, result.start, result.end, result.note)
    == (stop.reason, stop.start, stop.end, stop.note)

  Version { reason: stop.reason, start: stop.start, end: stop.end, note: stop.note }
}
