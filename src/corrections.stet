// The record of stops that were changed or withdrawn. The ranking lays blame, so a fault mustn't be
// able to turn quietly into a wait.
import server/backend { Tx, User }
import server/private_rows { Private }
import ../share/minutes { Minute, minute_of }
import ./access
import ./account
import ./state { Correction, State }
import ./stop { Note, Stop }
import ./tracing { Reason }

// Call this before changing a stop. `became` is none if it's being withdrawn.
pub fn record(edit db: State, tx: Tx, stop_id: Str, was: Stop, became: Stop?) {
  if not was.needs_correction(became, minute_of(tx.now)) { return }

  (line_id, _) = db.line_of(was.machine_id)
  correction = Correction { line_id, at: tx.now, was, became }
  db.corrections.insert(db.next_correction(stop_id), Private(tx.user_id, correction))
}

pub data Version { reason: Reason, start: Minute, end: Minute?, note: Note }

pub data ShownCorrection {
  key id: Text,
  at: Minute,
  person: Text,
  machine: Text,
  was: Version,
  became: Version?,
}

// `has_more` says that older corrections were left out.
pub data CorrectionLog {
  zone: Text,
  corrections: List<ShownCorrection> = [],
  has_more: Bool = false,
}

const most_shown = 1_000

// The newest come first.
export query of_line(user: User, db: State, line_id: Text) -> CorrectionLog {
  claim succeeds == access.has_line(db, user, line_id)

  var log = CorrectionLog { zone: access.line(db, user, line_id).zone }
  for (stop_id, number) in db.corrections.all_by(it => it.line).under(line_id).reversed().keys() {
    stored = db.corrections.get((stop_id, number)) else panic("the index has just given its key")
    correction = access.correction(user, stored) else continue
    if log.corrections.size == most_shown { return CorrectionLog { ..log, has_more: true } }
    log.corrections.push(shown(db, "{stop_id}-{number}", stored.owner, correction))
  }

  log
}

fn shown(db: State, id: Str, user_id: Str, correction: Correction) -> ShownCorrection {
  ShownCorrection {
    id,
    at: minute_of(correction.at),
    person: account.name_of(db, user_id),
    machine: db.machines.get(correction.was.machine_id)?.name else "A removed machine",
    was: version_of(correction.was),
    became: correction.became.map(stop => version_of(stop)),
  }
}

fn version_of(stop: Stop) -> Version {
  Version { reason: stop.reason, start: stop.start, end: stop.end, note: stop.note }
}
