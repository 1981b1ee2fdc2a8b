// Proves that a refusal gives nothing away. Someone who asks about a line, a machine or a stop that
// isn't theirs gets the same reply whatever is saved, even if there's no such thing. Nothing calls
// this code. Each query's own claims say what it shows to someone who is let in.
import calls { Edit, Seen }
import error
import server/backend { Now, Tx, User }
import ../share/minutes { Minute, MinutesAgo }
import ./access
import ./board
import ./corrections
import ./past_stops { Report, ReportedStop }
import ./periods { Scale }
import ./reporting { Press }
import ./state { State }
import ./tracing { Reason }

// Every export that an operator can give an id to. Add a case for each new one.
pub type Request =
  | heading(line_id: Text)
  | traced(line_id: Text, scale: Scale, at: Minute?)
  | corrections(line_id: Text)
  | one_stop(id: Text)
  | set_status(press: Press, reason: Reason?)
  | stopped_earlier(press: Press, reason: Reason, minutes_ago: MinutesAgo)
  | add_stop(machine_id: Text, report: Report)
  | correct(id: Text, change: Edit<Report>)
  | withdraw(seen: Seen<ReportedStop>)

type Refusal = by_the_app(calls.CallError) | by_the_server(error.Error)

pub fn a_refusal_tells_nothing(
  edit db: State,
  edit other_db: State,
  edit tx: Tx,
  user: User,
  now: Now,
  request: Request,
) -> ProofOnly<Bool> fails nothing {
  claim result

  refusal = refusal_of(edit db, edit tx, user, now, request)
  other_refusal = refusal_of(edit other_db, edit tx, user, now, request)
  proof_only(
    is_theirs(old db, user, request)
      or is_theirs(old other_db, user, request)
      or (refusal is not none and identical(refusal, other_refusal))
  )
}

spec fn is_theirs(db: State, user: User, request: Request) -> Bool {
  match request {
    :heading(id) | :traced(id, _, _) | :corrections(id) => access.has_line(db, user, id)
    :set_status(press, _) | :stopped_earlier(press, _, _) =>
      db.is_assigned(user.id, press.machine_id)
    :add_stop(id, _) => db.is_assigned(user.id, id)
    :one_stop(id) | :correct(id, _) => is_their_stop(db, user, id)
    :withdraw(seen) => is_their_stop(db, user, seen.value.id)
  }
}

spec fn is_their_stop(db: State, user: User, id: Str) -> Bool {
  db.stops.row(id) is some(stop) and db.is_assigned(user.id, stop.machine_id)
}

fn send(edit db: State, edit tx: Tx, user: User, now: Now, request: Request) {
  match request {
    :heading(line_id) => _ = board.heading(user, now, db, line_id)
    :traced(line_id, scale, at) => _ = board.traced(user, now, db, line_id, scale, at)
    :corrections(line_id) => _ = corrections.of_line(user, db, line_id)
    :one_stop(id) => _ = past_stops.one(user, db, id)
    :set_status(press, reason) => _ = reporting.set_status(user, edit db, edit tx, press, reason)
    :stopped_earlier(press, reason, minutes_ago) =>
      reporting.stopped_earlier(user, edit db, edit tx, press, reason, minutes_ago)
    :add_stop(machine_id, report) => past_stops.add(user, edit db, edit tx, machine_id, report)
    :correct(id, change) => _ = past_stops.correct(user, edit db, edit tx, id, change)
    :withdraw(seen) => past_stops.withdraw(user, edit db, edit tx, seen)
  }
}

fn refusal_of(edit db: State, edit tx: Tx, user: User, now: Now, request: Request) -> Refusal? {
  send(edit db, edit tx, user, now, request) catch refusal {
    return match refusal {
      calls.CallError(failure) => Refusal.by_the_app(failure)
      error.Error(failure) => Refusal.by_the_server(failure)
    }
  }

  none
}
