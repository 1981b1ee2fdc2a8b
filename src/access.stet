// Who may see and do what. Queries and mutations get their rows from these functions, and don't
// test the user themselves. An export that takes `Staff` is only for supervisors.
must only panic explicitly

import calls
import server/backend { Staff, User }
import server/private_rows { Private }
import ./roles { Role }
import ./state { Entry, Line, Machine, State }
import ./stop { Stop }

pub fn is_supervisor(user: User) -> Bool { user.role >= Role.supervisor.rank() }

// ## Lines and machines

pub fn may_report_for(db: State, user: User, machine_id: Str) -> Bool {
  db.is_assigned(user.id, machine_id)
}

// The rule for who sees a line, as the claims state it.
pub spec fn has_line(db: State, user: User, line_id: Str) -> Bool {
  has_a_machine_there = any id: Text {
    db.machines.row(id) is some(machine)
      and machine.line_id == line_id
      and machine.operators.has(user.id)
  }

  db.lines.row(line_id) is not none and (user.role >= Role.supervisor.rank() or has_a_machine_there)
}

fn may_see_line(db: State, user: User, line_id: Str) -> Bool {
  claim if db.lines.row(line_id) is not none { result == has_line(db, user, line_id) }

  is_supervisor(user) or db.machines_of(line_id).any(((id, _)) => may_report_for(db, user, id))
}

// The lines that `user` may see, with their ids.
pub fn lines(db: State, user: User) -> List<(Text, Line)> {
  claim every (id, found) in result { has_line(db, user, id) and db.lines.row(id) == found }
  claim every id: Text {
    if has_line(db, user, id) {
      any row in result { row.0 == id }
    }
  }

  db.lines.all().to_list().filter(((id, _)) => may_see_line(db, user, id))
}

pub fn line(db: State, user: User, id: Str) -> Line {
  claim succeeds == has_line(db, user, id)
  claim if succeeds { db.lines.row(id) == result }

  if db.lines.get(id) is some(found) and may_see_line(db, user, id) { return found }
  fail calls.not_found("There's no such line, or you have no machine on it.")
}

pub fn line_to_set_up(db: State, _: Staff, id: Str) -> Line {
  db.lines.get(id) else fail calls.not_found("That line has been deleted.")
}

pub fn machine_to_set_up(db: State, _: Staff, id: Str) -> Machine {
  db.machines.get(id) else fail calls.not_found("That machine has been removed.")
}

// ## Stops

// A supervisor is refused too, unless the machine has been assigned to them.
pub fn machine_to_report_for(db: State, user: User, id: Str) -> Machine {
  claim succeeds == db.is_assigned(user.id, id)

  if db.machines.get(id) is some(machine) and may_report_for(db, user, id) { return machine }

  // A stranger gets the same answer whether or not there's such a machine.
  fail calls.not_found("That machine isn't assigned to you. Ask your supervisor if it should be.")
}

pub fn stop_to_change(db: State, user: User, id: Str) -> Stop {
  claim succeeds == (db.stops.row(id) is some(stop) and db.is_assigned(user.id, stop.machine_id))

  if db.stops.get(id) is some(stop) and may_report_for(db, user, stop.machine_id) { return stop }
  fail calls.not_found("That stop has been withdrawn, or its machine isn't assigned to you.")
}

// Returns none if the entry is someone else's, unless `user` is a supervisor.
pub fn entry(user: User, stored: Private<Entry>) -> read Entry? {
  from stored
  claim (result is not none) == (stored.owner == user.id or user.role >= Role.supervisor.rank())

  stored.read(private_rows.read_as(if is_supervisor(user) { stored.owner } else { user.id }))
}
