// Who may see and do what. Queries and mutations get their rows from these functions, and don't
// test the user themselves. An export that takes `Staff` is only for supervisors.
import calls
import server/backend { Staff, User }
import ./roles { Role }
import ./state { Line, Machine, State }

pub fn is_supervisor(user: User) -> Bool { user.role >= Role.supervisor.rank() }

// ## Lines and machines

pub fn is_assigned(user: User, machine: Machine) -> Bool { machine.operators.has(user.id) }

fn may_see_line(db: State, user: User, line_id: Str) -> Bool {
  is_supervisor(user) or db.machines_of(line_id).any(((_, machine)) => is_assigned(user, machine))
}

// The lines that `user` may see, with their ids.
pub fn lines(db: State, user: User) -> List<(Text, Line)> {
  db.lines.all().to_list().filter(((id, _)) => may_see_line(db, user, id))
}

pub fn line_to_set_up(db: State, _: Staff, id: Str) -> Line {
  db.lines.get(id) else fail calls.not_found("That line has been deleted.")
}

pub fn machine_to_set_up(db: State, _: Staff, id: Str) -> Machine {
  db.machines.get(id) else fail calls.not_found("That machine has been removed.")
}
