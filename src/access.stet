// Who may see and do what. Queries and mutations get their rows from these functions, and don't
// test the user themselves. An export that takes `Staff` is only for supervisors.
import server/backend { User }
import ./roles { Role }
import ./state { Line, State }

pub fn is_supervisor(user: User) -> Bool { user.role >= Role.supervisor.rank() }

// The lines that `user` may see, with their ids.
pub fn lines(db: State, user: User) -> List<(Text, Line)> {
  if is_supervisor(user) { db.lines.all().to_list() } else { [] }
}
