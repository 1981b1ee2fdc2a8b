// How a supervisor lists a line's machines in order, and says who reports for each.
import calls { Edit }
import server/backend { Staff, Tx }
import ../share/unexplained { reads_as_unexplained }
import ./access
import ./corrections
import ./lines { Name, Settings }
import ./state { Machine, State }

pub data SetUpMachine { key id: Text, name: Name, operators: List<Text>, is_retired: Bool }
pub data SetUp { settings: Settings, machines: List<SetUpMachine> }

export query set_up(staff: Staff, db: State, line_id: Text) -> SetUp {
  SetUp {
    settings: lines.settings_of(access.line_to_set_up(db, staff, line_id)),
    machines: db.machines_of(line_id).map(((id, machine)) => SetUpMachine {
      id,
      name: machine.name,
      operators: machine.operators,
      is_retired: machine.is_retired,
    }),
  }
}

// Adds machines at the end of the line.
export mutation add(staff: Staff, edit db: State, edit tx: Tx, line_id: Text, names: List<Name>) {
  _ = access.line_to_set_up(db, staff, line_id)
  for name in names {
    id = tx.new_id()
    check_name_is_free(db, line_id, id, name)
    position = db.machines_of(line_id).last().map(((_, last)) => last.position + 1) else 0
    db.machines.insert(id, Machine { line_id, name, position })
  }
}

export mutation rename(staff: Staff, edit db: State, id: Text, change: Edit<Name>) -> Name {
  machine = access.machine_to_set_up(db, staff, id)
  name = change.over(machine.name)
  check_name_is_free(db, machine.line_id, id, name)
  db.machines.put(id, Machine { ..machine, name })
  name
}

fn check_name_is_free(db: State, line_id: Str, id: Str, name: Str) {
  if reads_as_unexplained(name) {
    fail calls.invalid(
      "“Unexplained” is what the board calls waiting with no fault behind it. Choose another name."
    )
  }

  for (other_id, other) in db.machines_of(line_id) {
    if other_id != id and lines.is_same_name(other.name, name) {
      fail calls.invalid("This line already has a machine called {other.name}.")
    }
  }
}

// Puts a machine just upstream of the one whose id is `before`, or else last.
export mutation move(staff: Staff, edit db: State, edit tx: Tx, id: Text, before: Text?) {
  machine = access.machine_to_set_up(db, staff, id)
  old_order = db.machines_of(machine.line_id).map(row => row.0)
  var order = old_order.filter(other => other != id)
  place = match before {
    some(next_id) => order.find(next_id)
      else fail calls.invalid("The machine that it was to go before is no longer on this line.")
    none => order.size
  }

  order.insert(place, id)
  if order == old_order { return }

  old_names = db.names_in_order(machine.line_id)
  for position, moved_id in order {
    _ = db.machines.update(moved_id, moved => { moved.position = position })
  }

  corrections.record_move(edit db, tx, id, machine, old_names)
}

// A machine that has stops is retired instead, so that the minutes charged to it stay with it. So
// is one that has entries in Corrections, which would lose its name.
export mutation remove(staff: Staff, edit db: State, id: Text) {
  machine = access.machine_to_set_up(db, staff, id)
  if db.open_stop(id) is not none {
    fail calls.invalid(
      "{machine.name} is reported as stopped. Have its operator end that stop first."
    )
  }

  if db.has_stops(id) or db.corrections.count_by(it => it.machine, id) > 0 {
    db.machines.put(id, Machine { ..machine, operators: [], is_retired: true })
  } else {
    db.machines.remove(id)
  }
}

export mutation bring_back(staff: Staff, edit db: State, id: Text) {
  db.machines.put(id, Machine { ..access.machine_to_set_up(db, staff, id), is_retired: false })
}

// This changes one person at a time, so that two supervisors can't undo each other's work.
export mutation set_assigned(
  staff: Staff,
  edit db: State,
  id: Text,
  user_id: Text,
  is_assigned: Bool,
) {
  var machine = access.machine_to_set_up(db, staff, id)
  if not is_assigned {
    machine.operators.retain(other => other != user_id)
  } else if machine.is_retired {
    fail calls.invalid("{machine.name} has been retired, so nobody reports for it.")
  } else if not db.names.has(user_id) {
    fail calls.not_found("That person no longer has an account.")
  } else if not machine.operators.has(user_id) {
    machine.operators.push(user_id)
  }

  db.machines.put(id, machine)
}

pub fn unassign_everywhere(edit db: State, user_id: Str) {
  for id in db.machines.all().keys() {
    _ = db.machines.update(id, machine => machine.operators.retain(other => other != user_id))
  }
}
