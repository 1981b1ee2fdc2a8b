// How a supervisor lists a line's machines in order, with their operators and travel times.
import calls { Edit }
import server/backend { Staff, Tx }
import ../share/unexplained { reads_as_unexplained }
import ./access
import ./corrections
import ./lines { Name, Settings }
import ./state { Machine, Machines, State, Travel }

pub data SetUpMachine {
  key id: Text,
  name: Name,
  operators: List<Text>,
  is_retired: Bool,
  travel: Travel,
}

pub data SetUp { settings: Settings, machines: List<SetUpMachine> }

export query set_up(staff: Staff, db: State, line_id: Text) -> SetUp {
  SetUp {
    settings: lines.settings_of(access.line_to_set_up(db, staff, line_id)),
    machines: db.machines_of(line_id).map(((id, machine)) => SetUpMachine {
      id,
      name: machine.name,
      operators: machine.operators,
      is_retired: machine.is_retired,
      travel: machine.travel,
    }),
  }
}

// Adds machines at the end of the line.
export mutation add(staff: Staff, edit db: State, edit tx: Tx, line_id: Text, names: List<Name>) {
  _ = access.line_to_set_up(db, staff, line_id)
  for name in names {
    invariant every other: Text {
      if (old db).machines.row(other) is some(machine) { db.machines.row(other) == machine }
    }

    id = tx.new_id()
    check_name_is_free(db, line_id, id, name)
    position = db.machines_of(line_id).last().map(((_, last)) => last.position + 1) else 0
    db.machines.insert(id, Machine { line_id, name, position })
  }
}

export mutation rename(
  staff: Staff,
  edit db: State,
  edit tx: Tx,
  id: Text,
  change: Edit<Name>,
) -> Name {
  machine = access.machine_to_set_up(db, staff, id)
  name = change.over(machine.name)
  check_name_is_free(db, machine.line_id, id, name)
  corrections.record_renaming(edit db, tx, id, machine.name, name)
  db.machines.put(id, Machine { ..machine, name })
  name
}

fn check_name_is_free(db: State, line_id: Str, id: Str, name: Str) {
  if reads_as_unexplained(name) {
    fail calls.invalid(
      "“Unexplained” is what the board calls waiting with no fault behind it. Choose another name."
    )
  }

  for (other_id, other) in db.machines_of(line_id) {
    if other_id != id and lines.is_same_name(other.name, name) {
      fail calls.invalid("This line already has a machine called {other.name}.")
    }
  }
}

export mutation set_travel(
  staff: Staff,
  edit db: State,
  edit tx: Tx,
  id: Text,
  change: Edit<Travel>,
) -> Travel {
  machine = access.machine_to_set_up(db, staff, id)
  travel = change.over(machine.travel)
  corrections.record_travel(edit db, tx, id, machine, travel)
  db.machines.put(id, Machine { ..machine, travel })
  travel
}

// Puts a machine just upstream of the one whose id is `before`, or else last.
export mutation move(staff: Staff, edit db: State, edit tx: Tx, id: Text, before: Text?) {
  machine = access.machine_to_set_up(db, staff, id)
  order = order_after_move(db, machine.line_id, id, before)
  if order == db.machines_of(machine.line_id).map(row => row.0) { return }

  old_names = db.names_in_order(machine.line_id)
  renumber(edit db.machines, order)

  // So if this machine has no stops and no travel time, no blame moves, and there's nothing to
  // record.
  prove every one: Text {
    every other: Text {
      if one != id and other != id and order.has(one) and order.has(other) {
        db.is_upstream(one, other) == (old db).is_upstream(one, other)
      }
    }
  }

  corrections.record_move(edit db, tx, id, machine, old_names)
}

fn order_after_move(db: State, line_id: Str, id: Str, before: Text?) -> List<Text> {
  claim if succeeds {
    every other: Text {
      result.has(other) == (other == id or db.machines.row(other)?.line_id == line_id)
    }
  }

  // The other machines keep their order.
  claim if succeeds {
    every later in 0..result.size {
      every earlier in 0..later {
        result[earlier] == id
          or result[later] == id
          or db.is_upstream(result[earlier], result[later])
      }
    }
  }

  var order = db.machines_of(line_id).map(row => row.0).filter(other => other != id)
  place = match before {
    some(next_id) => order.find(next_id)
      else fail calls.invalid("The machine that it was to go before is no longer on this line.")
    none => order.size
  }

  order.insert(place, id)
  order
}

fn renumber(edit machines: Machines, order: [Text]) {
  claim every id: Text {
    is_renumbered(id, (old machines).row(id), machines.row(id), order)
  }

  for position, moved_id in order {
    invariant every id: Text {
      is_renumbered(id, (old machines).row(id), machines.row(id), order[..position])
    }

    _ = machines.update(moved_id, moved => { moved.position = position })
  }
}

// A machine that's in `order` has its place there as its position, and nothing else has changed.
spec fn is_renumbered(id: Str, was: Machine?, became: Machine?, order: [Text]) -> Bool {
  (some(previous), some(machine)) = (was, became) else return was is none and became is none
  if not order.has(id) { return identical(machine, previous) }
  identical(machine, Machine { ..previous, position: machine.position })
    and 0 <= machine.position < order.size
    and order[machine.position] == id
}

// A machine that has stops is retired instead, so that the minutes charged to it stay with it. So
// is one whose travel time counts for others' stops, and one that has entries in Corrections, which
// would lose its name.
export mutation remove(staff: Staff, edit db: State, id: Text) {
  machine = access.machine_to_set_up(db, staff, id)
  if db.open_stop(id) is not none {
    fail calls.invalid(
      "{machine.name} is reported as stopped. Have its operator end that stop first."
    )
  }

  if db.bears_on_blame(id, machine) or db.corrections.count_by(it => it.machine, id) > 0 {
    db.machines.put(id, Machine { ..machine, operators: [], is_retired: true })
  } else {
    db.machines.remove(id)
    db.revisions.remove(id)
  }
}

export mutation bring_back(staff: Staff, edit db: State, id: Text) {
  db.machines.put(id, Machine { ..access.machine_to_set_up(db, staff, id), is_retired: false })
}

// This changes one person at a time, so that two supervisors can't undo each other's work.
export mutation set_assigned(
  staff: Staff,
  edit db: State,
  id: Text,
  user_id: Text,
  is_assigned: Bool,
) {
  var machine = access.machine_to_set_up(db, staff, id)
  if not is_assigned {
    machine.operators.retain(other => other != user_id)
  } else if machine.is_retired {
    fail calls.invalid("{machine.name} has been retired, so nobody reports for it.")
  } else if not db.names.has(user_id) {
    fail calls.not_found("That person no longer has an account.")
  } else if not machine.operators.has(user_id) {
    machine.operators.push(user_id)
  }

  db.machines.put(id, machine)
}

pub fn unassign_everywhere(edit db: State, user_id: Str) {
  for id in db.machines.all().keys() {
    _ = db.machines.update(id, machine => machine.operators.retain(other => other != user_id))
  }
}
