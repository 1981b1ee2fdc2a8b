// The plant's lines, and their names, clocks and shifts.
import calls { Edit }
import text_search
import time
import tzdata
import unicode
import server/backend { Now, Staff, Tx, User }
import ../share/minutes { Minute, minute_of }
import ../share/zone_rules { ZoneRules }
import ./access
import ./board
import ./clocks
import ./corrections
import ./findings { Rank }
import ./flow { MachineNow }
import ./periods
import ./state { Line, State }

pub type Name = state.Name
pub type ShiftCount = state.ShiftCount

pub data Settings { name: Name, zone: Text, day_start: time.TimeOfDay, shifts: ShiftCount }

// `worst` has the machines that have caused the most waiting this shift, if any has caused some.
pub data ListedLine {
  key id: Text,
  name: Text,
  zone_rules: ZoneRules,
  machines: List<MachineNow>,
  worst: List<Rank>,
}

export query list(user: User, now: Now, db: State) -> List<ListedLine> {
  claim succeeds and every listed in result {
    access.has_line(db, user, listed.id)
      and every shown in listed.machines { flow.is_as_saved(db, listed.id, shown) }
  }

  claim succeeds and every id: Text {
    if access.has_line(db, user, id) {
      any listed in result { listed.id == id }
    }
  }

  access.lines(db, user).map(((id, line)) => listed_line(db, id, line, minute_of(now)))
}

fn listed_line(db: State, id: Str, line: Line, now: Minute) -> ListedLine {
  found = board.findings_of(db, id, periods.around(line, :shift, now), now)
  ListedLine {
    id,
    name: line.name,
    zone_rules: clocks.rules_of(line.zone),
    machines: flow.of_line(db, id, now),
    worst: found.worst,
  }
}

// The first few time zones that have `typed` in their names.
export query zones(_: Staff, typed: Text) -> List<Text> {
  wanted = typed.trim().replace(" ", "_")
  var names = tzdata.names().filter(name => text_search.contains(name, wanted))
  names.truncate(20)
  names
}

// Returns the new line's id.
export mutation add(_: Staff, edit db: State, edit tx: Tx, settings: Settings) -> Text {
  id = tx.new_id()
  db.lines.insert(id, checked_line(db, id, settings))
  id
}

export mutation update(
  staff: Staff,
  edit db: State,
  edit tx: Tx,
  id: Text,
  change: Edit<Settings>,
) -> Settings {
  saved = access.line_to_set_up(db, staff, id)
  settings = change.over(settings_of(saved))
  line = checked_line(db, id, settings)
  corrections.record_schedule(edit db, tx, id, saved.schedule(), line.schedule())
  db.lines.put(id, line)
  settings
}

export mutation delete(staff: Staff, edit db: State, id: Text) {
  line = access.line_to_set_up(db, staff, id)
  if db.corrections.count_by(it => it.line, id) > 0 {
    fail calls.invalid("{line.name} has entries in Corrections, so it can't be deleted.")
  }

  if db.machines.count_by(it => it.line, id) > 0 {
    fail calls.invalid("{line.name} still has machines, so it can't be deleted.")
  }

  db.lines.remove(id)
}

pub fn settings_of(line: Line) -> Settings {
  Settings { name: line.name, zone: line.zone, day_start: line.day_start, shifts: line.shifts }
}

fn checked_line(db: State, id: Str, settings: Settings) -> Line {
  Settings { name, zone, day_start, shifts } = settings
  for other_id, other in db.lines.all().to_map() {
    if other_id != id and is_same_name(other.name, name) {
      fail calls.invalid("There's already a line called {other.name}.", field: "name")
    }
  }

  if tzdata.load(zone) is none {
    fail calls.invalid("Choose a time zone from the list, such as Europe/Berlin.", field: "zone")
  }

  Line { name, zone, day_start, shifts }
}

pub fn is_same_name(a: Str, b: Str) -> Bool { unicode.name_key(a) == unicode.name_key(b) }
