// What scenes do and read back. The plants that they start from are in plant.tests. Signing in is
// in account.tests and people.tests, and clocks.tests reads a date and a time.
import calls { Edit }
import test_tabs { BrowserTab, css }
import time
import uuid
import server/scenarios { TestClient, wait }
import ../share/minutes { Minute, moment_of }
import ./board
import ./clocks { utc, wall }
import ./corrections
import ./findings { Findings }
import ./lines { Name, Settings }
import ./machines
import ./past_stops { Report, ReportedStop }
import ./periods { Scale }
import ./plant { Plant }
import ./reporting { Press }
import ./state { PressId, Travel }
import ./stations { Station }
import ./tracing { Reason }

// ## Times
// A scene begins on Monday 2027-03-01, just after 09:00 UTC. A `clock` is a time on that day, such
// as "14:00".

pub fn monday_at(clock: Str) -> Minute { utc("2027-03-01T{clock}") }

pub fn wait_until(clock: Str) { wait(moment_of(monday_at(clock)) - Clock.now()) }

pub fn clock_of(minute: Minute) -> Text {
  of_day = time.time_of_day(moment_of(minute))
  "{of_day.hour.zero_pad(2)}:{of_day.minute.zero_pad(2)}"
}

// ## Setting up a line

// Three shifts, from 06:00 UTC.
pub fn usual_settings(name: Name) -> Settings {
  Settings { name, zone: "UTC", day_start: time.TimeOfDay.of(6, 0, 0) else never, shifts: 3 }
}

// Returns the ids of the line and of its machines.
pub fn add_line(supervisor: TestClient, name: Name, names: List<Name>) -> (Text, List<Text>) {
  id = supervisor.send(Server.lines.add(usual_settings(name)))
  supervisor.send(Server.machines.add(id, names))
  machine_ids = supervisor.send(Server.machines.set_up(id)).machines.map(machine => machine.id)
  (id, machine_ids)
}

pub fn set_zone(plant: Plant, zone: Str) {
  usual = usual_settings("Glass")
  _ = plant.admin.send(Server.lines.update(plant.line, Edit.of(usual, Settings { ..usual, zone })))
}

pub fn set_travel(supervisor: TestClient, line_id: Str, machine_id: Str, minutes: Travel) {
  listed = copy supervisor.send(Server.machines.set_up(line_id)).machines
  was = listed.first_where(it => it.id == machine_id)?.travel else panic("it isn't on that line")
  _ = supervisor.send(Server.machines.set_travel(machine_id, Edit.of(was, minutes)))
}

// ## Reporting stops

pub const press_again = "A newer report for Filler has come in. Check it, and press again."

// Presses one of the machine's buttons, on a screen that's up to date.
pub fn press(operator: TestClient, machine_id: Str, reason: Reason?) {
  _ = operator.send(Server.reporting.set_status(new_press(operator, machine_id), reason))
}

// The first press on a screen that shows what this operator's would now.
pub fn new_press(operator: TestClient, machine_id: Str) -> Press {
  first_press(machine_id, station(operator, machine_id).revision)
}

pub fn first_press(machine_id: Str, shown: Int) -> Press {
  Press { id: PressId { screen: uuid.v4(Random.bytes(16)), number: 1 }, machine_id, shown }
}

// A stop on the scene's first day, between two times such as "08:10".
pub fn on_monday(reason: Reason, start: Str, end: Str) -> Report {
  Report { reason, start: wall("2027-03-01T{start}"), end: wall("2027-03-01T{end}") }
}

pub fn add_stop(plant: Plant, machine_id: Str, reason: Reason, start: Str, end: Str) {
  plant.ann.send(Server.past_stops.add(machine_id, on_monday(reason, start, end)))
}

// ## Reading the server's replies

pub fn stations_of(operator: TestClient) -> List<Station> {
  operator.send(Server.stations.mine()).flat_map(line => line.stations)
}

pub fn station(operator: TestClient, machine_id: Str) -> Station {
  all = stations_of(operator)
  copy (all.first_where(it => it.machine.id == machine_id) else panic("it isn't theirs"))
}

// The stops that the machine's card lists, the newest first, as their forms would show them.
pub fn latest(operator: TestClient, machine_id: Str) -> List<ReportedStop> {
  station(operator, machine_id).latest.map(it => operator.send(Server.past_stops.one(it.id)))
}

// What the board finds in the period that the minute `at` is in, or else in the present one.
pub fn findings_in(plant: Plant, scale: Scale = :shift, at: Minute? = none) -> Findings {
  plant.admin.send(Server.board.traced(plant.line, scale, at)).findings
}

// That period's ranking, as in "Filler 20; unexplained 3". It leaves out the machines that caused
// no waiting, unless it `lists_all`.
pub fn blame(
  plant: Plant,
  scale: Scale = :shift,
  at: Minute? = none,
  lists_all: Bool = false,
) -> Text {
  found = findings_in(plant, scale, at)
  ranks =
    found.ranking.filter(it => lists_all or it.caused > 0).map(it => "{it.name} {it.caused}; ")
  "{ranks.join("")}unexplained {found.unexplained}"
}

// A machine's stops today, as in "fault 10:00–10:12 ann", with any note after the reporter.
pub fn stops_of(plant: Plant, machine_id: Str) -> List<Text> {
  found = findings_in(plant, :day)
  lane = found.lanes.first_where(it => it.machine_id == machine_id) else panic("no lane")
  lane.stops.map(stop => {
    logged = stop.logged
    end = logged.end.map(it => clock_of(it)) else "now"
    note = if logged.note.is_empty() { "" } else { " “{logged.note}”" }
    "{logged.reason.name} {clock_of(logged.start)}–{end} {logged.reporter}{note}"
  })
}

// How many entries the line's Corrections has, for the admin unless it's `seen_by` someone else.
pub fn entry_count(plant: Plant, seen_by: TestClient? = none) -> Int {
  (seen_by else plant.admin).send(Server.corrections.of_line(plant.line)).entries.size
}

// ## Reading the screens

// The headline on a machine's card, and what it says under that.
pub fn status_on(tab: BrowserTab, machine: Literal) -> List<Text> {
  tab.texts(css("[aria-label={machine}] .now div > *"))
}

// The rows that someone sees on the Corrections screen.
pub fn rows_for(person: TestClient, plant: Plant) -> List<Text> {
  tab = person.open_tab("/lines/{plant.line}/corrections")
  if tab.is_visible("There are no corrections to show.") { [] } else { tab.texts(css("tbody tr")) }
}
