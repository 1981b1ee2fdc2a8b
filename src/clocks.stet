// Converts between saved minutes and the times that the clocks on a line's wall show.
must only panic explicitly

import calls
import tzdata
import zone { LocalTime, Zone }
import ../share/minutes { Minute, minute_of, moment_of }
import ./state { Line, State }

pub fn zone_of(line: Line) -> Zone {
  tzdata.load(line.zone) else panic("a line's zone is checked when it's saved")
}

pub fn zone_at(db: State, machine_id: Str) -> Zone { zone_of(db.line_of(machine_id).1) }

pub fn local(clocks: Zone, minute: Minute) -> LocalTime { clocks.to_local(moment_of(minute)) }

// As in "Mon 1 Mar, 09:05".
pub fn describe(clocks: Zone, minute: Minute) -> Text {
  clocks.format("%a %-d %b, %H:%M", moment_of(minute))
}

// On the night that the clocks go back, they show some times twice. Stops are mostly reported soon
// after they happen, so this takes the second unless that's after `latest`.
pub fn start_minute(clocks: Zone, wall: LocalTime, latest: Minute) -> Minute {
  (first, last) = minutes_showing(clocks, wall, field: "start")
  if last <= latest { last } else { first }
}

// Of a time that the clocks show twice, this takes the first that's after the stop's start.
pub fn end_minute(clocks: Zone, wall: LocalTime, start: Minute) -> Minute {
  (first, last) = minutes_showing(clocks, wall, field: "end")
  if first > start { first } else { last }
}

fn minutes_showing(clocks: Zone, wall: LocalTime, field: Literal = "") -> (Minute, Minute) {
  match clocks.to_moment(wall) {
    :unique(moment) => (minute_of(moment), minute_of(moment))
    :ambiguous(first, last) => (minute_of(first), minute_of(last))
    :skipped(_, _) => fail calls.invalid("The clocks went forward over that time.", field: field)
  }
}
