// Converts between saved minutes and the times that the clocks on a line's wall show.
//
// Here and on the page, `zone` is a time zone's name, `zone_rules` is what the page is sent, and
// `line_zone` has been loaded from either.
must only panic explicitly

import calls
import tzdata
import zone { LocalTime, Zone }
import ../share/minutes { Minute, minute_of, moment_of }
import ../share/zone_rules { ZoneRules }
import ./state { Line, State }

pub fn zone_of(line: Line) -> Zone {
  tzdata.load(line.zone) else panic("a line's zone is checked when it's saved")
}

pub fn rules_of(zone: Str) -> ZoneRules {
  ZoneRules { tzif: tzdata.tzif(zone) else panic("a line's zone is checked when it's saved") }
}

pub fn zone_at(db: State, machine_id: Str) -> Zone { zone_of(db.line_of(machine_id).1) }

// As in "Mon 1 Mar, 09:05".
pub fn describe(line_zone: Zone, minute: Minute) -> Text {
  line_zone.format("%a %-d %b, %H:%M", moment_of(minute))
}

// The minutes that a typed time could stand for, the earlier first. There are two on the night that
// the clocks go back, since they show some times twice.
pub fn minutes_showing(line_zone: Zone, wall: LocalTime, field: Literal) -> List<Minute> {
  match line_zone.to_moment(wall) {
    :unique(moment) => [minute_of(moment)]
    :ambiguous(first, last) => [minute_of(first), minute_of(last)]
    :skipped(_, _) => fail calls.invalid("The clocks went forward over that time.", field: field)
  }
}

// Whether the clocks show two minutes to be as far apart as they are.
pub fn are_set_alike(line_zone: Zone, minute: Minute, other: Minute) -> Bool {
  line_zone.offset_at(moment_of(minute)).seconds == line_zone.offset_at(moment_of(other)).seconds
}
