// Stops are reported and charged in whole minutes, counted from the start of 1970 in UTC.
import zone { LocalTime, Zone }

// The last minute is in the year 9575, so every Minute has a date.
pub type Minute = Int where 0 <= it <= 4_000_000_000

// How long ago a press can say that a machine stopped.
pub type MinutesAgo = Int where it is 1 | 2 | 5 | 10, "Choose 1, 2, 5 or 10 minutes ago."

// The minute that `moment` falls in, or the nearest that there is.
pub fn minute_of(moment: Moment) -> Minute {
  claim if 0 <= moment.seconds() <= 4_000_000_000 * 60 {
    result * 60 <= moment.seconds() < (result + 1) * 60
  }

  (moment.seconds() / 60).clamp(0, 4_000_000_000)
}

pub fn moment_of(minute: Minute) -> Moment { Moment.from_seconds(minute * 60) }

// What a line's clocks show in this minute.
pub fn local_time(minute: Minute, line_zone: Zone) -> LocalTime {
  line_zone.to_local(moment_of(minute))
}
