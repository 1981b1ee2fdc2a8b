// Writes times by a line's own clocks, wherever the reader is.
import locale
import time
import zone { LocalTime, Zone }
import ../../share/minutes { Minute, moment_of }

// As in "09:05".
pub fn clock(minute: Minute, zone: Zone) -> Text { hours(local(minute, zone).time) }

pub fn hours(of_day: time.TimeOfDay) -> Text {
  "{of_day.hour.zero_pad(2)}:{of_day.minute.zero_pad(2)}"
}

pub fn date_of(minute: Minute, zone: Zone) -> time.Date { local(minute, zone).date }

// As in "Mon, Mar 1".
pub fn day(date: time.Date) -> Text {
  "{locale.date(date, :short_weekday)}, {locale.date(date, :month_and_day)}"
}

pub fn day_and_clock(minute: Minute, zone: Zone) -> Text {
  "{day(date_of(minute, zone))}, {clock(minute, zone)}"
}

// As in "09:05–09:20", or "since 09:05" for a stop that's going on.
pub fn range(start: Minute, end: Minute?, zone: Zone) -> Text {
  last = end else return "since {clock(start, zone)}"
  joint = up_to(local(start, zone), local(last, zone))
  "{clock(start, zone)}{joint}{clock(last, zone)}"
}

// What goes between the times of a start and an end. That has the end's day if the clocks have gone
// all the way round, which takes 23 or 25 hours when they change.
pub fn up_to(start: LocalTime, end: LocalTime) -> Text {
  is_a_day_on = start.plus(24h) is some(next) and (end.date, end.time) >= (next.date, next.time)
  if is_a_day_on { " to {day(end.date)}, " } else { "–" }
}

pub fn local(minute: Minute, zone: Zone) -> LocalTime { zone.to_local(moment_of(minute)) }

pub fn length(minutes: Int) -> Text { "{minutes.with_commas()} min" }
