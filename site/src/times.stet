// Writes times by a line's own clocks, wherever the reader is.
import locale
import time
import zone { LocalTime }
import ../../share/minutes { Minute, moment_of }

// As in "09:05". A browser that doesn't know the zone shows UTC, and says so.
pub fn clock(minute: Minute, zone: Str) -> Text {
  is_known = locale.utc_offset(moment_of(minute), zone: zone) is not none
  "{hours(time_of(minute, zone))}{if is_known { "" } else { " UTC" }}"
}

pub fn time_of(minute: Minute, zone: Str) -> time.TimeOfDay {
  moment = moment_of(minute)
  time.time_of_day(moment + (locale.utc_offset(moment, zone: zone) else 0s))
}

pub fn hours(of_day: time.TimeOfDay) -> Text {
  "{of_day.hour.zero_pad(2)}:{of_day.minute.zero_pad(2)}"
}

pub fn date_of(minute: Minute, zone: Str) -> time.Date {
  locale.local_date(moment_of(minute), zone: zone) else time.date(moment_of(minute))
}

// As in "Mon, Mar 1".
pub fn day(date: time.Date) -> Text {
  "{locale.date(date, :short_weekday)}, {locale.date(date, :month_and_day)}"
}

pub fn day_and_clock(minute: Minute, zone: Str) -> Text {
  "{day(date_of(minute, zone))}, {clock(minute, zone)}"
}

// As in "09:05–09:20", or "since 09:05" for a stop that's going on.
pub fn range(start: Minute, end: Minute?, zone: Str) -> Text {
  last = end else return "since {clock(start, zone)}"
  joint = up_to(local(start, zone), local(last, zone))
  "{clock(start, zone)}{joint}{clock(last, zone)}"
}

// What goes between the times of a start and an end. That has the end's day if the clocks have gone
// all the way round, which takes 23 or 25 hours when they change.
pub fn up_to(start: LocalTime, end: LocalTime) -> Text {
  is_a_day_on = start.plus(24h) is some(next) and (end.date, end.time) >= (next.date, next.time)
  if is_a_day_on { " to {day(end.date)}, " } else { "–" }
}

fn local(minute: Minute, zone: Str) -> LocalTime {
  LocalTime { date: date_of(minute, zone), time: time_of(minute, zone) }
}

pub fn length(minutes: Int) -> Text { "{minutes.with_commas()} min" }
