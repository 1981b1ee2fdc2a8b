// Writes times by a line's own clocks, wherever the reader is.
import locale
import time
import zone { LocalTime, Zone }
import ../../share/minutes { Minute, local_time }

// As in "09:05".
pub fn time_of_day(of_day: time.TimeOfDay) -> Text {
  "{of_day.hour.zero_pad(2)}:{of_day.minute.zero_pad(2)}"
}

pub fn clock(minute: Minute, line_zone: Zone) -> Text {
  time_of_day(local_time(minute, line_zone).time)
}

pub fn date_of(minute: Minute, line_zone: Zone) -> time.Date { local_time(minute, line_zone).date }

// As in "Mon, Mar 1".
pub fn day(date: time.Date) -> Text {
  "{locale.date(date, :short_weekday)}, {locale.date(date, :month_and_day)}"
}

pub fn day_and_clock(minute: Minute, line_zone: Zone) -> Text {
  "{day(date_of(minute, line_zone))}, {clock(minute, line_zone)}"
}

// How a stop that's going on is written: "since 09:05", or "09:05–now".
pub type GoingOn = since | until_now

// As in "09:05–09:20", or "Mon, Mar 1, 09:05–09:20" if it's dated.
pub fn range(
  start: Minute,
  end: Minute?,
  line_zone: Zone,
  is_dated: Bool = false,
  going_on: GoingOn = :since,
) -> Text {
  first = local_time(start, line_zone)
  (date, from) = (if is_dated { "{day(first.date)}, " } else { "" }, time_of_day(first.time))
  match (end, going_on) {
    (some(last), _) => "{date}{from}{up_to(first, local_time(last, line_zone))}"
    (none, :since) => "{date}since {from}"
    (none, :until_now) => "{date}{from}–now"
  }
}

// The rest of a range. It has the end's day if the clocks have gone all the way round, which takes
// 23 or 25 hours when they change.
fn up_to(start: LocalTime, end: LocalTime) -> Text {
  is_a_day_on = start.plus(24h) is some(next) and (end.date, end.time) >= (next.date, next.time)
  joint = if is_a_day_on { " to {day(end.date)}, " } else { "–" }
  "{joint}{time_of_day(end.time)}"
}

pub fn length(minutes: Int) -> Text { "{minutes.with_commas()} min" }
