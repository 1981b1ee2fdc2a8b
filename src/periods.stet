// The hour, shift, day or week that a board shows, by the line's own clocks.
import time
import zone { LocalTime, Zone }
import ../share/minutes { Minute, local_time, minute_of, moment_of }
import ./clocks
import ./state { Line }

pub type Scale = hour | shift | day | week

// It takes in the minute `start`, but not the minute `end`.
pub data Period { start: Minute, end: Minute } where start < end

// A mark on the time axis.
pub data Tick { minute: Minute, label: Text }

// Returns the period that `minute` is in. A day begins with its first shift, so a night shift
// belongs to the day on which it began, and a week begins with Monday's.
pub fn around(line: Line, scale: Scale, minute: Minute) -> Period {
  claim result.start <= minute < result.end

  line_zone = clocks.zone_of(line)
  wall = local_time(minute, line_zone)
  starts: List<Minute> = match scale {
    :hour => hour_starts(line_zone, minute)
    :shift => shift_starts(line, line_zone, days_from(wall.date, [-2, -1, 0, 1, 2]), line.shifts)
    :day => shift_starts(line, line_zone, days_from(wall.date, [-2, -1, 0, 1, 2]), 1)
    :week => shift_starts(line, line_zone, days_from(wall.date.monday(), [-7, 0, 7]), 1)
  }

  Period {
    start: starts.filter(start => start <= minute).max() else 0,
    end: starts.filter(start => start > minute).min() else panic("the next period is listed too"),
  }
}

// An hour begins when the clocks show a whole one, so it's longer where they change by half an
// hour.
fn hour_starts(line_zone: Zone, near: Minute) -> List<Minute> {
  var starts = List<Minute>()
  for minute in max(near - 120, 0)..=near + 120 {
    if local_time(minute, line_zone).time.minute == 0 { starts.push(minute) }
  }

  starts
}

fn days_from(date: time.Date, offsets: [Int]) -> List<time.Date> {
  offsets.filter_map(offset => date.plus_days(offset))
}

// Shifts change by the clock, so one is longer or shorter on a night when the clocks change.
fn shift_starts(line: Line, line_zone: Zone, dates: [time.Date], shifts: Int) -> List<Minute> {
  var starts = List<Minute>()
  for date in dates {
    for shift in 0..shifts {
      wall = LocalTime { date, time: line.day_start }.plus(24h / shifts * shift) else continue
      starts.push(match line_zone.to_moment(wall) {
        :unique(moment) | :ambiguous(moment, _) | :skipped(_, moment) => minute_of(moment)
      })
    }
  }

  starts
}

// Marks the period at even steps of the line's clocks, from its start.
pub fn ticks(period: Period, line_zone: Zone) -> List<Tick> {
  (step, pattern) = tick_style((period.end - period.start) / 60)
  first = minute_of_day(line_zone, period.start)
  var marks = List<Tick>()
  for minute in period.start..period.end by 10 {
    if (minute_of_day(line_zone, minute) - first) % step == 0 {
      marks.push(Tick { minute, label: line_zone.format(pattern, moment_of(minute)) })
    }
  }

  marks
}

fn minute_of_day(line_zone: Zone, minute: Minute) -> Int {
  local_time(minute, line_zone).time.ms_since_midnight() / 60_000
}

// Gives the minutes between marks, and how they're labeled.
table tick_style(hours: Int) -> (Int, Str) {
  0..=1   => (10, "%H:%M")
  2..=13  => (60, "%H:%M")
  14..=25 => (120, "%H:%M")
  else    => (1440, "%a %-d")
}
