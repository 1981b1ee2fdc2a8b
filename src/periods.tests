import ./clocks { berlin, utc }
import ./state { ShiftCount }

fn line_in(zone_name: Str, hour: Int, shifts: ShiftCount = 3) -> Line {
  Line {
    name: "Glass",
    zone: zone_name,
    day_start: time.TimeOfDay.of(hour, 0, 0) else never,
    shifts,
  }
}

fn between(start: Str, end: Str) -> Period { Period { start: utc(start), end: utc(end) } }

test "the small hours of Monday belong to Sunday's night shift, day and week" {
  (line, night) = (line_in("UTC", 6), utc("2027-03-01T05:59"))
  expect around(line, :hour, night) == between("2027-03-01T05:00", "2027-03-01T06:00")
  expect around(line, :shift, night) == between("2027-02-28T22:00", "2027-03-01T06:00")
  expect around(line, :day, night) == between("2027-02-28T06:00", "2027-03-01T06:00")
  expect around(line, :week, night) == between("2027-02-22T06:00", "2027-03-01T06:00")
  expect around(line, :shift, night + 1) == between("2027-03-01T06:00", "2027-03-01T14:00")
}

test "the night shift has nine hours when the clocks go back, and seven when they go forward" {
  line = line_in("Europe/Berlin", 6)
  expect around(line, :shift, utc("2026-10-25T01:00"))
    == between("2026-10-24T20:00", "2026-10-25T05:00")
  expect around(line, :shift, utc("2027-03-28T01:00"))
    == between("2027-03-27T21:00", "2027-03-28T04:00")
}

test "an hour follows the line's clocks" {
  expect around(line_in("Asia/Kolkata", 6), :hour, utc("2027-03-01T09:00"))
    == between("2027-03-01T08:30", "2027-03-01T09:30")
}

test "each period begins where the last one ended, so no minute is in two or in none" (
  scale: Scale,
  shifts: ShiftCount,
  hour: time.Hour,
  offset: u16,
) {
  line = line_in(each("Europe/Berlin", "America/Santiago", "Asia/Kathmandu"), hour, shifts)
  minute = utc(each("2026-10-24T00:00", "2027-03-27T00:00", "2027-04-03T00:00")) + offset % 3_000
  period = around(line, scale, minute)
  expect period.start <= minute < period.end
  expect around(line, scale, period.end).start == period.end
  expect around(line, scale, period.start - 1).end == period.start
}

test "no minute is in two hours where the clocks change by half an hour, or at a quarter to" {
  line = line_in(each("Australia/Lord_Howe", "Pacific/Chatham"), 6)
  night = utc(each("2026-09-26T12:00", "2026-10-03T12:00", "2027-04-03T12:00"))
  for minute in night..night + 6 * 60 by 5 {
    period = around(line, :hour, minute)
    expect around(line, :hour, period.start) == period
    expect around(line, :hour, period.end - 1) == period
  }
}

test "an hour has 90 minutes when the clocks change by half of one" {
  expect around(line_in("Australia/Lord_Howe", 6), :hour, utc("2027-04-03T15:10"))
    == between("2027-04-03T14:00", "2027-04-03T15:30")
}

test "the axis is marked by the line's clocks" {
  shift = ticks(between("2027-03-01T05:00", "2027-03-01T13:00"), berlin())
  expect shift.size == 8 and shift[1] == Tick { minute: utc("2027-03-01T06:00"), label: "07:00" }
  week = ticks(between("2027-03-01T05:00", "2027-03-08T05:00"), berlin())
  expect week.size == 7 and week[1] == Tick { minute: utc("2027-03-02T05:00"), label: "Tue 2" }
}
