import time

pub fn berlin() -> Zone { tzdata.load("Europe/Berlin") else never }

// Reads a time such as "2027-03-01T09:05".
pub fn wall(text: Str) -> LocalTime { LocalTime.read(text) else panic("that's no time") }

pub fn utc(text: Str) -> Minute {
  minute_of(time.parse("{text}:00Z") else panic("that's no time"))
}

test "a time that the clocks show twice is the one that has just passed" {
  (first, second) = (utc("2026-10-25T00:10"), utc("2026-10-25T01:10"))
  expect start_minute(berlin(), wall("2026-10-25T02:10"), first + 5) == first
  expect start_minute(berlin(), wall("2026-10-25T02:10"), second + 5) == second
}

test "a stop from 02:50 to 02:10, as the clocks go back, lasts twenty minutes" {
  start = start_minute(berlin(), wall("2026-10-25T02:50"), utc("2026-10-25T01:15"))
  expect end_minute(berlin(), wall("2026-10-25T02:10"), start) == start + 20
}

test "a time that the clocks skip is refused" {
  expect start_minute(berlin(), wall("2027-03-28T02:30"), utc("2027-03-29T00:00")) fails e
    and e.message == "The clocks went forward over that time."
}
