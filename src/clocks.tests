import time

pub fn berlin() -> Zone { tzdata.load("Europe/Berlin") else never }

// Reads a time such as "2027-03-01T09:05".
pub fn wall(text: Str) -> LocalTime { LocalTime.read(text) else panic("that's no time") }

pub fn utc(text: Str) -> Minute {
  minute_of(time.parse("{text}:00Z") else panic("that's no time"))
}
