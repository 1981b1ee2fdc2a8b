import time
import ../share/minutes { local_time }

pub fn berlin() -> Zone { tzdata.load("Europe/Berlin") else never }

// Reads a time such as "2027-03-01T09:05".
pub fn wall(text: Str) -> LocalTime { LocalTime.read(text) else panic("that's no time") }

pub fn utc(text: Str) -> Minute {
  minute_of(time.parse("{text}:00Z") else panic("that's no time"))
}

test "the rules that a page is sent show any minute as the forms do, in every zone" (
  minute: Minute,
) {
  this_year = utc("2027-01-01T00:00") + minute % (365 * 24 * 60)
  for name in tzdata.names() {
    (sent, own) = (rules_of(name).load(), tzdata.load(name) else never)
    for at in [minute, this_year] { expect local_time(at, sent) == local_time(at, own) }
  }
}
