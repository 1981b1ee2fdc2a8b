// One stop of one machine, as it's saved.
import ../share/minutes { Minute }
import ./tracing { Reason }

pub type Note = Text where it.char_count() <= 200, "Keep the note to 200 characters."

// It takes in the minute `start`, but not the minute `end`, which is none while it's going on.
pub data Stop {
  machine_id: Text,
  reason: Reason,
  start: Minute,
  end: Minute?,
  note: Note = "",
  reported_by: Text,
} where start < (end else never_ends)

// This is later than any Minute.
pub const never_ends = 1 << 40

pub fn Stop.until(self) -> Int { @end else never_ends }

pub spec fn Stop.covers(self, minute: Int) -> Bool {
  @start <= minute and (if @end is some(end) { minute < end } else { true })
}

pub fn Stop.overlaps(self, other: Stop) -> Bool {
  claim result == any minute: Int { @covers(minute) and other.covers(minute) }

  later_start = max(@start, other.start)
  is_shared = later_start < @until() and later_start < other.until()
  prove is_shared == (@covers(later_start) and other.covers(later_start))
  is_shared
}

pub fn Stop.is_ahead_of(self, now: Minute) -> Bool { @start > now or (@end else now) > now }

// How long it lasted, or has lasted so far.
pub fn Stop.minutes(self, now: Minute) -> Int { (@end else max(now, @start)) - @start }
