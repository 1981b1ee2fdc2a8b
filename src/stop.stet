// One stop of one machine, as it's saved.
must only panic explicitly

import ../share/minutes { Minute }
import ./tracing { Reason }

pub type Note = Text where it.char_count() <= 200, "Keep the note to 200 characters."

// It takes in the minute `start`, but not the minute `end`, which is none while it's going on.
pub data Stop {
  machine_id: Text,
  reason: Reason,
  start: Minute,
  end: Minute?,
  note: Note = "",
  reported_by: Text,
} where start < (end else never_ends)

// This is later than any Minute.
pub const never_ends = 1 << 40

pub fn Stop.until(self) -> Int {
  claim every minute: Minute { @covers(minute) == (@start <= minute < result) }

  @end else never_ends
}

pub spec fn Stop.covers(self, minute: Int) -> Bool {
  @start <= minute and (if @end is some(end) { minute < end } else { true })
}

// Whether it has a minute from `start` up to `end`.
pub spec fn Stop.reaches_into(self, start: Int, end: Int) -> Bool {
  @start < end and (if @end is some(own_end) { start < own_end } else { true })
}

pub fn Stop.overlaps(self, other: Stop) -> Bool {
  claim result == any minute: Int { @covers(minute) and other.covers(minute) }

  later_start = max(@start, other.start)
  is_shared = later_start < @until() and later_start < other.until()
  prove is_shared == (@covers(later_start) and other.covers(later_start))
  is_shared
}

pub fn Stop.is_ahead_of(self, now: Minute) -> Bool {
  // A stop that has ended has only minutes that have passed, and one that's going on has begun.
  claim result == if @end is some(end) { end > now } else { not @covers(now) }

  @start > now or (@end else now) > now
}

// What a stop makes its machine's status, which is nothing once it has ended or been withdrawn.
pub fn reason_now(stop: Stop?) -> Reason? {
  if stop?.end is none { stop?.reason } else { none }
}

// How long it lasted, or has lasted so far.
pub fn Stop.minutes(self, now: Minute) -> Int { (@end else max(now, @start)) - @start }

// Whether this user's changing it to `became`, or withdrawing it, has to leave an entry. It
// needn't be if that only ends it now, gives it its reporter's own first note, or takes back a stop
// from this very minute.
pub fn Stop.needs_entry(self, became: Stop?, user_id: Str, now: Minute) -> Bool {
  // No minute that has already passed changes hands without an entry.
  claim if not result {
    every minute in 0..now {
      match became {
        some(stop) => stop.covers(minute) == @covers(minute)
          and stop.reason == @reason
          and stop.machine_id == @machine_id
        none => not @covers(minute)
      }
    }
  }

  // Nor does a stop vanish if it ever had a minute, even if the clock has been set back since.
  claim if not result and became is none { @end is none and @covers(now) and @minutes(now) == 0 }

  // Nor is a note reworded or taken off, or someone else's words put under the reporter's name.
  claim if not result and became is some(stop) and stop.note != @note {
    @note.is_empty() and user_id == stop.reported_by
  }

  stop = became else return @start != now or @end is not none
  if stop.start != @start { return true }
  end = if @end is none and stop.end == now { stop.end } else { @end }
  note = if @note.is_empty() and user_id == @reported_by { stop.note } else { @note }
  stop != Stop { ..self, end, note }
}

// Whether it ended in this very minute, and `became` is the same stop going on again.
pub fn Stop.is_carried_on_as(self, became: Stop?, now: Minute) -> Bool {
  // That changes no minute that has passed, and nothing that was said about the stop.
  claim if result {
    became is some(stop)
      and (stop.machine_id, stop.reason, stop.start, stop.note, stop.reported_by)
        == (@machine_id, @reason, @start, @note, @reported_by)
      and every minute in 0..now { stop.covers(minute) == @covers(minute) }
  }

  @end == now and became == Stop { ..self, end: none }
}
