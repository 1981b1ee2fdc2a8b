// Lays a line's stops out minute by minute for tracing.stet, and gathers its answers into what the
// board shows. Minutes are counted here from the start of the period that's being traced.
import ../share/minutes { Minute }
import ./tracing { Gaps, Reason, Snapshot }

// A stop, which takes in the minute `start` but not the minute `end`.
pub data Span { start: Size, end: Size, reason: Reason }

// `lanes` has each machine's stops, in the line's order, and the period starts at `origin`.
pub fn snapshots(
  lanes: [List<Span>],
  gaps: Frozen<List<Gaps>>,
  origin: Minute,
  length: Size,
) -> List<Snapshot> {
  claim result.size == length
  claim every minute in result {
    minute.machines.size == lanes.size and identical(minute.gaps, gaps)
  }

  claim every minute in 0..length {
    result[minute].minute == origin + minute and every place in 0..lanes.size {
      is_as_reported(lanes[place], minute, result[minute].machines[place])
    }
  }

  painted = lanes.map(spans => paint(spans, length))
  List.filled_by(length, minute => Snapshot {
    minute: origin + minute,
    machines: painted.map(lane => lane[minute]),
    gaps,
  })
}

// A machine is stopped just in the minutes of its stops, and for the reason that was given.
spec fn is_as_reported(spans: [Span], minute: Int, state: Reason?) -> Bool {
  match state {
    some(reason) => any span in spans { span.start <= minute < span.end and span.reason == reason }
    none => every span in spans { minute < span.start or span.end <= minute }
  }
}

fn paint(spans: [Span], length: Size) -> List<Reason?> {
  claim result.size == length
  claim every minute in 0..length { is_as_reported(spans, minute, result[minute]) }

  var lane = List<Reason?>.filled(length, none)
  for span in spans {
    for minute in span.start..min(span.end, length) { lane[minute] = span.reason }
  }

  lane
}

// Some minutes of a wait that all have the same culprit, or that are all unexplained. If they were
// spent waiting for a gap, `fault_ended` says when its fault ended.
pub data Stretch { start: Size, end: Size, culprit: Size?, fault_ended: Minute? = none }

// Cuts one machine's wait wherever its culprit changes, and where a gap begins or ends.
pub fn stretches(minutes: [Snapshot], place: Size, start: Size, end: Size) -> List<Stretch> {
  require start <= end <= minutes.size
  proved require every minute in minutes { place < minute.machines.size }
  claim result.sum(stretch => stretch.end - stretch.start) == end - start
  claim every i in 1..result.size { result[i - 1].end == result[i].start }
  claim if start < end {
    result.size > 0 and result[0].start == start and result[result.size - 1].end == end
  }

  claim every stretch in result {
    start <= stretch.start < stretch.end <= end and every minute in stretch.start..stretch.end {
      minutes[minute].culprit(place) == stretch.culprit
        and minutes[minute].fault_ended(stretch.culprit) == stretch.fault_ended
    }
  }

  var found = List<Stretch>(), since = start
  for minute in start..end {
    invariant start <= since <= minute and (since == minute or minute < end)
    invariant if found.is_empty() {
      since == start
    } else {
      found[0].start == start and found[found.size - 1].end == since
    }

    invariant found.sum(stretch => stretch.end - stretch.start) == since - start
    invariant every earlier in since..minute {
      minutes[earlier].culprit(place) == minutes[minute].culprit(place)
        and minutes[earlier].fault_ended(minutes[minute].culprit(place))
          == minutes[minute].fault_ended(minutes[minute].culprit(place))
    }

    culprit = minutes[minute].culprit(place)
    fault_ended = minutes[minute].fault_ended(culprit)
    if minute + 1 == end
        or minutes[minute + 1].culprit(place) != culprit
        or minutes[minute + 1].fault_ended(culprit) != fault_ended {
      found.push(Stretch { start: since, end: minute + 1, culprit, fault_ended })
      since = minute + 1
    }
  }

  found
}

pub fn minutes_in_fault(minutes: [Snapshot], place: Size) -> Int {
  minutes.count(minute => minute.has_fault(place))
}

// Returns the machines' places, starting with the one that caused the most waiting. Their own
// minutes in fault break a tie.
pub fn ranking(caused: [Int], in_fault: [Int]) -> List<Size> {
  require caused.size == in_fault.size
  claim result.size == caused.size and every place in 0..caused.size { result.has(place) }
  claim is_permutation(result, range_list(0, caused.size))
  claim every i in 1..result.size {
    (caused[result[i - 1]], in_fault[result[i - 1]]) >= (caused[result[i]], in_fault[result[i]])
  }

  var places: List<Size> = List.filled_by(caused.size, place => place)
  places.sort_by(place => (-caused[place], -in_fault[place]))
  places
}
