// Compares the findings with a slow, plain model, on lines that are full of stops.

// A machine runs for `gap` minutes, and then stops for `length`.
data Step { gap: Few, length: Few, reason: Reason }

type Few = Int where 0 <= it <= 6

// The last stop is left going on if its length is 0.
fn log_of(steps: [Step]) -> Log {
  var stops = List<LoggedStop>(), at = 0
  for i, step in steps {
    is_open = step.length == 0 and i == steps.size - 1
    (start, end) = (at + step.gap, at + step.gap + max(step.length, 1))
    stops.push(LoggedStop {
      id: "",
      reason: step.reason,
      start,
      end: if is_open { none } else { end },
      note: "",
      reporter: "",
    })

    at = end
  }

  Log { machine_id: "", name: "", stops }
}

fn reason_at(log: Log, minute: Int) -> Reason? {
  log.stops.first_where(it => it.start <= minute and minute < (it.end else minute + 1))?.reason
}

fn model_culprit(logs: [Log], place: Int, minute: Int) -> Int? {
  direction = if reason_at(logs[place], minute) == some(:no_bottles) { -1 } else { 1 }
  var other = place + direction
  while 0 <= other < logs.size {
    if reason_at(logs[other], minute) == some(:fault) { return other }
    other += direction
  }

  none
}

// The nearest machine upstream whose gap is still arriving, and when its latest fault ended.
fn model_gap(machines: [Made], place: Int, minute: Int) -> (Int, Minute)? {
  if reason_at(log_of(machines[place].steps), minute) != some(:no_bottles) { return none }
  var travel = 0
  for other in reverse 0..place {
    travel += machines[other + 1].travel
    latest = log_of(machines[other].steps).stops
      .last_where(it => it.reason is :fault and it.start <= minute)
    if latest?.end is some(end) and minute < end + travel { return (other, end) }
  }

  none
}

data Made { steps: List<Step>, travel: Few }

// What the board would be given for a period from `start`.
fn logs_from(machines: [Made], start: Int) -> List<Log> {
  List.filled_by(machines.size, place => {
    stops = log_of(machines[place].steps).stops
    earlier = stops.filter(it => it.end is some(end) and end <= start)
    Log {
      machine_id: "",
      name: "",
      stops: stops[earlier.size..],
      to_end: machines[place + 1..].sum(it => Int(it.travel)),
      earlier_fault_end: earlier.last_where(it => it.reason is :fault)?.end,
    }
  })
}

test "every figure agrees with tracing each minute by hand" (
  machines: List<Made>,
  start: Few,
  now: u8,
) {
  logs = machines.map(it => log_of(it.steps))
  found = of_period(logs_from(machines, start), Period { start, end: start + 30 }, now % 50)

  var caused = List.filled(logs.size, 0), starved = List.filled(logs.size, 0), unexplained = 0
  var by_fault = Map<(Int, Minute), Int>()  // by the machine's place and the fault's start
  for minute in start..min(start + 30, Int(now % 50)) {
    for place, log in logs {
      drawn =
        found.lanes[place].stops.flat_map(it => it.charges.filter(c => c.from <= minute < c.to))
      if reason_at(log, minute) is none | some(:fault) {
        expect drawn.is_empty()
        continue
      }

      in_fault = model_culprit(logs, place, minute)
      gap = if in_fault is none { model_gap(machines, place, minute) } else { none }
      culprit = if gap is some((source, _)) { some(source) } else { in_fault }
      expect drawn.size == 1 and drawn[0].culprit.map(it => Int(it)) == culprit
      expect drawn[0].fault_ended == gap.map(it => it.1)
      if culprit is some(blamed) {
        caused[blamed] += 1
        if blamed < place { starved[blamed] += 1 }
        fault = logs[blamed].stops.last_where(it => it.reason is :fault and it.start <= minute)
        by_fault.get_or_insert((blamed, fault?.start else never), 0) += 1
      } else {
        unexplained += 1
      }
    }
  }

  expect found.unexplained == unexplained
  expect found.ranking.map(it => it.caused) == caused.sorted().reversed()
  for rank in found.ranking {
    expect (rank.caused, rank.starved) == (caused[rank.place], starved[rank.place])
    stops = found.lanes[rank.place].stops
    for stop in stops {
      expect stop.caused == (by_fault.get((rank.place, stop.logged.start)) else 0)
    }

    expect stops.filter(it => it.logged.reason is :fault).sum(it => it.to - it.from)
      == rank.in_fault
  }
}
