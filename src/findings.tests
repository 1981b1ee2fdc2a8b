// Compares the findings with a slow, plain model, on lines that are full of stops.

// A machine runs for `gap` minutes, and then stops for `length`.
data Step { gap: Few, length: Few, reason: Reason }

type Few = Int where 0 <= it <= 6

// The last stop is left going on if its length is 0.
fn log_of(steps: [Step]) -> Log {
  var entries = List<Entry>(), at = 0
  for i, step in steps {
    is_open = step.length == 0 and i == steps.size - 1
    (start, end) = (at + step.gap, at + step.gap + max(step.length, 1))
    entries.push(Entry {
      id: "",
      reason: step.reason,
      start,
      end: if is_open { none } else { end },
      note: "",
      reporter: "",
    })

    at = end
  }

  Log { machine_id: "", name: "", entries }
}

fn reason_at(log: Log, minute: Int) -> Reason? {
  log.entries.first_where(it => it.start <= minute and minute < (it.end else minute + 1))?.reason
}

fn model_culprit(logs: [Log], place: Int, minute: Int) -> Int? {
  direction = if reason_at(logs[place], minute) == some(:no_bottles) { -1 } else { 1 }
  var other = place + direction
  while 0 <= other < logs.size {
    if reason_at(logs[other], minute) == some(:fault) { return other }
    other += direction
  }

  none
}

test "every figure agrees with tracing each minute by hand" (
  machines: List<List<Step>>,
  start: Few,
  now: u8,
) {
  logs = machines.map(steps => log_of(steps))
  found = of_period(logs, Period { start, end: start + 30 }, now % 50)

  var caused = List.filled(logs.size, 0), starved = List.filled(logs.size, 0), unexplained = 0
  for minute in start..min(start + 30, Int(now % 50)) {
    for place, log in logs {
      drawn =
        found.lanes[place].stops.flat_map(it => it.charges.filter(c => c.from <= minute < c.to))
      if reason_at(log, minute) is none | some(:fault) {
        expect drawn.is_empty()
        continue
      }

      culprit = model_culprit(logs, place, minute)
      expect drawn.size == 1 and drawn[0].culprit.map(it => Int(it)) == culprit
      if culprit is some(blamed) {
        caused[blamed] += 1
        if blamed < place { starved[blamed] += 1 }
      } else {
        unexplained += 1
      }
    }
  }

  expect found.unexplained == unexplained
  expect found.ranking.map(it => it.caused) == caused.sorted().reversed()
  for rank in found.ranking {
    expect (rank.caused, rank.starved) == (caused[rank.place], starved[rank.place])
    stops = found.lanes[rank.place].stops
    expect stops.sum(it => it.caused) == rank.caused
    expect stops.filter(it => it.entry.reason is :fault).sum(it => it.to - it.from) == rank.in_fault
  }
}
