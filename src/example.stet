// A made-up shift, which shows anyone how the tracing works. Nothing here is saved.
import time
import zone { Zone }
import server/backend { User }
import ../share/minutes { Minute, minute_of }
import ./board { Board }
import ./clocks
import ./findings { Log, LoggedStop }
import ./periods { Period }
import ./tracing { Reason }

const machines: List<(Text, Text)> = [
  ("Rinser", "Amara"),
  ("Filler", "Jonas"),
  ("Capper", "Jonas"),
  ("Labeler", "Mei"),
  ("Packer", "Tomás"),
]

// `start` and `end` are minutes into the shift.
data MadeUp { machine: Text, reason: Reason, start: Int, end: Int, note: Text = "" }

const stops: List<MadeUp> = [
  // One fault stops the whole line, in both directions.
  MadeUp {
    machine: "Capper",
    reason: :fault,
    start: 35,
    end: 68,
    note: "Caps jammed in the chute",
  },
  MadeUp { machine: "Filler", reason: :no_room, start: 37, end: 68 },
  MadeUp { machine: "Rinser", reason: :no_room, start: 42, end: 68 },
  MadeUp { machine: "Labeler", reason: :no_bottles, start: 39, end: 68 },
  MadeUp { machine: "Packer", reason: :no_bottles, start: 44, end: 74 },

  // The longest fault costs little, since the conveyor before it holds so many bottles.
  MadeUp { machine: "Packer", reason: :fault, start: 120, end: 172, note: "Glue gun blocked" },
  MadeUp { machine: "Labeler", reason: :no_room, start: 151, end: 172 },

  // Of two faults at once, each wait goes to the nearer.
  MadeUp { machine: "Filler", reason: :fault, start: 225, end: 272, note: "Valve 14 foaming" },
  MadeUp { machine: "Rinser", reason: :no_room, start: 250, end: 272 },
  MadeUp { machine: "Capper", reason: :no_bottles, start: 228, end: 272 },
  MadeUp { machine: "Labeler", reason: :fault, start: 248, end: 288, note: "Label roll tore" },
  MadeUp { machine: "Packer", reason: :no_bottles, start: 234, end: 288 },

  // Nothing is upstream of the rinser, so nobody on the line is to blame.
  MadeUp {
    machine: "Rinser",
    reason: :no_bottles,
    start: 340,
    end: 362,
    note: "Waiting for pallets",
  },
  MadeUp { machine: "Filler", reason: :no_bottles, start: 346, end: 364 },

  MadeUp { machine: "Capper", reason: :fault, start: 415, end: 430, note: "The chute again" },
  MadeUp { machine: "Filler", reason: :no_room, start: 417, end: 430 },
]

export query shift(_: User?) -> Board by anyone {
  start = minute_of(time.parse("2027-01-04T06:00:00Z") else panic("that's a time"))
  period = Period { start, end: start + 8 * 60 }
  logs = machines.map(((name, operator)) => log_of(name, operator, start))
  Board {
    zone_rules: clocks.rules_of("UTC"),
    now: period.end,
    scale: :shift,
    period,
    ticks: periods.ticks(period, Zone.new_utc()),
    findings: findings.of_period(logs, period, period.end),
  }
}

fn log_of(name: Str, operator: Str, origin: Minute) -> Log {
  logged = stops.filter(stop => stop.machine == name).map(stop => LoggedStop {
    id: "{name}-{stop.start}",
    reason: stop.reason,
    start: origin + stop.start,
    end: origin + stop.end,
    note: stop.note,
    reporter: operator,
  })

  Log { machine_id: name, name, stops: logged }
}
