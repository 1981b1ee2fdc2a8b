// What the server makes of a stop that's added, corrected or withdrawn on a form.
import tasks
import tzdata
import server/scenarios { wait }
import ../share/minutes { moment_of }
import ./account { signed_in }
import ./board
import ./clocks { berlin, utc, wall }
import ./helpers { entry_count, latest, on_monday, press, set_zone, station, stops_of }
import ./machines
import ./main { play }
import ./plant { rinser_in_fault, small_plant }

with scenarios

test "a stop may touch another, but one that overlaps is refused and told which" {
  play(() => {
    plant = small_plant()
    for report in [on_monday(:fault, "08:10", "08:20"), on_monday(:no_room, "08:20", "08:25")] {
      plant.ann.send(Server.past_stops.add(plant.filler, report))
    }

    expect plant.ann.send(
      Server.past_stops.add(plant.filler, on_monday(:no_bottles, "08:00", "08:11"))
    ) fails e
      and e.message
        == "This machine already has a stop from Mon 1 Mar, 08:10 to Mon 1 Mar, 08:20. Its stops can't overlap."
    newest = copy latest(plant.ann, plant.filler)[0]
    earlier = Edit.of(newest.report, on_monday(:no_room, "08:19", "08:25"))
    expect plant.ann.send(Server.past_stops.correct(newest.id, earlier)) fails e
      and e.message.contains("can't overlap")
    expect latest(plant.ann, plant.filler).size == 2
  })
}

test "times that can't be right are refused" {
  play(() => {
    plant = small_plant()
    (report, why) = each(
      (on_monday(:fault, "08:20", "08:10"), "at least a minute after"),
      (on_monday(:fault, "08:20", "08:20"), "at least a minute after"),
      (on_monday(:fault, "08:20", "09:30"), "hasn't come yet"),
      (Report { reason: :fault, start: wall("9999-12-31T23:59"), end: none }, "hasn't come yet"),
      (Report { reason: :fault, start: wall("2027-01-29T08:00"), end: none }, "over 31 days ago"),
      (Report { reason: :fault, start: wall("0027-03-01T08:00"), end: none }, "over 31 days ago"),
    )
    expect plant.ann.send(Server.past_stops.add(plant.filler, report)) fails e
      and e.message.contains(why)
  })
}

test "a start may be just 31 days ago, and an older stop can still be corrected or withdrawn" {
  play(() => {
    plant = small_plant()
    oldest = Report {
      reason: :fault,
      start: wall("2027-01-29T09:00"),
      end: wall("2027-01-29T09:10"),
    }

    plant.ann.send(Server.past_stops.add(plant.filler, oldest))
    id = copy latest(plant.ann, plant.filler)[0].id

    wait(2m)
    later = Edit.of(oldest, Report { ..oldest, start: wall("2027-01-29T09:01") })
    expect plant.ann.send(Server.past_stops.correct(id, later)) fails e
      and e.message.contains("over 31 days ago")
    longer = Report { ..oldest, reason: :no_room, end: wall("2027-01-29T09:20") }
    expect plant.ann.send(Server.past_stops.correct(id, Edit.of(oldest, longer))) == longer
    plant.ann.send(Server.past_stops.withdraw(Seen.of(ReportedStop { id, report: longer })))
    expect latest(plant.ann, plant.filler).is_empty()
  })
}

test "times are read by the line's own clocks" {
  play(() => {
    plant = small_plant()
    set_zone(plant, "Asia/Tokyo")
    plant.ann.send(Server.past_stops.add(plant.filler, Report {
      reason: :fault,
      start: wall("2027-03-01T17:45"),
      end: none,
    }))

    filler = station(plant.ann, plant.filler)
    expect filler.machine.since == filler.now - 15
  })
}

test "only the machine's operators can add, correct or withdraw its stops" {
  play(() => {
    plant = small_plant()
    plant.ann.send(Server.past_stops.add(plant.filler, on_monday(:fault, "08:10", "08:20")))
    stop = copy latest(plant.ann, plant.filler)[0]
    change = Edit.of(stop.report, on_monday(:no_room, "08:10", "08:20"))
    for other in [copy plant.bo, copy plant.admin] {
      expect other.send(
        Server.past_stops.add(plant.filler, on_monday(:fault, "07:00", "07:05"))
      ) fails _
      expect other.send(Server.past_stops.correct(stop.id, change)) fails e and e.kind is :not_found
      expect other.send(Server.past_stops.withdraw(Seen.of(stop))) fails e and e.kind is :not_found
    }

    plant.admin.send(Server.machines.set_assigned(plant.filler, plant.bo_id, true))
    _ = plant.bo.send(Server.past_stops.correct(stop.id, change))

    // Ann's screen still shows the stop as it was.
    expect plant.ann.send(Server.past_stops.withdraw(Seen.of(stop))) fails e
      and e.code == "changed_elsewhere"
    plant.ann.send(Server.past_stops.withdraw(Seen.of(latest(plant.ann, plant.filler)[0])))
    expect latest(plant.ann, plant.filler).is_empty()
  })
}

test "a stop that was only just pressed can be moved back, to end now" {
  play(() => {
    plant = small_plant()
    press(plant.ann, plant.filler, :fault)
    (pressed, meant) =
      (copy latest(plant.ann, plant.filler)[0], on_monday(:fault, "08:50", "09:00"))
    _ = plant.ann.send(Server.past_stops.correct(pressed.id, Edit.of(pressed.report, meant)))
    expect latest(plant.ann, plant.filler).map(it => it.report) == [meant]
    expect entry_count(plant, seen_by: plant.ann) == 1
  })
}

test "a stop that's typed in isn't joined to the one that has just ended" {
  play(() => {
    plant = rinser_in_fault()
    press(plant.bo, plant.rinser, none)
    typed = Report { ..on_monday(:fault, "10:10", "10:10"), end: none }
    plant.bo.send(Server.past_stops.add(plant.rinser, typed))
    expect stops_of(plant, plant.rinser) == ["fault 10:00–10:10 ann", "fault 10:10–now bo"]
  })
}

test "clearing a stop's end on its form leaves an entry, even in the minute that it ended" {
  play(() => {
    plant = rinser_in_fault()
    press(plant.ann, plant.rinser, none)
    stop = copy latest(plant.ann, plant.rinser)[0]
    reopening = Edit.of(stop.report, Report { ..stop.report, end: none })
    _ = plant.ann.send(Server.past_stops.correct(stop.id, reopening))
    expect entry_count(plant) == 1
  })
}

test "of four overlapping reports that arrive together, just one is saved" {
  play(() => {
    plant = small_plant()
    simulate(only: [], () => {
      replies = tasks.map_index(4, i => {
        plant.ann.post_call(
          Server.past_stops.add(plant.filler, on_monday(:fault, "08:0{i}", "08:1{i}"))
        )
      })

      expect replies.count(reply => reply.contains("can't overlap")) == 3
      expect latest(plant.ann, plant.filler).size == 1
    })
  })
}

test "a report that's sent again after a crash is saved once, and isn't refused" {
  play(() => {
    plant = small_plant()
    same_call = plant.ann.with_header("idempotency-key", "jam")
    adding = Server.past_stops.add(plant.filler, on_monday(:fault, "08:10", "08:20"))
    _ = simulate(() => same_call.post_call(adding))
    same_call.send(adding)
    expect latest(plant.ann, plant.filler).size == 1
  })
}

// ## Nights when the clocks change

fn since(start: Str) -> Report { Report { reason: :fault, start: wall(start), end: none } }

test "a time that the clocks show twice is the one that has just passed" {
  (first, second) = (utc("2026-10-25T00:10"), utc("2026-10-25T01:10"))
  expect read_times(since("2026-10-25T02:10"), none, berlin(), first + 5).0 == first
  expect read_times(since("2026-10-25T02:10"), none, berlin(), second + 5).0 == second
}

test "a time that the clocks skip is refused" {
  expect read_times(since("2027-03-28T02:30"), none, berlin(), utc("2027-03-29T00:00")) fails e
    and e.message == "The clocks went forward over that time."
}

test "a stop in the hour that the clocks showed twice can still be corrected afterward" {
  (start, end) = (utc("2026-10-25T00:10"), utc("2026-10-25T00:20"))
  saved = Stop { machine_id: "filler", reason: :fault, start, end, reported_by: "ann" }
  (as_it_was, now) = (report_of(saved, berlin()), end + 600)
  expect read_times(as_it_was, saved, berlin(), now) == (start, end)
  earlier = Report { ..as_it_was, start: wall("2026-10-25T02:08") }
  expect read_times(earlier, saved, berlin(), now) == (start - 2, end)

  // The end wasn't touched, so it doesn't move to the second 02:20 to make room.
  too_late = Report { ..as_it_was, start: wall("2026-10-25T02:25") }
  expect read_times(too_late, saved, berlin(), now) fails e and e.field == "end"
}

// In Santiago, 23:00 to midnight comes twice on 3 April 2027, at 02:00 and at 03:00 UTC.
test "a fault in the hour that came twice keeps its blame when both of its times are corrected" {
  play(() => {
    plant = small_plant()
    set_zone(plant, "America/Santiago")
    wait(moment_of(utc("2027-04-04T02:10")) - Clock.now())
    ann = signed_in("ann")
    press(ann, plant.filler, :fault)
    press(ann, plant.rinser, :no_room)
    wait(10m)
    for machine_id in [copy plant.filler, copy plant.rinser] { press(ann, machine_id, none) }

    wait(3h)
    pressed = copy latest(ann, plant.filler)[0]
    meant = Report {
      reason: :fault,
      start: wall("2027-04-03T23:08"),
      end: wall("2027-04-03T23:22"),
    }

    _ = ann.send(Server.past_stops.correct(pressed.id, Edit.of(pressed.report, meant)))
    found = copy ann.send(Server.board.traced(plant.line, :shift, none)).findings
    expect (found.ranking[0].caused, found.unexplained) == (10, 0)
  })
}

test "a stop from 02:50 to 02:10, as the clocks go back, lasts twenty minutes" {
  typed = Report { reason: :fault, start: wall("2026-10-25T02:50"), end: wall("2026-10-25T02:10") }
  expect read_times(typed, none, berlin(), utc(each("2026-10-25T01:15", "2026-10-25T07:00")))
    == (utc("2026-10-25T00:50"), utc("2026-10-25T01:10"))
}

test "a new stop whose times were left the same isn't taken to last an hour" {
  untouched = Report { ..since("2026-10-25T02:20"), end: wall("2026-10-25T02:20") }
  expect read_times(untouched, none, berlin(), utc("2026-10-25T01:20")) fails e and e.field == "end"
}

type FromChange = Int where -90 <= it <= 90
type Lasting = Int where 1 <= it <= 120
data Drawn { start: FromChange, length: Lasting? }

// Each zone, with a minute at which its clocks go back or forward.
fn each_change() -> (Zone, Minute) {
  (name, at) = each(
    ("Europe/Berlin", "2026-10-25T01:00"),
    ("Europe/Berlin", "2027-03-28T01:00"),
    ("America/Santiago", "2027-04-04T03:00"),
    ("Australia/Lord_Howe", "2027-04-03T15:00"),
  )
  (tzdata.load(name) else never, utc(at))
}

fn stop_near(change: Minute, drawn: Drawn) -> Stop {
  start = change + drawn.start
  end = drawn.length.map(length => Minute(start + length))
  Stop { machine_id: "filler", reason: :fault, start, end, reported_by: "ann" }
}

test "a stop that happened can be typed in at any later time" (drawn: Drawn, delay: u8) {
  (line_zone, change) = each_change()
  real = stop_near(change, drawn)
  (typed, now) = (report_of(real, line_zone), (real.end else real.start) + delay)
  times = some(read_times(typed, none, line_zone, now)) catch _ { none }
  expect (times is none) == (typed.end == typed.start)
  (start, end) = times else return
  read = Stop { ..real, start, end }
  expect report_of(read, line_zone) == typed and not read.is_ahead_of(now)
}

test "a time that's changed by some minutes on the form moves by just those minutes" (
  was: Drawn,
  meant: Drawn,
  delay: u8,
) {
  (line_zone, change) = each_change()
  (saved, real) = (stop_near(change, was), stop_near(change, meant))
  now = max(saved.end else saved.start, real.end else real.start) + delay
  (before, after) = (report_of(saved, line_zone), report_of(real, line_zone))
  times = some(read_times(after, saved, line_zone, now)) catch _ { none }

  // Only a time that looks unchanged, and so stays where it is, can make this one impossible.
  expect times is not none
    or (before.start == after.start and saved.start != real.start)
    or (before.end == after.end and saved.end != real.end)

  is_end_plain = match (saved.end, real.end) {
    (some(from), some(to)) => shows_the_move(line_zone, from, to)
    (_, to) => to is none
  }

  if shows_the_move(line_zone, saved.start, real.start) and is_end_plain {
    expect times == some((real.start, real.end))
  }
}

// Whether the clocks show two minutes to be as far apart as they are.
fn shows_the_move(line_zone: Zone, from: Minute, to: Minute) -> Bool {
  local_time(from, line_zone).plus(1m * (to - from)) == local_time(to, line_zone)
}
