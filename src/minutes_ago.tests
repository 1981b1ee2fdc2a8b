// Presses which say that a machine stopped a few minutes ago.
import tasks
import test_tabs
import time
import server/scenarios { TestClient, anonymous, kill, move_clock, start, wait }
import ../share/minutes { Minute, MinutesAgo, moment_of }
import ./board
import ./clocks { utc }
import ./corrections { rows_for }
import ./gaps { blame }
import ./main { play }
import ./plant { Plant, press, station, two_operators, wait_until }
import ./reporting
import ./tracing { Reason }

with scenarios

fn press_earlier(operator: TestClient, machine_id: Str, reason: Reason, minutes_ago: MinutesAgo) {
  operator.send(Server.reporting.stopped_earlier(machine_id, reason, minutes_ago))
}

// A machine's stops on the scene's first day, as in "fault 10:00–10:12 ann".
fn stops_of(plant: Plant, machine_id: Str) -> List<Text> {
  board = plant.admin.send(Server.board.traced(plant.line, :day, utc("2027-03-01T09:00")))
  lane = board.findings.lanes.first_where(it => it.machine_id == machine_id) else panic("no lane")
  lane.stops.map(stop => {
    entry = stop.entry
    end = entry.end.map(it => clock_of(it)) else "now"
    "{entry.reason.name} {clock_of(entry.start)}–{end} {entry.reporter}"
  })
}

fn clock_of(minute: Minute) -> Text {
  of_day = time.time_of_day(moment_of(minute))
  "{of_day.hour.zero_pad(2)}:{of_day.minute.zero_pad(2)}"
}

fn entry_count(plant: Plant) -> Int {
  plant.admin.send(Server.corrections.of_line(plant.line)).corrections.size
}

test "a stop begins that many whole minutes ago, in the name of whoever pressed" {
  play(() => {
    (plant, _) = two_operators()
    (ago, began): (MinutesAgo, Str) = each((1, "10:09"), (2, "10:08"), (5, "10:05"), (10, "10:00"))
    wait_until("10:10")
    wait(55s)
    press_earlier(plant.bo, plant.filler, :no_room, ago)
    kill()
    start([])
    expect stops_of(plant, plant.filler) == ["no_room {began}–now bo"] and entry_count(plant) == 0
  })
}

test "any other number of minutes is refused, and so is anyone whose machine it isn't" {
  play(() => {
    (plant, sue) = two_operators()
    move_clock(-30m)
    choices = "Choose 1, 2, 5 or 10 minutes ago."
    for (minutes, why) in [
      ("3", choices),
      ("11", choices),
      ("-1", choices),
      ("0", choices),
      ("1.5", "whole number"),
    ] {
      body = `{"machine_id":"` + plant.filler + `","reason":"fault","minutes_ago":` + minutes + `}`
      reply = plant.ann.post("/_calls/reporting/stopped_earlier", body)
      expect reply.status() == 400 and reply.contains(why)
    }

    expect press_earlier(sue, plant.filler, :fault, 5) fails e
      and e.message.contains("isn't assigned to you")
    expect press_earlier(anonymous(), plant.filler, :fault, 5) fails e and e.kind is :signed_out
    expect station(plant.ann, plant.filler).machine.reason is none
    expect stops_of(plant, plant.filler).is_empty()
  })
}

test "it's never joined to an earlier stop, and is refused if it would overlap one" {
  play(() => {
    (plant, _) = two_operators()
    wait_until("10:00")
    press(plant.bo, plant.filler, :fault)
    wait_until("10:03")
    press(plant.bo, plant.filler, none)

    // With Now, the first of these would carry Bo's fault on. The last would take in all of it.
    overlaps: [(Str, MinutesAgo)] = [("10:03", 1), ("10:04", 2), ("10:05", 5), ("10:05", 10)]
    for (clock, ago) in overlaps {
      wait_until(clock)
      expect press_earlier(plant.ann, plant.filler, :fault, ago) fails e
        and e.message.contains("already has a stop from Mon 1 Mar, 10:00 to Mon 1 Mar, 10:03")
    }

    press_earlier(plant.ann, plant.filler, :fault, 2)
    expect stops_of(plant, plant.filler) == ["fault 10:00–10:03 bo", "fault 10:03–now ann"]
    expect entry_count(plant) == 0
  })
}

test "it leaves an entry only if it reaches back into the last shift" with test_tabs {
  play(() => {
    (plant, sue) = two_operators()
    wait_until("13:50")
    press(plant.bo, plant.packer, :no_bottles)
    wait_until("14:02")
    press_earlier(plant.ann, plant.filler, :fault, 2)
    expect blame(plant, "13:00") == "unexplained 10" and entry_count(plant) == 0

    press_earlier(plant.ann, plant.capper, :fault, 5)
    expect blame(plant, "13:00") == "Capper 3; unexplained 7"
    expect rows_for(sue, plant)
      == ["Mon, Mar 1, 14:02 ann Capper Not reported Added late · Fault · Mon, Mar 1, since 13:57"]
  })
}

test "of two operators who press for minutes ago at once, one is told to look again" {
  play(() => {
    (plant, _) = two_operators()
    wait_until("10:10")
    simulate(only: [], () => {
      replies = tasks.map_index(2, i => match i {
        0 => plant.ann.post_call(Server.reporting.stopped_earlier(plant.filler, :fault, 5))
        else => plant.bo.post_call(Server.reporting.stopped_earlier(plant.filler, :fault, 2))
      })

      winner = replies.find_where(reply => reply.status() < 300) else panic("both were refused")
      expect replies[1 - winner].contains("Someone else has just reported for Filler")
      expect stops_of(plant, plant.filler)
        == [["fault 10:05–now ann", "fault 10:08–now bo"][winner]]
    })
  })
}
