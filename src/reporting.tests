// What the server makes of a press with Now, which these tests send it directly. Those that tap the
// card are in reporting_page.tests, and all those for minutes ago are in minutes_ago.tests.
import calls { Edit }
import tasks
import server/scenarios { anonymous, kill, move_clock, start, wait }
import ./board
import ./findings { LoggedStop }
import ./helpers {
  entry_count, findings_in, latest, new_press, on_monday, press, press_again, station, stops_of,
  wait_until,
}
import ./machines
import ./main { play }
import ./past_stops { Report }
import ./plant { Plant, rinser_in_fault, shared_line, small_plant, two_operators }

with scenarios

test "a new reason begins a new stop, which outlasts a restart" {
  play(() => {
    plant = small_plant()
    press(plant.ann, plant.filler, :no_room)
    first = station(plant.ann, plant.filler)
    wait(5m)
    press(plant.ann, plant.filler, :fault)
    kill()
    start([])
    second = station(plant.ann, plant.filler)
    expect second.machine.reason == some(:fault) and second.machine.since == first.now + 5
  })
}

test "a stop that's over within its first minute isn't kept" {
  play(() => {
    plant = small_plant()
    press(plant.ann, plant.filler, :fault)
    press(plant.ann, plant.filler, :no_room)
    wait(3m)
    press(plant.ann, plant.filler, none)
    expect latest(plant.ann, plant.filler).map(it => it.report)
      == [on_monday(:no_room, "09:00", "09:03")]
  })
}

test "a press doesn't erase a fault if the server's clock has been set back to before it began" {
  play(() => {
    plant = small_plant()
    press(plant.ann, plant.filler, :fault)
    wait(20m)
    move_clock(-30m)
    expect press(plant.ann, plant.filler, each(none, some(Reason.no_room))) fails e
      and e.message.contains("the server's clock")

    move_clock(30m)
    press(plant.ann, plant.filler, none)
    expect station(plant.ann, plant.filler).latest.map(it => it.minutes) == [20]
  })
}

test "nobody else can report for a machine, not even a supervisor" {
  play(() => {
    plant = small_plant()
    fault = Server.reporting.set_status(new_press(plant.ann, plant.filler), :fault)
    for other in [copy plant.bo, copy plant.admin] {
      expect other.send(fault) fails e and e.message.contains("isn't assigned to you")
    }

    expect anonymous().send(fault) fails e and e.kind is :signed_out
    plant.admin.send(Server.machines.set_assigned(plant.filler, plant.ann_id, false))
    expect plant.ann.send(fault) fails e and e.message.contains("isn't assigned to you")
  })
}

// ## Presses that are out of turn

test "of two operators who report different stops at once, one is told to look again" {
  play(() => {
    plant = small_plant()
    plant.admin.send(Server.machines.set_assigned(plant.filler, plant.bo_id, true))
    (anns, bos) = (new_press(plant.ann, plant.filler), new_press(plant.bo, plant.filler))
    simulate(only: [], () => {
      replies = tasks.map_index(2, i => match i {
        0 => plant.ann.post_call(Server.reporting.set_status(anns, :fault))
        else => plant.bo.post_call(Server.reporting.set_status(bos, :no_room))
      })

      winner = replies.find_where(reply => reply.status() < 300) else panic("both were refused")
      expect replies[1 - winner].contains("A newer report for Filler has come in")
      expect station(plant.ann, plant.filler).machine.reason
        == some([Reason.fault, Reason.no_room][winner])
    })
  })
}

test "a press that arrives again, or after a later one, is refused" {
  play(() => {
    (plant, _) = two_operators()
    first = new_press(plant.ann, plant.filler)
    third = Press { ..first, id: PressId { ..first.id, number: 3 } }
    _ = plant.ann.send(Server.reporting.set_status(first, :fault))
    _ = plant.ann.send(Server.reporting.set_status(third, none))
    late = Press { ..first, id: PressId { ..first.id, number: each(1, 2, 3) } }
    expect plant.ann.send(Server.reporting.set_status(late, :fault)) fails e
      and e.message == press_again
    expect plant.ann.send(Server.reporting.stopped_earlier(late, :fault, 5)) fails e
      and e.message == press_again
    expect stops_of(plant, plant.filler).is_empty()
  })
}

test "a correction stops a press only if it changes the machine's status" {
  play(() => {
    (plant, _) = two_operators()
    going_on = Report { ..on_monday(:fault, "08:50", "08:50"), end: none }
    plant.bo.send(Server.past_stops.add(plant.filler, going_on))
    id = copy station(plant.bo, plant.filler).latest[0].id
    pressing = Server.reporting.set_status(new_press(plant.ann, plant.filler), :no_room)
    (corrected, is_refused) = each(
      (Report { ..going_on, note: "Valve 7" }, false),
      (Report { ..going_on, reason: :no_bottles }, true),
      (on_monday(:fault, "08:50", "08:55"), true),
    )
    plant.bo.send(Server.past_stops.add(plant.filler, on_monday(:fault, "08:00", "08:10")))
    _ = plant.bo.send(Server.past_stops.correct(id, Edit.of(going_on, corrected)))
    expect plant.ann.post_call(pressing).contains(press_again) == is_refused
    expect (station(plant.bo, plant.filler).machine.reason == some(:no_room)) != is_refused
  })
}

// ## Carrying a stop on

fn rinser_faults_and_minutes(plant: Plant) -> (Int, Int) {
  found = findings_in(plant)
  rank = found.ranking.first_where(it => it.name == "Rinser") else panic("it isn't ranked")
  (rank.faults, rank.in_fault)
}

test "a wrong press that's put right within the minute leaves one fault, and no entry" {
  play(() => {
    plant = rinser_in_fault()
    press(plant.bo, plant.rinser, each(some(Reason.no_room), none))
    wait(50s)
    press(plant.bo, plant.rinser, :fault)
    wait_until("10:15")
    press(plant.bo, plant.rinser, none)
    expect stops_of(plant, plant.rinser) == ["fault 10:00–10:15 ann"]
    expect rinser_faults_and_minutes(plant) == (1, 15) and entry_count(plant) == 0
  })
}

test "a wrong press that's put right in the next minute leaves two faults" {
  play(() => {
    plant = rinser_in_fault()
    press(plant.bo, plant.rinser, :no_room)
    wait_until("10:11")
    press(plant.bo, plant.rinser, :fault)
    wait_until("10:15")
    press(plant.bo, plant.rinser, none)
    expect stops_of(plant, plant.rinser)
      == ["fault 10:00–10:10 ann", "no_room 10:10–10:11 bo", "fault 10:11–10:15 bo"]
    expect rinser_faults_and_minutes(plant) == (2, 14)
  })
}

type WrongPresses = List<Reason?> where it.size <= 4

test "of the presses in one minute, only the last makes any difference" (
  was: Reason,
  wrong: WrongPresses,
  meant: Reason?,
) {
  set_time_limit(2m)
  play(() => {
    (plant, _) = shared_line()
    going_on = Report { ..on_monday(was, "09:21", "09:21"), end: none, note: "Valve 7" }
    for machine_id in [copy plant.rinser, copy plant.filler] {
      plant.ann.send(Server.past_stops.add(machine_id, going_on))
    }

    // The filler is spared the wrong presses. Its earliest stop is the one in `shared_line`.
    for last in [some(was), meant] {
      for reason in wrong { press(plant.bo, plant.rinser, reason) }
      for machine_id in [copy plant.rinser, copy plant.filler] { press(plant.bo, machine_id, last) }
      lanes = copy plant.bo.send(Server.board.traced(plant.line, :shift, none)).findings.lanes
      expect lanes[0].stops.map(it => LoggedStop { ..it.logged, id: "" })
        == lanes[1].stops[1..].map(it => LoggedStop { ..it.logged, id: "" })
    }

    expect entry_count(plant) == 0
  })
}

test "two operators who put a wrong press right at once carry the stop on, and add none" {
  play(() => {
    plant = rinser_in_fault()
    press(plant.bo, plant.rinser, :no_room)
    operators = [copy plant.ann, copy plant.bo]
    pressing = operators.map(it => Server.reporting.set_status(new_press(it, plant.rinser), :fault))
    simulate(only: [], () => {
      expect tasks.map_index(2, i => operators[i].post_call(pressing[i]).status()) == [200, 200]
      expect latest(plant.ann, plant.rinser).map(it => it.report)
        == [Report { ..on_monday(:fault, "10:00", "10:00"), end: none }]
    })
  })
}
