import calls { Edit }
import tasks
import server/scenarios { anonymous, kill, move_clock, start, wait }
import ./board
import ./findings { LoggedStop }
import ./helpers {
  entry_count, findings_in, latest, new_press, on_monday, press, station, stations_of, stops_of,
  wait_until,
}
import ./machines
import ./main { play }
import ./past_stops { Report }
import ./plant { Plant, shared_line, small_plant }

with scenarios

test "a wait is traced as soon as the fault is reported, and until it's over" {
  play(() => {
    plant = small_plant()
    press(plant.ann, plant.rinser, :no_room)
    press(plant.bo, plant.packer, :no_bottles)
    expect station(plant.ann, plant.rinser).machine.culprit is none

    press(plant.bo, plant.capper, :fault)
    expect station(plant.ann, plant.rinser).machine.culprit == "Capper"
    expect station(plant.bo, plant.capper).machine.holding_up == ["Rinser", "Packer"]

    wait(5m)
    press(plant.bo, plant.capper, none)
    expect station(plant.ann, plant.rinser).machine.culprit is none
  })
}

test "a new reason begins a new stop, which outlasts a restart" {
  play(() => {
    plant = small_plant()
    press(plant.ann, plant.filler, :no_room)
    first = station(plant.ann, plant.filler)
    wait(5m)
    press(plant.ann, plant.filler, :fault)
    kill()
    start([])
    second = station(plant.ann, plant.filler)
    expect second.machine.reason == some(:fault) and second.machine.since == first.now + 5
  })
}

test "a press doesn't erase a fault if the server's clock has been set back to before it began" {
  play(() => {
    plant = small_plant()
    press(plant.ann, plant.filler, :fault)
    wait(20m)
    move_clock(-30m)
    expect press(plant.ann, plant.filler, each(none, some(Reason.no_room))) fails e
      and e.message.contains("the server's clock")

    move_clock(30m)
    press(plant.ann, plant.filler, none)
    expect station(plant.ann, plant.filler).latest.map(it => it.minutes) == [20]
  })
}

test "nobody else can report for a machine, not even a supervisor" {
  play(() => {
    plant = small_plant()
    fault = Server.reporting.set_status(new_press(plant.ann, plant.filler), :fault)
    for other in [copy plant.bo, copy plant.admin] {
      expect other.send(fault) fails e and e.message.contains("isn't assigned to you")
    }

    expect anonymous().send(fault) fails e and e.kind is :signed_out
    plant.admin.send(Server.machines.set_assigned(plant.filler, plant.ann_id, false))
    expect plant.ann.send(fault) fails e and e.message.contains("isn't assigned to you")
  })
}

test "of two operators who report different stops at once, one is told to look again" {
  play(() => {
    plant = small_plant()
    plant.admin.send(Server.machines.set_assigned(plant.filler, plant.bo_id, true))
    (anns, bos) = (new_press(plant.ann, plant.filler), new_press(plant.bo, plant.filler))
    simulate(only: [], () => {
      replies = tasks.map_index(2, i => match i {
        0 => plant.ann.post_call(Server.reporting.set_status(anns, :fault))
        else => plant.bo.post_call(Server.reporting.set_status(bos, :no_room))
      })

      winner = replies.find_where(reply => reply.status() < 300) else panic("both were refused")
      expect replies[1 - winner].contains("A newer report for Filler has come in")
      expect station(plant.ann, plant.filler).machine.reason
        == some([Reason.fault, Reason.no_room][winner])
    })
  })
}

test "a machine that has stops is retired and not deleted, once it's running" {
  play(() => {
    plant = small_plant()
    press(plant.ann, plant.filler, :fault)
    removal = Server.machines.remove(plant.filler)
    expect plant.admin.send(removal) fails e and e.message.contains("is reported as stopped")
    wait(2m)
    press(plant.ann, plant.filler, none)
    plant.admin.send(removal)
    expect plant.admin.send(Server.machines.set_up(plant.line)).machines[1].is_retired
    expect stations_of(plant.ann).map(it => it.machine.name) == ["Rinser"]

    assigning = Server.machines.set_assigned(plant.filler, plant.ann_id, true)
    expect plant.admin.send(assigning) fails e and e.message.contains("has been retired")
    plant.admin.send(Server.machines.bring_back(plant.filler))
    plant.admin.send(assigning)
  })
}

// ## Carrying a stop on

// Ann presses Fault on the rinser at 10:00, and it's now 10:10.
fn rinser_in_fault() -> Plant {
  (plant, _) = shared_line()
  wait_until("10:00")
  press(plant.ann, plant.rinser, :fault)
  wait_until("10:10")
  plant
}

fn rinser_faults_and_minutes(plant: Plant) -> (Int, Int) {
  found = findings_in(plant)
  rank = found.ranking.first_where(it => it.name == "Rinser") else panic("it isn't ranked")
  (rank.faults, rank.in_fault)
}

test "a wrong press that's put right within the minute leaves one fault, and no entry" {
  play(() => {
    plant = rinser_in_fault()
    press(plant.bo, plant.rinser, each(some(Reason.no_room), none))
    wait(50s)
    press(plant.bo, plant.rinser, :fault)
    wait_until("10:15")
    press(plant.bo, plant.rinser, none)
    expect stops_of(plant, plant.rinser) == ["fault 10:00–10:15 ann"]
    expect rinser_faults_and_minutes(plant) == (1, 15) and entry_count(plant) == 0
  })
}

test "a wrong press that's put right in the next minute leaves two faults" {
  play(() => {
    plant = rinser_in_fault()
    press(plant.bo, plant.rinser, :no_room)
    wait_until("10:11")
    press(plant.bo, plant.rinser, :fault)
    wait_until("10:15")
    press(plant.bo, plant.rinser, none)
    expect stops_of(plant, plant.rinser)
      == ["fault 10:00–10:10 ann", "no_room 10:10–10:11 bo", "fault 10:11–10:15 bo"]
    expect rinser_faults_and_minutes(plant) == (2, 14)
  })
}

type WrongPresses = List<Reason?> where it.size <= 4

test "of the presses in one minute, only the last makes any difference" (
  was: Reason,
  wrong: WrongPresses,
  meant: Reason?,
) {
  set_time_limit(2m)
  play(() => {
    (plant, _) = shared_line()
    going_on = Report { ..on_monday(was, "09:21", "09:21"), end: none, note: "Valve 7" }
    for machine_id in [copy plant.rinser, copy plant.filler] {
      plant.ann.send(Server.past_stops.add(machine_id, going_on))
    }

    // The filler is spared the wrong presses. Its earliest stop is the one in `shared_line`.
    for last in [some(was), meant] {
      for reason in wrong { press(plant.bo, plant.rinser, reason) }
      for machine_id in [copy plant.rinser, copy plant.filler] { press(plant.bo, machine_id, last) }
      lanes = copy plant.bo.send(Server.board.traced(plant.line, :shift, none)).findings.lanes
      expect lanes[0].stops.map(it => LoggedStop { ..it.logged, id: "" })
        == lanes[1].stops[1..].map(it => LoggedStop { ..it.logged, id: "" })
    }

    expect entry_count(plant) == 0
  })
}

test "a stop that's typed in isn't joined to the one that has just ended" {
  play(() => {
    plant = rinser_in_fault()
    press(plant.bo, plant.rinser, none)
    typed = Report { ..on_monday(:fault, "10:10", "10:10"), end: none }
    plant.bo.send(Server.past_stops.add(plant.rinser, typed))
    expect stops_of(plant, plant.rinser) == ["fault 10:00–10:10 ann", "fault 10:10–now bo"]
  })
}

test "clearing a stop's end on its form leaves an entry, even in the minute that it ended" {
  play(() => {
    plant = rinser_in_fault()
    press(plant.ann, plant.rinser, none)
    stop = copy latest(plant.ann, plant.rinser)[0]
    reopening = Edit.of(stop.report, Report { ..stop.report, end: none })
    _ = plant.ann.send(Server.past_stops.correct(stop.id, reopening))
    expect entry_count(plant) == 1
  })
}

test "two operators who put a wrong press right at once carry the stop on, and add none" {
  play(() => {
    plant = rinser_in_fault()
    press(plant.bo, plant.rinser, :no_room)
    operators = [copy plant.ann, copy plant.bo]
    pressing = operators.map(it => Server.reporting.set_status(new_press(it, plant.rinser), :fault))
    simulate(only: [], () => {
      expect tasks.map_index(2, i => operators[i].post_call(pressing[i]).status()) == [200, 200]
      expect latest(plant.ann, plant.rinser).map(it => it.report)
        == [Report { ..on_monday(:fault, "10:00", "10:00"), end: none }]
    })
  })
}
