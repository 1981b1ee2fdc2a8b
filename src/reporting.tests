import tasks
import server/scenarios { anonymous, kill, move_clock, start, wait }
import ./main { play }
import ./plant { press, small_plant, station }
import ./machines
import ./stations

with scenarios

test "a wait is traced as soon as the fault is reported, and until it's over" {
  play(() => {
    plant = small_plant()
    press(plant.ann, plant.rinser, :no_room)
    press(plant.bo, plant.packer, :no_bottles)
    expect station(plant.ann, plant.rinser).machine.culprit is none

    press(plant.bo, plant.capper, :fault)
    expect station(plant.ann, plant.rinser).machine.culprit == "Capper"
    expect station(plant.bo, plant.capper).machine.holding_up == ["Rinser", "Packer"]

    wait(5m)
    press(plant.bo, plant.capper, none)
    expect station(plant.ann, plant.rinser).machine.culprit is none
  })
}

test "a new reason begins a new stop, which outlasts a restart" {
  play(() => {
    plant = small_plant()
    press(plant.ann, plant.filler, :no_room)
    first = station(plant.ann, plant.filler)
    wait(5m)
    press(plant.ann, plant.filler, :fault)
    kill()
    start([])
    second = station(plant.ann, plant.filler)
    expect second.machine.reason == some(:fault) and second.machine.since == first.now + 5
  })
}

test "a press doesn't erase a fault if the server's clock has been set back to before it began" {
  play(() => {
    plant = small_plant()
    press(plant.ann, plant.filler, :fault)
    wait(20m)
    move_clock(-30m)
    expect press(plant.ann, plant.filler, each(none, some(Reason.no_room))) fails e
      and e.message.contains("the server's clock")

    move_clock(30m)
    press(plant.ann, plant.filler, none)
    expect station(plant.ann, plant.filler).latest.map(it => it.minutes) == [20]
  })
}

test "nobody else can report for a machine, not even a supervisor" {
  play(() => {
    plant = small_plant()
    fault = Server.reporting.set_status(Seen.of(Status { machine_id: plant.filler }), :fault)
    for other in [copy plant.bo, copy plant.admin] {
      expect other.send(fault) fails e and e.message.contains("isn't assigned to you")
    }

    expect anonymous().send(fault) fails e and e.kind is :signed_out
    plant.admin.send(Server.machines.set_assigned(plant.filler, plant.ann_id, false))
    expect plant.ann.send(fault) fails e and e.message.contains("isn't assigned to you")
  })
}

test "of two operators who report different stops at once, one is told to look again" {
  play(() => {
    plant = small_plant()
    plant.admin.send(Server.machines.set_assigned(plant.filler, plant.bo_id, true))
    running = Seen.of(Status { machine_id: plant.filler })
    simulate(only: [], () => {
      replies = tasks.map_index(2, i => match i {
        0 => plant.ann.post_call(Server.reporting.set_status(running, :fault))
        else => plant.bo.post_call(Server.reporting.set_status(running, :no_room))
      })

      winner = replies.find_where(reply => reply.status() < 300) else panic("both were refused")
      expect replies[1 - winner].contains("Someone else has just reported for Filler")
      expect station(plant.ann, plant.filler).machine.reason
        == some([Reason.fault, Reason.no_room][winner])
    })
  })
}

test "a machine that has stops is retired and not deleted, once it's running" {
  play(() => {
    plant = small_plant()
    press(plant.ann, plant.filler, :fault)
    removal = Server.machines.remove(plant.filler)
    expect plant.admin.send(removal) fails e and e.message.contains("is reported as stopped")
    wait(2m)
    press(plant.ann, plant.filler, none)
    plant.admin.send(removal)
    expect plant.admin.send(Server.machines.set_up(plant.line)).machines[1].is_retired
    expect plant.ann.send(Server.stations.mine()).map(it => it.machine.name) == ["Rinser"]

    assigning = Server.machines.set_assigned(plant.filler, plant.ann_id, true)
    expect plant.admin.send(assigning) fails e and e.message.contains("has been retired")
    plant.admin.send(Server.machines.bring_back(plant.filler))
    plant.admin.send(assigning)
  })
}
