// Setting travel times, and what that leaves in Corrections.
import calls { Edit }
import tasks
import test_tabs { css }
import server/scenarios { TestClient }
import ./corrections
import ./helpers { entry_count, rows_for, set_travel, wait_until }
import ./lines
import ./machines
import ./main { play }
import ./plant { Plant, conveyor_line, filler_jam, idle_capper }

with scenarios

fn set_up_of(sue: TestClient, plant: Plant) -> Text {
  sue.send(Server.machines.set_up(plant.line)).machines
    .map(it => "{it.name} {it.travel}{if it.is_retired { " retired" } else { "" }}")
    .join(", ")
}

test "a supervisor changes a travel time, which leaves one entry" with test_tabs {
  play(() => {
    (plant, sue) = filler_jam()
    expect rows_for(sue, plant).is_empty()
    wait_until("15:00")
    tab = sue.open_tab("/lines/{plant.line}/set-up")
    expect tab.screen().contains("A new order or travel time applies to past stops too.")
    expect tab.texts(css(".travel")) == ["0 min", "2 min", "1 min", "3 min"]
    for was in [3, 5] {
      tab.click("Travel time to Packer: {was} min")
      tab.type("Minutes from the machine before", "5")
      tab.click("Save")
    }

    expect tab.texts(css(".travel")) == ["0 min", "2 min", "1 min", "5 min"]
    set_travel(sue, plant.line, plant.packer, 5)
    expect rows_for(sue, plant)
      == ["Mon, Mar 1, 15:00 sue Packer Travel time 3 min Travel time 5 min"]
    expect rows_for(plant.ann, plant).is_empty()
  })
}

test "the form refuses anything but whole minutes from 0 to 60, and says why" with test_tabs {
  play(() => {
    (plant, sue) = filler_jam()
    tab = sue.open_tab("/lines/{plant.line}/set-up")
    tab.click("Travel time to Packer: 3 min")
    range = "Enter whole minutes, from 0 to 60."
    for (typed, why) in [("61", range), ("-1", range), ("1.5", "Enter a whole number.")] {
      tab.type("Minutes from the machine before", typed)
      tab.click("Save")
      expect tab.texts(css("dialog .field-error")) == [why]
    }

    expect set_up_of(sue, plant).ends_with("Packer 3") and rows_for(sue, plant).is_empty()
    tab.type("Minutes from the machine before", "60")
    tab.click("Save")
    expect set_up_of(sue, plant).ends_with("Packer 60")
  })
}

test "the server refuses those too, and any change by an operator" {
  play(() => {
    (plant, sue) = filler_jam()
    for (minutes, status) in [("61", 400), ("-1", 400), ("1.5", 400), ("3", 200)] {
      body = `{"id":"` + plant.packer + `","change":{"was":3,"now":` + minutes + `}}`
      expect sue.post("/_calls/machines/set_travel", body).status() == status
    }

    expect plant.ann.send(Server.machines.set_travel(plant.packer, Edit.of(3, 5))) fails e
      and e.kind is :forbidden
    expect set_up_of(sue, plant) == "Rinser 0, Filler 2, Capper 1, Packer 3"
    expect entry_count(plant, seen_by: sue) == 0
  })
}

test "of two supervisors who change a travel time at once, one is saved and on record" {
  play(() => {
    (plant, sue) = filler_jam()
    simulate(only: [], () => {
      replies = tasks.map_index(2, i => match i {
        0 => sue.post_call(Server.machines.set_travel(plant.packer, Edit.of(3, 5)))
        else => plant.admin.post_call(Server.machines.set_travel(plant.packer, Edit.of(3, 7)))
      })

      expect replies.count(it => it.status() == 200) == 1
      (person, saved) = if replies[0].status() == 200 { ("sue", 5) } else { ("Admin", 7) }
      expect set_up_of(sue, plant).ends_with("Packer {saved}")
      entries = copy sue.send(Server.corrections.of_line(plant.line)).entries
      expect entries.map(it => (it.person, it.change)) == [(person, :travel_changed(3, saved))]
    })
  })
}

test "a machine that has only a travel time is retired, and one that has none is deleted" {
  play(() => {
    (plant, sue) = idle_capper()
    sue.send(Server.machines.remove(plant.capper))
    sue.send(Server.machines.remove(plant.rinser))
    expect set_up_of(sue, plant) == "Filler 2, Capper 1 retired, Packer 3"
    expect entry_count(plant, seen_by: sue) == 0
  })
}

test "a travel time moves with its machine, and that leaves an entry" with test_tabs {
  play(() => {
    (plant, sue) = idle_capper()
    sue.send(Server.machines.move(plant.capper, none))
    sue.send(Server.machines.move(plant.rinser, none))
    expect set_up_of(sue, plant) == "Filler 2, Packer 3, Capper 1, Rinser 0"
    orders = "Rinser, Filler, Capper, Packer Capper moved · Rinser, Filler, Packer, Capper"
    expect rows_for(sue, plant) == ["Mon, Mar 1, 09:30 sue Capper {orders}"]
  })
}

test "on a line that has no stops, travel times leave no entry and keep nothing from deletion" {
  play(() => {
    (plant, sue) = conveyor_line()
    sue.send(Server.machines.move(plant.capper, none))
    for id in [copy plant.rinser, copy plant.filler, copy plant.capper, copy plant.packer] {
      sue.send(Server.machines.remove(id))
    }

    sue.send(Server.lines.delete(plant.line))
  })
}
