// What an operator's own screen shows, and the forms that open from it.
import calls { Seen }
import test_tabs { css }
import server/scenarios { wait }
import ./account { joined }
import ./helpers { latest, press, station, status_on }
import ./machines
import ./main { play }
import ./past_stops
import ./plant { bad_morning, small_plant }

with scenarios, test_tabs

test "a wait is traced as soon as the fault is reported, and until it's over" {
  play(() => {
    plant = small_plant()
    press(plant.ann, plant.rinser, :no_room)
    press(plant.bo, plant.packer, :no_bottles)
    expect station(plant.ann, plant.rinser).machine.culprit is none

    press(plant.bo, plant.capper, :fault)
    expect station(plant.ann, plant.rinser).machine.culprit == "Capper"
    expect station(plant.bo, plant.capper).machine.holding_up == ["Rinser", "Packer"]

    wait(5m)
    press(plant.bo, plant.capper, none)
    expect station(plant.ann, plant.rinser).machine.culprit is none
  })
}

test "two operators report a fault and a wait, and each sees what it means for the other" {
  play(() => {
    plant = small_plant()
    (ann, bo) = (plant.ann.open_tab("/"), plant.bo.open_tab("/"))
    expect ann.texts(css("main h2")) == ["Rinser", "Filler"]
    expect ann.is_disabled("Filler: Running again")

    ann.click("Filler: No room")
    expect ann.texts(css("[aria-pressed=true] small")) == ["Nowhere to send them"]
    expect status_on(ann, "Filler")[1] == "No fault downstream explains this wait."
    wait(2m)
    bo.click("Packer: Fault")
    wait(5m + 3s)
    expect status_on(ann, "Filler")
      == ["No room for 7 min", "It's waiting for Packer, which has a fault."]
    expect status_on(bo, "Packer") == ["Fault for 5 min", "It's holding up Filler."]

    ann.click("Filler: Running again")
    expect status_on(ann, "Filler")[0] == "Running"
    expect ann.texts(css(".when")) == ["09:00–09:07 · 7 min"]
  })
}

test "an operator adds a past stop, after being told that it overlaps" {
  play(() => {
    tab = bad_morning().ann.open_tab("/")
    tab.click("Add a past stop of Filler")
    expect tab.has_text(css("dialog"), "Corrections keeps a record that you added it late.")
    tab.type("Stopped at", "2027-03-01T08:09")
    tab.click("Add stop")
    expect tab.count(css("dialog .field-error")) == 1  // No reason is chosen for them.

    tab.click("No bottles")
    tab.type("Running again at", "2027-03-01T08:30")
    tab.type("Note", "Empty infeed")
    tab.click("Add stop")
    expect tab.has_text(
      css("dialog"),
      "already has a stop from Mon 1 Mar, 08:05 to Mon 1 Mar, 08:10",
    )

    tab.type("Stopped at", "2027-03-01T08:10")
    tab.click("Add stop")
    expect tab.texts(css("[aria-label=Filler] .when")) == [
      "08:10–08:30 · 20 min",
      "08:05–08:10 · 5 min",
      "08:01–08:05 · 4 min",
      "07:02–07:12 · 10 min",
    ]
    expect tab.texts(css("[aria-label=Filler] .badge"))
      == ["No bottles", "Fault", "No bottles", "No room"]
    expect tab.is_visible("Empty infeed")
  })
}

test "an operator ends a stop that they forgot, and then withdraws it" {
  play(() => {
    plant = small_plant()
    press(plant.ann, plant.filler, :fault)
    wait(20h)
    tab = plant.ann.open_tab("/")
    tab.click("Edit Filler's stop at 09:00")
    tab.type("Running again at", "2027-03-01T09:25")
    tab.click("Save")
    expect tab.texts(css(".when")) == ["Mon, Mar 1, 09:00–09:25 · 25 min"]

    tab.click("Edit Filler's stop at 09:00")
    tab.click("Withdraw stop")
    tab.click("Withdraw")
    expect tab.count(css(".when")) == 0 and tab.count(css("dialog")) == 0
  })
}

test "someone with no machine is told how to get one" {
  play(() => {
    expect joined("cy").open_tab("/").is_visible("No machine is assigned to you")
  })
}

test "an operator is told if a colleague withdraws the stop that they're editing" {
  play(() => {
    plant = bad_morning()
    plant.admin.send(Server.machines.set_assigned(plant.filler, plant.bo_id, true))
    tab = plant.ann.open_tab("/")
    tab.click("Edit Filler's stop at 08:05")
    plant.bo.send(Server.past_stops.withdraw(Seen.of(latest(plant.bo, plant.filler)[0])))
    wait(3s)
    expect tab.is_visible("That stop has been withdrawn, or its machine isn't assigned to you.")
  })
}

test "no clicking or typing breaks the page" {
  set_time_limit(3m)
  play(() => {
    plant = bad_morning()
    plant.admin.send(Server.machines.set_assigned(plant.capper, plant.ann_id, true))
    plant.ann.open_tab("/").run_random_steps(60)
    plant.admin.open_tab("/lines/{plant.line}").run_random_steps(60)
  })
}
