// Waiting that's charged to a fault's gap. Most of these are on the conveyor line in plant.tests.
import test_tabs { BrowserTab, css }
import server/scenarios { TestClient, wait }
import ./helpers {
  add_stop, blame, findings_in, monday_at, press, set_travel, set_zone, wait_until,
}
import ./machines
import ./main { play }
import ./plant { Plant, conveyor_line, filler_jam, idle_capper }

with scenarios

test "waiting is charged to a fault until its gap has passed" {
  play(() => {
    (plant, sue) = filler_jam()
    expect blame(plant) == "Filler 58; unexplained 5"
    expect findings_in(plant).ranking[0].starved == 40
    for id in [copy plant.filler, copy plant.capper, copy plant.packer] {
      set_travel(sue, plant.line, id, 0)
    }

    expect blame(plant) == "Filler 53; unexplained 10"
  })
}

test "a fault comes before any gap, and a nearer gap before a farther" {
  play(() => {
    (plant, _) = conveyor_line()
    wait_until("09:30")
    add_stop(plant, plant.capper, :fault, "09:00", "09:10")
    add_stop(plant, plant.filler, :fault, "09:05", "09:10")
    add_stop(plant, plant.rinser, :fault, "09:11", "09:12")
    add_stop(plant, plant.packer, :no_bottles, "09:08", "09:20")
    expect blame(plant) == "Rinser 5; Capper 4; Filler 1; unexplained 2"

    // Each is the minute that a charge runs up to, and the culprit's place.
    charges = copy findings_in(plant).lanes[3].stops[0].charges
    expect charges.map(it => (it.to % 60, it.culprit))
      == [(10, 2), (11, 2), (12, 0), (13, 2), (14, 1), (18, 0), (20, none)]
  })
}

test "a travel time applies to past stops, and counts for nothing on the first machine" {
  play(() => {
    (plant, sue) = filler_jam()
    wait_until("15:00")
    set_travel(sue, plant.line, plant.packer, 5)
    expect blame(plant, at: monday_at("09:00")) == "Filler 60; unexplained 3"

    set_travel(sue, plant.line, plant.packer, 3)
    set_travel(sue, plant.line, plant.filler, 60)
    sue.send(Server.machines.move(plant.filler, plant.rinser))
    expect blame(plant, at: monday_at("09:00")) == "Filler 40; unexplained 23"
  })
}

test "a retired machine's travel time still counts, and a moved one's goes with it" {
  play(() => {
    (plant, sue) = idle_capper()
    expect blame(plant) == "Filler 20; unexplained 2"
    sue.send(Server.machines.remove(plant.capper))
    expect blame(plant) == "Filler 20; unexplained 2"
    expect findings_in(plant).lanes.map(it => it.name) == ["Rinser", "Filler", "Packer"]
    sue.send(Server.machines.move(plant.capper, none))
    expect blame(plant) == "Filler 19; unexplained 3"
  })
}

// The filler's fault ends at 13:59, and the packer waits from 13:55 to 14:10. It's 14:30.
fn across_shifts() -> (Plant, TestClient) {
  (plant, sue) = conveyor_line()
  wait_until("13:50")
  press(plant.ann, plant.filler, :fault)
  wait(5m)
  press(plant.ann, plant.packer, :no_bottles)
  wait(4m)
  press(plant.ann, plant.filler, none)
  wait(11m)
  press(plant.ann, plant.packer, none)
  wait_until("14:30")
  (plant, sue)
}

test "a gap counts in the shift in which it was waited for, even once its machine is retired" {
  play(() => {
    (plant, sue) = across_shifts()
    if each(false, true) { sue.send(Server.machines.remove(plant.filler)) }

    expect blame(plant, at: monday_at("09:00")) == "Filler 5; unexplained 0"
    expect blame(plant, at: monday_at("14:00")) == "Filler 3; unexplained 7"
    expect blame(plant, :day) == "Filler 8; unexplained 7"
    afternoon = findings_in(plant, at: monday_at("14:00"))
    expect afternoon.worst.map(it => (it.name, it.faults, it.in_fault)) == [("Filler", 0, 0)]
    expect afternoon.lanes.map(it => (it.name, it.stops.size))
      == [("Rinser", 0), ("Filler", 0), ("Capper", 0), ("Packer", 1)]
    expect afternoon.lanes[3].stops[0].charges[0].fault_ended == monday_at("13:59")
  })
}

test "a retired machine has no lane where a nearer gap has all the waiting" {
  play(() => {
    (plant, sue) = conveyor_line()
    add_stop(plant, plant.filler, :fault, "07:50", "07:59")
    add_stop(plant, plant.capper, :fault, "07:55", "08:00")
    add_stop(plant, plant.packer, :no_bottles, "08:00", "08:10")
    for id in [copy plant.filler, copy plant.capper] { sue.send(Server.machines.remove(id)) }

    found = findings_in(plant, :hour, monday_at("08:00"))
    expect found.lanes.map(it => it.name) == ["Rinser", "Capper", "Packer"]
    expect found.ranking.map(it => (it.name, it.place, it.caused))
      == [("Capper", 1, 3), ("Rinser", 0, 0), ("Packer", 2, 0)]
    expect found.lanes[2].stops[0].charges.map(it => it.culprit) == [1, none]
  })
}

test "a gap can outlast several periods, and a later wait of its own machine doesn't hide it" {
  play(() => {
    (plant, sue) = conveyor_line()
    for id in [copy plant.filler, copy plant.capper, copy plant.packer] {
      set_travel(sue, plant.line, id, 60)
    }

    add_stop(plant, plant.rinser, :fault, "05:00", "05:01")
    add_stop(plant, plant.rinser, :no_room, "05:30", "05:40")
    add_stop(plant, plant.packer, :no_bottles, "07:58", "08:05")
    expect blame(plant, :hour, monday_at("07:00")) == "Rinser 2; unexplained 0"
    expect blame(plant, :hour, monday_at("08:00")) == "Rinser 1; unexplained 4"
    expect blame(plant) == "Rinser 3; unexplained 4"
  })
}

// ## On the board

test "a chosen wait lists its gap apart, and the rest of the board counts it like any waiting"
    with test_tabs {
  play(() => {
    (plant, sue) = filler_jam()
    tab = sue.open_tab("/lines")
    expect tab.is_visible("Filler has caused the most waiting this shift: 58 min")
    tab.visit("/lines/{plant.line}")
    expect tab.texts(css(".ranking b")) == ["58 min", "0 min", "0 min", "0 min", "5 min"]
    tab.click("Packer: No bottles, 09:04–09:26")
    expect tab.texts(css("aside li")) == [
      "Charged to Filler, upstream 09:04–09:20 16 min",
      "Charged to Filler, upstream, whose fault ended at 09:20 09:20–09:24 4 min",
      "Unexplained, with no fault upstream 09:24–09:26 2 min",
    ]
    expect tab.texts(css("tbody tr")) == [
      "09:04–09:26 Packer No bottles 22 Filler 20 min, unexplained 2 min ann",
      "09:02–09:22 Rinser No room 20 Filler 18 min, unexplained 2 min ann",
      "09:01–09:22 Capper No bottles 21 Filler 20 min, unexplained 1 min ann",
      "09:00–09:20 Filler Fault 20 58 ann",
    ]

    tab.click("Download")
    expect tab.downloads()[0]
        .text()
        .replace("\"", "")
        .lines()
        .filter(it => it.starts_with("Packer"))
      == [
        "Packer,No bottles,2027-03-01 09:04,2027-03-01 09:20,16,Filler,,ann",
        "Packer,No bottles,2027-03-01 09:20,2027-03-01 09:24,4,Filler,,ann",
        "Packer,No bottles,2027-03-01 09:24,2027-03-01 09:26,2,Unexplained,,ann",
      ]
  })
}

test "each of a machine's faults is linked to its own minutes of a wait" with test_tabs {
  play(() => {
    (plant, sue) = conveyor_line()
    wait_until("09:30")
    add_stop(plant, plant.filler, :fault, "09:00", "09:02")
    add_stop(plant, plant.filler, :fault, "09:03", "09:04")
    add_stop(plant, plant.packer, :no_bottles, "09:02", "09:09")
    expect blame(plant) == "Filler 6; unexplained 1"
    expect findings_in(plant).lanes[1].stops.map(it => it.caused) == [1, 5]

    tab = sue.open_tab("/lines/{plant.line}?scale=hour")
    tab.click("Filler: Fault, 09:00–09:02")
    expect tab.texts(css("aside li")) == ["It kept Packer waiting 1 min"]
    expect tab.attribute(css(".faded"), "aria-label") == "Filler: Fault, 09:03–09:04"
    expect tab.count(css(".arrow")) == 1

    tab.click("Filler: Fault, 09:03–09:04")
    expect tab.texts(css("aside li")) == ["It kept Packer waiting 5 min"]
    expect tab.attribute(css(".faded"), "aria-label") == "Filler: Fault, 09:00–09:02"
    expect tab.count(css(".arrow")) == 2

    // It runs from the fault's end at 09:04 to the middle of the gap at 09:06.
    expect tab.attribute(css(".arrow.gap"), "style")
      == "left: 6.666%; width: 3.333%; top: 37.5%; bottom: 12.5%;"
  })
}

test "a fault whose gap is all in the next period doesn't say that it caused no waiting"
    with test_tabs {
  play(() => {
    (plant, sue) = conveyor_line()
    add_stop(plant, plant.filler, :fault, "07:50", "08:00")
    add_stop(plant, plant.packer, :no_bottles, "08:00", "08:10")
    expect blame(plant, :hour, monday_at("08:00")) == "Filler 4; unexplained 6"
    tab = sue.open_tab("/lines/{plant.line}?scale=hour&minute={monday_at("07:00")}")
    tab.click("Filler: Fault, 07:50–08:00")
    expect tab.texts(css("aside li")) == ["No waiting is charged to this fault in this period."]
  })
}

test "a machine stops the line in a shift in which it has no fault" with test_tabs {
  play(() => {
    (plant, sue) = across_shifts()
    sue.send(Server.machines.remove(plant.filler))
    tab = sue.open_tab("/lines/{plant.line}")
    expect tab.texts(css(".names li")) == ["Rinser", "Filler", "Capper", "Packer"]
    expect tab.texts(css(".verdict dd")) == ["Filler", "3 min of waiting"]
    expect tab.texts(css(".ranking small"))[0] == "No faults"
    tab.click("Packer: No bottles, 13:55–14:10")
    expect tab.texts(css("aside li")) == [
      "Charged to Filler, upstream, whose fault ended at 13:59 14:00–14:03 3 min",
      "Unexplained, with no fault upstream 14:03–14:10 7 min",
    ]
    expect tab.attribute(css(".arrow.gap"), "style")?.starts_with("left: 0%;") == true
  })
}

// ## The line as it is now

// What the packer's card says, and then what Right now and the list of lines say of it.
fn packer_on(tabs: [BrowserTab]) -> List<Text> {
  tabs[0].texts(css("[aria-label=Packer] .now p"))
    + tabs[1..].flat_map(tab => tab.texts(css(".flow-strip li:last-child small")))
}

fn open_screens(plant: Plant) -> List<BrowserTab> {
  [
    plant.ann.open_tab("/machines"),
    plant.admin.open_tab("/lines/{plant.line}"),
    plant.bo.open_tab("/lines"),
  ]
}

test "the screens name a fault that has ended, and change by themselves once its gap has passed"
    with test_tabs {
  set_time_limit(2m)
  play(() => {
    (plant, _) = conveyor_line()
    wait_until("10:00")
    press(plant.ann, plant.filler, :fault)
    wait_until("10:04")
    press(plant.ann, plant.packer, :no_bottles)
    wait_until("10:10")
    tabs = open_screens(plant)
    tabs[0].click("Filler: Running again")

    ended = "for Filler, whose fault ended at 10:10"
    for pause in [3s, 3m + 50s] {
      wait(pause)
      expect packer_on(tabs) == ["It's waiting {ended}.", "Waiting {ended}", "Waiting {ended}"]
    }

    wait_until("10:14")
    wait(3s)
    expect packer_on(tabs)
      == ["No fault upstream explains this wait.", "Unexplained", "Unexplained"]
    for tab in tabs { tab.close() }
    wait_until("10:20")
    expect blame(plant) == "Filler 10; unexplained 6"
  })
}

// At 09:00 UTC it's 14:30 in Kolkata.
test "they count retired machines too, and go by the line's clocks" with test_tabs {
  play(() => {
    (plant, sue) = conveyor_line()
    set_zone(plant, "Asia/Kolkata")
    add_stop(plant, plant.filler, :fault, "14:20", "14:27")
    press(plant.ann, plant.packer, :no_bottles)
    for id in [copy plant.filler, copy plant.capper] { sue.send(Server.machines.remove(id)) }

    (tabs, ended) = (open_screens(plant), "for Filler, whose fault ended at 14:27")
    expect tabs[1].texts(css(".flow-strip strong")) == ["Rinser", "Packer"]
    expect packer_on(tabs) == ["It's waiting {ended}.", "Waiting {ended}", "Waiting {ended}"]
  })
}
