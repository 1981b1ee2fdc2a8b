import calls { Edit, Seen }
import tasks
import test_tabs { css }
import time
import server/scenarios { TestClient, kill, move_clock, start, wait }
import ../share/minutes { moment_of }
import ./account { signed_in }
import ./board
import ./clocks { utc }
import ./helpers {
  add_line, add_stop, blame, entry_count, latest, monday_at, on_monday, press, rows_for, set_zone,
  usual_settings, wait_until,
}
import ./lines { Name, Settings }
import ./machines
import ./main { play }
import ./past_stops { Report }
import ./plant { shared_line, small_plant, two_operators }

with scenarios

test "a supervisor sees every entry, and an operator only their own" {
  play(() => {
    plant = small_plant()
    plant.admin.send(Server.machines.set_assigned(plant.filler, plant.bo_id, true))
    plant.ann.send(Server.past_stops.add(plant.filler, on_monday(:fault, "08:10", "08:20")))
    jam = copy latest(plant.ann, plant.filler)[0]
    relabeling = Edit.of(jam.report, on_monday(:no_room, "08:10", "08:20"))
    _ = plant.ann.send(Server.past_stops.correct(jam.id, relabeling))
    wait(1m)
    plant.bo.send(Server.past_stops.withdraw(Seen.of(latest(plant.bo, plant.filler)[0])))

    log = Server.corrections.of_line(plant.line)
    (start, end) = (utc("2027-03-01T08:10"), utc("2027-03-01T08:20"))
    fault = Version { reason: :fault, start, end, note: "" }
    no_room = Version { ..fault, reason: :no_room }
    expect plant.admin.send(log).entries.map(it => (it.person, it.change))
      == [("bo", :corrected(no_room, none)), ("ann", :corrected(fault, no_room))]
    expect plant.ann.send(log).entries.map(it => it.person) == ["ann"]
    (cans, _) = add_line(plant.admin, "Cans", [])
    expect plant.admin.send(Server.corrections.of_line(cans)).entries.is_empty()
  })
}

test "ending a stop or giving it a first note leaves no entry, but rewording the note does" {
  play(() => {
    plant = small_plant()
    press(plant.ann, plant.filler, :fault)
    wait(2m)
    press(plant.ann, plant.filler, none)
    for entries, note in ["Valve 7", "Valve 9"] {
      give_note(plant.ann, plant.filler, note)
      expect entry_count(plant) == entries
    }
  })
}

fn give_note(operator: TestClient, machine_id: Str, note: Note) {
  stop = copy latest(operator, machine_id)[0]
  noting = Edit.of(stop.report, Report { ..stop.report, note })
  _ = operator.send(Server.past_stops.correct(stop.id, noting))
}

test "a colleague's first note leaves an entry, and the reporter's own doesn't" with test_tabs {
  play(() => {
    (plant, sue) = shared_line()
    give_note(plant.bo, plant.filler, "I left the guard open")
    give_note(plant.ann, plant.packer, "Nothing on the belt")
    fault = "Fault · Mon, Mar 1, 09:00–09:20"
    expect rows_for(sue, plant)
      == ["Mon, Mar 1, 09:30 bo Filler {fault} {fault} “I left the guard open”"]
    filler = copy sue.send(Server.board.traced(plant.line, :shift, none)).findings.lanes[1]
    expect filler.stops.map(it => (it.logged.reporter, it.logged.note))
      == [("ann", "I left the guard open")]
  })
}

test "a withdrawal is on record even if the server's clock has been set back past the stop" {
  play(() => {
    plant = small_plant()
    plant.ann.send(Server.past_stops.add(plant.filler, on_monday(:fault, "08:30", "08:50")))
    move_clock(each(-30m, -1h))
    plant.ann.send(Server.past_stops.withdraw(Seen.of(latest(plant.ann, plant.filler)[0])))
    expect entry_count(plant) == 1
  })
}

test "the screen shows what a stop was, and what it became" with test_tabs {
  play(() => {
    plant = small_plant()
    tab = plant.admin.open_tab("/lines/{plant.line}")
    tab.click("Corrections")
    expect tab.is_visible("There are no corrections to show.")

    plant.ann.send(Server.past_stops.add(plant.filler, on_monday(:fault, "08:10", "08:20")))
    jam = copy latest(plant.ann, plant.filler)[0]
    report = Report { ..on_monday(:no_room, "08:12", "08:20"), note: "Belt full" }
    _ = plant.ann.send(Server.past_stops.correct(jam.id, Edit.of(jam.report, report)))
    wait(5m)
    plant.ann.send(Server.past_stops.withdraw(Seen.of(latest(plant.ann, plant.filler)[0])))
    wait(3s)
    relabeled = "No room · Mon, Mar 1, 08:12–08:20 “Belt full”"
    expect tab.texts(css("tbody tr")) == [
      "Mon, Mar 1, 09:05 ann Filler {relabeled} Withdrawn",
      "Mon, Mar 1, 09:00 ann Filler Fault · Mon, Mar 1, 08:10–08:20 {relabeled}",
    ]
  })
}

// New York's clocks go forward in the night before 14 March 2027.
test "a correction that takes a whole night off a stop shows that it did" with test_tabs {
  play(() => {
    plant = small_plant()
    set_zone(plant, "America/New_York")
    wait(moment_of(utc("2027-03-13T14:00")) - Clock.now())
    ann = signed_in("ann")
    press(ann, plant.filler, :fault)
    wait(23h + 30m)
    press(ann, plant.filler, none)

    tab = ann.open_tab("/")
    tab.click("Edit Filler's stop at 09:00")
    tab.type("Running again at", "2027-03-13T09:30")
    tab.click("Save")
    tab.visit("/lines/{plant.line}/corrections")
    expect tab.texts(css("tbody .wrap"))
      == ["Fault · Sat, Mar 13, 09:00 to Sun, Mar 14, 09:30", "Fault · Sat, Mar 13, 09:00–09:30"]
  })
}

// ## Stops that are added late

test "a stop that's added in the last minute of its shift leaves no entry" with test_tabs {
  play(() => {
    (plant, sue) = shared_line()
    expect blame(plant, at: monday_at("06:00")) == "Filler 20; unexplained 0"
    wait_until("13:59")
    plant.bo.send(Server.past_stops.add(plant.capper, on_monday(:fault, "09:00", "09:20")))
    expect blame(plant, at: monday_at("06:00")) == "Capper 20; unexplained 0"
    expect rows_for(sue, plant).is_empty()
  })
}

test "a stop that's added once its shift is over leaves an entry" with test_tabs {
  play(() => {
    (plant, sue) = shared_line()
    wait_until("14:00")
    plant.bo.send(Server.past_stops.add(plant.capper, on_monday(:fault, "09:00", "09:20")))
    expect blame(plant, at: monday_at("06:00")) == "Capper 20; unexplained 0"
    entry = "Mon, Mar 1, 14:00 bo Capper Not reported Added late · Fault · Mon, Mar 1, 09:00–09:20"
    expect rows_for(sue, plant) == [entry] and rows_for(plant.bo, plant) == [entry]
    expect rows_for(plant.ann, plant).is_empty()
  })
}

test "a stop is late by its start, and one that's refused leaves no entry" with test_tabs {
  play(() => {
    (plant, sue) = shared_line()
    wait_until("14:30")
    plant.bo.send(Server.past_stops.add(plant.rinser, on_monday(:fault, "14:00", "14:10")))
    plant.bo.send(Server.past_stops.add(plant.capper, on_monday(:no_room, "13:59", "14:10")))
    overlapping = Server.past_stops.add(plant.filler, on_monday(:fault, "09:10", "09:30"))
    expect plant.bo.send(overlapping) fails e and e.message.contains("can't overlap")
    expect rows_for(sue, plant)
      == ["Mon, Mar 1, 14:30 bo Capper Not reported Added late · No room · Mon, Mar 1, 13:59–14:10"]
  })
}

// At 09:00 UTC it's 14:30 in Kolkata.
test "the present shift goes by the line's own clocks" {
  play(() => {
    plant = small_plant()
    set_zone(plant, "Asia/Kolkata")
    (start, entries) = each(("13:59", 1), ("14:00", 0))
    plant.ann.send(Server.past_stops.add(plant.filler, on_monday(:fault, start, "14:10")))
    expect entry_count(plant) == entries
  })
}

// ## Machines that are moved

test "moving a machine that has stops leaves an entry, by the names of that time" with test_tabs {
  play(() => {
    (plant, sue) = shared_line()
    wait_until("10:00")
    sue.send(Server.machines.move(plant.filler, none))
    expect blame(plant, at: monday_at("06:00")) == "unexplained 20"
    orders = "Rinser, Filler, Capper, Packer Filler moved · Rinser, Capper, Packer, Filler"
    expect rows_for(sue, plant) == ["Mon, Mar 1, 10:00 sue Filler {orders}"]

    // The filler is last already, the rinser has no stops, and the third move is refused.
    sue.send(Server.machines.move(plant.filler, none))
    sue.send(Server.machines.move(plant.rinser, none))
    expect sue.send(Server.machines.move(plant.filler, "gone")) fails e and e.kind is :invalid
    _ = sue.send(Server.machines.rename(plant.capper, Edit.of("Capper", "Crowner")))
    expect rows_for(sue, plant) == ["Mon, Mar 1, 10:00 sue Filler {orders}"]
    expect rows_for(plant.ann, plant).is_empty()

    _ = sue.send(Server.machines.rename(plant.filler, Edit.of("Filler", "Doser")))
    expect rows_for(sue, plant) == [
      "Mon, Mar 1, 10:00 sue Doser Filler Renamed · Doser",
      "Mon, Mar 1, 10:00 sue Doser {orders}",
    ]
  })
}

test "entries of every kind are listed together, the newest first even within a minute"
    with test_tabs {
  play(() => {
    (plant, sue) = shared_line()
    wait_until("14:00")
    sue.send(Server.machines.move(plant.packer, plant.rinser))
    wait(1s)
    plant.bo.send(Server.past_stops.add(plant.capper, on_monday(:fault, "09:00", "09:20")))
    wait(1s)
    plant.ann.send(Server.past_stops.withdraw(Seen.of(latest(plant.ann, plant.filler)[0])))
    wait(1s)
    plant.admin.send(Server.machines.move(plant.packer, none))
    expect sue.open_tab("/lines/{plant.line}/corrections").texts(css("tbody td:nth-child(2)"))
      == ["Admin", "ann", "bo", "sue"]
  })
}

// ## Machines that are renamed

fn rename(supervisor: TestClient, id: Str, was: Name, name: Name) {
  _ = supervisor.send(Server.machines.rename(id, Edit.of(was, name)))
  wait(1s)
}

test "renaming a machine that has stops leaves an entry, even once it's retired" with test_tabs {
  play(() => {
    (plant, sue) = shared_line()
    wait_until("15:00")
    rename(sue, plant.filler, "Filler", "Spare")
    rename(sue, plant.capper, "Capper", "Filler")
    rename(sue, plant.filler, "Spare", "Capper")
    expect blame(plant, at: monday_at("06:00")) == "Capper 20; unexplained 0"
    by = "Mon, Mar 1, 15:00 sue"
    swap = ["{by} Capper Spare Renamed · Capper", "{by} Capper Filler Renamed · Spare"]
    expect rows_for(sue, plant) == swap and rows_for(plant.ann, plant).is_empty()

    rename(sue, plant.filler, "Capper", "Capper")
    expect rename(sue, plant.filler, "Capper", "Packer") fails e and e.kind is :invalid
    expect rows_for(sue, plant) == swap

    sue.send(Server.machines.remove(plant.filler))
    rename(sue, plant.filler, "Capper", "Old filler")
    kill()
    start([])
    expect rows_for(sue, plant) == [
      "{by} Old filler Capper Renamed · Old filler",
      "{by} Old filler Spare Renamed · Capper",
      "{by} Old filler Filler Renamed · Spare",
    ]
  })
}

test "a withdrawn stop doesn't put a renaming on record, but new capitals alone can"
    with test_tabs {
  play(() => {
    (plant, sue) = two_operators()
    wait_until("10:00")
    add_stop(plant, plant.capper, :fault, "09:00", "09:10")
    plant.ann.send(Server.past_stops.withdraw(Seen.of(latest(plant.ann, plant.capper)[0])))
    wait_until("10:01")
    rename(sue, plant.capper, "Capper", "Crowner")
    withdrawal = "Fault · Mon, Mar 1, 09:00–09:10 Withdrawn"
    expect rows_for(sue, plant) == ["Mon, Mar 1, 10:00 ann Crowner {withdrawal}"]

    add_stop(plant, plant.capper, :fault, "09:00", "09:10")
    wait_until("10:02")
    rename(sue, plant.capper, "Crowner", "CROWNER")
    expect rows_for(sue, plant) == [
      "Mon, Mar 1, 10:02 sue CROWNER Crowner Renamed · CROWNER",
      "Mon, Mar 1, 10:00 ann CROWNER {withdrawal}",
    ]
  })
}

// ## Shifts that are changed

fn save_line(supervisor: TestClient, line_id: Str, settings: Settings) {
  was = copy supervisor.send(Server.machines.set_up(line_id)).settings
  _ = supervisor.send(Server.lines.update(line_id, Edit.of(was, settings)))
}

test "changing the shifts or the time zone leaves an entry, and renaming the line doesn't"
    with test_tabs {
  play(() => {
    (plant, sue) = shared_line()
    wait_until("15:00")
    tab = sue.open_tab("/lines/{plant.line}/set-up")
    tab.type("First shift begins", "07:00")
    tab.click("Save line")
    later =
      "Mon, Mar 1, 15:00 sue 3 shifts from 06:00, UTC Shifts changed · 3 shifts from 07:00, UTC"
    expect rows_for(sue, plant) == [later] and rows_for(plant.ann, plant).is_empty()

    renamed = Settings {
      ..usual_settings("Jars"),
      day_start: time.TimeOfDay.of(7, 0, 0) else never,
    }

    save_line(sue, plant.line, renamed)
    expect save_line(sue, plant.line, Settings { ..renamed, zone: "Mars/Olympus" }) fails _
    expect rows_for(sue, plant) == [later]

    (changed, became) = each(
      (Settings { ..renamed, shifts: 1 }, "1 shift from 07:00, UTC"),
      (Settings { ..renamed, zone: "Europe/London" }, "3 shifts from 07:00, Europe/London"),
    )
    save_line(sue, plant.line, changed)
    expect rows_for(sue, plant)
      == ["Mon, Mar 1, 15:00 sue 3 shifts from 07:00, UTC Shifts changed · {became}", later]
  })
}

test "a line that has no stops of its own changes its shifts with no entry, and can be deleted" {
  play(() => {
    (_, sue) = shared_line()
    (cans, ids) = add_line(sue, "Cans", ["Filler", "Seamer"])
    save_line(sue, cans, Settings { ..usual_settings("Cans"), shifts: 2 })
    expect sue.send(Server.corrections.of_line(cans)).entries.is_empty()
    for id in ids { sue.send(Server.machines.remove(id)) }
    sue.send(Server.lines.delete(cans))
  })
}

// ## Machines and lines that have entries

test "a machine that has an entry is retired, and one with no stop or entry is deleted"
    with test_tabs {
  play(() => {
    (plant, sue) = shared_line()
    wait_until("10:00")
    plant.bo.send(Server.past_stops.add(plant.capper, on_monday(:fault, "09:40", "09:45")))
    plant.bo.send(Server.past_stops.withdraw(Seen.of(latest(plant.bo, plant.capper)[0])))
    sue.send(Server.machines.remove(plant.capper))
    sue.send(Server.machines.remove(plant.rinser))
    expect sue.send(Server.machines.set_up(plant.line)).machines.map(it => (it.name, it.is_retired))
      == [("Filler", false), ("Capper", true), ("Packer", false)]
    expect rows_for(sue, plant)
      == ["Mon, Mar 1, 10:00 bo Capper Fault · Mon, Mar 1, 09:40–09:45 Withdrawn"]
    expect sue.send(Server.lines.delete(plant.line)) fails e
      and e.message == "Glass has entries in Corrections, so it can't be deleted."
  })
}

test "a machine that's only named in another's move is deleted, and the entry stays as it was" {
  play(() => {
    (plant, sue) = shared_line()
    sue.send(Server.machines.move(plant.filler, none))
    log = sue.send(Server.corrections.of_line(plant.line))
    sue.send(Server.machines.remove(plant.rinser))
    expect sue.send(Server.machines.set_up(plant.line)).machines.size == 3
    expect sue.send(Server.corrections.of_line(plant.line)) == log
  })
}

test "a machine keeps its entry if it's removed just as its only stop is withdrawn" {
  play(() => {
    plant = small_plant()
    plant.bo.send(Server.past_stops.add(plant.capper, on_monday(:fault, "08:40", "08:45")))
    seen = Seen.of(latest(plant.bo, plant.capper)[0])
    simulate(only: [], () => {
      replies = tasks.map_index(2, i => match i {
        0 => plant.bo.post_call(Server.past_stops.withdraw(seen))
        else => plant.admin.post_call(Server.machines.remove(plant.capper))
      })

      expect plant.admin.send(Server.machines.set_up(plant.line)).machines[2].is_retired
      entries = copy plant.admin.send(Server.corrections.of_line(plant.line)).entries
      expect (replies[0].status(), entries.map(it => it.machine)) is (200, [some("Capper")])
        | (404, [])
    })
  })
}
