// Presses which say that a machine stopped a few minutes ago, on the server and then on the card.
import tasks
import test_tabs { BrowserTab, css }
import server/scenarios { TestClient, anonymous, host, kill, move_clock, start, wait }
import ../share/minutes { MinutesAgo, minute_of }
import ./helpers {
  add_stop, blame, clock_of, entry_count, monday_at, new_press, press, press_again, rows_for,
  station, status_on, stops_of, wait_until,
}
import ./main { play }
import ./plant { conveyor_line, shared_line, small_plant, two_operators }
import ./reporting
import ./tracing { Reason }

with scenarios

fn press_earlier(operator: TestClient, machine_id: Str, reason: Reason, minutes_ago: MinutesAgo) {
  operator.send(
    Server.reporting.stopped_earlier(new_press(operator, machine_id), reason, minutes_ago)
  )
}

test "a stop begins that many whole minutes ago, in the name of whoever pressed" {
  play(() => {
    (plant, _) = two_operators()
    (ago, began): (MinutesAgo, Str) = each((1, "10:09"), (2, "10:08"), (5, "10:05"), (10, "10:00"))
    wait_until("10:10")
    wait(55s)
    press_earlier(plant.bo, plant.filler, :no_room, ago)
    kill()
    start([])
    expect stops_of(plant, plant.filler) == ["no_room {began}–now bo"] and entry_count(plant) == 0
  })
}

test "any other number of minutes is refused, and so is anyone whose machine it isn't" {
  play(() => {
    (plant, sue) = two_operators()
    move_clock(-30m)
    pressing = Server.reporting.stopped_earlier(new_press(plant.ann, plant.filler), :fault, 5)
    choices = "Choose 1, 2, 5 or 10 minutes ago."
    for (minutes, why) in [
      ("3", choices),
      ("11", choices),
      ("-1", choices),
      ("0", choices),
      ("1.5", "whole number"),
    ] {
      body = pressing.body.replace(`"minutes_ago":5`, `"minutes_ago":` + minutes)
      reply = plant.ann.post("/_calls/reporting/stopped_earlier", body)
      expect reply.status() == 400 and reply.contains(why)
    }

    expect sue.send(pressing) fails e and e.message.contains("isn't assigned to you")
    expect anonymous().send(pressing) fails e and e.kind is :signed_out
    expect station(plant.ann, plant.filler).machine.reason is none
    expect stops_of(plant, plant.filler).is_empty()
  })
}

test "it's never joined to an earlier stop, and is refused if it would overlap one" {
  play(() => {
    (plant, _) = two_operators()
    wait_until("10:00")
    press(plant.bo, plant.filler, :fault)
    wait_until("10:03")
    press(plant.bo, plant.filler, none)

    // With Now, the first of these would carry Bo's fault on. The last would take in all of it.
    overlaps: [(Str, MinutesAgo)] = [("10:03", 1), ("10:04", 2), ("10:05", 5), ("10:05", 10)]
    for (clock, ago) in overlaps {
      wait_until(clock)
      expect press_earlier(plant.ann, plant.filler, :fault, ago) fails e
        and e.message.contains("already has a stop from Mon 1 Mar, 10:00 to Mon 1 Mar, 10:03")
    }

    press_earlier(plant.ann, plant.filler, :fault, 2)
    expect stops_of(plant, plant.filler) == ["fault 10:00–10:03 bo", "fault 10:03–now ann"]
    expect entry_count(plant) == 0
  })
}

test "it leaves an entry only if it reaches back into the last shift" with test_tabs {
  play(() => {
    (plant, sue) = two_operators()
    wait_until("13:50")
    press(plant.bo, plant.packer, :no_bottles)
    wait_until("14:02")
    press_earlier(plant.ann, plant.filler, :fault, 2)
    expect blame(plant, at: monday_at("13:00")) == "unexplained 10" and entry_count(plant) == 0

    press_earlier(plant.ann, plant.capper, :fault, 5)
    expect blame(plant, at: monday_at("13:00")) == "Capper 3; unexplained 7"
    expect rows_for(sue, plant)
      == ["Mon, Mar 1, 14:02 ann Capper Not reported Added late · Fault · Mon, Mar 1, since 13:57"]
  })
}

test "of two operators who press for minutes ago at once, one is told to look again" {
  play(() => {
    (plant, _) = two_operators()
    wait_until("10:10")
    (anns, bos) = (new_press(plant.ann, plant.filler), new_press(plant.bo, plant.filler))
    simulate(only: [], () => {
      replies = tasks.map_index(2, i => match i {
        0 => plant.ann.post_call(Server.reporting.stopped_earlier(anns, :fault, 5))
        else => plant.bo.post_call(Server.reporting.stopped_earlier(bos, :fault, 2))
      })

      winner = replies.find_where(reply => reply.status() < 300) else panic("both were refused")
      expect replies[1 - winner].contains("A newer report for Filler has come in")
      expect stops_of(plant, plant.filler)
        == [["fault 10:05–now ann", "fault 10:08–now bo"][winner]]
    })
  })
}

// ## On an operator's screen

// It's empty if the card offers no choice.
fn chosen_on(tab: BrowserTab, machine: Literal) -> List<Text> {
  tab.texts(css("[aria-label={machine}] .ago [aria-pressed=true]"))
}

test "a fault that's pressed for 5 min ago explains waiting that Now would leave unexplained"
    with test_tabs {
  play(() => {
    (choice, status, fault, charged) = each(
      ("5 min ago", "Fault for 5 min", "fault 10:00–10:12 ann", "Filler 10; unexplained 0"),
      ("Now", "Fault for 0 min", "fault 10:05–10:12 ann", "Filler 7; unexplained 3"),
    )
    (plant, _) = two_operators()
    wait_until("10:02")
    tab = plant.ann.open_tab("/machines")
    expect tab.texts(css("[aria-label=Filler] .ago button"))
      == ["Now", "1 min ago", "2 min ago", "5 min ago", "10 min ago"]
    tab.click("Packer: No bottles")
    wait_until("10:05")
    for button in ["10 min ago", choice, "Fault"] { tab.click("Filler: {button}") }
    expect status_on(tab, "Filler") == [status, "It's holding up Packer."]
    expect blame(plant) == if choice == "Now" { "unexplained 3" } else { "Filler 3; unexplained 0" }

    wait_until("10:12")
    for machine in ["Filler", "Packer"] { tab.click("{machine}: Running again") }
    expect stops_of(plant, plant.filler) == [fault]
    expect blame(plant) == charged and entry_count(plant) == 0
  })
}

test "Running again in the same minute keeps the fault, and its gap is charged" with test_tabs {
  play(() => {
    (plant, _) = conveyor_line()
    wait_until("11:02")
    tab = plant.ann.open_tab("/machines")
    for button in ["2 min ago", "Fault", "Running again"] { tab.click("Filler: {button}") }
    expect stops_of(plant, plant.filler) == ["fault 11:00–11:02 ann"]
    expect not tab.screen().contains("isn't counted") and chosen_on(tab, "Filler") == ["Now"]

    wait_until("11:04")
    tab.click("Packer: No bottles")
    expect status_on(tab, "Packer")[1] == "It's waiting for Filler, whose fault ended at 11:02."
    wait_until("11:06")
    wait(3s)
    expect status_on(tab, "Packer")[1] == "No fault upstream explains this wait."
    wait_until("11:07")
    tab.click("Packer: Running again")
    expect blame(plant) == "Filler 2; unexplained 1" and entry_count(plant) == 0
  })
}

test "each card has its own choice, and offers none while its machine is stopped" with test_tabs {
  play(() => {
    (plant, _) = two_operators()
    wait_until("09:30")
    tab = plant.ann.open_tab("/machines")
    tab.click("Filler: 10 min ago")
    expect (chosen_on(tab, "Rinser"), chosen_on(tab, "Filler")) == (["Now"], ["10 min ago"])
    for machine in ["Rinser", "Filler"] { tab.click("{machine}: No room") }
    expect stops_of(plant, plant.rinser) == ["no_room 09:30–now ann"]
    machines: [Literal] = ["Rinser", "Filler"]
    for machine in machines {
      expect status_on(tab, machine)[1] == "No fault downstream explains this wait."
      expect tab.count(css("[aria-label={machine}] .ago")) == 0
    }

    wait_until("09:33")
    tab.click("Filler: Fault")
    wait_until("09:40")
    tab.click("Filler: Running again")
    expect stops_of(plant, plant.filler) == ["no_room 09:20–09:33 ann", "fault 09:33–09:40 ann"]
    expect chosen_on(tab, "Filler") == ["Now"]
  })
}

test "a choice that isn't used goes back to Now after a minute" with test_tabs {
  play(() => {
    (plant, _) = two_operators()
    wait_until("12:00")
    tab = plant.ann.open_tab("/machines")
    for machine in ["Filler", "Capper"] { tab.click("{machine}: 5 min ago") }
    wait(30s)
    tab.click("Filler: {each(2, 5)} min ago")
    wait(29s)
    expect chosen_on(tab, "Capper") == ["5 min ago"]
    wait(2s)
    expect chosen_on(tab, "Capper") == ["Now"] and chosen_on(tab, "Filler") != ["Now"]

    wait_until("12:02")
    expect chosen_on(tab, "Filler") == ["Now"]
    tab.click("Capper: Fault")
    expect stops_of(plant, plant.capper) == ["fault 12:02–now ann"]
  })
}

// A phone that wakes finds its clock far ahead of its timers.
test "a choice doesn't outlast a phone's sleep" with test_tabs {
  play(() => {
    tab = small_plant().ann.open_tab("/machines")
    tab.click("Filler: 10 min ago")
    move_clock(1h)
    wait(2s)
    expect chosen_on(tab, "Filler") == ["Now"]
  })
}

test "a choice goes back to Now when a colleague stops the machine" with test_tabs {
  play(() => {
    (plant, _) = two_operators()
    tab = plant.ann.open_tab("/machines")
    tab.click("Filler: 5 min ago")
    for reason in [some(Reason.fault), none] {
      press(plant.bo, plant.filler, reason)
      wait(3s)
    }

    expect chosen_on(tab, "Filler") == ["Now"]
  })
}

test "it saves nothing if a colleague has meanwhile reported a stop, for any reason"
    with test_tabs {
  play(() => {
    (plant, _) = two_operators()
    wait_until("13:00")
    tab = plant.ann.open_tab("/machines")
    tab.click("Filler: 5 min ago")
    tab.set_network(:late_request(2s))
    tab.click(each("Filler: Fault", "Filler: No bottles"))
    press(plant.bo, plant.filler, :fault)
    wait(5s)
    expect tab.is_visible(press_again)
    expect stops_of(plant, plant.filler) == ["fault 13:00–now bo"]
  })
}

test "after an overlap is refused, a later start can be chosen" with test_tabs {
  play(() => {
    (plant, _) = shared_line()
    tab = plant.ann.open_tab("/machines")
    add_stop(plant, plant.filler, :no_room, "09:20", "09:27")
    for button in ["5 min ago", "Fault"] { tab.click("Filler: {button}") }
    expect tab.screen().contains("already has a stop from Mon 1 Mar, 09:20 to Mon 1 Mar, 09:27")
    expect chosen_on(tab, "Filler") == ["5 min ago"]
    for button in ["2 min ago", "Fault"] { tab.click("Filler: {button}") }
    expect status_on(tab, "Filler")[0] == "Fault for 2 min"
  })
}

test "the minutes go by the server's clock, and a slip is withdrawn like any other" with test_tabs {
  play(() => {
    (plant, sue) = two_operators()
    wait(23h + 30m)
    tab = plant.ann.open_tab("/machines")

    // A tab has the clock of the machine that its steps are run on.
    host("phone").move_clock(7m)
    host("phone").run_function(() => {
      expect clock_of(minute_of(Clock.now())) == "08:37"
      for button in ["1 min ago", "Fault"] { tab.click("Capper: {button}") }
    })

    expect stops_of(plant, plant.capper) == ["fault 08:29–now ann"]

    wait(1m)
    for button in ["Edit Capper's stop at 08:29", "Withdraw stop", "Withdraw"] { tab.click(button) }
    expect rows_for(sue, plant)
      == ["Tue, Mar 2, 08:31 ann Capper Fault · Tue, Mar 2, since 08:29 Withdrawn"]
  })
}

test "a press for minutes ago is saved once, whatever the network does" with test_tabs {
  play(() => {
    (plant, _) = two_operators()
    tab = plant.ann.open_tab("/machines")
    tab.click("Filler: 5 min ago")
    tab.set_network(each(:lost_request(1), :lost_reply(1), :repeat(5s)))
    tab.click("Filler: Fault")
    wait(45s)
    expect stops_of(plant, plant.filler) == ["fault 08:55–now ann"]
    expect not tab.screen().contains("A newer report")
  })
}

test "on a phone the choices are large enough to tap, and the reasons stay put when they go"
    with test_tabs {
  play(() => {
    tab = small_plant().ann.open_tab("/machines")
    tab.resize(each(320, 390), 740)
    choices = tab.bounding_boxes(css("[aria-label=Rinser] .ago button"))
    expect choices.size == 5 and choices.all(it => it.width >= 44.0 and it.height >= 44.0)
    expect not tab.overflows_horizontally(css("html"))
      and not tab.overflows_horizontally(css("[aria-label=Rinser] .ago"))

    fault = tab.bounding_box("Rinser: Fault")
    expect choices.all(it => it.y + it.height <= fault.y)
    tab.click("Rinser: No room")
    expect tab.bounding_box("Rinser: Fault") == fault
  })
}
