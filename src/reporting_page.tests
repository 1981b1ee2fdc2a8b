// Presses that are tapped on a card, even one that's behind, as on a slow network, after a lost
// reply or on waking. reporting.tests has what the server makes of a press.
import calls { Seen }
import test_tabs { BrowserTab, css }
import server/scenarios { kill, start, wait }
import ./account { sign_in_by_form, signed_in }
import ./helpers {
  blame, entry_count, latest, on_monday, press, press_again, station, status_on, stops_of,
  wait_until,
}
import ./machines
import ./main { play }
import ./past_stops { Report }
import ./people
import ./plant { Plant, small_plant, two_operators }
import ./tracing { Reason }

with scenarios, test_tabs

const not_counted = "A stop that's over within its first minute isn't counted."

// The notices and the toasts that are showing, without their buttons.
fn messages(tab: BrowserTab) -> List<Text> {
  tab.texts(css("[role=alert], [role=status]:not(.now), [data-kind]"))
    .map(it => Text(it[..(it.find_last('.') else 0) + 1]))
}

// It's 10:00, and Ann's next press will take 2 seconds to arrive.
fn slow_screen(plant: Plant) -> BrowserTab {
  wait_until("10:00")
  tab = plant.ann.open_tab("/machines")
  tab.set_network(:late_request(2s))
  tab
}

fn press_a_second_apart(tab: BrowserTab, buttons: [Str]) {
  for button in buttons {
    tab.click("Filler: {button}")
    wait(1s)
  }

  wait(5s)
}

// ## One press at a time

test "a press of the wrong button is taken back, and says so" {
  play(() => {
    tab = small_plant().ann.open_tab("/")
    tab.click("Filler: Fault")
    tab.click("Filler: Running again")
    expect tab.is_visible("A stop that's over within its first minute isn't counted.")
    expect tab.count(css(".when")) == 0
  })
}

test "a wrong press during a fault is put right by pressing Fault again" {
  play(() => {
    tab = small_plant().ann.open_tab("/")
    tab.click("Filler: Fault")
    wait(10m)
    for button in ["Filler: No room", "Filler: Fault"] { tab.click(button) }
    expect status_on(tab, "Filler")[0] == "Fault for 10 min"
    expect tab.texts(css(".when")) == ["09:00–now · 10 min"]
  })
}

test "a press is saved once, whatever the network does" {
  play(() => {
    plant = small_plant()
    tab = plant.ann.open_tab("/")
    tab.set_network(each(:lost_request(1), :lost_reply(1), :repeat(5s)))
    tab.click("Filler: Fault")
    wait(45s)
    expect station(plant.ann, plant.filler).latest.size == 1
    expect status_on(tab, "Filler")[0] == "Fault for 0 min"
  })
}

// ## In order

test "on a slow network, a wrong press is put right by the next" {
  play(() => {
    (plant, _) = two_operators()
    tab = slow_screen(plant)
    press_a_second_apart(tab, ["No room", "Fault"])
    expect stops_of(plant, plant.filler) == ["fault 10:00–now ann"] and messages(tab).is_empty()
  })
}

test "on a slow network, a fault is carried on after a wrong press" {
  play(() => {
    (plant, _) = two_operators()
    wait_until("09:50")
    press(plant.bo, plant.filler, :fault)
    tab = slow_screen(plant)
    press_a_second_apart(tab, [each("Running again", "No room"), "Fault"])
    expect stops_of(plant, plant.filler) == ["fault 09:50–now bo"]
    expect messages(tab).is_empty() and entry_count(plant) == 0
  })
}

test "neither of two presses overrules a colleague's that arrives first" {
  play(() => {
    (plant, _) = two_operators()
    tab = slow_screen(plant)
    tab.click("Filler: No room")
    wait(1s)
    tab.click("Filler: Fault")
    press(plant.bo, plant.filler, :no_bottles)
    wait(5s)
    expect stops_of(plant, plant.filler) == ["no_bottles 10:00–now bo"]
    expect messages(tab) == [press_again]

    tab.click("Filler: Fault")
    expect stops_of(plant, plant.filler) == ["fault 10:00–now ann"] and messages(tab).is_empty()
  })
}

test "a second press for minutes ago is refused, even on the same screen" {
  play(() => {
    (plant, _) = two_operators()
    tab = slow_screen(plant)
    press_a_second_apart(tab, ["5 min ago", "No room", "Fault"])
    expect stops_of(plant, plant.filler) == ["no_room 09:55–now ann"]
    expect messages(tab) == [press_again]
  })
}

test "but a double tap is one press, and Running again can follow it" {
  play(() => {
    (plant, _) = two_operators()
    tab = slow_screen(plant)
    for button in ["5 min ago", "Fault", "Fault", "Running again"] {
      tab.click("Filler: {button}")
      wait(600ms)
    }

    wait(5s)
    expect stops_of(plant, plant.filler) == ["fault 09:55–10:00 ann"] and messages(tab).is_empty()
    expect tab.texts(css("[aria-label=Filler] .ago [aria-pressed=true]")) == ["Now"]
  })
}

test "the rest of a double tap doesn't overrule the report that its first was refused for" {
  play(() => {
    (plant, _) = two_operators()
    wait_until("10:00")
    tab = plant.ann.open_tab("/machines")
    tab.set_network(:late_request(100ms))
    tab.click("Filler: No room")
    press(plant.bo, plant.filler, :fault)
    wait(300ms)
    tab.click("Filler: No room")
    wait(1s)
    expect stops_of(plant, plant.filler) == ["fault 10:00–now bo"]
    expect messages(tab) == [press_again]
    tab.click("Filler: No room")
    expect stops_of(plant, plant.filler) == ["no_room 10:00–now ann"]
  })
}

test "a press doesn't overrule a colleague's that arrives between it and the last" {
  play(() => {
    (plant, _) = two_operators()
    wait_until("10:00")
    tab = plant.ann.open_tab("/machines")
    tab.set_network(:late_reply(2s))
    for button in ["No room", "Fault"] { tab.click("Filler: {button}") }
    expect stops_of(plant, plant.filler) == ["no_room 10:00–now ann"]
    press(plant.bo, plant.filler, :no_bottles)
    wait(5s)
    expect stops_of(plant, plant.filler) == ["no_bottles 10:00–now bo"]
    expect messages(tab) == [press_again]
  })
}

test "a press says why it's refused, even if the card has then gone" {
  play(() => {
    (plant, sue) = two_operators()
    tab = slow_screen(plant)
    tab.click("Filler: Fault")
    sue.send(Server.machines.set_assigned(plant.filler, plant.ann_id, false))
    wait(5s)
    expect messages(tab)
      == ["That machine isn't assigned to you. Ask your supervisor if it should be."]
  })
}

test "a late press doesn't end the stop that a colleague has reported since" {
  play(() => {
    plant = small_plant()
    plant.admin.send(Server.machines.set_assigned(plant.filler, plant.bo_id, true))
    press(plant.ann, plant.filler, :no_room)
    tab = plant.ann.open_tab("/")
    tab.set_network(:late_request(2s))
    tab.click("Filler: Running again")
    press(plant.bo, plant.filler, :fault)
    wait(5s)
    expect tab.is_visible(press_again)
    expect station(plant.bo, plant.filler).machine.reason == some(:fault)
  })
}

test "a press on waking is refused, though the machine is back to what the card shows" {
  play(() => {
    (plant, _) = two_operators()
    wait_until("10:00")
    tab = plant.ann.open_tab("/machines")
    tab.hide()
    wait_until("10:01")
    press(plant.bo, plant.filler, :fault)
    wait_until("10:05")
    press(plant.bo, plant.filler, none)
    kill()
    start([])
    tab.set_network(:offline)
    tab.show()
    tab.click("Filler: Fault")
    wait(2s)
    tab.set_network(:ok)
    wait(5s)
    expect stops_of(plant, plant.filler) == ["fault 10:01–10:05 bo"]
    expect messages(tab) == [press_again]

    tab.click("Filler: Fault")
    expect stops_of(plant, plant.filler) == ["fault 10:01–now bo"] and entry_count(plant) == 0
  })
}

test "a press doesn't overrule a withdrawal, and its refusal stays until that card's next press" {
  play(() => {
    (plant, _) = two_operators()
    wait_until("09:50")
    press(plant.bo, plant.filler, :fault)
    tab = slow_screen(plant)
    tab.click("Filler: No room")
    fault = copy latest(plant.bo, plant.filler)[0]
    plant.bo.send(Server.past_stops.withdraw(Seen.of(fault)))
    wait(5s)
    expect stops_of(plant, plant.filler).is_empty() and messages(tab) == [press_again]

    tab.set_network(:late_request(2s))
    tab.click("Capper: Fault")
    wait(5s)
    expect stops_of(plant, plant.capper) == ["fault 10:00–now ann"]
    expect messages(tab) == [press_again]

    tab.set_network(:late_request(2s))
    press_a_second_apart(tab, ["No room"])
    expect stops_of(plant, plant.filler) == ["no_room 10:00–now ann"] and messages(tab).is_empty()
  })
}

test "a past stop that's added meanwhile stops a press only if it's still going on" {
  play(() => {
    (plant, _) = two_operators()
    ended = on_monday(:fault, "09:50", "09:55")
    (added, stops, said): (Report, List<Text>, List<Text>) = each(
      (Report { ..ended, end: none }, ["fault 09:50–now bo"], [press_again]),
      (ended, ["fault 09:50–09:55 bo", "no_room 10:00–now ann"], []),
    )
    tab = slow_screen(plant)
    tab.click("Filler: No room")
    plant.bo.send(Server.past_stops.add(plant.filler, added))
    wait(5s)
    expect stops_of(plant, plant.filler) == stops and messages(tab) == said
  })
}

// ## After a lost reply

type SessionEnd = new_password | disabled

// The press is saved at 10:00, but Ann's phone loses the reply and then its network, and her
// session ends. It's 10:03 when she has signed in again, on the same page.
fn lose_reply(plant: Plant, tab: BrowserTab, buttons: [Str], ending: SessionEnd) {
  tab.set_network(:lost_reply(1))
  for button in buttons { tab.click("Filler: {button}") }
  tab.set_network(:offline)
  password = if ending is :new_password { "tall-green-bottles" } else { "a-password" }
  match ending {
    :new_password => signed_in("ann").send(Server.account.change_password("a-password", password))
    :disabled => for is_disabled in [true, false] {
      plant.admin.send(Server.people.set_disabled(plant.ann_id, is_disabled))
    }
  }

  wait_until("10:03")
  tab.set_network(:ok)
  wait(10s)
  sign_in_by_form(tab, "ann", password)
  wait(3s)
}

test "a new fault is saved, though the reply to the last one was lost" {
  set_time_limit(5m)
  play(() => {
    (plant, _) = two_operators()
    (choice, first, second) = each(("Now", "10:00", "12:00"), ("5 min ago", "09:55", "11:55"))
    wait_until("10:00")
    tab = plant.ann.open_tab("/machines")
    lose_reply(plant, tab, [choice, "Fault"], each(SessionEnd.new_password, SessionEnd.disabled))
    expect tab.attribute("Filler: Fault", "aria-pressed") == "true"
    expect messages(tab) == ["This may or may not have been saved. Please check."]
    wait_until("10:10")
    if each(true, false) {
      press(plant.bo, plant.filler, none)
    } else {
      tab.click("Filler: Running again")
    }

    wait_until("12:00")
    press(plant.bo, plant.packer, :no_bottles)
    wait(1s)
    for button in [choice, "Fault"] { tab.click("Filler: {button}") }
    expect stops_of(plant, plant.filler) == ["fault {first}–10:10 ann", "fault {second}–now ann"]
    expect messages(tab).is_empty()
    tab.close()
    wait_until("12:20")
    expect blame(plant) == "Filler 20; unexplained 0"
  })
}

test "a press whose reply was lost doesn't restart the fault that a colleague has ended" {
  play(() => {
    (plant, _) = two_operators()
    wait_until("10:00")
    tab = plant.ann.open_tab("/machines")
    wait(50s)
    tab.set_network(:lost_reply(1))
    tab.click("Filler: Fault")
    tab.set_network(:offline)
    wait_until("10:01")
    press(plant.bo, plant.filler, none)
    wait(10s)
    tab.set_network(:ok)
    wait_until("10:03")
    expect stops_of(plant, plant.filler) == ["fault 10:00–10:01 ann"]
    expect tab.is_disabled("Filler: Running again") and messages(tab).is_empty()
  })
}

test "a press that's made again before the card has caught up isn't saved twice" {
  play(() => {
    (plant, _) = two_operators()
    wait_until("10:00")
    tab = plant.ann.open_tab("/machines")
    (choice, began) = each(("Now", "10:00"), ("5 min ago", "09:55"))
    tab.set_network(:lost_reply(1))
    for button in [choice, "Fault"] { tab.click("Filler: {button}") }
    tab.set_network(:offline)
    wait_until("10:01")
    press(plant.bo, plant.filler, none)
    for button in ["1 min ago", "No room", "Fault"] { tab.click("Filler: {button}") }
    wait(5s)
    tab.set_network(:ok)
    wait(20s)
    expect stops_of(plant, plant.filler) == ["fault {began}–10:01 ann"]
  })
}

test "presses that a long outage held up aren't saved when it ends, and the screen says so" {
  play(() => {
    (plant, _) = two_operators()
    wait_until("10:00")
    tab = plant.ann.open_tab("/machines")
    tab.set_network(:lost_reply(1))
    tab.click("Filler: Fault")
    tab.set_network(:offline)
    wait_until("10:02")
    tab.click("Filler: No room")
    wait_until("10:09")
    tab.set_network(:ok)
    wait(20s)
    expect stops_of(plant, plant.filler) == ["fault 10:00–now ann"]
    expect messages(tab) == [
      "That wasn't saved, because the server can't be reached. Please try again.",
      "The change that this page was checking on was saved after all.",
    ]
    tab.click("Filler: No room")
    expect stops_of(plant, plant.filler)[1] == "no_room 10:09–now ann" and messages(tab).is_empty()
  })
}

test "a press that's refused as the session has ended can be made again" {
  play(() => {
    (plant, _) = two_operators()
    wait_until("10:00")
    tab = plant.ann.open_tab("/machines")
    tab.set_network(:late_request(1s))
    tab.click("Filler: Fault")
    signed_in("ann").send(Server.account.change_password("a-password", "tall-green-bottles"))
    wait(5s)
    sign_in_by_form(tab, "ann", "tall-green-bottles")
    wait(3s)
    expect messages(tab) == ["That wasn't saved, because your session had ended. Please try again."]
    tab.click("Filler: Fault")
    expect stops_of(plant, plant.filler) == ["fault 10:00–now ann"] and messages(tab).is_empty()
  })
}

// ## Running again

// It's 10:00:10, and Ann has just pressed Fault.
fn fault_pressed(plant: Plant) -> BrowserTab {
  wait_until("10:00")
  tab = plant.ann.open_tab("/machines")
  wait(10s)
  tab.click("Filler: Fault")
  tab
}

test "Running again says that a stop isn't counted if it arrives within the stop's first minute" {
  play(() => {
    (plant, _) = two_operators()
    tab = fault_pressed(plant)
    (pause, stops, said): (Duration, List<Text>, List<Text>) =
      each((20s, [], [not_counted]), (49s, ["fault 10:00–10:01 ann"], []))
    wait(pause)
    tab.set_network(:late_request(2s))
    tab.click("Filler: Running again")
    wait(3s)
    expect stops_of(plant, plant.filler) == stops and messages(tab) == said
  })
}

test "it says so once, even if its reply is lost" {
  play(() => {
    tab = fault_pressed(two_operators().0)
    tab.set_network(:lost_reply(1))
    tab.click("Filler: Running again")
    wait(3s)
    expect messages(tab) == [not_counted]
  })
}

test "a fault that's ended on a phone that has just woken isn't said not to count" {
  play(() => {
    (plant, _) = two_operators()
    tab = fault_pressed(plant)
    tab.hide()
    wait_until("10:12")
    end = each("10:15", "10:12")
    if end == "10:12" { press(plant.bo, plant.filler, none) }
    wait_until("10:15")
    tab.set_network(:offline)
    tab.show()
    tab.click("Filler: Running again")
    wait(2s)
    tab.set_network(:ok)
    wait(3s)
    expect stops_of(plant, plant.filler) == ["fault 10:00–{end} ann"] and messages(tab).is_empty()
    expect tab.is_disabled("Filler: Running again")
  })
}

// ## Any presses, on any network

table Button | label: Str      | reason: Reason? {
  fault      | "Fault"         | some(:fault)
  no_bottles | "No bottles"    | some(:no_bottles)
  no_room    | "No room"       | some(:no_room)
  running    | "Running again" | none
}

type Buttons = List<Button> where 1 <= it.size <= 4
type Trouble = slow_request | slow_reply | lost_reply | outage

fn start_trouble(tab: BrowserTab, trouble: Trouble) {
  tab.set_network(
    match trouble {
      :slow_request => :late_request(2s)
      :slow_reply => :late_reply(2s)
      :lost_reply => :lost_reply(1)
      :outage => :offline
    },
    optional: true,
  )
}

// Since 09:50, the filler and the capper have both been as `was` says. It's now 10:00.
fn twins(was: Button) -> (Plant, BrowserTab) {
  (plant, _) = two_operators()
  wait_until("09:50")
  for id in [copy plant.filler, copy plant.capper] { press(plant.bo, id, was.reason) }
  wait_until("10:00")
  (plant, plant.ann.open_tab("/machines"))
}

// Nobody can press a button that's disabled, so the press is then lost.
fn press_quickly(tab: BrowserTab, buttons: [Button]) {
  for button in buttons {
    if tab.is_enabled("Filler: {button.label}") { tab.click("Filler: {button.label}") }
    wait(200ms)
  }
}

test "a screen's presses do what they would on a perfect network" (
  was: Button,
  buttons: Buttons,
  trouble: Trouble,
) {
  set_time_limit(3m)
  play(() => {
    (plant, tab) = twins(was)
    start_trouble(tab, trouble)
    press_quickly(tab, buttons)
    if trouble is :outage { tab.set_network(:ok) }
    for button in buttons { press(plant.ann, plant.capper, button.reason) }
    wait(10s)
    expect stops_of(plant, plant.filler) == stops_of(plant, plant.capper)
    expect not tab.screen().contains("press again") and entry_count(plant) == 0
  })
}

test "no press overrules what another screen reported unseen, even if that was then undone" (
  was: Button,
  buttons: Buttons,
  unseen: Buttons,
  is_her_own: Bool,
) {
  set_time_limit(3m)
  if unseen.all(it => it == was) { return }
  play(() => {
    (plant, tab) = twins(was)
    tab.set_network(:offline)
    for button in unseen {
      for id in [copy plant.filler, copy plant.capper] {
        press(if is_her_own { plant.ann } else { plant.bo }, id, button.reason)
      }
    }

    press_quickly(tab, buttons)
    tab.set_network(:ok)
    wait(10s)
    expect stops_of(plant, plant.filler) == stops_of(plant, plant.capper)
  })
}

test "whatever became of a press, each one after its card has caught up is a new report" (
  was: Button,
  lost: Button,
  ending: SessionEnd,
  later: Buttons,
) {
  set_time_limit(10m)
  if lost == was { return }
  play(() => {
    (plant, tab) = twins(was)
    press(plant.ann, plant.capper, lost.reason)
    lose_reply(plant, tab, [lost.label], ending)

    // Bo puts things back each time, so that the lost press comes round again just as it was.
    for button in later + [lost] {
      for id in [copy plant.filler, copy plant.capper] { press(plant.bo, id, was.reason) }
      wait(2s)
      if button == was { continue }
      for machine in ["Filler", "Capper"] { tab.click("{machine}: {button.label}") }
      expect stops_of(plant, plant.filler) == stops_of(plant, plant.capper)
      expect station(plant.bo, plant.filler).machine.reason == button.reason
      expect messages(tab).all(it => it == not_counted)
    }
  })
}

test "a stop is said not to count just when Running again has dropped it" (
  was: Button,
  shown: Button,
  buttons: Buttons,
  is_next_minute: Bool,
) {
  set_time_limit(5m)
  play(() => {
    (plant, tab) = twins(was)
    wait(38s)
    for id in [copy plant.filler, copy plant.capper] { press(plant.bo, id, shown.reason) }
    wait(2s)
    tab.set_network(:offline)
    presses = buttons + [Button.running]
    press_quickly(tab, presses)
    wait(if is_next_minute { 20s } else { 1s })

    var dropped = 0
    for button in presses {
      count = stops_of(plant, plant.capper).size
      press(plant.ann, plant.capper, button.reason)
      if button is :running { dropped += count - stops_of(plant, plant.capper).size }
    }

    tab.set_network(:ok)
    wait(3s)
    expect stops_of(plant, plant.filler) == stops_of(plant, plant.capper)
    expect messages(tab) == List.filled(dropped, Text(not_counted))
  })
}
