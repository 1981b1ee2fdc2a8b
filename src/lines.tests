import test_tabs { css, open_blank_tab }
import server/scenarios { wait }
import ./account { joined, sign_in_by_form, signed_in }
import ./helpers { on_monday, press, usual_settings }
import ./machines
import ./main { play }
import ./past_stops
import ./plant { bad_morning, small_plant }

with scenarios

test "a line needs a name of its own and a real time zone" {
  play(() => {
    admin = signed_in("admin")
    _ = admin.send(Server.lines.add(usual_settings("Line 1")))
    expect admin.send(Server.lines.add(usual_settings(" line 1"))) fails e
      and e.message == "There's already a line called Line 1."
    on_mars = Settings { ..usual_settings("Line 2"), zone: "Mars/Olympus" }
    expect admin.send(Server.lines.add(on_mars)) fails e and e.message.contains("time zone")
    expect admin.send(Server.lines.list()).size == 1
  })
}

test "a supervisor sees every line, and an operator can't add one" with test_tabs {
  play(() => {
    (admin, ann) = (signed_in("admin"), joined("ann"))
    for name in ["Glass", "Cans"] { _ = admin.send(Server.lines.add(usual_settings(name))) }
    expect admin.open_tab("/").texts(css("main h2")) == ["Glass", "Cans"]
    expect ann.send(Server.lines.list()).is_empty()
    expect ann.send(Server.lines.add(usual_settings("Kegs"))) fails e and e.kind is :forbidden
  })
}

test "a line's card shows each machine as it is now, and the shift's worst" with test_tabs {
  play(() => {
    plant = bad_morning()
    tab = plant.admin.open_tab("/")
    expect tab.is_visible("Capper has caused the most waiting this shift: 29 min")

    press(plant.ann, plant.rinser, :no_bottles)
    press(plant.ann, plant.filler, :fault)
    press(plant.bo, plant.packer, :no_bottles)
    wait(3s)
    expect tab.texts(css(".flow-strip strong")) == ["Rinser", "Filler", "Capper", "Packer"]
    expect tab.texts(css(".flow-strip span")) == ["No bottles", "Fault", "Running", "No bottles"]
    expect tab.texts(css(".flow-strip small"))
      == ["Unexplained", "Holding up 1", "", "Waiting for Filler"]

    press(plant.ann, plant.filler, none)
    wait(5h)
    expect tab.is_visible("No waiting has been traced to a fault this shift")
  })
}

test "a line's card names each machine that ties for the worst, as its board does" with test_tabs {
  play(() => {
    plant = small_plant()
    plant.ann.send(Server.past_stops.add(plant.filler, on_monday(:fault, "08:00", "08:05")))
    plant.bo.send(Server.past_stops.add(plant.packer, on_monday(:fault, "08:10", "08:15")))
    plant.ann.send(Server.past_stops.add(plant.rinser, on_monday(:no_room, "08:00", "08:15")))
    expect plant.admin.open_tab("/").texts(css("article hgroup p"))
      == ["Filler and Packer have caused the most waiting this shift: 5 min each"]
  })
}

test "a supervisor adds a line, which starts in their own time zone" with test_tabs {
  play(() => {
    admin = signed_in("admin")
    tab = open_blank_tab()
    tab.set_time_zone("Europe/Berlin")
    tab.visit("/")
    sign_in_by_form(tab, "admin", "a-password")
    expect tab.is_visible("No lines yet")
    tab.click("New line")
    tab.type("Line name", "Glass")
    expect tab.value("Time zone") == "Europe/Berlin"
    tab.type("Time zone", "new york")
    tab.click("Add line")
    expect tab.is_visible("Choose a time zone from the list, such as Europe/Berlin.")

    tab.type("Time zone", "new yor")
    tab.click(css("[role=option]", text: "America/New_York"))
    tab.type("Shifts a day", "2")
    tab.click("Add line")
    id = copy admin.send(Server.lines.list())[0].id
    expect admin.send(Server.machines.set_up(id)).settings
      == Settings { ..usual_settings("Glass"), zone: "America/New_York", shifts: 2 }
  })
}
