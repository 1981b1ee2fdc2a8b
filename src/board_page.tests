// What a line's board shows. Most of these read back the bad morning in plant.tests.
import test_tabs { BrowserTab, css, role }
import server/scenarios { wait }
import ./helpers { on_monday, press, set_zone }
import ./machines
import ./main { play }
import ./past_stops
import ./people { id_of }
import ./plant { Plant, bad_morning, small_plant }

with scenarios, test_tabs

fn open_board(plant: Plant) -> BrowserTab { plant.admin.open_tab("/lines/{plant.line}") }

fn style_of(tab: BrowserTab, selector: Literal) -> Text {
  tab.attribute(css(selector), "style") else ""
}

test "each stop is drawn in its machine's lane, where its minutes are" {
  play(() => {
    tab = open_board(bad_morning())
    expect tab.texts(css(".names li")) == ["Rinser", "Filler", "Capper", "Packer"]
    expect tab.count(css("[aria-label=Filler] .bar")) == 3
    expect tab.attribute(css("[aria-label=Filler] .fault"), "aria-label")
      == "Filler: Fault, 08:05–08:10"
    expect tab.texts(css(".tick")).join(" ") == "06:00 07:00 08:00 09:00 10:00 11:00 12:00 13:00"

    // The capper's fault began 60 minutes into a shift of 480, and lasted 12.
    expect style_of(tab, "[aria-label=Capper] .bar.fault") == "left: 12.5%; width: 2.5%;"
    expect style_of(tab, ".future") == "left: 37.5%;"

    // The last 3 of the packer's 14 minutes are unexplained.
    expect style_of(tab, "[aria-label=Packer] .no-bottles .unexplained")
      == "left: 78.571%; width: 21.428%;"
    expect tab.count(css(".bar .unexplained")) == 2
    expect (tab.count(css(".arrow")), tab.count(css(".arrow.upstream"))) == (7, 5)
  })
}

test "choosing a stop leaves only its own arrows, and fades the stops that it didn't touch" {
  play(() => {
    tab = open_board(bad_morning())
    for button in ["Hour", "Earlier", "Earlier"] { tab.click(button) }
    tab.click("Rinser: No room, 07:04–07:12")

    // It runs from the middle of the first of four lanes to the middle of the third.
    expect style_of(tab, ".arrow") == "left: 6.666%; width: 13.333%; top: 12.5%; bottom: 37.5%;"
    expect tab.texts(css(".bar:not(.faded)")) == ["8", "12"]

    tab.click("Later")
    tab.click("Rinser: Fault, 08:00–08:25")
    expect tab.count(css(".arrow")) == 3
    expect tab.texts(css(".bar:not(.faded)")) == ["25", "4", "18"]
    tab.click("Rinser: Fault, 08:00–08:25")
    expect tab.count(css(".faded")) == 0
  })
}

test "the board steps through periods, and Back returns to the last" {
  play(() => {
    tab = open_board(bad_morning())
    heading = css(".period-bar h2")
    expect tab.texts(heading) == ["Mon, Mar 1, 06:00–14:00"] and tab.is_disabled("Later")
    tab.click("Earlier")
    expect tab.texts(heading) == ["Sun, Feb 28, 22:00–06:00"] and tab.count(css(".bar")) == 0
    tab.click("Week")
    expect tab.texts(heading) == ["Week of Feb 22, 2027"]
    tab.back()
    tab.type("Go to a day", "2027-02-10")
    tab.press("enter")
    expect tab.texts(heading) == ["Wed, Feb 10, 22:00–06:00"]

    for button in ["Now", "Hour", "Earlier"] { tab.click(button) }
    expect tab.texts(heading) == ["Mon, Mar 1, 08:00–09:00"]
    expect tab.texts(css(".bar")) == ["25", "4", "5", "18", "6"]
  })
}

test "a board that's left open follows new stops, and moves on to the next shift" {
  play(() => {
    plant = small_plant()
    wait(290m)
    tab = open_board(plant)
    press(plant.ann, plant.filler, :fault)
    wait(4m + 3s)
    expect tab.is_visible("Filler: Fault, since 13:50")
    expect style_of(tab, ".bar") == "left: 97.916%; width: 0.833%;"
    wait(8m)
    expect tab.texts(css(".period-bar h2")) == ["Mon, Mar 1, 14:00–22:00"]
    expect style_of(tab, ".bar") == "left: 0%; width: 0.416%;"
  })
}

test "the totals and the ranking are those worked out by hand" {
  play(() => {
    tab = open_board(bad_morning())
    expect tab.texts(css(".stats dd")) == [
      "Capper", "29 min of waiting",
      "60 min", "Added up over all machines",
      "9 min", "15% of the waiting",
      "42 min", "3 faults",
    ]
    expect tab.texts(css(".ranking strong"))
      == ["Capper", "Rinser", "Filler", "Packer", "Unexplained"]
    expect tab.texts(css(".ranking b")) == ["29 min", "17 min", "5 min", "0 min", "9 min"]
    expect tab.texts(css(".ranking .position")) == ["1", "2", "3", "–"]
    expect tab.texts(css(".ranking small"))[..4]
      == ["1 fault, 12 min", "1 fault, 25 min", "1 fault, 5 min", "No faults"]
    expect tab.attribute(role(:img, "18 min upstream, with no room"), "style") == "width: 62.068%;"
    expect tab.attribute(role(:img, "11 min downstream, with no bottles"), "style")
      == "width: 37.931%;"

    tab.click("Earlier")
    expect tab.texts(css(".stats dd"))[..3] == ["Nobody", "No waiting traces to a fault", "0 min"]
  })
}

test "a machine's upstream and downstream minutes can be read with no mouse" {
  play(() => {
    expect open_board(bad_morning()).texts(css(".ranking .split")) == [
      "18 min upstream, 11 min downstream",
      "0 min upstream, 17 min downstream",
      "0 min upstream, 5 min downstream",
    ]
  })
}

test "two machines that caused as much waiting share the blame" {
  play(() => {
    plant = small_plant()
    plant.ann.send(Server.past_stops.add(plant.filler, on_monday(:fault, "08:00", "08:05")))
    plant.bo.send(Server.past_stops.add(plant.packer, on_monday(:fault, "08:10", "08:30")))
    plant.ann.send(Server.past_stops.add(plant.rinser, on_monday(:no_room, "08:00", "08:15")))
    tab = open_board(plant)
    expect tab.texts(css(".verdict dd")) == ["Packer, Filler", "5 min of waiting each"]
    expect tab.texts(css(".ranking .position")) == ["1", "1", "–", "–"]
  })
}

test "a chosen wait says where each of its minutes went, and a fault says who waited" {
  play(() => {
    tab = open_board(bad_morning())
    tab.click("Capper: No bottles, 08:02–08:20")
    expect tab.texts(css("aside li")) == [
      "Charged to Rinser, upstream 08:02–08:05 3 min",
      "Charged to Filler, upstream 08:05–08:10 5 min",
      "Charged to Rinser, upstream 08:10–08:20 10 min",
    ]
    tab.click("Packer: No room, 08:40–08:46")
    expect tab.texts(css("aside li")) == ["Unexplained, with no fault downstream 08:40–08:46 6 min"]

    tab.click("Capper: Fault, 07:00–07:12")
    expect tab.texts(css("aside p"))
      == ["Mon, Mar 1, 07:00–07:12 · reported by bo", "“Caps jammed in the chute”"]
    expect tab.texts(css("aside li")) == [
      "It kept Rinser waiting 8 min",
      "It kept Filler waiting 10 min",
      "It kept Packer waiting 11 min",
    ]
    tab.click("See that hour")
    expect tab.texts(css(".period-bar h2")) == ["Mon, Mar 1, 07:00–08:00"]
  })
}

test "an operator corrects their own stop from the board, and the blame moves" {
  play(() => {
    plant = bad_morning()
    (office, tab) = (open_board(plant), plant.bo.open_tab("/lines/{plant.line}"))
    expect office.is_visible("Set-up") and not tab.is_visible("Set-up")
    tab.click("Rinser: Fault, 08:00–08:25")
    expect not tab.is_visible("Edit stop")
    tab.click("Capper: Fault, 07:00–07:12")
    tab.click("Edit stop")
    tab.type("Running again at", "2027-03-01T07:05")
    tab.click("Save")
    wait(3s)
    expect office.texts(css(".ranking b")) == ["17 min", "8 min", "5 min", "0 min", "30 min"]
  })
}

test "the table lists every stop, the newest first, with where its minutes went" {
  play(() => {
    tab = open_board(bad_morning())
    expect tab.texts(css("tbody tr"))[..5] == [
      "08:40–08:46 Packer No room 6 unexplained 6 min bo",
      "08:05–08:10 Filler Fault 5 5 ann",
      "08:02–08:20 Capper No bottles 18 Rinser 13 min, Filler 5 min bo",
      "08:01–08:05 Filler No bottles 4 Rinser 4 min ann",
      "08:00–08:25 Rinser Fault 25 17 ann",
    ]
    expect tab.count(css("tbody tr")) == 9
  })
}

test "the download has the stops that were searched for, with a row for each charge" {
  play(() => {
    tab = open_board(bad_morning())
    tab.type(css("input[type=search]"), "packer")
    wait(1s)
    tab.click("Download")
    file = copy tab.downloads()[0]
    expect file.name == "stops-2027-03-01-shift.csv"
    expect file.text().replace("\"", "").lines()[1..] == [
      "Packer,No bottles,2027-03-01 07:01,2027-03-01 07:12,11,Capper,,bo",
      "Packer,No bottles,2027-03-01 07:12,2027-03-01 07:15,3,Unexplained,,bo",
      "Packer,No room,2027-03-01 08:40,2027-03-01 08:46,6,Unexplained,,bo",
    ]
  })
}

test "the board goes by the line's clocks, wherever it's read" {
  play(() => {
    plant = bad_morning()
    set_zone(plant, "Asia/Kolkata")
    tab = open_board(plant)
    expect tab.texts(css(".period-bar h2")) == ["Mon, Mar 1, 14:00–22:00"]
    expect tab.texts(css("tbody tr")) == ["14:10–14:16 Packer No room 6 unexplained 6 min bo"]
  })
}

test "a stop can be chosen from the table, and the board fits a phone" {
  play(() => {
    tab = open_board(bad_morning())
    tab.resize(360, 740)
    tab.click("Show Filler's stop, 08:05–08:10")
    expect tab.texts(css("aside li")) == ["It kept Capper waiting 5 min"]
    expect not tab.overflows_horizontally(css("html"))
  })
}

test "a stop that began in the last shift says so, and one that begins in the next isn't shown" {
  play(() => {
    plant = small_plant()
    plant.ann.send(Server.past_stops.add(plant.filler, on_monday(:fault, "05:50", "06:04")))
    plant.ann.send(Server.past_stops.add(plant.rinser, on_monday(:fault, "06:00", "06:02")))
    tab = open_board(plant)
    expect tab.texts(css("tbody tr"))
      == ["06:00–06:02 Rinser Fault 2 0 ann", "Mon, Mar 1, 05:50–06:04 Filler Fault 4 0 ann"]
    tab.click("Filler: Fault, 05:50–06:04")
    expect tab.is_visible("Only its 4 min in this period are counted here.")

    tab.click("Earlier")
    expect tab.count(css(".bar")) == 1
    expect tab.is_visible("Only its 10 min in this period are counted here.")
  })
}

test "no screen has a tooltip that only a mouse can reach" {
  play(() => {
    plant = bad_morning()
    plant.admin.send(Server.machines.set_assigned(plant.filler, id_of(plant.admin, "admin"), true))
    line = "/lines/{plant.line}"
    tab = plant.admin.open_tab(
      each(
        "/machines",
        "/lines",
        line,
        "{line}/corrections",
        "{line}/set-up",
        "/people",
        "/how-it-works",
      )
    )
    expect tab.count(css("[data-tip]:not(a[href], button, input, [tabindex='0'])")) == 0
  })
}
