// What a line's board shows. Most of these read back the bad morning in plant.tests.
import test_tabs { BrowserTab, css }
import server/scenarios { wait }
import ./main { play }
import ./plant { Plant, bad_morning, press, small_plant }

with scenarios, test_tabs

fn open_board(plant: Plant) -> BrowserTab { plant.admin.open_tab("/lines/{plant.line}") }

fn style_of(tab: BrowserTab, selector: Literal) -> Text {
  tab.attribute(css(selector), "style") else ""
}

test "each stop is drawn in its machine's lane, where its minutes are" {
  play(() => {
    tab = open_board(bad_morning())
    expect tab.texts(css(".names li")) == ["Rinser", "Filler", "Capper", "Packer"]
    expect tab.count(css("[aria-label=Filler] .bar")) == 3
    expect tab.attribute(css("[aria-label=Filler] .fault"), "aria-label")
      == "Filler: Fault, 08:05–08:10"
    expect tab.texts(css(".tick")).join(" ") == "06:00 07:00 08:00 09:00 10:00 11:00 12:00 13:00"

    // The capper's fault began 60 minutes into a shift of 480, and lasted 12.
    expect style_of(tab, "[aria-label=Capper] .bar.fault") == "left: 12.5%; width: 2.5%;"
    expect style_of(tab, ".future") == "left: 37.5%;"

    // The last 3 of the packer's 14 minutes are unexplained.
    expect style_of(tab, "[aria-label=Packer] .no-bottles .unexplained")
      == "left: 78.571%; width: 21.428%;"
    expect tab.count(css(".bar .unexplained")) == 2
    expect (tab.count(css(".arrow")), tab.count(css(".arrow.upstream"))) == (7, 5)
  })
}

test "choosing a stop leaves only its own arrows, and fades the stops that it didn't touch" {
  play(() => {
    tab = open_board(bad_morning())
    for button in ["Hour", "Earlier", "Earlier"] { tab.click(button) }
    tab.click("Rinser: No room, 07:04–07:12")

    // It runs from the middle of the first of four lanes to the middle of the third.
    expect style_of(tab, ".arrow") == "left: 6.666%; width: 13.333%; top: 12.5%; bottom: 37.5%;"
    expect tab.texts(css(".bar:not(.faded)")) == ["8", "12"]

    tab.click("Later")
    tab.click("Rinser: Fault, 08:00–08:25")
    expect tab.count(css(".arrow")) == 3
    expect tab.texts(css(".bar:not(.faded)")) == ["25", "4", "18"]
    tab.click("Rinser: Fault, 08:00–08:25")
    expect tab.count(css(".faded")) == 0
  })
}

test "the board steps through periods, and Back returns to the last" {
  play(() => {
    tab = open_board(bad_morning())
    heading = css(".period-bar h2")
    expect tab.texts(heading) == ["Mon, Mar 1, 06:00–14:00"] and tab.is_disabled("Later")
    tab.click("Earlier")
    expect tab.texts(heading) == ["Sun, Feb 28, 22:00–06:00"] and tab.count(css(".bar")) == 0
    tab.click("Week")
    expect tab.texts(heading) == ["Week of Feb 22, 2027"]
    tab.back()
    tab.type("Go to a day", "2027-02-10")
    tab.press("enter")
    expect tab.texts(heading) == ["Wed, Feb 10, 22:00–06:00"]

    for button in ["Now", "Hour", "Earlier"] { tab.click(button) }
    expect tab.texts(heading) == ["Mon, Mar 1, 08:00–09:00"]
    expect tab.texts(css(".bar")) == ["25", "4", "5", "18", "6"]
  })
}

test "a board that's left open follows new stops, and moves on to the next shift" {
  play(() => {
    plant = small_plant()
    wait(290m)
    tab = open_board(plant)
    press(plant.ann, plant.filler, :fault)
    wait(4m + 3s)
    expect tab.is_visible("Filler: Fault, since 13:50")
    expect style_of(tab, ".bar") == "left: 97.916%; width: 0.833%;"
    wait(8m)
    expect tab.texts(css(".period-bar h2")) == ["Mon, Mar 1, 14:00–22:00"]
    expect style_of(tab, ".bar") == "left: 0%; width: 0.416%;"
  })
}
