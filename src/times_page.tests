// Reads the times that the page writes for a stop back as a person would, on each screen.
import calls { Edit }
import test_tabs { css, open_blank_tab }
import tzdata
import zone { Zone }
import server/scenarios { wait }
import ../share/minutes { Minute, local_time, moment_of }
import ./account { sign_in_by_form, signed_in }
import ./clocks { utc, wall }
import ./helpers { add_stop, latest, press, set_travel, set_zone, usual_settings, wait_until }
import ./lines { Settings }
import ./machines
import ./main { play }
import ./past_stops { Report }
import ./plant { small_plant, two_operators }
import ./tracing { Reason }

with scenarios, test_tabs

// The end is the first minute from `start` on that fits what's written after the start's time.
fn read_end(text: Str, start: Minute, line_zone: Zone) -> Minute {
  after_start = text.cut_text(line_zone.format("%H:%M", moment_of(start))).1 else panic("no start")
  for minute in start..start + 7 * 24 * 60 {
    if after_start.starts_with(line_zone.format("–%H:%M", moment_of(minute)))
        or after_start.starts_with(line_zone.format(" to %a, %b %-d, %H:%M", moment_of(minute))) {
      return minute
    }
  }

  panic("no end")
}

test "however long a stop lasted, each screen says when it ended" {
  set_time_limit(2m)
  play(() => {
    // The next night is a plain one, or the clocks go forward or back in it.
    (zone_name, morning) = each(
      ("UTC", "2027-03-02T09:00"),
      ("America/New_York", "2027-03-13T14:00"),
      ("America/Santiago", "2027-04-03T12:00"),
    )
    (plant, line_zone, start) = (small_plant(), tzdata.load(zone_name) else never, utc(morning))
    set_zone(plant, zone_name)
    wait(moment_of(start) + 72h - Clock.now())
    ann = signed_in("ann")
    pressed = Report { reason: :fault, start: local_time(start, line_zone), end: none }
    ann.send(Server.past_stops.add(plant.filler, pressed))
    screens = [
      (ann.open_tab("/"), css(".when")),
      (ann.open_tab("/lines/{plant.line}?minute={start}"), css("tbody .link")),
      (ann.open_tab("/lines/{plant.line}/corrections"), css("tbody tr:first-child td:last-child")),
    ]

    for minutes in [30, 20 * 60, 23 * 60 - 1, 23 * 60, 24 * 60 - 1, 24 * 60, 25 * 60, 56 * 60] {
      stop = copy latest(ann, plant.filler)[0]
      ended = Report { ..pressed, end: local_time(start + minutes, line_zone) }
      _ = ann.send(Server.past_stops.correct(stop.id, Edit.of(stop.report, ended)))
      wait(3s)
      for (tab, target) in screens {
        expect read_end(tab.texts(target)[0], start, line_zone) - start == minutes
      }
    }
  })
}

test "a stop that's going on past midnight has its day wherever that isn't plain" {
  play(() => {
    (plant, _) = two_operators()
    wait_until("23:50")
    press(plant.ann, plant.filler, :fault)
    wait(20m)
    tab = plant.ann.open_tab("/machines")
    expect tab.texts(css(".when")) == ["Mon, Mar 1, 23:50–now · 20 min"]

    tab.visit("/lines/{plant.line}")
    expect tab.texts(css("tbody tr")) == ["since 23:50 Filler Fault 20 0 ann"]
    tab.click("Filler: Fault, since 23:50")
    expect tab.texts(css("aside p")) == ["Mon, Mar 1, since 23:50 · reported by ann"]
    for button in ["Download", "Hour", "Download"] { tab.click(button) }
    expect tab.texts(css("tbody tr")) == ["Mon, Mar 1, since 23:50 Filler Fault 10 0 ann"]
    expect tab.downloads().map(it => it.name)
      == ["stops-2027-03-01-shift.csv", "stops-2027-03-02-hour.csv"]
    expect tab.downloads()
        .flat_map(it => it.text().replace("\"", "").lines()[1..].map(row => Text(row)))
      == [
        "Filler,Fault,2027-03-01 23:50,2027-03-02 00:10,20,,,ann",
        "Filler,Fault,2027-03-02 00:00,2027-03-02 00:10,10,,,ann",
      ]
  })
}

test "each card on one screen goes by its own line's clocks" {
  play(() => {
    (plant, sue) = two_operators()
    cans = sue.send(Server.lines.add(Settings { ..usual_settings("Cans"), zone: "Asia/Kolkata" }))
    sue.send(Server.machines.add(cans, ["Seamer"]))
    seamer = copy sue.send(Server.machines.set_up(cans)).machines[0].id
    sue.send(Server.machines.set_assigned(seamer, plant.ann_id, true))
    for (clock, reason) in [("18:20", some(Reason.fault)), ("18:40", none)] {
      wait_until(clock)
      for id in [copy plant.filler, copy seamer] { press(plant.ann, id, reason) }
    }

    tab = plant.ann.open_tab("/machines")
    expect tab.texts(css("[aria-label=Filler] .when")) == ["18:20–18:40 · 20 min"]
    expect tab.texts(css("[aria-label=Seamer] .when")) == ["Mon, Mar 1, 23:50–00:10 · 20 min"]
    for (machine, now) in [("Filler", "2027-03-01T18:40"), ("Seamer", "2027-03-02T00:10")] {
      tab.click("Add a past stop of {machine}")
      expect tab.value("Stopped at") == now and tab.value("Running again at") == now
      tab.click("Cancel")
    }
  })
}

// Chromium 156's rules for Havana are an hour from the server's.
test "a stop is shown at the times that were typed, whatever the browser knows of the zone" {
  play(() => {
    (plant, sue) = two_operators()
    set_zone(plant, "America/Havana")
    set_travel(sue, plant.line, plant.packer, 3)
    havana = tzdata.load("America/Havana") else never
    wait(
      moment_of(clocks.minutes_showing(havana, wall("2027-03-01T08:00"), "start")[0]) - Clock.now()
    )
    add_stop(plant, plant.filler, :fault, "07:00", "07:12")
    add_stop(plant, plant.packer, :no_bottles, "07:00", "07:15")
    tab = plant.ann.open_tab("/machines")
    expect not tab.overflows_horizontally(css("html"))  // This moves the test to Chromium.
    expect tab.texts(css(".when")) == ["07:00–07:12 · 12 min", "07:00–07:15 · 15 min"]

    tab.visit("/lines/{plant.line}")
    expect tab.texts(css(".period-bar h2")) == ["Mon, Mar 1, 06:00–14:00"]
    expect tab.texts(css("tbody .link")) == ["07:00–07:12", "07:00–07:15"]
    tab.click("Download")
    expect tab.downloads()[0].text().replace("\"", "").lines()[1..] == [
      "Filler,Fault,2027-03-01 07:00,2027-03-01 07:12,12,,,ann",
      "Packer,No bottles,2027-03-01 07:00,2027-03-01 07:12,12,Filler,,ann",
      "Packer,No bottles,2027-03-01 07:12,2027-03-01 07:15,3,Filler,,ann",
    ]
    tab.click("Packer: No bottles, 07:00–07:15")
    expect tab.texts(css("aside li"))[1]
      == "Charged to Filler, upstream, whose fault ended at 07:12 07:12–07:15 3 min"

    for button in ["Filler: Fault, 07:00–07:12", "Edit stop"] { tab.click(button) }
    tab.type("Running again at", "2027-03-01T07:10")
    for button in ["Save", "Corrections"] { tab.click(button) }
    expect tab.texts(css("tbody tr")) == [
      "Mon, Mar 1, 08:00 ann Filler Fault · Mon, Mar 1, 07:00–07:12 Fault · Mon, Mar 1, 07:00–07:10",
    ]
  })
}

// Browsers have been out of date about the first two, and don't know the third.
const odd_zones: List<Text> = [
  "America/Havana", "America/Vancouver", "Factory", "Australia/Lord_Howe", "Pacific/Kiritimati",
]

test "every screen writes a minute as the line's clocks show it, wherever the device is" {
  set_time_limit(3m)
  play(() => {
    ((plant, sue), zone_name) = (two_operators(), copy odd_zones[each(0..odd_zones.size)])
    line_zone = tzdata.load(zone_name) else never
    set_zone(plant, zone_name)
    set_travel(sue, plant.line, plant.packer, 9)

    // The fault crosses the line's midnight, so a wrong hour gives a wrong date too.
    midnight = clocks.minutes_showing(line_zone, wall("2027-03-03T00:00"), "start")[0]
    wait(moment_of(midnight + 5) - Clock.now())
    fault = Report {
      reason: :fault,
      start: wall("2027-03-02T23:50"),
      end: wall("2027-03-03T00:03"),
    }

    ann = signed_in("ann")
    ann.send(Server.past_stops.add(plant.filler, fault))
    stop = copy latest(ann, plant.filler)[0]
    _ = ann.send(Server.past_stops.correct(stop.id, Edit.of(fault, Report {
      ..fault,
      end: wall("2027-03-03T00:02"),
    })))

    press(ann, plant.packer, :no_bottles)

    tab = open_blank_tab()
    tab.set_time_zone("Pacific/Pago_Pago")
    tab.visit("/machines")
    sign_in_by_form(tab, "ann", "a-password")
    expect tab.texts(css(".when")) == ["Tue, Mar 2, 23:50–00:02 · 12 min", "00:05–now · 0 min"]
    for address in ["/machines", "/lines", "/lines/{plant.line}"] {
      tab.visit(address)
      expect tab.screen().contains("whose fault ended at 00:02")
    }

    expect tab.texts(css(".period-bar h2")) == ["Tue, Mar 2, 22:00–06:00"]
    tab.click("Filler: Fault, 23:50–00:02")
    expect tab.texts(css("aside p")) == ["Tue, Mar 2, 23:50–00:02 · reported by ann"]
    tab.click("Download")
    expect tab.downloads()[0].text().contains("2027-03-02 23:50")
      and tab.downloads()[0].text().contains("2027-03-03 00:02")

    tab.click("Hour")
    expect tab.texts(css(".period-bar h2")) == ["Wed, Mar 3, 00:00–01:00"]
    expect tab.texts(css("tbody .link")) == ["since 00:05", "Tue, Mar 2, 23:50–00:02"]
    expect tab.value("Go to a day") == "2027-03-03"
    tab.click("Download")
    expect tab.downloads()[1].name == "stops-2027-03-03-hour.csv"

    // In some of these zones the clocks have changed since then.
    tab.type("Go to a day", "2026-07-15")
    tab.press("enter")
    expect tab.texts(css(".period-bar h2")) == ["Wed, Jul 15, 00:00–01:00"]

    tab.click("Corrections")
    was = "Fault · Tue, Mar 2, 23:50"
    expect tab.texts(css("tbody tr")) == ["Wed, Mar 3, 00:05 ann Filler {was}–00:03 {was}–00:02"]
  })
}
