// Reads the times that the page writes for a stop back as a person would, on each screen.
import calls { Edit }
import test_tabs { css }
import tzdata
import zone { Zone }
import server/scenarios { wait }
import ../share/minutes { Minute, moment_of }
import ./account { signed_in }
import ./clocks { utc }
import ./main { play }
import ./past_stops { Report }
import ./plant { set_zone, small_plant, station }

with scenarios, test_tabs

// The end is the first minute from `start` on that fits what's written after the start's time.
fn read_end(text: Str, start: Minute, line_zone: Zone) -> Minute {
  after_start = text.cut_text(line_zone.format("%H:%M", moment_of(start))).1 else panic("no start")
  for minute in start..start + 7 * 24 * 60 {
    if after_start.starts_with(line_zone.format("–%H:%M", moment_of(minute)))
        or after_start.starts_with(line_zone.format(" to %a, %b %-d, %H:%M", moment_of(minute))) {
      return minute
    }
  }

  panic("no end")
}

test "however long a stop lasted, each screen says when it ended" {
  set_time_limit(2m)
  play(() => {
    // The next night is a plain one, or the clocks go forward or back in it.
    (zone_name, morning) = each(
      ("UTC", "2027-03-02T09:00"),
      ("America/New_York", "2027-03-13T14:00"),
      ("America/Santiago", "2027-04-03T12:00"),
    )
    (plant, line_zone, start) = (small_plant(), tzdata.load(zone_name) else never, utc(morning))
    set_zone(plant, zone_name)
    wait(moment_of(start) + 72h - Clock.now())
    ann = signed_in("ann")
    pressed = Report { reason: :fault, start: clocks.local(line_zone, start), end: none }
    ann.send(Server.past_stops.add(plant.filler, pressed))
    screens = [
      (ann.open_tab("/"), css(".when")),
      (ann.open_tab("/lines/{plant.line}?minute={start}"), css("tbody .link")),
      (ann.open_tab("/lines/{plant.line}/corrections"), css("tbody tr:first-child td:last-child")),
    ]

    for minutes in [30, 20 * 60, 23 * 60 - 1, 23 * 60, 24 * 60 - 1, 24 * 60, 25 * 60, 56 * 60] {
      stop = copy station(ann, plant.filler).latest[0].stop
      ended = Report { ..pressed, end: clocks.local(line_zone, start + minutes) }
      _ = ann.send(Server.past_stops.correct(stop.id, Edit.of(stop.report, ended)))
      wait(3s)
      for (tab, target) in screens {
        expect read_end(tab.texts(target)[0], start, line_zone) - start == minutes
      }
    }
  })
}
