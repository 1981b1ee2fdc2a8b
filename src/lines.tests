import test_tabs { css }
import server/scenarios
import ./account { joined, signed_in }
import ./main { play }

with scenarios

// Three shifts, from 06:00 UTC.
pub fn usual_settings(name: Name) -> Settings {
  Settings { name, zone: "UTC", day_start: time.TimeOfDay.of(6, 0, 0) else never, shifts: 3 }
}

test "a line needs a name of its own and a real time zone" {
  play(() => {
    admin = signed_in("admin")
    _ = admin.send(Server.lines.add(usual_settings("Line 1")))
    expect admin.send(Server.lines.add(usual_settings(" line 1"))) fails e
      and e.message == "There's already a line called Line 1."
    on_mars = Settings { ..usual_settings("Line 2"), zone: "Mars/Olympus" }
    expect admin.send(Server.lines.add(on_mars)) fails e and e.message.contains("time zone")
    expect admin.send(Server.lines.list()).size == 1
  })
}

test "a supervisor sees every line, and an operator can't add one" with test_tabs {
  play(() => {
    (admin, ann) = (signed_in("admin"), joined("ann"))
    for name in ["Glass", "Cans"] { _ = admin.send(Server.lines.add(usual_settings(name))) }
    expect admin.open_tab("/").texts(css("main h2")) == ["Glass", "Cans"]
    expect ann.send(Server.lines.list()).is_empty()
    expect ann.send(Server.lines.add(usual_settings("Kegs"))) fails e and e.kind is :forbidden
  })
}
