// Starts the server on the journals that its earlier versions wrote.
import test_tabs { css }
import server/scenarios { TestClient, anonymous, checkpoint }
import ./account { mailed_code, signed_in }
import ./clocks { utc }
import ./corrections
import ./main { play_with_files }
import ./lines
import ./reset

with scenarios, test_tabs

fn play_on(journal: [u8], scene: fn(TestClient)) {
  play_with_files([("data/state.1", journal)], () => {
    // A scene can't sign in by the hash that the built server saved, so the admin resets it.
    since = checkpoint()
    anonymous().send(Server.reset.send_link("admin@example.com"))
    anonymous().send(Server.reset.set_password(mailed_code("admin", since), "a-password"))
    scene(signed_in("admin"))
  })
}

fn id_of_line(admin: TestClient, name: Str) -> Text {
  admin.send(Server.lines.list()).first_where(line => line.name == name)?.id
    else panic("not listed")
}

fn friday_morning(admin: TestClient) -> Text {
  "/lines/{id_of_line(admin, "Glass")}?minute={utc("2027-01-08T07:00")}"
}

// ## The first version
// On Friday 8 January 2027:
// - Glass has a Rinser, a machine called Unexplained and a Packer. The second had a fault from
//   07:00, whose end was corrected to 07:12. The Packer waited from 07:01 to 07:15, and the
//   Rinser's only stop was withdrawn.
// - Cans had a Seamer, whose only stop was withdrawn. The Seamer was then deleted.
// - Kegs had the same, and was then deleted too.

const first_journal: [u8] = embed "golden/first_version.journal"

test "what the first version saved opens with the same board and corrections" {
  play_on(first_journal, admin => {
    tab = admin.open_tab(friday_morning(admin))
    expect tab.texts(css(".names li")) == ["Rinser", "Unexplained", "Packer"]
    expect tab.texts(css(".ranking b")) == ["11 min", "0 min", "0 min", "3 min"]

    tab.click("Corrections")
    expect tab.texts(css("tbody tr")) == [
      "Sat, Jan 9, 10:14 Admin Rinser No room · Fri, Jan 8, 07:04–07:12 Withdrawn",
      "Sat, Jan 9, 10:14 Admin Unexplained Fault · Fri, Jan 8, 07:00–07:10 Fault · Fri, Jan 8, 07:00–07:12 “Caps jammed”",
    ]
    tab.visit("/lines/{id_of_line(admin, "Cans")}/corrections")
    expect tab.texts(css("tbody tr"))
      == ["Sat, Jan 9, 10:14 Admin A removed machine Fault · Fri, Jan 8, 08:00–08:05 Withdrawn"]
  })
}

test "a line that has an entry but no machines can't be deleted" {
  play_on(first_journal, admin => {
    cans = id_of_line(admin, "Cans")
    tab = admin.open_tab("/lines/{cans}/set-up")
    tab.click("Delete this line")
    tab.click("Delete")
    expect tab.is_visible("Cans has entries in Corrections, so it can't be deleted.")
    expect admin.send(Server.corrections.of_line(cans)).entries.size == 1
  })
}

test "a machine that's already called Unexplained is told apart in the table and its download" {
  play_on(first_journal, admin => {
    tab = admin.open_tab(friday_morning(admin))
    expect tab.texts(css("tbody tr"))[0]
      == "07:01–07:15 Packer No bottles 14 Unexplained (machine) 11 min, unexplained 3 min Admin"
    tab.click("Download")
    expect tab.downloads()[0].text().replace("\"", "").lines()[2..] == [
      "Packer,No bottles,2027-01-08 07:01,2027-01-08 07:12,11,Unexplained (machine),,Admin",
      "Packer,No bottles,2027-01-08 07:12,2027-01-08 07:15,3,Unexplained,,Admin",
    ]
  })
}

// ## The second version
// On the same Friday, Glass's Filler had a fault from 07:00, and its Packer waited from 07:01 to
// 07:15. Both were added late. The fault's end was corrected, and the Filler was moved and retired.

const second_journal: [u8] = embed "golden/second_version.journal"

test "what the second version saved opens with the same board and corrections" {
  play_on(second_journal, admin => {
    tab = admin.open_tab(friday_morning(admin))
    expect tab.texts(css(".names li")) == ["Rinser", "Filler", "Packer"]
    expect tab.texts(css(".ranking b")) == ["11 min", "0 min", "0 min", "3 min"]

    tab.click("Corrections")
    (by, friday) = ("Sat, Jan 9, 11:04 Admin", "Fri, Jan 8")
    expect tab.texts(css("tbody tr")) == [
      "{by} Filler Rinser, Packer, Filler Filler moved · Rinser, Filler, Packer",
      "{by} Filler Fault · {friday}, 07:00–07:10 Fault · {friday}, 07:00–07:12",
      "{by} Packer Not reported Added late · No bottles · {friday}, 07:01–07:15",
      "{by} Filler Not reported Added late · Fault · {friday}, 07:00–07:10",
    ]
  })
}
