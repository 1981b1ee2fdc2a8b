import test_tabs { css }
import server/scenarios { TestClient, wait }
import ./account { signed_in }
import ./helpers { add_line, press, stations_of }
import ./lines
import ./main { play }
import ./people { invited }
import ./plant { small_plant }

with scenarios

fn order_of(supervisor: TestClient, line_id: Str) -> Text {
  supervisor.send(Server.machines.set_up(line_id)).machines.map(machine => machine.name).join(", ")
}

test "machines stay in the order that the supervisor gives them" {
  play(() => {
    admin = signed_in("admin")
    (line, ids) = add_line(admin, "Glass", ["Packer", "Capper", "Rinser"])
    admin.send(Server.machines.move(ids[0], none))
    admin.send(Server.machines.move(ids[2], ids[1]))
    expect order_of(admin, line) == "Rinser, Capper, Packer"

    admin.send(Server.machines.remove(ids[1]))
    admin.send(Server.machines.add(line, ["Palletizer"]))
    expect order_of(admin, line) == "Rinser, Packer, Palletizer"
    expect admin.send(Server.machines.move(ids[0], ids[1])) fails e
      and e.message.contains("no longer on this line")
  })
}

test "two machines on a line can't share a name, though those on two lines can" {
  play(() => {
    admin = signed_in("admin")
    (line, ids) = add_line(admin, "Glass", ["Filler", "Capper"])
    _ = add_line(admin, "Cans", ["Filler"])
    expect admin.send(Server.machines.add(line, ["Packer", "FILLER"])) fails e
      and e.message == "This line already has a machine called Filler."
    expect admin.send(Server.machines.rename(ids[1], Edit.of("Capper", "Filler"))) fails e
      and e.kind is :invalid
    _ = admin.send(Server.machines.rename(ids[1], Edit.of("Capper", "CAPPER")))
    expect order_of(admin, line) == "Filler, CAPPER"
  })
}

test "no machine can be called unexplained, whatever its capitals" {
  play(() => {
    admin = signed_in("admin")
    (line, ids) = add_line(admin, "Glass", ["Filler", "Capper"])
    name: Name = each("Unexplained", "UNEXPLAINED", " unexplained ")
    why =
      "“Unexplained” is what the board calls waiting with no fault behind it. Choose another name."
    expect admin.send(Server.machines.add(line, ["Packer", name])) fails e and e.message == why
    expect admin.send(Server.machines.rename(ids[1], Edit.of("Capper", name))) fails e
      and e.message == why
    expect order_of(admin, line) == "Filler, Capper"

    admin.send(Server.machines.add(line, ["Unexplained 2"]))
    expect order_of(admin, line) == "Filler, Capper, Unexplained 2"
  })
}

test "an operator sees a line for as long as they have a machine on it" {
  play(() => {
    (admin, (ann, ann_id)) = (signed_in("admin"), invited("ann"))
    (_, ids) = add_line(admin, "Glass", ["Filler"])
    _ = add_line(admin, "Cans", ["Seamer"])
    expect ann.send(Server.machines.set_assigned(ids[0], ann_id, true)) fails e
      and e.kind is :forbidden

    for _ in 0..2 {
      admin.send(Server.machines.set_assigned(ids[0], ann_id, true))
    }

    expect ann.send(Server.lines.list()).map(line => line.name) == ["Glass"]
    admin.send(Server.machines.set_assigned(ids[0], ann_id, false))
    expect ann.send(Server.lines.list()).is_empty()
  })
}

test "withdrawing an invitation takes that person off their machines" {
  play(() => {
    admin = signed_in("admin")
    (line, ids) = add_line(admin, "Glass", ["Filler"])
    admin.send(Server.people.invite("Ann", "ann@example.com", :operator))
    ann = copy (admin.send(Server.people.list()).first_where(it => it.is_invited) else never)
    admin.send(Server.machines.set_assigned(ids[0], ann.id, true))
    admin.send(Server.people.withdraw(ann.id))
    expect admin.send(Server.machines.set_up(line)).machines[0].operators.is_empty()
    expect admin.send(Server.machines.set_assigned(ids[0], ann.id, true)) fails e
      and e.message == "That person no longer has an account."
  })
}

test "a machine that has stops is retired and not deleted, once it's running" {
  play(() => {
    plant = small_plant()
    press(plant.ann, plant.filler, :fault)
    removal = Server.machines.remove(plant.filler)
    expect plant.admin.send(removal) fails e and e.message.contains("is reported as stopped")
    wait(2m)
    press(plant.ann, plant.filler, none)
    plant.admin.send(removal)
    expect plant.admin.send(Server.machines.set_up(plant.line)).machines[1].is_retired
    expect stations_of(plant.ann).map(it => it.machine.name) == ["Rinser"]

    assigning = Server.machines.set_assigned(plant.filler, plant.ann_id, true)
    expect plant.admin.send(assigning) fails e and e.message.contains("has been retired")
    plant.admin.send(Server.machines.bring_back(plant.filler))
    plant.admin.send(assigning)
  })
}

test "a line can only be deleted once it has no machines" {
  play(() => {
    admin = signed_in("admin")
    (line, ids) = add_line(admin, "Glass", ["Filler"])
    expect admin.send(Server.lines.delete(line)) fails e
      and e.message.contains("still has machines")
    admin.send(Server.machines.remove(ids[0]))
    admin.send(Server.lines.delete(line))
    expect admin.send(Server.machines.add(line, ["Filler"])) fails e
      and e.message == "That line has been deleted."
  })
}

// ## Through the page

test "a supervisor lists the machines, and moves, renames and removes some" with test_tabs {
  play(() => {
    admin = signed_in("admin")
    (line, _) = add_line(admin, "Glass", [])
    tab = admin.open_tab("/lines/{line}/set-up")
    expect tab.screen().contains("Corrections keeps a record of each move")
    tab.click("Add the usual five")
    tab.type("New machine", "filler")
    tab.click("Add at the end")
    expect tab.is_visible("This line already has a machine called Filler.")
    tab.type("New machine", "Inspector")
    tab.click("Add at the end")

    tab.click("Rename Packer")
    tab.type("Machine name", "Case packer")
    tab.click("Rename")
    tab.click("Remove Labeler")
    tab.click("Remove")
    tab.focus("Move Inspector")
    for key in ["space", "up", "space"] { tab.press(key) }
    expect order_of(admin, line) == "Rinser, Filler, Capper, Inspector, Case packer"
    expect tab.texts(css(".machine strong")).join(", ") == order_of(admin, line)
  })
}

test "a supervisor assigns an operator, who can't open the set-up" with test_tabs {
  play(() => {
    (admin, (ann, ann_id)) = (signed_in("admin"), invited("ann"))
    (line, _) = add_line(admin, "Glass", ["Filler", "Capper"])
    tab = admin.open_tab("/lines/{line}/set-up")
    tab.type("Operators of Capper", "ann@")
    tab.click(css("[role=option]"))
    expect admin.send(Server.machines.set_up(line)).machines.map(it => it.operators)
      == [[], [ann_id]]
    expect not ann.open_tab("/lines/{line}/set-up").is_visible("Save line")
      and tab.is_visible("Save line")

    tab.click(css(".chip-remove"))
    expect ann.send(Server.lines.list()).is_empty()
  })
}

test "a supervisor renames an empty line, and then deletes it" with test_tabs {
  play(() => {
    admin = signed_in("admin")
    tab = admin.open_tab("/lines/{add_line(admin, "Glass", []).0}/set-up")
    tab.type("Line name", "Kegs")
    tab.click("Save line")
    expect tab.texts(css("h1")) == ["Kegs"]
    tab.click("Delete this line")
    tab.click("Delete")
    expect tab.is_visible("No lines yet")
  })
}
