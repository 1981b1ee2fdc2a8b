import calls { Edit, Seen }
import server/access_test { Customer }
import server/request_search
import server/scenarios { TestClient, anonymous, checkpoint }
import server/two_worlds
import ./account { joined, mailed_code, signed_in }
import ./board
import ./corrections
import ./helpers { add_line, first_press, latest, new_press, on_monday, press, station }
import ./lines { Name }
import ./machines
import ./main { play }
import ./past_stops { Report }
import ./people { id_of, invited }
import ./periods { Scale }
import ./plant { small_plant }
import ./reporting
import ./reset
import ./tracing { Reason }

// This fails if a user can see or change what's another's, or use what's only for staff. It finds
// each export by itself.
test "each route keeps users apart" with scenarios {
  set_time_limit(5m)
  access_test.run(play, set_up_users, [
    :shared("/_calls/account/join"),
    :shared("/_calls/reset/*"),
    :shared("/_calls/example/shift"),
  ])
}

// This plays a scene twice, changing only a secret, and fails if any route then sends an outsider
// something different.
test "only a supervisor can tell what an operator's email address is" with scenarios {
  set_time_limit(5m)
  two_worlds.run(play, worlds => {
    plant = small_plant()
    _ = worlds.secretly_either(
      owner: plant.admin,
      outsiders: [copy plant.bo, anonymous()],
      () => plant.admin.post_call(Server.people.invite("Cy", "cy@example.com", :operator)),
      () => plant.admin.post_call(Server.people.invite("Cy", "cyd@example.com", :operator)),
    )

    // Cy shares Bo's machine, so that Bo's replies have every chance to mention Cy.
    cy = plant.admin.send(Server.people.list()).first_where(it => it.name == "Cy")?.id
      else panic("not listed")
    plant.admin.send(Server.machines.set_assigned(plant.capper, cy, true))
    use_everything(plant.bo, plant.line, plant.capper)
  })
}

// Has an operator call each export about their own machine, and be refused for an overlap too.
fn use_everything(operator: TestClient, line_id: Str, machine_id: Str) {
  operator.send(Server.past_stops.add(machine_id, on_monday(:fault, "05:10", "05:20")))  // late
  jam = on_monday(:fault, "08:10", "08:20")
  operator.send(Server.past_stops.add(machine_id, jam))
  expect operator.send(Server.past_stops.add(machine_id, jam)) fails e and e.kind is :invalid
  id = copy station(operator, machine_id).latest[0].id
  _ = operator.send(Server.past_stops.correct(id, Edit.of(jam, Report { ..jam, reason: :no_room })))
  operator.send(Server.reporting.stopped_earlier(new_press(operator, machine_id), :fault, 5))
  press(operator, machine_id, :no_bottles)
  for scale in Scale.all { _ = operator.send(Server.board.traced(line_id, scale, none)) }
  _ = operator.send(Server.corrections.of_line(line_id))
  operator.send(Server.past_stops.withdraw(Seen.of(operator.send(Server.past_stops.one(id)))))
}

test "an operator can't tell what happens on a line where they have no machine" with scenarios {
  set_time_limit(5m)
  two_worlds.run(play, worlds => {
    (plant, (cy, cy_id)) = (small_plant(), invited("cy"))
    (_, cans) = add_line(plant.admin, "Cans", ["Seamer"])
    plant.admin.send(Server.machines.set_assigned(cans[0], cy_id, true))
    (jam, wait) = (on_monday(:fault, "08:10", "08:20"), on_monday(:no_room, "08:00", "08:30"))
    _ = worlds.secretly_either(
      owner: plant.ann,
      outsiders: [copy cy, anonymous()],
      () => plant.ann.post_call(Server.past_stops.add(plant.filler, jam)),
      () => plant.ann.post_call(Server.past_stops.add(plant.filler, wait)),
    )

    // This would overlap one of the two, so the refusal mustn't say that.
    for outsider in [cy, anonymous()] {
      _ = outsider.post_call(
        Server.past_stops.add(plant.filler, on_monday(:fault, "08:00", "08:05"))
      )
      _ = outsider.post_call(Server.board.traced(plant.line, :shift, none))
    }

    for id in [copy plant.filler, copy cans[0]] {
      _ = cy.post_call(Server.reporting.stopped_earlier(first_press(id, 0), :fault, 5))
    }
  })
}

test "an operator's own line shows nothing of the corrections and presses on another"
    with scenarios {
  set_time_limit(5m)
  two_worlds.run(play, worlds => {
    (plant, (cy, cy_id)) = (small_plant(), invited("cy"))
    (cans, seamers) = add_line(plant.admin, "Cans", ["Seamer"])
    plant.admin.send(Server.machines.set_assigned(seamers[0], cy_id, true))
    _ = worlds.secretly(owner: plant.ann, outsiders: [copy cy, anonymous()], () => {
      use_everything(plant.ann, plant.line, plant.filler)
      plant.ann.post_call(Server.past_stops.add(plant.rinser, on_monday(:fault, "08:00", "08:30")))
    })

    use_everything(cy, cans, seamers[0])
  })
}

test "no request breaks a rule or panics" (seed: request_search.Seed) with scenarios {
  set_time_limit(10m)
  request_search.run(play, seed, set_up_users)
}

// List what a lower role may use after `except`, so that a route that's added later is refused too.
const only_for_admins = """
  /_calls/people/* except /_calls/people/list /_calls/people/invite /_calls/people/withdraw
  /_calls/people/set_disabled
  """

// This is called for each of two users, on one server. If the test can't make an export work, it
// prints a line to add here, and a release waits for that.
fn set_up_users(name: Str) -> Customer {
  ((user, user_id), signed_out, admin) = (invited(name), joined("old-{name}"), signed_in("admin"))
  expect signed_out.post("/_calls/sign_out", "").status() == 204
  ((clerk, _), (leaver, leaver_id)) =
    (invited("clerk-{name}", :supervisor), invited("left-{name}", :supervisor))
  (_, machine_ids) = add_line(admin, "Line of {name}", ["Filler of {name}", "Capper of {name}"])
  admin.send(Server.machines.set_assigned(machine_ids[0], user_id, true))
  admin.send(Server.machines.move(machine_ids[0], machine_ids[1]))
  renamings: List<(Name, Name)> = [
    ("Capper of {name}", "Sealer of {name}"),
    ("Sealer of {name}", "Capper of {name}"),
  ]
  for (was, becomes) in renamings {
    _ = admin.send(Server.machines.rename(machine_ids[1], Edit.of(was, becomes)))
  }

  for (was, becomes) in [(0, 2), (2, 0)] {
    _ = admin.send(Server.machines.set_travel(machine_ids[1], Edit.of(was, becomes)))
  }

  leave_invitations(admin, name, machine_ids[1])
  jam = Report { ..on_monday(:fault, "08:10", "08:20"), note: "Jam seen by {name}" }
  user.send(Server.past_stops.add(machine_ids[0], jam))
  stop_id = copy station(user, machine_ids[0]).latest[0].id
  _ = user.send(Server.past_stops.correct(stop_id, Edit.of(jam, Report {
    ..jam,
    reason: :no_room,
  })))

  user.send(Server.past_stops.add(machine_ids[0], on_monday(:fault, "08:30", "08:40")))
  user.send(Server.past_stops.withdraw(Seen.of(latest(user, machine_ids[0])[0])))

  // The search can't guess which revision a press has to have.
  user.send(Server.reporting.stopped_earlier(new_press(user, machine_ids[0]), :fault, 5))
  for reason in [some(Reason.no_room), none] { press(user, machine_ids[0], reason) }

  Customer {
    people: [user],
    staff: [copy admin, copy clerk],  // They may see every user's data.
    staff_only: [
      "/_calls/people/*", "/_calls/lines/add", "/_calls/lines/zones", "/_calls/lines/update",
      "/_calls/lines/delete", "/_calls/machines/*",
    ],
    refused: [(signed_out, "/_calls/account/my_name"), (clerk, only_for_admins)],
    leavers: [(leaver, admin.new_call(Server.people.set_disabled(leaver_id, true)))],
  }
}

// Withdraws one invitation, and leaves another open for the search to withdraw or accept.
fn leave_invitations(admin: TestClient, name: Str, machine_id: Str) {
  since = checkpoint()
  for newcomer in ["gone-{name}", "new-{name}"] {
    admin.send(Server.people.invite(newcomer, "{newcomer}@example.com", :operator))
    admin.send(Server.machines.set_assigned(machine_id, id_of(admin, newcomer), true))
  }

  admin.send(Server.people.withdraw(id_of(admin, "gone-{name}")))

  // The search can't read mail, so this shows it a code that still works.
  expect anonymous()
    .send(Server.reset.set_password(mailed_code("new-{name}", since), "short")) fails _
}
