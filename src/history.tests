// Plays a history of reports, corrections and changes to the line on both the real server and
// model.tests. After each step, they have to agree on whether it was allowed, and on what's shown.
import calls { Edit, Seen }
import time
import zone { Zone }
import server/scenarios { TestClient, kill, start, wait }
import ../share/minutes { Minute, MinutesAgo, minute_of, moment_of }
import ./board
import ./corrections { ShownChange, Version }
import ./findings { Findings, Rank }
import ./helpers { blame, entry_count, first_press, monday_at, press, set_travel, stations_of }
import ./lines { Settings }
import ./machines
import ./main { play }
import ./model { Machine, Model, Stop }
import ./past_stops { Report, ReportedStop }
import ./plant { Plant, small_plant }
import ./reporting { Press }
import ./state { Name, Schedule, Travel }
import ./tracing { Reason }

with scenarios

type Person = ann | bo

// Chooses from a list, and goes round again if that's shorter.
type Pick = Int where 0 <= it <= 5

// With so few times, stops often touch, overlap, or meet the edge of an hour.
table Time | clock: Str {
  at_0750  | "07:50"
  at_0800  | "08:00"
  at_0801  | "08:01"
  at_0820  | "08:20"
  at_0840  | "08:40"
  at_0859  | "08:59"
  at_0900  | "09:00"
  at_0901  | "09:01"
  at_0930  | "09:30"
}

table Note | text: Str {
  blank    | ""
  valve    | "Valve 7"
  chute    | "Chute"
}

// These take a gap up to one of those times, just past it, or into the next hour.
table Trip   | minutes: Travel {
  no_time    | 0
  one_minute | 1
  twenty     | 20
  forty_one  | 41
  an_hour    | 60
}

table Ago | minutes: MinutesAgo {
  one     | 1
  two     | 2
  five    | 5
  ten     | 10
}

// Two of these are names that machines start with, and two differ only in their capitals.
table NewName | text: Text {
  spare       | "Spare"
  filler      | "Filler"
  capper      | "Capper"
  loud_capper | "CAPPER"
}

data Typed { reason: Reason, start: Time, end: Time?, note: Note = :blank }

type Step =
  | press(Person, machine: Pick, Reason?)
  | press_earlier(Person, machine: Pick, Reason, Ago)
  | add(Person, machine: Pick, Typed)
  | retype(Person, machine: Pick, stop: Pick, Typed)
  | relabel(Person, machine: Pick, stop: Pick, Reason, Note)
  | end_latest_now(Person, machine: Pick, new_start: Time?)
  | withdraw(Person, machine: Pick, stop: Pick)
  | move(machine: Pick, before: Pick?)
  | rename(machine: Pick, NewName)
  | remove(machine: Pick)
  | bring_back(machine: Pick)
  | add_machine
  | set_assigned(machine: Pick, Person, Bool)
  | set_travel(machine: Pick, Trip)
  | change_shifts_at(Time)
  | wait_a_minute
  | wait_half_an_hour
  | restart

type Steps = List<Step> where it.size <= 24

// Every history begins with these, so that later steps have something to get wrong. The rinser's
// fault crosses 08:00, the capper's crosses 09:00, and the packer's last wait is still going on.
// The filler's has only just been pressed, and a shift ended at 08:40.
const opening: List<Step> = [
  :set_assigned(1, :bo, true),
  :set_assigned(2, :ann, true),
  :add(:ann, 0, Typed { reason: :fault, start: :at_0750, end: :at_0820 }),
  :add(:ann, 1, Typed { reason: :fault, start: :at_0801, end: :at_0820, note: :valve }),
  :add(:bo, 3, Typed { reason: :no_bottles, start: :at_0750, end: :at_0840 }),
  :add(:bo, 2, Typed { reason: :fault, start: :at_0840, end: none }),
  :add(:ann, 0, Typed { reason: :no_room, start: :at_0840, end: :at_0900 }),
  :add(:bo, 3, Typed { reason: :no_bottles, start: :at_0859, end: none }),
  :change_shifts_at(:at_0840),
  :wait_a_minute,
  :press(:bo, 1, :no_room),
]

test "after any history, the server shows what a plain model does" (steps: Steps) {
  set_time_limit(5m)
  play(() => { _ = played(steps) })
}

// The rinser's gap then crosses 09:00, and the capper's is arriving as the steps begin.
const slow_conveyors: List<Step> = [
  :set_travel(1, :forty_one),
  :set_travel(3, :twenty),
  :press(:bo, 2, none),
]

test "so it does after any history that begins with gaps on the line" (steps: Steps) {
  set_time_limit(5m)
  play(() => { _ = played(slow_conveyors + steps) })
}

// A shift began at 09:30, a minute before the steps do. The packer has been waiting since before
// then, and the other machines are running.
const new_shift: List<Step> = [
  :press(:bo, 1, none),
  :press(:bo, 2, none),
  :change_shifts_at(:at_0930),
  :wait_half_an_hour,
]

test "so it does when a press for minutes ago can reach into the last shift" (
  ago: Ago,
  steps: Steps,
) {
  set_time_limit(5m)
  play(() => {
    _ = played(new_shift + [Step.press_earlier(:ann, 1, :fault, ago)] + steps)
  })
}

test "the blame follows a correction, a withdrawal, a move and a retirement" {
  set_time_limit(2m)
  play(() => {
    run = played([
      :wait_half_an_hour,
      :end_latest_now(:ann, 2, none),
      :relabel(:bo, 1, 0, :no_bottles, :chute),
      :withdraw(:ann, 0, 1),
      :press(:ann, 1, :no_bottles),
      :wait_half_an_hour,
      :remove(2),
      :move(0, none),
      :restart,
    ])

    // The line is now the filler, the retired capper, the packer and the rinser. With the rinser
    // last, its fault explains nothing. The packer waited for the capper from 08:59 to 09:31, and
    // so did the filler from 09:01.
    expect blame(run.plant, :hour, monday_at("08:00"), lists_all: true)
      == "Capper 1; Rinser 0; Filler 0; Packer 0; unexplained 59"
    expect blame(run.plant, :hour, monday_at("09:00"), lists_all: true)
      == "Capper 61; Filler 0; Packer 0; Rinser 0; unexplained 58"
    expect blame(run.plant, :hour, monday_at("10:00"), lists_all: true)
      == "Filler 0; Packer 0; Rinser 0; unexplained 2"
    expect run.model.entries.map(it => it.person) == ["Admin", "ann", "bo", "Admin"]
  })
}

test "a stop that was ended on its form is carried on, as the model says" {
  play(() => {
    run = played([
      :end_latest_now(:ann, 2, none),
      :press(:ann, 2, :no_bottles),
      :restart,
      :press(:ann, 2, :fault),
      :wait_a_minute,
    ])

    expect run.model.machines[2].stops.map(it => (it.start, it.end, it.reporter))
      == [(monday_at("08:40"), none, "bo")]
  })
}

// ## Taking the steps

data Run { plant: Plant, model: Model, machines_added: Int = 0 }

fn played(steps: [Step]) -> Run {
  plant = small_plant()
  model_machines: List<Machine> = [
    Machine { id: plant.rinser, name: "Rinser", operators: Set.of(["ann"]) },
    Machine { id: plant.filler, name: "Filler", operators: Set.of(["ann"]) },
    Machine { id: plant.capper, name: "Capper", operators: Set.of(["bo"]) },
    Machine { id: plant.packer, name: "Packer", operators: Set.of(["bo"]) },
  ]

  var run = Run {
    plant,
    model: Model {
      now: monday_at("09:00"),
      shift_change: monday_at("06:00"),
      machines: model_machines,
    },
  }

  for step in opening { run.take_step(step) }
  run.compare()
  for step in steps {
    shift_start = run.model.shift_start()
    (charged, entries) = (run.blame_before(shift_start), entry_count(run.plant))
    run.take_step(step)

    // This asks only the server, so it holds whatever the model thinks should be on record.
    expect run.blame_before(shift_start) == charged or entry_count(run.plant) > entries
    run.compare()
  }

  run
}

fn Run.take_step(edit self, step: Step) {
  admin = copy @plant.admin
  match step {
    :press(person, pick, reason) => {
      place = @place_of(pick)
      pressing = Server.reporting.set_status(@new_press(person, place), reason)
      agree(@model.press(person.name, place, reason), () => { _ = @client(person).send(pressing) })
    }
    :press_earlier(person, pick, reason, ago) => {
      place = @place_of(pick)
      pressing = Server.reporting.stopped_earlier(@new_press(person, place), reason, ago.minutes)
      agree(
        @model.press_earlier(person.name, place, reason, ago.minutes),
        () => @client(person).send(pressing),
      )
    }
    :add(person, pick, typed) => {
      (place, stop) = (@place_of(pick), stop_of(typed, person.name))
      adding = Server.past_stops.add(@model.machines[place].id, report_of(stop))
      agree(@model.add(place, stop), () => @client(person).send(adding))
    }
    :retype(person, machine, stop, typed) =>
      @change(person, machine, stop, was => stop_of(typed, was.reporter))
    :relabel(person, machine, stop, reason, note) =>
      @change(person, machine, stop, was => Stop { ..was, reason, note: note.text })
    :end_latest_now(person, machine, new_start) => {
      (start, end) = (new_start.map(it => monday_at(it.clock)), @model.now)
      @change(person, machine, -1, was => Stop { ..was, start: start else was.start, end })
    }
    :withdraw(person, machine, stop) => @change(person, machine, stop, _ => none)
    :move(pick, before) => {
      (place, next) = (@place_of(pick), before.map(it => @place_of(it)))
      moving =
        Server.machines.move(@model.machines[place].id, next.map(it => @model.machines[it].id))
      agree(@model.move(place, next), () => admin.send(moving))
    }
    :rename(pick, name) => {
      machine = copy @model.machines[@place_of(pick)]
      renaming = Server.machines.rename(machine.id, Edit.of(Name(machine.name), Name(name.text)))
      agree(@model.rename(@place_of(pick), name.text), () => { _ = admin.send(renaming) })
    }
    :remove(pick) => {
      removing = Server.machines.remove(@model.machines[@place_of(pick)].id)
      agree(@model.remove(@place_of(pick)), () => admin.send(removing))
      if @model.machines.is_empty() { @take_step(:add_machine) }
    }
    :bring_back(pick) => {
      place = @place_of(pick)
      admin.send(Server.machines.bring_back(@model.machines[place].id))
      @model.machines[place].is_retired = false
    }
    :add_machine => {
      @machines_added += 1
      name = "Labeler {@machines_added}"
      admin.send(Server.machines.add(@plant.line, [name]))
      listed = copy admin.send(Server.machines.set_up(@plant.line)).machines
      id = listed.first_where(it => it.name == name)?.id else panic("it wasn't added")
      @model.machines.push(Machine { id, name })
    }
    :set_assigned(pick, person, is_assigned) => {
      (place, user_id) =
        (@place_of(pick), if person is :ann { @plant.ann_id } else { @plant.bo_id })
      assigning = Server.machines.set_assigned(@model.machines[place].id, user_id, is_assigned)
      agree(@model.set_assigned(place, person.name, is_assigned), () => admin.send(assigning))
    }
    :set_travel(pick, trip) => {
      place = @place_of(pick)
      change = Edit.of(Travel(@model.machines[place].travel), trip.minutes)
      _ = admin.send(Server.machines.set_travel(@model.machines[place].id, change))
      @model.set_travel(place, trip.minutes)
    }
    :change_shifts_at(at) => {
      @model.change_shifts_at(monday_at(at.clock))
      was = copy admin.send(Server.machines.set_up(@plant.line)).settings
      day_start = time.time_of_day(moment_of(monday_at(at.clock)))
      _ = admin.send(Server.lines.update(@plant.line, Edit.of(was, Settings { ..was, day_start })))
    }
    :wait_a_minute => @pass(1)
    :wait_half_an_hour => @pass(30)
    :restart => {
      kill()
      start([])
    }
  }

  expect minute_of(Clock.now()) == @model.now
}

// Corrects a stop, or withdraws it if `changed` gives none.
fn Run.change(edit self, person: Person, machine: Pick, pick: Int, changed: fn(Stop) -> Stop?) {
  place = @place_of(machine)
  stops = @model.machines[place].stops.sorted_by(stop => stop.start)
  if stops.is_empty() { return }
  was = stops[pick.floor_mod(stops.size)]
  (id, became, client) = (@id_of(place, was), changed(was), @client(person))
  agree(@model.correct(person.name, place, was, became), () => match became {
    some(stop) =>
      _ = client.send(Server.past_stops.correct(id, Edit.of(report_of(was), report_of(stop))))
    none =>
      client.send(Server.past_stops.withdraw(Seen.of(ReportedStop { id, report: report_of(was) })))
  })
}

// A refusal has to be one that's meant, and not a broken rule or a panic.
fn agree(is_allowed: Bool, send: fn() fails calls.CallError) {
  if is_allowed {
    expect send() succeeds
  } else {
    expect send() fails e and e.kind is :invalid | :not_found
  }
}

fn Run.pass(edit self, minutes: Int) {
  @model.now += minutes
  wait(moment_of(@model.now) - Clock.now())
}

fn Run.client(self, person: Person) -> TestClient {
  if person is :ann { @plant.ann } else { @plant.bo }
}

fn Run.place_of(self, pick: Pick) -> Int { pick % @model.machines.size }

// The screen is up to date, if the machine is theirs.
fn Run.new_press(self, person: Person, place: Int) -> Press {
  id = @model.machines[place].id
  stations = stations_of(@client(person))
  first_press(id, stations.first_where(it => it.machine.id == id)?.revision else 0)
}

fn Run.id_of(self, place: Int, stop: Stop) -> Text {
  lanes = copy @plant.admin.send(Server.board.traced(@plant.line, :hour, stop.start)).findings.lanes
  lane = lanes.first_where(it => it.machine_id == @model.machines[place].id)
  lane?.stops.first_where(it => it.logged.start == stop.start)?.logged.id
    else panic("it isn't shown")
}

fn stop_of(typed: Typed, reporter: Str) -> Stop {
  Typed { reason, start, end, note } = typed
  Stop {
    reason,
    start: monday_at(start.clock),
    end: end.map(it => monday_at(it.clock)),
    note: note.text,
    reporter,
  }
}

fn report_of(stop: Stop) -> Report {
  Report {
    reason: stop.reason,
    start: Zone.new_utc().to_local(moment_of(stop.start)),
    end: stop.end.map(end => Zone.new_utc().to_local(moment_of(end))),
    note: stop.note,
  }
}

// ## Comparing what's shown

// Each waiting minute before `end`, and who the board charges with it.
fn Run.blame_before(self, end: Int) -> List<model.Wait> {
  var waits = List<model.Wait>()
  for hour in monday_at("07:00")..end by 60 {
    shown = @plant.admin.send(Server.board.traced(@plant.line, :hour, hour))
    waits.extend(drawn_waits(shown.findings).filter(it => it.minute < end))
  }

  waits
}

fn Run.compare(self) {
  for hour in monday_at("07:00")..=@model.now by 60 {
    shown = @plant.admin.send(Server.board.traced(@plant.line, :hour, hour))
    compare_findings(shown.findings, @model, hour, hour + 60)
  }

  @compare_machines_now()
  @compare_entries(@plant.admin, @model.entries)
  for person in Person.all { @compare_as_operator(person) }
}

fn Run.compare_as_operator(self, person: Person) {
  (client, own) = (@client(person), @model.machines.filter(it => it.operators.has(person.name)))
  stations = stations_of(client)
  expect stations.map(it => it.machine.name) == own.map(it => it.name)
  for place, machine in own {
    var latest = machine.stops.sorted_by(stop => -stop.start)
    latest.truncate(5)
    listed = copy stations[place].latest
    expect listed.map(it => (it.reason, Int(it.start), it.end.map(end => Int(end)), Text(it.note)))
      == latest.map(stop => (stop.reason, stop.start, stop.end, stop.note))
    expect listed.map(it => it.minutes)
      == latest.map(stop => (stop.end else @model.now) - stop.start)
  }

  expect client.send(Server.lines.list()).size == Int(not own.is_empty())
  if own.is_empty() { return }
  expect client.send(Server.board.heading(@plant.line)).my_machines == own.map(it => it.id)
  @compare_entries(client, @model.entries.filter(it => it.person == person.name))
}

fn compare_findings(found: Findings, model: Model, start: Int, end: Int) {
  until = min(end, model.now)
  waits = model.waits(start, until)
  expect found.unexplained == waits.count(it => it.culprit is none)
  expect drawn_waits(found) == waits

  var ranking = List<Rank>()
  for machine in model.machines {
    stops = machine.stops
      .filter(it => it.start < end and start < (it.end else end))
      .sorted_by(it => it.start)
    caused = waits.filter(it => it.culprit == machine.name)
    if machine.is_retired and stops.is_empty() and caused.is_empty() { continue }
    lane = found.lanes[ranking.size]
    expect lane.name == machine.name
    expect lane.stops.map(it => Stop {
      reason: it.logged.reason,
      start: it.logged.start,
      end: it.logged.end.map(minute => Int(minute)),
      note: it.logged.note,
      reporter: it.logged.reporter,
    }) == stops

    expect lane.stops.map(it => it.caused)
      == stops.map(stop => caused.count(it => is_due_to(it, stop)))

    faults = stops.filter(it => it.reason is :fault)
    ranking.push(Rank {
      place: ranking.size,
      name: machine.name,
      caused: caused.size,
      starved: caused.count(it => it.reason is :no_bottles),
      faults: faults.size,
      in_fault: faults.sum(it => min(it.end else until, until) - max(it.start, start)),
    })
  }

  expect found.lanes.size == ranking.size
  expect found.ranking == ranking.sorted_by(it => (-it.caused, -it.in_fault))
}

fn is_due_to(wait: model.Wait, stop: Stop) -> Bool {
  if wait.fault_ended is some(end) { stop.end == end } else { stop.covers(wait.minute) }
}

fn drawn_waits(found: Findings) -> List<model.Wait> {
  var waits = List<model.Wait>()
  for lane in found.lanes {
    for stop in lane.stops {
      for charge in stop.charges {
        culprit = charge.culprit.map(place => found.lanes[place].name)
        for minute in charge.from..charge.to {
          waits.push(model.Wait {
            machine: lane.name,
            minute,
            reason: stop.logged.reason,
            culprit,
            fault_ended: charge.fault_ended.map(it => Int(it)),
          })
        }
      }
    }
  }

  waits
}

fn Run.compare_machines_now(self) {
  shown = copy @plant.admin.send(Server.board.heading(@plant.line)).machines
  (in_use, waits) =
    (@model.machines.filter(it => not it.is_retired), @model.waits(@model.now, @model.now + 1))
  expect shown.map(it => it.name) == in_use.map(it => it.name)
  for place, machine in in_use {
    stop = machine.stop_at(@model.now)
    expect (shown[place].reason, shown[place].since.map(it => Int(it)))
      == (stop?.reason, stop?.start)
    own = waits.first_where(it => it.machine == machine.name)
    expect (shown[place].culprit, shown[place].fault_ended.map(it => Int(it)))
      == (own?.culprit, own?.fault_ended)
    expect shown[place].holding_up
      == waits.filter(it => it.culprit == machine.name).map(it => it.machine)
  }
}

fn Run.compare_entries(self, client: TestClient, expected: [model.Entry]) {
  shown = copy client.send(Server.corrections.of_line(@plant.line)).entries
  expect shown.map(it => (it.person, Int(it.at), it.machine, it.change))
    == expected.map(it => (it.person, it.at, it.machine, shown_change(it)))
}

fn shown_change(entry: model.Entry) -> ShownChange {
  match entry.change {
    :corrected(was, became) => :corrected(version_of(was), became.map(stop => version_of(stop)))
    :added_late(stop) => :added_late(version_of(stop))
    :moved(name, was, became) => :moved(name, was, became)
    :rescheduled(was, became) => :rescheduled(shifts_from(was), shifts_from(became))
    :travel_changed(was, became) => :travel_changed(was, became)
    :renamed(was, became) => :renamed(was, became)
  }
}

fn shifts_from(minute: Minute) -> Schedule {
  Schedule { zone: "UTC", day_start: time.time_of_day(moment_of(minute)), shifts: 3 }
}

fn version_of(stop: Stop) -> Version {
  Version {
    reason: stop.reason,
    start: stop.start,
    end: stop.end.map(it => Minute(it)),
    note: stop.note,
  }
}
