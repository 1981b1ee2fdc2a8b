// One of an operator's machines, with the buttons that report it and its latest stops.
import icons { Icon }
import locale
import zone { LocalTime, Zone }
import ../../share/minutes { Minute, MinutesAgo, local_time }
import ../../src/flow { MachineNow }
import ../../src/stations { LatestStop, Station }
import ../../src/tracing { Reason }
import ./presses { Tap }
import ./reasons { ReasonBadge, ReasonIcon }
import ./stop_forms { PastStopDialog, StopEditor }
import ./times

// None stands for Now.
const ago_choices: List<MinutesAgo?> = [none, 1, 2, 5, 10]

pub view StationCard(station: Station, line_zone: Zone) {
  live machine = station.machine
  live sender = presses.sender(station.machine.id, station.revision)
  var minutes_ago: MinutesAgo? = none

  // A choice that's left behind would backdate the next stop, whoever reports it.
  action choose(choice: MinutesAgo?) {
    restart if running

    @minutes_ago = choice

    // This watches the clock, since a phone's timers stand still while it's asleep.
    chosen_at = Clock.now()
    while chosen_at <= Clock.now() < chosen_at + 1m { await sleep(1s) }
    @minutes_ago = none
  }

  task forget_choice {
    run while @machine.reason is not none

    @minutes_ago = none
  }

  fn report(reason: Reason?) { @sender.press(Tap { reason, minutes_ago: @minutes_ago }) }

  <article class="card stack station" aria-label={@machine.name}>
    <div class="row">
      <h2>{@machine.name}</h2>
      <a class="end" href="/lines/{station.line_id}">{station.line_name}</a>
    </div>
    <div class="above-buttons">
      <div class="now {reasons.tone(@machine.reason)}" role="status">
        <ReasonIcon reason={@machine.reason}/>
        <div><strong>{headline(station)}</strong><p>{effect(@machine, line_zone)}</p></div>
      </div>
      if @machine.reason is none {
        <div class="segmented ago" role="group" aria-label="When {@machine.name} stopped">
          for place, choice in ago_choices key place {
            <button
              aria-label="{@machine.name}: {ago_label(choice)}"
              aria-pressed={@minutes_ago == choice}
              on.click={choose(choice)}
            >
              {ago_label(choice)}
            </button>
          }
        </div>
      }
    </div>
    <div class="buttons">
      for reason in Reason.all key reason {
        <button
          class={reasons.tone(reason)}
          aria-label="{@machine.name}: {reasons.label(reason)}"
          aria-pressed={@machine.reason == reason}
          on.click={report(reason)}
        >
          <ReasonIcon reason={reason}/>
          {reasons.label(reason)}
          <small>{reasons.explanation(reason)}</small>
        </button>
      }
      <button
        class="running"
        aria-label="{@machine.name}: Running again"
        disabled={@machine.reason is none and not @sender.is_busy}
        on.click={report(none)}
      >
        <ReasonIcon reason={none}/>
        "Running again"
      </button>
    </div>
    <LatestStops station={station} line_zone={line_zone}/>
  </article>
}

fn ago_label(choice: MinutesAgo?) -> Text {
  ago = choice else return "Now"
  "{times.length(ago)} ago"
}

fn headline(station: Station) -> Text {
  since = station.machine.since else return "Running"
  "{reasons.label(station.machine.reason)} for {times.length(max(station.now - since, 0))}"
}

fn effect(machine: MachineNow, line_zone: Zone) -> Text {
  match (machine.reason, machine.culprit) {
    (none, _) => "If it stops, press the reason."
    (some(:fault), _) if machine.holding_up.is_empty() => "No other machine is waiting for it."
    (some(:fault), _) => "It's holding up {locale.list(machine.holding_up)}."
    (_, some(culprit)) if machine.fault_ended is some(end) =>
      "It's waiting for {culprit}, whose fault ended at {times.clock(end, line_zone)}."
    (_, some(culprit)) => "It's waiting for {culprit}, which has a fault."
    (some(:no_bottles), none) => "No fault upstream explains this wait."
    (some(:no_room), none) => "No fault downstream explains this wait."
  }
}

view LatestStops(station: Station, line_zone: Zone) {
  live machine = station.machine
  var adding_at: LocalTime? = none
  var editing_id: Text? = none

  <div class="row">
    <h3>"Latest stops"</h3>
    <button
      class="small end"
      aria-label="Add a past stop of {@machine.name}"
      on.click={@adding_at = local_time(station.now, line_zone)}
    >
      <Icon name={icons.plus}/>
      "Add a past stop"
    </button>
  </div>
  if station.latest.is_empty() { <p class="muted">"None has been reported yet."</p> }
  <ul class="list">
    for stop in station.latest {
      <li>
        <ReasonBadge reason={stop.reason}/>
        <div>
          <span class="when">
            "{when(stop, station.now, line_zone)} · {times.length(stop.minutes)}"
          </span>
          if not stop.note.is_blank() { <small>{stop.note}</small> }
        </div>
        <button
          class="ghost icon"
          aria-label="Edit {@machine.name}'s stop at {times.clock(stop.start, line_zone)}"
          data-tip="Edit"
          on.click={@editing_id = stop.id}
        >
          <Icon name={icons.pencil}/>
        </button>
      </li>
    }
  </ul>
  if @adding_at is some(opened_at) {
    <PastStopDialog
      machine_id={@machine.id}
      machine_name={@machine.name}
      opened_at={opened_at}
      on.close={@adding_at = none}
    />
  }
  if @editing_id is some(id) {
    <StopEditor id={id} machine_name={@machine.name} on.close={@editing_id = none}/>
  }
}

// The day is left out for a stop that began today.
fn when(stop: LatestStop, now: Minute, line_zone: Zone) -> Text {
  is_dated = times.date_of(stop.start, line_zone) != times.date_of(now, line_zone)
  times.range(stop.start, stop.end, line_zone, is_dated: is_dated, going_on: :until_now)
}
