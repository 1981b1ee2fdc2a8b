// A line's machines from first to last, each with what it's doing now.
import zone { Zone }
import ../../share/zone_rules { ZoneRules }
import ../../src/flow { MachineNow }
import ./reasons { ReasonIcon }
import ./times

pub view FlowStrip(machines: [MachineNow], zone_rules: ZoneRules) {
  live line_zone = zone_rules.load()

  <ol class="flow-strip" aria-label="The line now">
    for machine in machines {
      <li class={reasons.tone(machine.reason)} class.is-stopped={machine.reason is not none}>
        <strong>{machine.name}</strong>
        <span><ReasonIcon reason={machine.reason}/>{reasons.label(machine.reason)}</span>
        <small>{consequence(machine, @line_zone)}</small>
      </li>
    }
  </ol>
}

fn consequence(machine: MachineNow, line_zone: Zone) -> Text {
  match (machine.reason, machine.culprit) {
    (none, _) => ""
    (some(:fault), _) if machine.holding_up.is_empty() => "Nobody waiting"
    (some(:fault), _) => "Holding up {machine.holding_up.size}"
    (_, some(culprit)) if machine.fault_ended is some(end) =>
      "Waiting for {culprit}, whose fault ended at {times.clock(end, line_zone)}"
    (_, some(culprit)) => "Waiting for {culprit}"
    (_, none) => "Unexplained"
  }
}
