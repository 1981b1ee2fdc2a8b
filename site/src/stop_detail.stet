// Tells the story of the stop that's been chosen in the lanes.
import icons { Icon }
import zone { Zone }
import ../../src/board { Board }
import ../../src/findings { Charge }
import ../../src/tracing { Reason }
import ./chains { PlacedStop }
import ./reasons { ReasonBadge }
import ./times

// `children` are the buttons for this stop.
pub view StopDetail(board: Board, chosen: PlacedStop, on.close, children: view()) {
  live line_zone = board.zone_rules.load()
  live stop = chosen.stop
  live logged = chosen.stop.logged
  live when = times.range(@logged.start, @logged.end, @line_zone, is_dated: true)
  live is_cut =
    @logged.start < board.period.start or (@logged.end else board.now) > board.period.end

  <aside id="chosen-stop" class="card stack" aria-label="The chosen stop">
    <div class="row">
      <h3>{chosen.machine}</h3>
      <ReasonBadge reason={@logged.reason}/>
      <button class="ghost icon end" aria-label="Close" on.click={on.close()}>
        <Icon name={icons.x}/>
      </button>
    </div>
    <p class="muted">"{@when} · reported by {@logged.reporter}"</p>
    if not @logged.note.is_blank() { <p class="note">"“{@logged.note}”"</p> }
    <ul class="list">
      if @logged.reason is :fault {
        for (name, minutes) in chains.waiting_for(board.findings.lanes, chosen) key name {
          <li><div>"It kept {name} waiting"</div><b>{times.length(minutes)}</b></li>
        }
        if @stop.caused == 0 {
          <li>"No waiting is charged to this fault in this period."</li>
        }
      }
      for charge in @stop.charges key charge.from {
        <li>
          <div>
            {verdict(board, @line_zone, @logged.reason, charge)}
            <small>{times.range(charge.from, charge.to, @line_zone)}</small>
          </div>
          <b>{times.length(charge.to - charge.from)}</b>
        </li>
      }
    </ul>
    if @is_cut {
      <small class="muted">
        "Only its {times.length(@stop.to - @stop.from)} in this period are counted here."
      </small>
    }
    <div class="row">children()</div>
  </aside>
}

fn verdict(board: Board, line_zone: Zone, reason: Reason, charge: Charge) -> Text {
  direction = if reason is :no_bottles { "upstream" } else { "downstream" }
  place = charge.culprit else return "Unexplained, with no fault {direction}"
  name = board.findings.lanes[place].name
  end = charge.fault_ended else return "Charged to {name}, {direction}"
  "Charged to {name}, {direction}, whose fault ended at {times.clock(end, line_zone)}"
}
