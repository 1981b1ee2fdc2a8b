// Draws each machine's stops in a lane of its own, with an arrow from each wait to its fault.
import icons { Icon }
import zone { Zone }
import ../../src/board { Board }
import ../../src/findings { Charge, TracedStop }
import ../../src/tracing { Reason }
import ./chains { PlacedStop }
import ./reasons
import ./times

pub view Lanes(board: Board, chosen: PlacedStop?, on.choose: Text?) {
  live lanes = board.findings.lanes
  live period = board.period
  live line_zone = board.zone_rules.load()

  <div class="chart">
    <ol class="names" aria-hidden="true">
      for place, lane in @lanes key place { <li><span>{lane.name}</span></li> }
    </ol>
    <div class="plot">
      for tick in board.ticks key tick.minute {
        <div class="tick" style.left="{share(tick.minute - @period.start, board)}%">
          <span>{tick.label}</span>
        </div>
      }
      if board.now < @period.end {
        <div class="future" style.left="{share(board.now - @period.start, board)}%">
          <span>"Now"</span>
        </div>
      }
      <Arrows board={board} chosen={chosen}/>
      for place, lane in @lanes key place {
        <div class="lane" role="group" aria-label={lane.name}>
          for stop in lane.stops key stop.logged.id {
            is_chosen = chosen?.stop.logged.id == stop.logged.id
            <Bar
              board={board}
              line_zone={@line_zone}
              machine={lane.name}
              stop={stop}
              class.faded={chosen is some(other) and not chains.is_linked(other, place, stop)}
              aria-pressed={is_chosen}
              on.click={on.choose(if is_chosen { none } else { stop.logged.id })}
            />
          }
        </div>
      }
    </div>
  </div>
}

view Bar(board: Board, line_zone: Zone, machine: Str, stop: TracedStop, ...button) {
  live logged = stop.logged
  live length = stop.to - stop.from
  live when = times.range(@logged.start, @logged.end, line_zone)
  live label = "{machine}: {reasons.label(@logged.reason)}, {@when}"

  <button
    class="plain bar {reasons.tone(@logged.reason)}"
    style.left="{share(stop.from - board.period.start, board)}%"
    style.width="{share(@length, board)}%"
    aria-label={@label}
    data-tip={@label}
    ...
  >
    for charge in stop.charges if charge.culprit is none key charge.from {
      <i
        class="unexplained"
        style.left="{percent(charge.from - stop.from, @length)}%"
        style.width="{percent(charge.to - charge.from, @length)}%"
      ></i>
    }
    <span>"{@length}"</span>
  </button>
}

// A whole day's arrows would be a thicket, so there only the chosen stop has any.
view Arrows(board: Board, chosen: PlacedStop?) {
  live lanes = board.findings.lanes

  for place, lane in @lanes key place {
    for stop in lane.stops key stop.logged.id {
      for charge in stop.charges key charge.from {
        culprit = charge.culprit else continue
        is_shown = match chosen {
          some(other) => other.stop.logged.id == stop.logged.id
            or chains.minutes_due_to(charge, other.place, other.stop) > 0
          none => board.scale is :hour | :shift
        }

        if not is_shown { continue }

        // A gap's arrow rises from the middle of its minutes, and turns back to its fault's end.
        from = max(charge.fault_ended else charge.from, board.period.start)
        width = if charge.fault_ended is none {
          share(charge.to - from, board)
        } else {
          share(charge.from + charge.to - 2 * from, board) / 2.0
        }

        <div
          class="arrow"
          class.upstream={culprit < place}
          class.gap={charge.fault_ended is not none}
          style.left="{share(from - board.period.start, board)}%"
          style.width="{width}%"
          style.top="{percent(2 * min(place, culprit) + 1, 2 * @lanes.size)}%"
          style.bottom="{percent(2 * (@lanes.size - max(place, culprit)) - 1, 2 * @lanes.size)}%"
        ></div>
      }
    }
  }
}

pub view Legend() {
  <ul class="legend" aria-label="Key">
    for reason in Reason.all key reason {
      <li><i class="swatch {reasons.tone(reason)}"></i>{reasons.label(reason)}</li>
    }
    <li><i class="swatch unexplained"></i>"Unexplained"</li>
    <li><Icon name={icons.arrow_up}/>"Points to the fault"</li>
    <li><Icon name={icons.corner_up_left}/>"Points back to a fault that had ended"</li>
  </ul>
}

// What percentage of the board's period these minutes are.
fn share(minutes: Int, board: Board) -> F64 {
  percent(minutes, board.period.end - board.period.start)
}

pub fn percent(part: Int, whole: Int) -> F64 {
  if whole == 0 { 0.0 } else { F64(part * 100_000 / whole) / 1_000.0 }
}
