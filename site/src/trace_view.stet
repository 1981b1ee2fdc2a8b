// What the trace of one period found.
import icons { Icon }
import ../../src/board { Board }
import ./chains { PlacedStop }
import ./lanes { Lanes, Legend }
import ./ranking { Ranking, Totals }
import ./stop_detail { StopDetail }

// `actions` draws the buttons for the chosen stop.
pub view TraceView(board: Board, edit chosen_id: Text?, actions: view(PlacedStop)) {
  live found = board.findings
  live chosen = @chosen_id.map(id => chains.find(@found.lanes, id)) else none

  task show_detail {
    restart on @chosen_id

    if @chosen_id is not none { Window.scroll_into_view("chosen-stop") }
  }

  <Totals found={@found}/>
  <div class="stack">
    <Lanes board={board} chosen={@chosen} on.choose={@chosen_id = value}/>
    <Legend/>
  </div>
  <div class="findings">
    <div class="stack">
      <hgroup>
        <h2>"Idle minutes caused"</h2>
        <p>"How long each machine's faults kept the others waiting"</p>
      </hgroup>
      <Ranking found={@found}/>
    </div>
    if @chosen is some(chosen) {
      <StopDetail board={board} chosen={chosen} on.close={@chosen_id = none}>
        actions(chosen)
      </StopDetail>
    } else {
      <div class="empty hint">
        <Icon name={icons.mouse_pointer_click}/>
        <p>"Choose a stop in the lanes to see what it waited for, or what waited for it."</p>
      </div>
    }
  </div>
}
