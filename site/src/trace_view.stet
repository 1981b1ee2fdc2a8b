// What the trace of one period found.
import icons { Icon }
import ../../src/board { Board }
import ./chains { PlacedStop }
import ./lanes { Lanes, Legend }
import ./ranking { Ranking, Totals }
import ./stop_detail { StopDetail }

// `actions` draws the buttons for the chosen stop.
pub view TraceView(board: Board, actions: view(PlacedStop)) {
  var chosen_id: Text? = none
  live found = board.findings
  live chosen = @chosen_id.map(id => chains.find(@found.lanes, id)) else none

  <Totals found={@found}/>
  <div class="stack">
    <Lanes board={board} chosen={@chosen} on.choose={@chosen_id = value}/>
    <Legend/>
  </div>
  <div class="findings">
    <div class="stack">
      <hgroup>
        <h2>"Idle minutes caused"</h2>
        <p>"The waiting of every other machine that traces to each one's faults"</p>
      </hgroup>
      <Ranking found={@found}/>
    </div>
    if @chosen is some(chosen) {
      <StopDetail board={board} chosen={chosen} on.close={@chosen_id = none}>
        actions(chosen)
      </StopDetail>
    } else {
      <div class="empty hint wide-only">
        <Icon name={icons.mouse_pointer_click}/>
        <p>"Choose a stop in the lanes to see what it waited for, or what waited for it."</p>
      </div>
    }
  </div>
}
