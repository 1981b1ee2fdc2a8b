// What the trace of one period found.
import ../../src/board { Board }
import ./chains
import ./lanes { Lanes, Legend }

pub view TraceView(board: Board) {
  var chosen_id: Text? = none
  live chosen = @chosen_id.map(id => chains.find(board.findings.lanes, id)) else none

  <div class="stack">
    <Lanes board={board} chosen={@chosen} on.choose={@chosen_id = value}/>
    <Legend/>
  </div>
}
