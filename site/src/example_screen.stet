// Explains the tracing with a made-up shift. It needs no account.
import icons { Icon }
import ../../src/example
import ./layout { Layout }
import ./reasons { ReasonBadge }
import ./trace_view { TraceView }

view ExampleScreen() at "/how-it-works" in Layout {
  live shift = await Server.example.shift()
  var chosen_id: Text? = none

  <title>"How it works"</title>
  <main class="flow">
    <header>
      <hgroup>
        <h1>"How a stop is traced"</h1>
        <p>
          "Operators say only why their own machine stopped. Each waiting minute is then charged once. Below is a made-up shift to try."
        </p>
      </hgroup>
      <a class="button" href="/"><Icon name={icons.arrow_left}/>"Back to the app"</a>
    </header>
    <div class="columns rules">
      <p>
        <ReasonBadge reason={:fault}/>
        "The trouble is in this machine. Waiting is only ever charged to a fault."
      </p>
      <p>
        <ReasonBadge reason={:no_bottles}/>
        "Charged to the nearest machine upstream that has a fault in that minute, or else to the nearest whose gap is still arriving. With neither, it's unexplained."
      </p>
      <p>
        <ReasonBadge reason={:no_room}/>
        "Charged to the nearest machine downstream that has a fault in that minute. With none, it's unexplained."
      </p>
    </div>
    <div class="travel">
      <h2>"Travel times"</h2>
      <p>
        "A fault leaves a gap on the conveyor, so the machines downstream go on waiting after it ends. In Set-up, a supervisor can say how many minutes bottles take to reach each machine from the one before, and those add up along the line."
      </p>
      <p>
        "With 4 minutes' travel from the Filler to the Packer, a fault of the Filler that ended at 09:20 explains the Packer's waiting up to 09:24. Travel times never explain a wait with no room. In the made-up shift they're all 0."
      </p>
    </div>
    <div class="panels"><TraceView board={@shift} chosen_id={edit @chosen_id}/></div>
  </main>
}
