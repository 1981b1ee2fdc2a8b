// A line's board: its machines as they are now, and who stopped it during a period.
import icons { Icon }
import router
import ../../share/minutes { Minute }
import ../../src/board
import ../../src/periods { Scale }
import ./flow_strip { FlowStrip }
import ./layout { Empty }
import ./line_layout { LineLayout }
import ./period_bar { Choice, PeriodBar }
import ./stop_forms { StopEditor }
import ./stops_table { StopsTable }
import ./trace_view { TraceView }

view BoardScreen(
  line_id: Text,
  scale: Scale = :shift,
  minute: Minute? = none,
) at "/lines/{line_id}" in LineLayout {
  live heading = await Server.board.heading(line_id)
  live traced = await Server.board.traced(line_id, scale, minute)
  var chosen_id: Text? = none
  var editing: (Text, Text)? = none  // the stop's id and its machine's name

  if not @heading.machines.is_empty() {
    <div>
      <h2 class="caption">"Right now"</h2>
      <FlowStrip machines={@heading.machines} zone_rules={@traced.zone_rules}/>
    </div>
  }
  <PeriodBar board={@traced} minute={minute} on.choose={show(line_id, value)}/>
  if @traced.findings.lanes.is_empty() {
    <Empty title="No machines yet">
      <p>"List this line's machines under Set-up, and their stops will be drawn here."</p>
    </Empty>
  } else {
    <TraceView board={@traced} chosen_id={edit @chosen_id}>
      view actions(chosen) {
        if @traced.scale != :hour {
          <button on.click={show(line_id, Choice { scale: :hour, minute: chosen.stop.from })}>
            <Icon name={icons.zoom_in}/>"See that hour"
          </button>
        }
        if @heading.my_machines.has(chosen.machine_id) {
          <button on.click={@editing = (chosen.stop.logged.id, chosen.machine)}>
            <Icon name={icons.pencil}/>"Edit stop"
          </button>
        }
      }
    </TraceView>
    <div class="stack">
      <h2>"Every stop"</h2><StopsTable board={@traced} on.choose={@chosen_id = value}/>
    </div>
  }
  if @editing is some((id, machine_name)) {
    <StopEditor id={id} machine_name={machine_name} on.close={@editing = none}/>
  }
}

fn show(line_id: Str, choice: Choice) {
  match choice.minute {
    some(minute) => router.step("/lines/{line_id}?scale={choice.scale.name}&minute={minute}")
    none => router.step("/lines/{line_id}?scale={choice.scale.name}")
  }
}
