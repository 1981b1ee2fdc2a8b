// Every line that the person may see, as it is now.
import icons { Icon }
import locale
import ../../src/account
import ../../src/lines { ListedLine }
import ./flow_strip { FlowStrip }
import ./layout { Empty, Shell }
import ./line_form { NewLineDialog }

view LinesScreen() at "/lines" in Shell {
  live all_lines = await Server.lines.list()
  live is_supervisor = await Server.account.is_supervisor()
  var is_adding = false

  <title>"Lines"</title>
  <header>
    <hgroup><h1>"Lines"</h1><p>"What each machine is doing now"</p></hgroup>
    if @is_supervisor {
      <button class="primary" on.click={@is_adding = true}>
        <Icon name={icons.plus}/>"New line"
      </button>
    }
  </header>
  if @all_lines.is_empty() {
    <Empty title="No lines yet">
      if @is_supervisor {
        <p>"Add a line, list its machines in order, and assign an operator to each."</p>
      } else {
        <p>"You'll see a line here once a supervisor has assigned you a machine on it."</p>
      }
    </Empty>
  }
  for line in @all_lines { <LineCard line={line}/> }
  if @is_adding { <NewLineDialog on.close={@is_adding = false}/> }
}

view LineCard(line: ListedLine) {
  <article class="card stack">
    <div class="row">
      <hgroup>
        <h2>{line.name}</h2>
        <p>
          if line.worst is [worst] {
            "{worst.name} has caused the most waiting this shift: {worst.caused} min"
          } else if line.worst is [first, ..] {
            names = locale.list(line.worst.map(rank => rank.name))
            "{names} have caused the most waiting this shift: {first.caused} min each"
          } else if line.machines.is_empty() {
            "No machines have been listed yet"
          } else {
            "No waiting has been traced to a fault this shift"
          }
        </p>
      </hgroup>
      <a class="button end" href="/lines/{line.id}" aria-label="Open {line.name}">
        "Open"<Icon name={icons.arrow_right}/>
      </a>
    </div>
    if not line.machines.is_empty() {
      <FlowStrip machines={line.machines} zone_rules={line.zone_rules}/>
    }
  </article>
}
