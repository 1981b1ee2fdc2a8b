// Where a supervisor lists a line's machines in order, and says who reports for each.
import router
import extra/sortable { Sortable }
import widgets/dialog
import ../../src/lines { Name }
import ../../src/machines { SetUpMachine }
import ../../src/people
import ./layout { Empty }
import ./line_form { SettingsForm }
import ./line_layout { LineLayout }
import ./machine_row { MachineRow }

const usual_machines: List<Name> = ["Rinser", "Filler", "Capper", "Labeler", "Packer"]

view SetUpScreen(line_id: Text) at "/lines/{line_id}/set-up" in LineLayout {
  live set_up = await Server.machines.set_up(line_id)
  live everyone = await Server.people.list()

  // A machine stays where it was dropped while its move is being saved.
  live ordered = with_moves(
    @set_up.machines,
    Server.machines.move.pending.map(call => (call.args.id, call.args.before)),
  )

  <div class="set-up">
    <section class="stack">
      <hgroup>
        <h2>"Machines and their operators"</h2>
        <p>
          "In the order that bottles reach them. Each has a travel time, which is how long bottles take to reach it from the machine before. A new order or travel time applies to past stops too. So once the line has stops, Corrections keeps a record of each move of a machine that has stops or a travel time, and of each change to a travel time."
        </p>
      </hgroup>
      if @ordered.is_empty() {
        <Empty title="No machines yet">
          <p>
            "Start with a rinser, a filler, a capper, a labeler and a packer, or add your own below."
          </p>
          <button class="primary" on.click={await Server.machines.add(line_id, usual_machines)}>
            "Add the usual five"
          </button>
        </Empty>
      } else {
        <Sortable
          items={@ordered}
          id={machine => machine.id}
          name={machine => machine.name}
          label="Machines"
          by_handle_only
          on.move={Server.machines.move(value.id, value.before)}
        >
          view row(machine) { <MachineRow machine={machine} everyone={@everyone}/> }
        </Sortable>
      }
      <form
        class="row"
        on.submit={
          await add_at_end(line_id, form)
          form.reset()
        }
      >
        <div><input name="name" aria-label="New machine" placeholder="New machine" required/></div>
        <button>"Add at the end"</button>
      </form>
    </section>
    <section class="stack">
      <hgroup>
        <h2>"Name and shifts"</h2>
        <p>
          "Everyone sees this line's stops by its own clocks. Once it has stops, Corrections keeps a record of each change to the shifts or the time zone."
        </p>
      </hgroup>
      <SettingsForm line_id={line_id} settings={@set_up.settings}/>
      if @ordered.is_empty() {
        <button class="ghost danger" on.click={await delete_line(line_id, @set_up.settings.name)}>
          "Delete this line"
        </button>
      }
    </section>
  </div>
}

fn add_at_end(line_id: Text, name: Name) { await Server.machines.add(line_id, [name]) }

fn delete_line(line_id: Text, name: Text) {
  if await dialog.confirm("Delete {name}?", accept: "Delete", is_destructive: true) {
    await Server.lines.delete(line_id)
    router.push("/lines")
  }
}

// Each move has a machine's id, and that of the one that it goes before.
fn with_moves(take rows: List<SetUpMachine>, moves: [(Text, Text?)]) -> List<SetUpMachine> {
  for (id, before) in moves {
    machine = rows.remove(rows.find_where(row => row.id == id) else continue)
    rows.insert(rows.find_where(row => row.id == before) else rows.size, machine)
  }

  rows
}
