// One machine on the set-up screen, with its operators and its travel time.
import editing { Draft }
import icons { Icon }
import text_search
import widgets/combobox { MultiSelect, Option }
import widgets/dialog { Dialog }
import ../../src/machines { SetUpMachine }
import ../../src/people { Person }
import ./times

pub view MachineRow(machine: SetUpMachine, everyone: [Person]) {
  var is_renaming = false
  var is_setting_travel = false

  <div class="machine" class.muted={machine.is_retired}>
    <strong>{machine.name}</strong>
    if machine.is_retired {
      <p>"Retired, and kept for its past stops and corrections"</p>
    } else {
      <OperatorPicker machine={machine} everyone={everyone}/>
    }
    <div class="buttons">
      <button
        class="ghost travel"
        aria-label="Travel time to {machine.name}: {times.length(machine.travel)}"
        data-tip="Travel time"
        on.click={@is_setting_travel = true}
      >
        <Icon name={icons.timer}/>{times.length(machine.travel)}
      </button>
      <button
        class="ghost icon"
        aria-label="Rename {machine.name}"
        data-tip="Rename"
        on.click={@is_renaming = true}
      >
        <Icon name={icons.pencil}/>
      </button>
      if machine.is_retired {
        <button
          class="ghost icon"
          aria-label="Bring back {machine.name}"
          data-tip="Bring back"
          on.click={await Server.machines.bring_back(machine.id)}
        >
          <Icon name={icons.undo_2}/>
        </button>
      } else {
        <button
          class="ghost icon"
          aria-label="Remove {machine.name}"
          data-tip="Remove"
          on.click={await remove(machine)}
        >
          <Icon name={icons.trash}/>
        </button>
      }
    </div>
  </div>
  if @is_renaming {
    <RenameDialog machine={machine} on.close={@is_renaming = false}/>
  }
  if @is_setting_travel {
    <TravelDialog machine={machine} on.close={@is_setting_travel = false}/>
  }
}

fn remove(machine: SetUpMachine) {
  detail = "If it has stops, entries in Corrections, or a travel time on a line that has stops, it's retired instead, and they're kept."
  if await dialog.confirm(
    "Remove {machine.name}?",
    detail: detail,
    accept: "Remove",
    is_destructive: true,
  ) {
    await Server.machines.remove(machine.id)
  }
}

view OperatorPicker(machine: SetUpMachine, everyone: [Person]) {
  var typed = ""
  live chosen = machine.operators.filter_map(
    id => everyone.first_where(person => person.id == id).map(person => option_for(person))
  )
  live offered = everyone.filter(
    person => not person.is_disabled
      and text_search.contains("{person.name} {person.email}", @typed)
  )

  fn save(ids: List<Text>) {
    for id in ids.filter(id => not machine.operators.has(id)) {
      Server.machines.set_assigned(machine.id, id, true)
    }

    for id in machine.operators.filter(id => not ids.has(id)) {
      Server.machines.set_assigned(machine.id, id, false)
    }
  }

  <div class="operators">
    <MultiSelect
      aria-label="Operators of {machine.name}"
      placeholder={if @chosen.is_empty() { "Assign an operator" } else { "" }}
      chosen={@chosen}
      options={@offered.map(person => option_for(person))}
      on.search={@typed = value}
      on.change={save(value.map(option => option.value))}
    >
      view row(option) {
        "{option.label} "
        <small class="muted">
          {everyone.first_where(person => person.id == option.value)?.email else ""}
        </small>
      }
    </MultiSelect>
  </div>
}

fn option_for(person: Person) -> Option {
  Option {
    value: person.id,
    label: if person.is_disabled { "{person.name} (disabled)" } else { person.name },
  }
}

view RenameDialog(machine: SetUpMachine, on.close) {
  var draft = Draft.of(machine.name)

  <Dialog aria-label="Rename {machine.name}" on.close={on.close()}>
    <h2>"Rename {machine.name}"</h2>
    <form
      edits={edit @draft}
      key={machine.id}
      on.submit={
        await Server.machines.rename(machine.id, form)
        on.close()
      }
    >
      <label>"Machine name" <input value={edit @draft} required autofocus/></label>
      <small class="muted">
        "Past boards show the new name too. So if this machine has stops, Corrections keeps a record of both."
      </small>
      <footer>
        <button type="button" on.click={on.close()}>"Cancel"</button>
        <button class="primary">"Rename"</button>
      </footer>
    </form>
  </Dialog>
}

view TravelDialog(machine: SetUpMachine, on.close) {
  var draft = Draft.of(machine.travel)

  <Dialog aria-label="Travel time to {machine.name}" on.close={on.close()}>
    <h2>"Travel time to {machine.name}"</h2>
    <form
      edits={edit @draft}
      key={machine.id}
      on.submit={
        await Server.machines.set_travel(machine.id, form)
        on.close()
      }
    >
      <label>
        "Minutes from the machine before"
        <input inputmode="numeric" value={edit @draft} required autofocus/>
      </label>
      <small class="muted">
        "Whole minutes, from 0 to 60. It applies to past stops too, and counts for nothing while this machine is first."
      </small>
      <footer>
        <button type="button" on.click={on.close()}>"Cancel"</button>
        <button class="primary">"Save"</button>
      </footer>
    </form>
  </Dialog>
}
