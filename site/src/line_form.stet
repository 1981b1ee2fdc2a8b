// The forms that add a line, and change its name, clocks and shifts.
import calls
import editing { Draft }
import locale
import router
import time
import widgets/combobox { Combobox }
import widgets/dialog { Dialog }
import widgets/toasts
import ../../src/lines { Settings }

pub view NewLineDialog(on.close) {
  var draft = Draft<Settings>.blank().preset((edit new) => {
    new.zone.set(locale.zone_name() else "UTC")
    new.day_start.set(time.TimeOfDay { hour: 6, minute: 0, second: 0, ms: 0 })
    new.shifts.set(3)
  })

  <Dialog aria-label="New line" on.close={on.close()}>
    <h2>"New line"</h2>
    <form
      edits={edit @draft}
      key={1}
      on.submit={
        id = await Server.lines.add(form)
        router.push("/lines/{id}/set-up")
      }
    >
      <SettingsFields draft={edit @draft}/>
      <footer>
        <button type="button" on.click={on.close()}>"Cancel"</button>
        <button class="primary">"Add line"</button>
      </footer>
    </form>
  </Dialog>
}

pub view SettingsForm(line_id: Text, settings: Settings) {
  var draft = Draft.of(settings)

  <form
    edits={edit @draft}
    key={line_id}
    on.submit={
      await Server.lines.update(line_id, form)
      toasts.show("The line has been saved.", kind: :success)
    }
  >
    <SettingsFields draft={edit @draft}/>
    <footer><button>"Save line"</button></footer>
  </form>
}

view SettingsFields(edit draft: Draft<Settings>) {
  live matching = Server.lines.zones(@draft.zone.text())
  live zones = calls.keep_previous(@matching)

  <label>"Line name" <input value={edit @draft.name} placeholder="Line 1, glass" required/></label>
  <div class="field-pair">
    <div>
      <label>
        "First shift begins" <input type="time" value={edit @draft.day_start} required/>
      </label>
    </div>
    <div>
      <label>
        "Shifts a day"
        <select value={edit @draft.shifts}>
          for count in 1..=4 {
            <option value="{count}">"{count} × {24 / count} hours"</option>
          }
        </select>
      </label>
    </div>
  </div>
  <label>
    "Time zone"
    <Combobox
      text={@draft.zone.text()}
      options={@zones.value else []}
      form-part={edit @draft.zone}
      on.input={@draft.zone.set(value)}
      on.pick={@draft.zone.set(value)}
    >
      view row(name) { {name} }
    </Combobox>
  </label>
}
