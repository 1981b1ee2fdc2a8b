// The dialogs in which an operator adds a past stop, and corrects or withdraws one.
import calls
import editing { Draft }
import zone { LocalTime }
import widgets/dialog { Dialog }
import widgets/toasts
import ../../src/past_stops { Report, ReportedStop }
import ../../src/tracing { Reason }
import ./reasons { ReasonIcon }

// `opened_at` is what the line's clocks showed when the dialog was opened.
pub view PastStopDialog(machine_id: Text, machine_name: Str, opened_at: LocalTime, on.close) {
  var draft = Draft<Report>.blank().preset((edit new) => {
    new.start.set(opened_at)
    new.end.set(opened_at)
  })

  <Dialog aria-label="Add a past stop" on.close={on.close()}>
    <h2>"A past stop of {machine_name}"</h2>
    <form
      edits={edit @draft}
      key={machine_id}
      on.submit={
        await Server.past_stops.add(machine_id, form)
        toasts.show("The stop has been added.", kind: :success)
        await on.close()
      }
    >
      <ReportFields draft={edit @draft}/>
      <small class="muted">
        "If it began before this shift, Corrections keeps a record that you added it late."
      </small>
      <footer>
        <button type="button" on.click={on.close()}>"Cancel"</button>
        <button class="primary">"Add stop"</button>
      </footer>
    </form>
  </Dialog>
}

pub view StopEditor(id: Text, machine_name: Str, on.close) {
  live stop = Server.past_stops.one(id)

  if @stop.failure is some(failure) {
    <Dialog aria-label="Edit a stop" on.close={on.close()}>
      <p>{failure.message}</p>
      <footer><button on.click={on.close()}>"Close"</button></footer>
    </Dialog>
  } else if @stop is some(stop) {
    <CorrectionDialog stop={stop} machine_name={machine_name} on.close={on.close()}/>
  }
}

view CorrectionDialog(stop: ReportedStop, machine_name: Str, on.close) {
  var draft = Draft.of(stop.report)
  live decision = calls.deciding_on(stop)

  fn withdraw() {
    detail = "Its minutes will no longer count. Your supervisor can see that it was withdrawn."
    if await dialog.confirm(
      "Withdraw this stop?",
      detail: detail,
      accept: "Withdraw",
      is_destructive: true,
    ) {
      await Server.past_stops.withdraw(@decision.seen)
      await on.close()
    }
  }

  <Dialog aria-label="Edit a stop" on.close={on.close()}>
    <h2>"A stop of {machine_name}"</h2>
    <form
      edits={edit @draft}
      key={stop.id}
      on.submit={
        await Server.past_stops.correct(stop.id, form)
        await on.close()
      }
    >
      <ReportFields draft={edit @draft}/>
      <small class="muted">
        "Your supervisor can see what you change here, and what it was before."
      </small>
      <footer>
        <button type="button" class="ghost danger apart" on.click={await withdraw()}>
          "Withdraw stop"
        </button>
        <button type="button" on.click={on.close()}>"Cancel"</button>
        <button class="primary">"Save"</button>
      </footer>
    </form>
  </Dialog>
}

view ReportFields(edit draft: Draft<Report>) {
  <fieldset class="reasons">
    <legend>"Why did it stop?"</legend>
    for reason in Reason.all key reason {
      <label class={reasons.tone(reason)}>
        <input type="radio" value={reason} checked={edit @draft.reason}/>
        <ReasonIcon reason={reason}/>
        {reasons.label(reason)}
      </label>
    }
  </fieldset>
  <div class="field-pair">
    <div>
      <label>"Stopped at" <input type="datetime-local" value={edit @draft.start} required/></label>
    </div>
    <div>
      <label>"Running again at" <input type="datetime-local" value={edit @draft.end}/></label>
      <small class="muted">"Clear this if it's still stopped."</small>
    </div>
  </div>
  <label>
    "Note" <input value={edit @draft.note} placeholder="What happened, if it's worth saying"/>
  </label>
}
