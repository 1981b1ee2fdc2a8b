// Takes the taps on one machine's card to the server, and says what came of them.
import notices
import uuid
import widgets/toasts
import ../../share/minutes { MinutesAgo }
import ../../src/reporting { Press }
import ../../src/state { PressId }
import ../../src/tracing { Reason }

// `reason` is none for Running again, and `minutes_ago` is none for Now.
pub data Tap { reason: Reason?, minutes_ago: MinutesAgo? }

const double_tap_time = 500ms
const session_ended = "That wasn't saved, because your session had ended. Please try again."

// `shown` is the number of the revision that the card is showing.
pub helper sender(machine_id: Text, shown: Int) {
  pub fn press(tap: Tap) {
    if is_double_tap(tap) { return }
    @last_tap = tap
    take_down_messages()
    send(Press { id: next_press_id(), machine_id, shown }, tap)
  }

  // ## Double taps
  // A tap that repeats the last is dropped for as long as the card is busy. That lasts a moment
  // past a refusal, or the second tap would overrule a report that nobody has had time to read.

  var last_tap: Tap? = none
  pub live is_busy = send.running or stay_busy.running

  fn is_double_tap(tap: Tap) -> Bool { @is_busy and tap == @last_tap }

  action stay_busy() {
    restart if running

    await sleep(double_tap_time)
  }

  // ## Sending

  // In any action but a queue, the page takes a button's next press for another try at one that was
  // left in doubt. Each press has a queue of its own, since the page sends mutations in order
  // anyway, and gives up those that an outage has held up.
  action send(next: Press, tap: Tap) {
    queue if running for next

    await save(next, tap) catch error {
      // The page's own notices outlast the card, and can offer a reload.
      if error.kind is :not_found or error.fault is not none { fail error }
      show_problem(if error.kind is :signed_out { session_ended } else { error.message })
      stay_busy()
    }
  }

  // ## Messages

  // Unlike the page's own notice, this can be taken down at the card's next press.
  action show_problem(message: Text) {
    restart if running

    _ = await toasts.show_with_button(message, "OK", kind: :error, duration: 0s)
  }

  // What was said of an earlier press would seem to be about the next.
  fn take_down_messages() {
    show_problem.stop()
    for notice in notices.all.filter(it => it.kind is :saved) { notice.choose(:dismiss) }
  }
}

fn save(press: Press, tap: Tap) {
  if tap.reason is some(reason) and tap.minutes_ago is some(ago) {
    return await Server.reporting.stopped_earlier(press, reason, ago)
  }

  outcome = await Server.reporting.set_status(press, tap.reason)
  if outcome is :stop_dropped {
    toasts.show("A stop that's over within its first minute isn't counted.")
  }
}

// All the cards on a screen share one count.
var last_press_id: PressId? = none

// The screen gets its id at the first press, since the server can't draw a page that needs Random.
fn next_press_id() -> PressId {
  last = @last_press_id else PressId { screen: uuid.v4(Random.bytes(16)), number: 0 }
  next = PressId { ..last, number: last.number + 1 }
  @last_press_id = next
  next
}
