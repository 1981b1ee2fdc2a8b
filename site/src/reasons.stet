// How each kind of stop is named and drawn. Its color comes from the class of the same name.
import icons { Icon }
import ../../src/tracing { Reason }

pub table label(reason: Reason?) -> Str {
  some(:fault)      => "Fault"
  some(:no_bottles) => "No bottles"
  some(:no_room)    => "No room"
  none              => "Running"
}

pub fn with_label(text: Str) -> Reason? { Reason.all.first_where(reason => label(reason) == text) }

pub table explanation(reason: Reason) -> Str {
  :fault      => "Something is wrong here"
  :no_bottles => "Nothing is coming in"
  :no_room    => "Nowhere to send them"
}

pub table tone(reason: Reason?) -> Literal {
  some(:fault)      => "fault"
  some(:no_bottles) => "no-bottles"
  some(:no_room)    => "no-room"
  none              => "running"
}

pub view ReasonIcon(reason: Reason?) {
  match reason {
    some(:fault) => <Icon name={icons.wrench}/>
    some(:no_bottles) => <Icon name={icons.milk_off}/>
    some(:no_room) => <Icon name={icons.arrow_right_to_line}/>
    none => <Icon name={icons.play}/>
  }
}

pub view ReasonBadge(reason: Reason?) {
  <span class="badge reason {tone(reason)}"><ReasonIcon reason={reason}/>{label(reason)}</span>
}
