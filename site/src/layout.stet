// What the screens share.
import avatar { Avatar }
import icons { Icon }
import router
import widgets/dialog
import widgets/toasts
import widgets/tooltips
import ../../src/account
import ./sign_in { SignInAgain }

// Goes around every screen, including those for visitors.
pub view Layout(children: view()) {
  <title>"Who Stopped the Line"</title>
  if Server.session_ended { <SignInAgain/> }

  // An invisible screen keeps its typing and its scroll position.
  <div class.signed-out={Server.session_ended}>children()</div>
  <dialog.ConfirmDialog/>
  <toasts.ToastList/>
  <tooltips.Tooltips/>

  // The last title wins, and the screen's may be private.
  if Server.session_ended { <title>"Sign in again"</title> }
}

// Goes around the screens that need an account.
pub view Shell(children: view()) in Layout {
  live name = await Server.account.my_name()
  live is_supervisor = await Server.account.is_supervisor()

  task live { await Server.follow_changes() }

  <div class="shell">
    <header>
      <a class="brand" href="/"><Icon name={icons.milk}/>"Who Stopped the Line"</a>
      <nav>
        <a href="/machines" aria-current={current_if("machines")}>
          <Icon name={icons.cog}/>"My machines"
        </a>
        <a href="/lines" aria-current={current_if("lines")}><Icon name={icons.factory}/>"Lines"</a>
        if @is_supervisor {
          <a href="/people" aria-current={current_if("people")}>
            <Icon name={icons.users}/>"People"
          </a>
        }
      </nav>
      <div class="row">
        <a
          class="button ghost icon wide-only"
          href="/how-it-works"
          aria-label="How it works"
          data-tip="How it works"
        >
          <Icon name={icons.circle_question_mark}/>
        </a>
        <a class="me" href="/account" aria-label="Your account">
          <Avatar name={@name}/>
          <span class="wide-only">{@name}</span>
        </a>
        <button
          class="ghost icon"
          aria-label="Sign out"
          data-tip="Sign out"
          on.click={Server.sign_out("/")}
        >
          <Icon name={icons.log_out}/>
        </button>
      </div>
    </header>
    <main class="flow">children()</main>
  </div>
}

fn current_if(section: Str) -> Literal? {
  if router.segments().first() == section { "page" } else { none }
}

// Goes around the short forms that visitors use.
pub view Narrow(children: view()) in Layout { <main class="flow narrow">children()</main> }

// What a list shows while it has nothing in it.
pub view Empty(title: Str, children: view()) {
  <div class="empty"><h2>{title}</h2> children()</div>
}

// An input and its label. If what's typed is refused, Stet puts the reason after the label, inside
// the div.
pub view Field(label: Str, ...input) {<div><label>{label} <input .../></label></div>}
