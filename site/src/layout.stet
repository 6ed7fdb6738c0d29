// What goes around the screens.
import avatar { Avatar }
import icons { Icon }
import router
import widgets/dialog
import widgets/toasts
import widgets/tooltips
import ../../src/account
import ../../src/people
import ./sign_in { SignInAgain }

pub const app_name = "Creeping Numbers"

// Goes around every screen, including the sign-in form.
pub view Layout(children: view()) {
  <title>"{app_name} Log"</title>
  if Server.session_ended { <SignInAgain/> }

  // An invisible screen keeps its typing and its scroll position.
  <div class.signed-out={Server.session_ended}>children()</div>
  <dialog.ConfirmDialog/>
  <toasts.ToastList/>
  <tooltips.Tooltips/>

  // The last title wins, and the screen's may be private.
  if Server.session_ended { <title>"Sign in again"</title> }
}

// Goes around the screens that a visitor may open.
pub view Narrow(children: view()) in Layout { <main class="flow narrow">children()</main> }

// Goes around the screens that need an account.
pub view Shell(children: view()) in Layout {
  live me = await Server.account.me()

  // Shows what other people have done meanwhile.
  task live { await Server.follow_changes() }

  <div class="shell">
    <header>
      <a class="brand" href="/"><Icon name={icons.ship}/>{app_name}</a>
      <nav>
        <a href="/" aria-current={current("")}><Icon name={icons.chart_line}/>"Overview"</a>
        <a href="/cases" aria-current={current("cases")}><Icon name={icons.ruler}/>"Cases"</a>
        <a href="/releases" aria-current={current("releases")}>
          <Icon name={icons.tag}/>"Releases"
        </a>
        if @me.may_manage_people {
          <a href="/people" aria-current={current("people")}>
            <Icon name={icons.users}/>"People"<WaitingCount/>
          </a>
        }
      </nav>
      <div class="row">
        <a class="account-link" href="/account" aria-label="Your account">
          <Avatar name={@me.name}/>
          <span class="wide-only">{@me.name} <small>{@me.role.name}</small></span>
        </a>
        <button
          class="ghost icon"
          aria-label="Sign out"
          data-tip="Sign out"
          on.click={Server.sign_out("/")}
        >
          <Icon name={icons.log_out}/>
        </button>
      </div>
    </header>
    <main class="flow">children()</main>
  </div>
}

// Tells an admin that someone who has joined is waiting for a role.
view WaitingCount() {
  live everyone = Server.people.list()
  live waiting =
    @everyone?.count(person => person.role is :waiting and not person.is_disabled) else 0

  if @waiting > 0 {
    <span class="badge warning">{@waiting}<span class="sr-only">" waiting"</span></span>
  }
}

// Marks the link to the part of the app that's open.
fn current(section: Str) -> Literal? {
  if (router.segments().first() else "") == section { "page" } else { none }
}

// An input and its label. If what's typed is refused, Stet puts the reason after the label, inside
// the div.
pub view Field(label: Str, hint: Str = "", ...input) {
  <div>
    <label>
      {label}
      <input .../>
      if not hint.is_empty() { <small>{hint}</small> }
    </label>
  </div>
}

// These go inside the form, so that it can't be closed while it's being saved.
pub view DialogButtons(save: Str, on.cancel) {
  <footer>
    <button type="button" on.click={on.cancel()}>"Cancel"</button>
    <button class="primary">{save}</button>
  </footer>
}
