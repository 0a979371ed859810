// What the screens share.
import avatar { Avatar }
import icons { Icon }
import router
import widgets/dialog
import widgets/toasts
import widgets/tooltips
import ../../src/account
import ../../src/overview
import ./sign_in { SignInAgain }

// Goes around every screen.
pub view Layout(children: view()) {
  <title>"Every Neighbor’s Good Days"</title>
  if Server.session_ended { <SignInAgain/> }

  // An invisible screen keeps its typing and its scroll position.
  <div class.signed-out={Server.session_ended}>children()</div>
  <dialog.ConfirmDialog/>
  <toasts.ToastList/>
  <tooltips.Tooltips/>

  // The last title wins, and the screen's may be private.
  if Server.session_ended { <title>"Sign in again"</title> }
}

// Goes around the screens that a visitor can use.
pub view Narrow(children: view()) in Layout { <main class="flow narrow">children()</main> }

// Goes around the screens that need an account.
pub view Shell(children: view()) in Layout {
  live me = await Server.account.me()

  task live { await Server.follow_changes() }

  <div class="shell">
    <header>
      <a class="brand" href="/"><Icon name={icons.trees}/>"Good Days"</a>
      <nav aria-label="Main">
        if @me.is_in_office {
          <a href="/jobs" aria-current={current("jobs")}>
            <Icon name={icons.axe}/>"Jobs" <ContestedCount/>
          </a>
          <a href="/ask" aria-current={current("ask")}><Icon name={icons.phone}/>"Who to ask"</a>
          <a href="/neighbors" aria-current={current("neighbors")}>
            <Icon name={icons.book_user}/>"Neighbors"
          </a>
        }
        <a href="/calendar" aria-current={current("calendar")}>
          <Icon name={icons.calendar_days}/>"Calendar"
        </a>
        if @me.is_manager {
          <a href="/people" aria-current={current("people")}><Icon name={icons.users}/>"People"</a>
        }
      </nav>
      <a class="row me" href="/account" aria-label="Your account">
        <Avatar name={@me.name}/>
        <span class="wide-only">{@me.name}<small>{@me.role}</small></span>
      </a>
    </header>
    <main class="flow">children()</main>
  </div>
}

view ContestedCount() {
  live count = Server.overview.contested_count()

  if @count is some(count) and count > 0 {
    <span class="badge danger count">"{count}" <span class="sr-only">" contested"</span></span>
  }
}

fn current(section: Str) -> Literal? {
  if router.segments().first() == section { "page" } else { none }
}

// An input and its label. If what's typed is refused, Stet puts the reason after the label, inside
// the div.
pub view Field(label: Str, ...input) {<div><label>{label} <input .../></label></div>}
