// What the screens share.
import avatar { Avatar }
import drafts
import icons { Icon }
import router
import widgets/dialog
import widgets/toasts
import ../../src/account
import ./sign_in { SignInAgain }

// Goes around every screen.
pub view Layout(children: view()) {
  <title>"Head Count"</title>
  if Server.session_ended { <SignInAgain/> }

  // An invisible screen keeps its typing and its scroll position.
  <div class.signed-out={Server.session_ended}>children()</div>

  // The last title wins, and the screen's may be private.
  if Server.session_ended { <title>"Sign in again"</title> }
}

// Goes around the screens that a visitor can reach.
pub view VisitorLayout(children: view()) in Layout { <Doorway>children()</Doorway> }

pub view Doorway(children: view()) {
  <main class="flow narrow doorway">
    <hgroup>
      <p class="wordmark"><Icon name={icons.utensils}/>"Head Count"</p>
      <p>"Keep your caterer up to date, and always know how many guests you'll be billed for."</p>
    </hgroup>
    children()
  </main>
}

// Goes around the screens that need an account.
pub view Shell(children: view()) in Layout {
  live name = await Server.account.my_name()
  live is_staff = await Server.account.is_staff()
  live section = router.segments().first() else "events"

  task live { await Server.follow_changes() }

  <div class="shell">
    <header>
      <a class="brand" href="/"><Icon name={icons.utensils}/>"Head Count"</a>
      <nav>
        <a href="/" aria-current={if @section == "events" { "page" }}>
          <Icon name={icons.calendar_days}/>"Events"
        </a>
        if @is_staff {
          <a href="/kitchen" aria-current={if @section == "kitchen" { "page" }}>
            <Icon name={icons.chef_hat}/>"Kitchen"
          </a>
          <a href="/people" aria-current={if @section == "people" { "page" }}>
            <Icon name={icons.users}/>"People"
          </a>
        }
        <a href="/account" aria-current={if @section == "account" { "page" }}>
          <Icon name={icons.key_round}/>"Account"
        </a>
      </nav>
      <div class="row">
        <Avatar name={@name}/>
        <span class="wide-only">{@name}</span>
        <button class="ghost" on.click={Server.sign_out("/")}>"Sign out"</button>
      </div>
    </header>
    <main class="flow">
      children()
      <drafts.UnsavedDrafts/>
    </main>
  </div>
  <dialog.ConfirmDialog/>
  <toasts.ToastList/>
}

// An input and its label. If what's typed is refused, Stet puts the reason after the label, inside
// the div.
pub view Field(label: Str, ...input) {<div><label>{label} <input .../></label></div>}
