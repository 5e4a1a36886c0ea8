// What the screens share.
import avatar { Avatar }
import drafts
import icons { Icon }
import router
import widgets/dialog
import widgets/menus
import widgets/toasts
import ../../src/account { Me }
import ./sign_in { SignInAgain }

// Goes around every screen.
pub view Layout(children: view()) {
  live me = await Server.account.me_if_signed_in()

  task live {
    run while @me is not none

    await Server.follow_changes()
  }

  <title>"Head to Head Polls"</title>
  if Server.session_ended { <SignInAgain/> }

  // An invisible screen keeps its typing and its scroll position.
  <div class.signed-out={Server.session_ended}><Frame me={@me}>children()</Frame></div>
  <dialog.ConfirmDialog/>
  <toasts.ToastList/>

  // The last title wins, and the screen's may be private.
  if Server.session_ended { <title>"Sign in again"</title> }
}

view Frame(me: Me?, children: view()) {
  live section: Text = router.segments().first() else "polls"

  <div class="shell">
    <header>
      <a class="brand" href="/"><Icon name={icons.scale}/>"Head to Head"</a>
      <nav>
        <a href="/" aria-current={if @section is "polls" | "drafts" | "new" { "page" }}>
          <Icon name={icons.vote}/>"Polls"
        </a>
        if me?.role == :chair {
          <a href="/people" aria-current={if @section == "people" { "page" }}>
            <Icon name={icons.users}/>"People"
          </a>
        }
        <a href="/how-it-works" aria-current={if @section == "how-it-works" { "page" }}>
          <Icon name={icons.lightbulb}/>"How it works"
        </a>
      </nav>
      if me is some(user) { <div class="row"><AccountMenu name={user.name}/></div> }
    </header>
    <main class="flow"><drafts.UnsavedDrafts/>children()</main>
  </div>
}

view AccountMenu(name: Str) {
  <menus.Menu class="ghost" aria-label="Account">
    view label() {
      <Avatar name={name}/><span class="wide-only own-name">{name}</span>
    }
    <menus.MenuLink href="/account">"Your account"</menus.MenuLink>
    <menus.MenuItem on.click={Server.sign_out("/")}>"Sign out"</menus.MenuItem>
  </menus.Menu>
}

// An input and its label. If what's typed is refused, Stet puts the reason after the label, inside
// the div.
pub view Field(label: Str, ...input) {<div><label>{label} <input .../></label></div>}
