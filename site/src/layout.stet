// The frame around the screens.
import avatar { Avatar }
import icons { Icon }
import router
import widgets/dialog
import widgets/menus
import widgets/toasts
import ../../src/account { Me }
import ./sign_in { SignInAgain }

// Goes around every screen.
pub view Layout(children: view()) {
  task live { await Server.follow_changes() }

  <title>"Everyone Counts Field Day"</title>
  if Server.session_ended { <SignInAgain/> }

  // An invisible screen keeps its typing and its scroll position.
  <div class.signed-out={Server.session_ended}>
    children()
    <dialog.ConfirmDialog/>
    <toasts.ToastList/>
  </div>

  // The last title wins, and the screen's may be private.
  if Server.session_ended { <title>"Sign in again"</title> }
}

// Adds the bar along the top.
pub view Shell(children: view()) in Layout {
  live me = await Server.account.me()

  <div class="shell">
    <header>
      <a class="brand" href="/"><Icon name={icons.medal}/>"Everyone Counts"</a>
      if @me is some(me) {
        <Sections me={me}/>
        <div class="row"><AccountMenu me={me}/></div>
      } else {
        <div class="row end"><a class="button ghost" href="/sign-in">"Staff sign-in"</a></div>
      }
    </header>
    <main class="flow">children()</main>
  </div>
}

view Sections(me: Me) {
  <nav>
    <a href="/" aria-current={if router.segments().is_empty() { "page" }}>
      <Icon name={icons.trophy}/>"Scoreboard"
    </a>
    <Section path="events"><Icon name={icons.flag}/>"Events"</Section>
    <Section path="turns"><Icon name={icons.hand}/>"Turns"</Section>
    <Section path="children"><Icon name={icons.users}/>"Children"</Section>
    if me.role is :head_judge {
      <Section path="set-up"><Icon name={icons.settings}/>"Set up"</Section>
    }
  </nav>
}

view Section(path: Str, children: view()) {
  <a href="/{path}" aria-current={if router.segments().first() == path { "page" }}>
    children()
  </a>
}

view AccountMenu(me: Me) {
  <menus.Menu class="ghost" aria-label="Account menu">
    view label() {
      <Avatar name={me.name}/><span class="wide-only">{me.name}</span>
    }
    <menus.MenuLink href="/account">"Your account"</menus.MenuLink>
    if me.role is :head_judge { <menus.MenuLink href="/staff">"Staff"</menus.MenuLink> }
    <menus.MenuItem on.click={Server.sign_out("/")}>"Sign out"</menus.MenuItem>
  </menus.Menu>
}

// An input and its label. If what's typed is refused, Stet puts the reason after the label, inside
// the div.
pub view Field(label: Str, ...input) {<div><label>{label} <input .../></label></div>}
