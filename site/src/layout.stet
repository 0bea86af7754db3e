// The frames that go around the screens.
import avatar { Avatar }
import icons { Icon }
import router
import widgets/dialog
import widgets/menus
import widgets/toasts
import widgets/tooltips
import ../../src/account { Me }
import ./haul_messages { SkipMessages }
import ./sign_in { SignInAgain }

// Goes around every screen.
pub view Layout(children: view()) {
  <title>"Moving Day"</title>
  if Server.session_ended { <SignInAgain/> } else { <SkipMessages/> }

  // An invisible screen keeps its typing and its scroll position.
  <div class.signed-out={Server.session_ended}>children()</div>

  // The last title wins, and the screen's may be private.
  if Server.session_ended { <title>"Sign in again"</title> }
}

// Goes around the screens that a visitor can open.
pub view VisitorLayout(children: view()) in Layout { <main class="flow narrow">children()</main> }

// Goes around the screens that need an account.
pub view Shell(children: view()) in Layout {
  live me = await Server.account.me()

  task live { await Server.follow_changes() }

  <div class="shell">
    <header>
      <a class="brand" href="/"><Icon name={icons.package}/>"Moving Day"</a>
      <nav>
        if @me.is_coordinator {
          <NavLink section="rooms"><Icon name={icons.door_open}/>"Rooms"</NavLink>
        }
        if @me.is_crew {
          <NavLink section="loads"><Icon name={icons.baggage_claim}/>"Loads"</NavLink>
          <NavLink section="missing"><Icon name={icons.package_search}/>"Missing"</NavLink>
          <NavLink section="fetch"><Icon name={icons.map_pin}/>"To fetch"</NavLink>
          <NavLink section="boxes"><Icon name={icons.boxes}/>"All boxes"</NavLink>
        }
        <NavLink section="my-boxes"><Icon name={icons.package}/>"My boxes"</NavLink>
        if not @me.is_crew {
          <NavLink section="stray"><Icon name={icons.eye}/>"Seen a box?"</NavLink>
        }
      </nav>
      <AccountMenu me={@me}/>
    </header>
    children()
  </div>
  <dialog.ConfirmDialog/>
  <toasts.ToastList/>
  <tooltips.Tooltips/>
}

view NavLink(section: Str, children: view()) {
  <a href="/{section}" aria-current={if router.segments().first() == section { "page" }}>
    children()
  </a>
}

view AccountMenu(me: Me) {
  <div class="row">
    <menus.Menu class="ghost" aria-label="Account">
      view label() {
        <Avatar name={me.name}/><span class="wide-only">{me.name}</span>
      }
      <menus.MenuLink href="/account">"Your account"</menus.MenuLink>
      if me.is_coordinator { <menus.MenuLink href="/people">"People"</menus.MenuLink> }
      <menus.MenuItem on.click={Server.sign_out("/")}>"Sign out"</menus.MenuItem>
    </menus.Menu>
  </div>
}

// An input and its label. If what's typed is refused, Stet puts the reason after the label, inside
// the div.
pub view Field(label: Str, ...input) {<div><label>{label} <input .../></label></div>}
