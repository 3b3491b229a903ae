// The frames that go around the screens.
import avatar { Avatar }
import icons { Icon }
import router
import widgets/dialog
import widgets/toasts
import widgets/tooltips
import ../../src/account
import ../../src/contests
import ./now { Clockwork }
import ./sign_in { SignInAgain }

// Goes around every screen.
pub view Layout(children: view()) {
  <title>"Empty Apartment Clock"</title>
  if Server.session_ended { <SignInAgain/> }

  // An invisible screen keeps its typing and its scroll position.
  <div class.signed-out={Server.session_ended}>children()</div>

  // The last title wins, and the screen's may be private.
  if Server.session_ended { <title>"Sign in again"</title> }
}

// Goes around the screens that need no account.
pub view Doorstep(children: view()) in Layout {
  <main class="flow narrow doorstep">children()</main>
}

// Keeps the screens in it up to date with what other people do.
pub view Live(children: view()) in Layout {
  task live { await Server.follow_changes() }

  children()
  <Clockwork/>
  <dialog.ConfirmDialog/>
  <toasts.ToastList/>
  <tooltips.Tooltips/>
}

pub view Shell(children: view()) in Live {
  live me = await Server.account.me()
  live open_contests = await Server.contests.count_open()

  <div class="shell">
    <header>
      <a class="brand" href="/" aria-label="Empty Apartment Clock">
        <Icon name={icons.timer}/><span>"Empty Apartment Clock"</span>
      </a>
      <nav>
        <NavLink section="" href="/"><Icon name={icons.key_round}/>"Keys"</NavLink>
        <NavLink section="wall" href="/wall"><Icon name={icons.trophy}/>"Wall"</NavLink>
        <NavLink section="apartments" href="/apartments">
          <Icon name={icons.building}/>"Apartments"
        </NavLink>
        <NavLink section="contests" href="/contests">
          <Icon name={icons.scale}/>
          if @open_contests > 0 { "Contests ({@open_contests})" } else { "Contests" }
        </NavLink>
        <NavLink section="hours" href="/hours"><Icon name={icons.clock}/>"Hours"</NavLink>
        if @me.is_office {
          <NavLink section="people" href="/people"><Icon name={icons.users}/>"People"</NavLink>
        }
        if @me.is_manager {
          <NavLink section="settings" href="/settings">
            <Icon name={icons.settings}/>"Settings"
          </NavLink>
        }
      </nav>
      <a class="row account" href="/account" aria-label="Your account"><Avatar name={@me.name}/></a>
    </header>
    <main class="flow">children()</main>
  </div>
}

view NavLink(section: Str, children: view(), ...a) {
  live is_current = (router.segments().first() else "") == section

  <a aria-current={if @is_current { "page" }} ...>
    children()
  </a>
}
