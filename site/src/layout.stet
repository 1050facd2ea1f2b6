// What goes around the screens.
import avatar { Avatar }
import drafts
import icons { Icon }
import router
import widgets/dialog
import widgets/toasts
import widgets/tooltips
import ../../src/account
import ./sign_in { SignInAgain }

// Goes around every screen.
pub view Layout(children: view()) {
  <title>"Two Scientists, One Dive"</title>
  if Server.session_ended { <SignInAgain/> }

  // An invisible screen keeps its typing and its scroll position.
  <div class.signed-out={Server.session_ended}>children()</div>
  <dialog.ConfirmDialog/>
  <toasts.ToastList/>
  <tooltips.Tooltips/>

  // The last title wins, and the screen's may be private.
  if Server.session_ended { <title>"Sign in again"</title> }
}

// Goes around the screens that need no account.
pub view VisitorPage(children: view()) in Layout { <main class="flow narrow">children()</main> }

// Goes around the screens that need an account.
pub view Shell(children: view()) in Layout {
  live name = await Server.account.my_name()
  live is_leader = await Server.account.is_leader()
  live section = router.segments().first() else "sites"

  // Shows what the rest of the team has done meanwhile.
  task live { await Server.follow_changes() }

  <div class="shell">
    <header>
      <a class="brand" href="/"><Icon name={icons.waves}/>"One Dive"</a>
      <nav>
        <NavLink href="/" is_current={@section == "sites"}>
          <Icon name={icons.map_pin}/>"Sites"
        </NavLink>
        <NavLink href="/dives" is_current={@section == "dives"}>
          <Icon name={icons.anchor}/>"Dives"
        </NavLink>
        <NavLink href="/schedule" is_current={@section == "schedule"}>
          <Icon name={icons.calendar_days}/>"Schedule"
        </NavLink>
        <NavLink href="/log" is_current={@section == "log"}>
          <Icon name={icons.book_open}/>"Log"
        </NavLink>
        if @is_leader {
          <NavLink href="/setup" is_current={@section == "setup"}>
            <Icon name={icons.clipboard_list}/>"Setup"
          </NavLink>
          <NavLink href="/people" is_current={@section == "people"}>
            <Icon name={icons.users}/>"People"
          </NavLink>
        }
      </nav>
      <div class="row">
        <a class="account-link" href="/account" aria-label="Your account">
          <Avatar name={@name}/>
          <span class="wide-only">{@name}</span>
        </a>
        <button class="ghost" on.click={Server.sign_out("/")}>"Sign out"</button>
      </div>
    </header>
    <main class="flow">
      <drafts.UnsavedDrafts/>
      children()
    </main>
  </div>
}

view NavLink(is_current: Bool, children: view(), ...a) {
  <a aria-current={if is_current { "page" }} ...>
    children()
  </a>
}

pub view BackLink(children: view(), ...a) {
  <a class="back-link" ...><Icon name={icons.chevron_left}/>children()</a>
}
