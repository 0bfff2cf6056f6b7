// What the screens share.
import icons { Icon }
import router
import widgets/dialog
import widgets/menus
import widgets/toasts
import widgets/tooltips
import ../../src/account { Me }
import ./shown_name { PersonAvatar }
import ./sign_in { SignInAgain }

pub const app_name = "A Roof for the Relay"

// Goes around every screen.
pub view Layout(children: view()) {
  <title>{app_name}</title>
  if Server.session_ended { <SignInAgain/> }

  // An invisible screen keeps its typing and its scroll position.
  <div class.signed-out={Server.session_ended}>children()</div>
  <dialog.ConfirmDialog/>
  <toasts.ToastList/>
  <tooltips.Tooltips/>

  // The last title wins, and the screen's may be private.
  if Server.session_ended { <title>"Sign in again"</title> }
}

// Goes around the screens that need no account.
pub view Doorstep(children: view()) in Layout { <main class="flow narrow">children()</main> }

// Goes around the book's screens, and keeps them up to date with what other people do.
pub view Shell(children: view()) in Layout {
  live me = await Server.account.me()

  task live { await Server.follow_changes() }

  <div class="shell">
    <header class="dark">
      <a class="brand" href="/" aria-label={app_name}>
        <Icon name={icons.radio_tower}/><span>{app_name}</span>
      </a>
      <nav>
        <NavLink href="/" section=""><Icon name={icons.waypoints}/>"Network"</NavLink>
        <NavLink href="/owners" section="owners"><Icon name={icons.handshake}/>"Owners"</NavLink>
        <NavLink href="/sites" section="sites"><Icon name={icons.antenna}/>"Sites"</NavLink>
        <NavLink href="/shelters" section="shelters"><Icon name={icons.house}/>"Shelters"</NavLink>
        <NavLink href="/links" section="links"><Icon name={icons.radio}/>"Links"</NavLink>
        if @me.is_coordinator {
          <NavLink href="/people" section="people"><Icon name={icons.users}/>"People"</NavLink>
        }
      </nav>
      <AccountMenu me={@me}/>
    </header>
    <main class="flow">children()</main>
  </div>
}

view NavLink(section: Str, children: view(), ...a) {
  <a aria-current={if (router.segments().first() else "") == section { "page" }} ...>
    children()
  </a>
}

view AccountMenu(me: Me) {
  <menus.Menu class="ghost end" aria-label="Your account">
    view label() {
      <PersonAvatar name={me.name}/>
      <span class="wide-only">{me.name}</span>
    }

    <menus.MenuLink href="/account">"Settings"</menus.MenuLink>
    <menus.MenuItem on.click={Server.sign_out("/")}>"Sign out"</menus.MenuItem>
  </menus.Menu>
}
