// The frame around the screens.
import avatar { Avatar }
import icons { Icon }
import router
import widgets/dialog
import widgets/menus
import widgets/toasts
import widgets/tooltips
import ../../src/account { Me }
import ./sign_in { SignInAgain }

// Goes around every screen, including the sign-in form.
pub view Layout(children: view()) {
  <title>"The Extra Time Fund"</title>
  if Server.session_ended { <SignInAgain/> }

  // An invisible screen keeps its typing and its scroll position.
  <div class.signed-out={Server.session_ended}>
    children()
    <dialog.ConfirmDialog/>
    <toasts.ToastList/>
    <tooltips.Tooltips/>
  </div>

  // The last title wins, and the screen's may be private.
  if Server.session_ended { <title>"Sign in again"</title> }
}

// Goes around the screens that work without an account.
pub view Lobby(children: view()) in Layout {
  <main class="flow narrow">children()</main>
}

// Goes around the screens that need an account.
pub view Shell(children: view()) in Layout {
  live me = await Server.account.me()

  task live { await Server.follow_changes() }

  <div class="shell">
    <header>
      <a class="brand" href="/"><Icon name={icons.hourglass}/>"The Extra Time Fund"</a>
      <nav aria-label="Main"><Links me={@me}/></nav>
      <div class="row"><AccountMenu me={@me}/></div>
    </header>
    <main class="flow">children()</main>
  </div>
}

view Links(me: Me) {
  match me.role {
    :owner => {
      <Link to="overview"><Icon name={icons.house}/>"Overview"</Link>
      <Link to="entries"><Icon name={icons.scissors}/>"Entries"</Link>
      <Link to="gifts"><Icon name={icons.gift}/>"Gifts"</Link>
      <Link to="payouts"><Icon name={icons.wallet}/>"Payouts"</Link>
      <Link to="adjustments"><Icon name={icons.clock_plus}/>"Adjustments"</Link>
      <Link to="people"><Icon name={icons.users}/>"People"</Link>
    }
    :stylist => {
      <Link to="my-minutes"><Icon name={icons.scissors}/>"My minutes"</Link>
      <Link to="my-late-minutes"><Icon name={icons.clock_plus}/>"Late minutes"</Link>
      <Link to="my-pay"><Icon name={icons.wallet}/>"My pay"</Link>
    }
    :supporter => {
      <Link to="months"><Icon name={icons.calendar_days}/>"The fund"</Link>
      <Link to="my-gifts"><Icon name={icons.gift}/>"My gifts"</Link>
    }
  }
}

view Link(to: Str, children: view()) {
  <a href="/{to}" aria-current={if router.segments().first() == to { "page" }}>
    children()
  </a>
}

view AccountMenu(me: Me) {
  <menus.Menu aria-label="Your menu" class="ghost">
    view label() {
      <Avatar name={me.name}/>
      <span class="wide-only">{me.name}</span>
      <Icon name={icons.chevron_down}/>
    }
    if me.role is :owner {
      <menus.MenuLink href="/settings">"Settings"</menus.MenuLink>
      <menus.MenuLink href="/my-minutes">"My minutes"</menus.MenuLink>
      <menus.MenuLink href="/my-late-minutes">"My late minutes"</menus.MenuLink>
      <menus.MenuLink href="/my-pay">"My pay"</menus.MenuLink>
    }
    if me.role is not :supporter { <menus.MenuLink href="/my-gifts">"My gifts"</menus.MenuLink> }
    <menus.MenuLink href="/account">"Your account"</menus.MenuLink>
    <menus.MenuItem on.click={Server.sign_out("/")}>"Sign out"</menus.MenuItem>
  </menus.Menu>
}

// A screen's title, a line about it, and any buttons.
pub view Heading(title: Str, detail: Str, children: view()) {
  <title>"{title} · The Extra Time Fund"</title>
  <header>
    <hgroup><h1>{title}</h1><p>{detail}</p></hgroup>
    children()
  </header>
}
