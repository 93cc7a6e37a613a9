// The frames that go around the screens.
import avatar { Avatar }
import icons { Icon }
import router
import widgets/dialog
import widgets/menus
import widgets/toasts
import ../../src/account
import ./seats_to_tell { SeatsToTell }
import ./sign_in { SignInAgain }
import ./tagine { Tagine }

// Goes around every screen.
pub view Layout(children: view()) {
  <title>"Tonight's Two Tagines"</title>
  if Server.session_ended { <SignInAgain/> }

  // An invisible screen keeps its typing and its scroll position.
  <div class.signed-out={Server.session_ended}>
    children()
    <dialog.ConfirmDialog/>
    <toasts.ToastList/>
  </div>

  // The last title wins, and the screen's may be private.
  if Server.session_ended { <title>"Sign in again"</title> }
}

// Goes around the screens that a visitor may see.
pub view Doorway(children: view()) in Layout { <main class="flow narrow doorway">children()</main> }

// Goes around the screens that need an account.
pub view Shell(children: view()) in Layout {
  live me = await Server.account.me()

  task live { await Server.follow_changes() }

  // Nothing is saved at noon or at midnight, so following changes wouldn't show that they've
  // passed.
  task keep_time {
    loop {
      await sleep(1m)
      Server.refresh()
    }
  }

  <div class="shell">
    <header>
      <a class="brand" href="/"><Tagine glaze={:clay}/>"Tonight's Two Tagines"</a>
      if @me.role is :host {
        <nav>
          <a href="/kitchen" aria-current={current("kitchen")}>
            <Icon name={icons.chef_hat}/>"Kitchen"
          </a>
          <a href="/stays" aria-current={current("stays")}>
            <Icon name={icons.bed_double}/>"Stays"
          </a>
          <a href="/menu" aria-current={current("menu")}><Icon name={icons.book_open}/>"Menu"</a>
          <a href="/people" aria-current={current("people")}><Icon name={icons.users}/>"People"</a>
        </nav>
      }
      <div class="row end">
        <AccountMenu name={if @me.name.is_empty() { "Account" } else { @me.name }}/>
      </div>
    </header>
    <main class="flow">
      if @me.role is :host { <SeatsToTell/> }
      children()
    </main>
  </div>
}

fn current(section: Str) -> Literal? {
  if router.segments().first() == section { "page" } else { none }
}

view AccountMenu(name: Str) {
  <menus.Menu aria-label="Your account" class="ghost">
    view label() {
      <Avatar name={name}/>
      <span class="wide-only">{name}</span>
    }
    <menus.MenuLink href="/account">"Change your password"</menus.MenuLink>
    <menus.MenuItem on.click={Server.sign_out("/")}>"Sign out"</menus.MenuItem>
  </menus.Menu>
}
