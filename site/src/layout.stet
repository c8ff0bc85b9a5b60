// What the screens share.
import avatar { Avatar }
import icons { Icon }
import router
import widgets/dialog
import widgets/menus
import widgets/toasts
import widgets/tooltips
import ../../src/account
import ../../src/board
import ./sign_in { SignInAgain }

// Goes around every screen.
pub view Layout(children: view()) {
  <title>"What Was Said at Lunch"</title>
  if Server.session_ended { <SignInAgain/> }

  // An invisible screen keeps its typing and its scroll position.
  <div class.signed-out={Server.session_ended}>
    children()
    <dialog.ConfirmDialog/>
    <toasts.ToastList/>
    <tooltips.Tooltips/>
  </div>

  // The last title wins, and the screen's may be private.
  if Server.session_ended { <title>"Sign in again"</title> }
}

// Goes around the screens that a visitor can reach.
pub view Porch(children: view()) in Layout { <main class="flow narrow">children()</main> }

// Goes around the screens that need an account.
pub view Shell(children: view()) in Layout {
  live me = await Server.account.me()
  live duties = await Server.board.duties()
  live turns = @duties.to_answer.size
  live section = Text(router.segments().first() else "")

  task live { await Server.follow_changes() }

  <div class="shell">
    <header>
      <a class="brand" href="/"><Icon name={icons.utensils}/>"What Was Said at Lunch"</a>
      <nav>
        <a href="/" aria-current={if @section == "" or @section == "topics" { "page" }}>
          <Icon name={icons.messages_square}/>"Board"
          if @turns > 0 {
            <span class="turn-count" data-tip="Topics waiting for you">"{@turns}"</span>
          }
        </a>
        if @me.is_coordinator {
          <a href="/grid" aria-current={if @section == "grid" { "page" }}>
            <Icon name={icons.layout_grid}/>"Who's missing"
          </a>
          <a href="/people" aria-current={if @section == "people" { "page" }}>
            <Icon name={icons.users}/>"People"
          </a>
        }
      </nav>
      <AccountMenu name={@me.name}/>
    </header>
    children()
  </div>
}

view AccountMenu(name: Str) {
  <div class="row">
    <menus.Menu class="ghost" aria-label="Account menu">
      view label() {
        <Avatar name={name}/>
        <span class="wide-only">{name}</span>
      }
      <menus.MenuLink href="/account">"Your account"</menus.MenuLink>
      <menus.MenuItem on.click={Server.sign_out("/")}>"Sign out"</menus.MenuItem>
    </menus.Menu>
  </div>
}

// An input and its label. If what's typed is refused, Stet puts the reason after the label, inside
// the div.
pub view Field(label: Str, ...input) {<div><label>{label} <input .../></label></div>}

// A form's button, where what it sends can't be taken back, so Enter in a field mustn't send it.
// That key presses a form's first submit button, even a hidden one, and the first here does
// nothing. It can't just be disabled, since Enter on a checkbox would then go on to the second.
pub view DeliberateButton(children: view()) {
  // allow(a11y): Nobody can see, hear or reach this one.
  <button hidden on.click={event.prevent_default()}></button>
  <button class="primary">children()</button>
}
