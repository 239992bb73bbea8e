// What the screens share.
import avatar { Avatar }
import drafts
import icons { Icon }
import router
import widgets/dialog
import widgets/menus
import widgets/toasts
import widgets/tooltips
import ../../src/account { Me }
import ../../src/roles { Role }
import ./sign_in { SignInAgain }

// Goes around every screen.
pub view Layout(children: view()) {
  <title>"Pigments Still in Question"</title>
  if Server.session_ended { <SignInAgain/> }

  // An invisible screen keeps its typing and its scroll position.
  <div class.signed-out={Server.session_ended}>children()</div>

  // The last title wins, and the screen's may be private.
  if Server.session_ended { <title>"Sign in again"</title> }
}

// Goes around the screens that need no account.
pub view Doorway(children: view()) in Layout { <main class="flow narrow doorway">children()</main> }

// Goes around the screens that need an account.
pub view Shell(children: view()) in Layout {
  live me = await Server.account.me()
  live section = Text(router.segments().first() else "paintings")

  // Shows what colleagues have done meanwhile.
  task live { await Server.follow_changes() }

  <div class="shell">
    <header>
      <a class="brand" href="/"><Icon name={icons.palette}/>"Pigments Still in Question"</a>
      <nav>
        if @me.is_member {
          <a href="/" aria-current={if @section == "paintings" { "page" }}>
            <Icon name={icons.frame}/>"Paintings"
          </a>
          <a href="/pigments" aria-current={if @section == "pigments" { "page" }}>
            <Icon name={icons.swatch_book}/>"Pigments"
          </a>
        }
        if @me.is_senior {
          <a href="/people" aria-current={if @section == "people" { "page" }}>
            <Icon name={icons.users}/>"People"
          </a>
        }
      </nav>
      <AccountMenu me={@me}/>
    </header>
    <main class="flow"><drafts.UnsavedDrafts/>children()</main>
  </div>
  <dialog.ConfirmDialog/>
  <toasts.ToastList/>
  <tooltips.Tooltips/>
}

view AccountMenu(me: Me) {
  <menus.Menu aria-label="Account menu" class="ghost account-menu">
    view label() {
      <Avatar name={me.name}/>
      <span class="wide-only">{me.name}<small>{role_title(me.role)}</small></span>
    }
    <menus.MenuLink href="/account">"Your account"</menus.MenuLink>
    <menus.MenuItem on.click={Server.sign_out("/")}>"Sign out"</menus.MenuItem>
  </menus.Menu>
}

pub table role_title(role: Role) -> Str {
  :newcomer => "Newcomer"
  :analyst  => "Analyst"
  :senior   => "Senior scientist"
  :admin    => "Admin"
}

// An input and its label. If what's typed is refused, Stet puts the reason after the label, inside
// the div.
pub view Field(label: Str, ...input) {<div><label>{label} <input .../></label></div>}

// Cancel also erases the form's draft, which Escape leaves for next time.
pub view FormButtons(label: Str, on.cancel) {
  <footer>
    <button
      type="button"
      on.click={
        form.reset()
        discard_waiting_drafts()
        on.cancel()
      }
    >
      "Cancel"
    </button>
    <button class="primary">{label}</button>
  </footer>
}

// A reset erases only the draft that the form shows. Others can be waiting for it, as from a tab
// that was closed. A dialog is modal, so it has the only form on the screen.
fn discard_waiting_drafts() {
  of_other_screens = drafts.on_other_screens()
  for draft in copy drafts.all {
    is_here = draft.has_form and not of_other_screens.any(it => it.id == draft.id)
    if is_here and draft.status is not :elsewhere { drafts.discard(draft) }
  }
}
