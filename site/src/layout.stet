// What the screens share.
import avatar { Avatar }
import icons { Icon }
import router
import widgets/dialog
import widgets/menus
import widgets/toasts
import widgets/tooltips
import ../../src/account { Viewer }
import ../../src/shortlist
import ./sign_in { SignInAgain }

// Goes around every screen.
pub view Layout(children: view()) {
  <title>"Zipper Combinations"</title>
  if Server.session_ended { <SignInAgain/> }

  // An invisible screen keeps its typing and its scroll position.
  <div class.signed-out={Server.session_ended}>children()</div>
  <dialog.ConfirmDialog/>
  <toasts.ToastList/>
  <tooltips.Tooltips/>

  // The last title wins, and the screen's may be private.
  if Server.session_ended { <title>"Sign in again"</title> }
}

// For signing in and for errors, which have to show even if no query works.
pub view Plain(children: view()) in Layout {
  <div class="shell">
    <header><Brand/></header>
    <main class="flow narrow">children()</main>
  </div>
}

pub view Shell(children: view()) in Layout {
  live viewer = await Server.account.viewer()

  task live { await Server.follow_changes() }

  <div class="shell">
    <header>
      <Brand/>
      <nav aria-label="Main">
        <a href="/" aria-current={current_if("")}><Icon name={icons.search}/>"Find"</a>
        <a href="/table" aria-current={current_if("table")}><Icon name={icons.table_2}/>"Table"</a>
        <a href="/editions" aria-current={current_if("editions")}>
          <Icon name={icons.library}/>"Editions"
        </a>
        if @viewer is not none { <SavedLink/> }
        if @viewer?.may_draft == true {
          <a href="/draft" aria-current={current_if("draft")}>
            <Icon name={icons.pencil_ruler}/>"Draft"
          </a>
        }
      </nav>
      <div class="row">
        if @viewer is some(viewer) {
          <AccountMenu viewer={viewer}/>
        } else {
          <a class="button" href="/sign-in">"Sign in or join"</a>
        }
      </div>
    </header>
    <main class="flow">children()</main>
  </div>
}

// A link's aria-current, given the first segment of its address.
fn current_if(section: Str) -> Literal? {
  if (router.segments().first() else "") == section { "page" } else { none }
}

view Brand() {
  <a class="brand" href="/"><Icon name={icons.combine}/>"Zipper Combinations"</a>
}

view SavedLink() {
  live saved = Server.shortlist.mine()
  live withdrawn = @saved?.count(it => it.standing is :withdrawn) else 0

  <a href="/saved" aria-current={current_if("saved")}>
    <Icon name={icons.bookmark}/>"Saved"
    if @withdrawn > 0 {
      <span class="badge danger">"{@withdrawn}"<span class="sr-only">" withdrawn"</span></span>
    }
  </a>
}

view AccountMenu(viewer: Viewer) {
  <menus.Menu class="ghost" aria-label="Account menu">
    view label() {
      <Avatar name={viewer.name}/>
      <span class="who">{viewer.name}<small>{viewer.role}</small></span>
    }
    <menus.MenuLink href="/account">"Your account"</menus.MenuLink>
    if viewer.may_draft { <menus.MenuLink href="/people">"People"</menus.MenuLink> }
    <menus.MenuItem on.click={Server.sign_out("/")}>"Sign out"</menus.MenuItem>
  </menus.Menu>
}

// An input and its label. If what's typed is refused, Stet puts the reason after the label, inside
// the div.
pub view Field(label: Str, ...input) {<div><label>{label} <input .../></label></div>}
