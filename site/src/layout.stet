// What the screens share.
import avatar { Avatar }
import drafts
import icons { Icon }
import router
import widgets/dialog
import widgets/toasts
import widgets/tooltips
import ../../src/account
import ./sign_in { SignInAgain }

// Goes around every screen.
pub view Layout(children: view()) {
  <title>"Cutting Plan Sign-Off"</title>
  if Server.session_ended { <SignInAgain/> }

  // An invisible screen keeps its typing and its scroll position.
  <div class.signed-out={Server.session_ended}>children()</div>
  <dialog.ConfirmDialog/>
  <toasts.ToastList/>
  <tooltips.Tooltips/>

  // The last title wins, and the screen's may be private.
  if Server.session_ended { <title>"Sign in again"</title> }
}

// Goes around the forms for choosing a password, which need no account.
pub view Entrance(children: view()) in Layout {
  <main class="flow narrow">children()</main>
}

// Goes around the screens that need an account.
pub view Shell(children: view()) in Layout {
  live me = await Server.account.me()
  live section = router.segments().first() else "plans"

  // Shows checks and signatures as they're given.
  task live { await Server.follow_changes() }

  <div class="shell">
    <header>
      <a class="brand" href="/"><Icon name={icons.pencil_ruler}/>"Cutting plans"</a>
      <nav>
        <a href="/" aria-current={if @section == "plans" { "page" }}>
          <Icon name={icons.layout_dashboard}/>"Workbench"
        </a>
        if @me.is_instructor { <InstructorLinks section={@section}/> }
      </nav>
      <div class="row">
        <a class="button ghost" href="/account" aria-label="Your account">
          <Avatar name={@me.name}/>
          <span class="wide-only">{@me.name}</span>
        </a>
        <button class="ghost" on.click={Server.sign_out("/")}>"Sign out"</button>
      </div>
    </header>
    children()
    <drafts.UnsavedDrafts/>
  </div>
}

view InstructorLinks(section: Str) {
  <a href="/class" aria-current={if section == "class" { "page" }}>
    <Icon name={icons.clipboard_list}/>"Class"
  </a>
  <a href="/shop" aria-current={if section == "shop" { "page" }}>
    <Icon name={icons.warehouse}/>"Shop"
  </a>
  <a href="/people" aria-current={if section == "people" { "page" }}>
    <Icon name={icons.users}/>"People"
  </a>
}

// An input and its label. If what's typed is refused, Stet puts the reason after the label, inside
// the div.
pub view Field(label: Str, ...input) {<div><label>{label} <input .../></label></div>}
