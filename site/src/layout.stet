// What the screens share.
import avatar { Avatar }
import icons { Icon }
import router
import widgets/dialog
import widgets/toasts
import widgets/tooltips
import ../../src/account
import ../../src/mismatches
import ./sign_in { SignInAgain }

// Goes around every screen.
pub view Layout(children: view()) {
  <title>"Sealed Spare Keys"</title>
  if Server.session_ended { <SignInAgain/> }

  // An invisible screen keeps its typing and its scroll position.
  <div class.signed-out={Server.session_ended}>children()</div>

  // The last title wins, and the screen's may be private.
  if Server.session_ended { <title>"Sign in again"</title> }
}

// Goes around the screens that need an account.
pub view Shell(children: view()) in Layout {
  live me = await Server.account.me()

  task live { await Server.follow_changes() }

  <div class="shell">
    <header>
      <Brand/>
      if @me.may.has(:see_cabinet) {
        <OfficeLinks me={@me}/>
      } else {
        <nav>
          <a href="/" aria-current={if router.segments().is_empty() { "page" }}>
            <Icon name={icons.house}/>"Your keys"
          </a>
        </nav>
      }
      <div class="row end screen-only">
        <a class="account" href="/account" aria-label="Your account">
          <Avatar name={@me.name}/>
          <span class="wide-only">{@me.name}</span>
        </a>
        <button class="ghost small" on.click={Server.sign_out("/")}>"Sign out"</button>
      </div>
    </header>
    <main class="flow">children()</main>
  </div>
  <dialog.ConfirmDialog/>
  <toasts.ToastList/>
  <tooltips.Tooltips/>
}

view OfficeLinks(me: account.Me) {
  live section = router.segments().first() else "pouches"
  live unexplained = Server.mismatches.unexplained_count()

  <nav>
    <a href="/" aria-current={if @section is "pouches" | "lodge" { "page" }}>
      <Icon name={icons.vault}/>"Cabinet"
    </a>
    <a href="/out" aria-current={if @section == "out" { "page" }}>
      <Icon name={icons.log_out}/>"Keys out"
    </a>
    if me.may.has(:check_seals) {
      <a href="/check" aria-current={if @section == "check" { "page" }}>
        <Icon name={icons.list_checks}/>"Check"
      </a>
    }
    <a href="/mismatches" aria-current={if @section == "mismatches" { "page" }}>
      <Icon name={icons.triangle_alert}/>
      <span>
        "Mismatches "
        if @unexplained is some(count) and count > 0 { <span class="badge danger">"{count}"</span> }
      </span>
    </a>
    if me.may.has(:manage_clients) {
      <a href="/people" aria-current={if @section == "people" { "page" }}>
        <Icon name={icons.users}/>"People"
      </a>
    }
  </nav>
}

// Goes around what someone can see without an account.
pub view Doorstep(children: view()) {
  <main class="flow doorstep"><Brand/>children()</main>
}

view Brand() {
  <a class="brand" href="/"><Icon name={icons.key_round}/>"Sealed Spare Keys"</a>
}

// An input and its label. If what's typed is refused, Stet puts the reason after the label, inside
// the div.
pub view Field(label: Str, ...input) {<div><label>{label} <input .../></label></div>}

pub view FormButtons(submit: Str, on.cancel) {
  <footer>
    <button type="button" on.click={on.cancel()}>"Cancel"</button>
    <button class="primary">{submit}</button>
  </footer>
}
