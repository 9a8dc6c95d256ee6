// What the screens share.
import avatar { Avatar }
import icons { Icon }
import router
import widgets/dialog
import widgets/menus
import widgets/toasts
import widgets/tooltips
import ../../src/account { Me }
import ../../src/deliveries
import ./sign_in { SignInAgain }
import ./suggestions

// Goes around every screen.
pub view Layout(children: view()) {
  <title>"Room on the Recorder"</title>
  if Server.session_ended { <SignInAgain/> }

  // An invisible screen keeps its typing and its scroll position.
  <div class.signed-out={Server.session_ended}>children()</div>
  <dialog.ConfirmDialog/>
  <toasts.ToastList/>
  <tooltips.Tooltips/>

  // The last title wins, and the screen's may be private.
  if Server.session_ended { <title>"Sign in again"</title> }
}

// Goes around the screens that a visitor can open.
pub view Doorstep(children: view()) in Layout {
  <main class="flow narrow">children()</main>
}

// Goes around the screens that need an account.
pub view Shell(children: view()) in Layout {
  live me = await Server.account.me()

  task live { await Server.follow_changes() }

  <div class="shell">
    <header>
      <a class="brand" href="/"><Icon name={icons.satellite}/>"Room on the Recorder"</a>
      if @me.role is not :waiting { <MainNav is_lead={@me.role is :lead}/> }
      <AccountMenu me={@me}/>
    </header>
    <main class="flow">children()</main>
  </div>
}

view MainNav(is_lead: Bool) {
  live at_risk = Server.deliveries.at_risk_count()
  live section = router.segments().first() else ""

  <nav>
    <a href="/" aria-current={if @section is "" | "pictures" { "page" }}>
      <Icon name={icons.chart_area}/>"Plan"
    </a>
    <a href="/at-risk" aria-current={if @section == "at-risk" { "page" }}>
      <Icon name={icons.clock_alert}/>
      "At risk"
      if @at_risk is some(count) and count > 0 { <span class="badge count">"{count}"</span> }
    </a>
    <a href="/contacts" aria-current={if @section == "contacts" { "page" }}>
      <Icon name={icons.satellite_dish}/>"Contacts"
    </a>
    <a href="/activity" aria-current={if @section == "activity" { "page" }}>
      <Icon name={icons.history}/>"Activity"
    </a>
    if is_lead {
      <a href="/people" aria-current={if @section == "people" { "page" }}>
        <Icon name={icons.users}/>"People"
      </a>
    }
  </nav>
}

view AccountMenu(me: Me) {
  <menus.Menu class="ghost account" aria-label="Your account">
    view label() {
      <Avatar name={me.name}/>
      <span class="wide-only">{me.name}<small class="muted">{me.role.label}</small></span>
    }
    <menus.MenuLink href="/account">"Change your password"</menus.MenuLink>
    <menus.MenuItem on.click={Server.sign_out("/")}>"Sign out"</menus.MenuItem>
  </menus.Menu>
}

// An input and its label. If what's typed is refused, Stet puts the reason after the label, inside
// the div.
pub view Field(label: Str, ...input) {<div><label>{label} <input .../></label></div>}

// Leaves a form, and drops what was typed in it, with any time that it had suggested. After a link,
// those would come back.
pub view CancelButton(to: Href, children: view()) {
  <button
    type="button"
    class="ghost"
    on.click={
      suggestions.forget_on_this_screen()
      router.push(to)
    }
  >
    children()
  </button>
}
