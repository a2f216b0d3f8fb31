// What the screens share.
import avatar { Avatar }
import icons { Icon }
import router
import widgets/dialog
import widgets/toasts
import widgets/tooltips
import ../../src/account
import ../../src/proposals
import ./sign_in { SignInAgain }

// Goes around every screen.
pub view Layout(children: view()) {
  <title>"Would It Have Woken Us"</title>
  if Server.session_ended { <SignInAgain/> }

  // An invisible screen keeps its typing and its scroll position.
  <div class.signed-out={Server.session_ended}>
    children()
    <dialog.ConfirmDialog/>
    <tooltips.Tooltips/>
    <toasts.ToastList/>
  </div>

  // The last title wins, and the screen's may be private.
  if Server.session_ended { <title>"Sign in again"</title> }
}

// Goes around the screens that a visitor can use.
pub view Doorway(children: view()) in Layout { <main class="flow narrow">children()</main> }

// Goes around the screens that need an account.
pub view Shell(children: view()) in Layout {
  live name = await Server.account.my_name()
  live is_lead = await Server.account.is_lead()
  live waiting = await Server.proposals.waiting_count()
  live section = router.segments().first() else "alerts"

  // Shows what the rest of the team does meanwhile.
  task live { await Server.follow_changes() }

  <div class="shell">
    <header class="dark night">
      <a class="brand" href="/"><Icon name={icons.moon_star}/>"Would It Have Woken Us"</a>
      <nav>
        <a href="/" aria-current={if @section == "alerts" { "page" }}>
          <Icon name={icons.bell}/>
          "Alerts"
        </a>
        <a href="/alarms" aria-current={if @section == "alarms" { "page" }}>
          <Icon name={icons.notebook_text}/>
          "Logbook"
        </a>
        <a href="/proposals" aria-current={if @section == "proposals" { "page" }}>
          <Icon name={icons.scale}/>
          "Proposals"
          if @waiting > 0 { <span class="badge primary count">{@waiting}</span> }
        </a>
        if @is_lead {
          <a href="/people" aria-current={if @section == "people" { "page" }}>
            <Icon name={icons.users}/>
            "People"
          </a>
        }
      </nav>
      <div class="row">
        <a class="button primary" href="/log" aria-label="Log an alarm">
          <Icon name={icons.plus}/><span class="wide-only">"Log an alarm"</span>
        </a>
        <a href="/account" aria-label="Your account" title={@name}><Avatar name={@name}/></a>
        // This waits for unfinished saves itself, and holds even if the tab is closed meanwhile.
        <button
          class="ghost icon"
          aria-label="Sign out"
          title="Sign out"
          on.click={Server.sign_out("/")}
        >
          <Icon name={icons.log_out}/>
        </button>
      </div>
    </header>
    <main class="flow">children()</main>
  </div>
}

// An input and its label. If what's typed is refused, Stet puts the reason after the label, inside
// the div.
pub view Field(label: Str, ...input) {<div><label>{label} <input .../></label></div>}

pub view LongField(label: Str, ...textarea) {
  <div><label>{label} <textarea rows="2" ...></textarea></label></div>
}
