// The page. Each screen is a view with an address. To add one, write it in a file of its own and
// import that file here.
import calls { CallError }
import site
import widgets/dialog
import ../../src/decisions
import ./layout { Layout }
import ./account_screen
import ./alarm_forms
import ./alarm_screen
import ./alert_forms
import ./alert_screen
import ./alert_settings
import ./decision_form
import ./home_screen
import ./import_screen
import ./logbook_screen
import ./people_screen
import ./proposal_screen
import ./proposals_screen
import ./reset_screens
import ./unlabelled_screen
import ./welcome { Welcome }

// Every adoption, from any screen, sends the proposal, the missed problems and the unlabelled
// alarms that the decision form was drawn with.
claim before Server.decisions.adopt(seen, _) {
  any decision_form.as_drawn(page) returned _ {
    seen.value.proposal_id == page.proposal.id
      and seen.value.missed == page.replay.missed
      and seen.value.unlabelled == page.replay.unlabelled_silenced
  }
}

// None that would silence either kind is sent until the lead has said yes to a question.
claim before Server.decisions.adopt(seen, _) {
  (seen.value.missed.is_empty() and seen.value.unlabelled.is_empty())
    or dialog.confirm returned true
}

// The page's settings, which an ordinary app leaves as they are.
const config = site.Config {}

// This takes a screen's place if there's no such address, or if a query that the screen awaits is
// refused.
view ErrorPage(error: CallError) at else in Layout {
  // If a session has just ended, the layout is already offering a sign-in.
  if error.kind is :signed_out and not Server.session_ended {
    <Welcome/>
  } else {
    <main class="flow narrow">
      <h1>{error.message}</h1>
      <a href="/">"Go to the alerts"</a>
    </main>
  }
}
