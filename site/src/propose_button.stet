// Turns the threshold that's being tried into a proposal.
import router
import widgets/dialog
import ../../share/readings { Reading, written }
import ../../share/replay { Score }
import ../../src/alerts { Alert }
import ../../src/proposals
import ./layout { LongField }
import ./replay_view { false_alarms, real_problems, unlabelled_alarms }

pub view ProposeButton(alert: Alert, threshold: Reading, score: Score?) {
  var is_asking = false
  live shown = written(threshold, alert.details.unit)

  <button class="primary" disabled={threshold <= alert.threshold} on.click={@is_asking = true}>
    if threshold > alert.threshold { "Propose {@shown}" } else { "Propose" }
  </button>
  if @is_asking and score is some(tried) {
    <dialog.Dialog aria-label="Propose {@shown}" on.close={@is_asking = false}>
      <form
        on.submit={
          id = await Server.proposals.propose(alert.id, threshold, form)
          router.push("/proposals/{id}")
        }
      >
        <hgroup>
          <h2>"Propose {@shown} for {alert.details.name}"</h2>
          <p>
            "It would have saved {false_alarms(tried.saved)}, and missed {real_problems(tried.missed)}."
            if tried.unlabelled_silenced > 0 {
              " It would also have silenced {unlabelled_alarms(tried.unlabelled_silenced)}."
            }
          </p>
        </hgroup>
        <LongField label="Why is this the right threshold?" name="reason" autofocus/>
        <footer>
          <button type="button" on.click={@is_asking = false}>"Cancel"</button>
          <button class="primary">"Make the proposal"</button>
        </footer>
      </form>
    </dialog.Dialog>
  }
}
