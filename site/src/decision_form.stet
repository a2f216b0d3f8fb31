// Where a lead adopts or rejects a proposal, below the cases that it's about.
import calls
import widgets/dialog
import ../../share/cases { Case, Note }
import ../../share/readings { written }
import ../../src/decisions { Review }
import ../../src/proposals { Proposal }
import ./layout { LongField }
import ./replay_view { real_problems }

type Choice = adopt | reject

pub view DecisionForm(proposal: Proposal, missed: List<Case>) {
  // The page follows the logbook, so the list can change under the lead's eyes. This stops their
  // next press if it does, and the server catches a change that hasn't reached the page.
  live decision = calls.deciding_on(Review { proposal_id: proposal.id, missed })
  live threshold = written(proposal.to, proposal.unit)

  fn decide(choice: Choice, note: Note) {
    if choice is :reject { return await Server.decisions.reject(proposal.id, note) }
    if missed.is_empty() or await accepts_the_cost() {
      await Server.decisions.adopt(@decision.seen, note)
    }
  }

  fn accepts_the_cost() -> Bool {
    await dialog.confirm(
      "Adopt {@threshold}?",
      "{real_problems(missed.size)} on record would have gone unnoticed. An adoption can't be undone.",
      accept: "Adopt it anyway",
      is_destructive: true,
    )
  }

  <form class="card form-card" aria-label="Your decision" on.submit={await decide(form)}>
    <h2>"Your decision"</h2>
    <LongField label="A note for the record" name="note"/>
    <footer>
      <button name="choice" value="reject">"Reject"</button>
      <button name="choice" value="adopt" class="primary">"Adopt {@threshold}"</button>
    </footer>
  </form>
}
