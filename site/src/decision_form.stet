// Where a lead adopts or rejects a proposal, below the cases that it's about.
import calls { Seen }
import widgets/dialog
import ../../share/cases { Note }
import ../../share/readings { written }
import ../../src/decisions { Review }
import ../../src/proposals { ProposalPage }
import ./layout { LongField }
import ./replay_view { real_problems }

type Choice = adopt | reject

pub view DecisionForm(page: ProposalPage) {
  // The page follows the logbook, so the list can change under the lead's eyes. This stops their
  // next press if it does, and the server catches a change that hasn't reached the page.
  live decision = calls.deciding_on(review_of(page))
  live threshold = written(page.proposal.to, page.proposal.unit)

  fn decide(seen: Seen<Review>, choice: Choice, note: Note) {
    if choice is :reject {
      return await Server.decisions.reject(seen.value.proposal_id, note)
    }

    if seen.value.missed.is_empty() or await accepts_the_cost(seen.value.missed.size) {
      await Server.decisions.adopt(seen, note)
    }
  }

  fn accepts_the_cost(missed: Int) -> Bool {
    await dialog.confirm(
      "Adopt {@threshold}?",
      "{real_problems(missed)} on record would have gone unnoticed. An adoption can't be undone.",
      accept: "Adopt it anyway",
      is_destructive: true,
    )
  }

  // A handler keeps this as it was at the press, whatever arrives while the question is up.
  seen = as_drawn(page, @decision.seen)

  <form class="card form-card" aria-label="Your decision" on.submit={await decide(seen, form)}>
    <h2>"Your decision"</h2>
    <LongField label="A note for the record" name="note"/>
    <footer>
      <button name="choice" value="reject">"Reject"</button>
      <button name="choice" value="adopt" class="primary">"Adopt {@threshold}"</button>
    </footer>
  </form>
}

fn review_of(page: ProposalPage) -> Review {
  Review { proposal_id: page.proposal.id, missed: page.replay.missed }
}

// What to send for `page`, which the claim in app.stet looks back at. A proof can't see inside
// `deciding_on`, so the Seen that it gave is only used if it's for the same list.
pub fn as_drawn(page: ProposalPage, watched: Seen<Review>) -> Seen<Review> {
  review = review_of(page)
  if watched.value == review { return watched }

  // allow(unchecked-edit): This is the list as it's being drawn, and not one read at the press.
  Seen.of(review)
}
