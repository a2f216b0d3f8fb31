// Where a lead adopts or rejects a proposal, below the cases that it's about.
import calls { Seen }
import widgets/dialog
import ../../share/cases { Note }
import ../../share/readings { written }
import ../../share/replay { list_has_changed }
import ../../src/decisions { Review }
import ../../src/proposals { ProposalPage }
import ./layout { LongField }
import ./replay_view { real_problems }

type Choice = adopt | reject

pub view DecisionForm(page: ProposalPage) {
  live review = review_of(page)
  live threshold = written(page.proposal.to, page.proposal.unit)

  // The page follows the logbook, so the list can change under the lead's eyes. Their next press is
  // stopped unless it's this one, which they're taken to have read. The server catches a change
  // that hasn't reached the page. `calls.deciding_on` would also stop them for a problem that
  // joined the list and has gone again.
  var as_read: Review? = none
  var times_stopped = 0

  // Once they've been told that the list has changed, their next press is for the new one.
  task take_as_read {
    restart on @times_stopped

    @as_read = @review
  }

  // A problem that leaves the list may have been out of view as they read it, even if it's back.
  task watch_for_leavers {
    restart on @review

    drawn = Set.of(@review.missed)
    if @as_read is some(earlier) and not earlier.missed.all(case => drawn.has(case)) {
      @as_read = none
    }
  }

  fn decide(seen: Seen<Review>, choice: Choice, note: Note) {
    if choice is :reject {
      return await Server.decisions.reject(seen.value.proposal_id, note)
    }

    if seen.value.missed.is_empty() or await accepts_the_cost(seen.value.missed.size) {
      await adopt(seen, note)
    }
  }

  fn adopt(seen: Seen<Review>, note: Note) {
    if @as_read != seen.value {
      @times_stopped += 1
      fail calls.invalid(list_has_changed)
    }

    await Server.decisions.adopt(seen, note) catch e {
      if e.code == "changed_elsewhere" { @times_stopped += 1 }
      fail e
    }
  }

  fn accepts_the_cost(missed: Int) -> Bool {
    await dialog.confirm(
      "Adopt {@threshold}?",
      "{real_problems(missed)} on record would have gone unnoticed. An adoption can't be undone.",
      accept: "Adopt it anyway",
      is_destructive: true,
    )
  }

  // A handler keeps this as it was at the press, whatever arrives while the question is up.
  seen = as_drawn(page)

  <form class="card form-card" aria-label="Your decision" on.submit={await decide(seen, form)}>
    <h2>"Your decision"</h2>
    <LongField label="A note for the record" name="note"/>
    <footer>
      <button name="choice" value="reject">"Reject"</button>
      <button name="choice" value="adopt" class="primary">"Adopt {@threshold}"</button>
    </footer>
  </form>
}

fn review_of(page: ProposalPage) -> Review {
  Review { proposal_id: page.proposal.id, missed: page.replay.missed }
}

// What to send for `page`, which the claim in app.stet looks back at.
pub fn as_drawn(page: ProposalPage) -> Seen<Review> {
  // allow(unchecked-edit): This is the list as it's being drawn, and not one read at the press.
  Seen.of(review_of(page))
}
