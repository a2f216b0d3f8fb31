// Where a lead adopts or rejects a proposal, below the cases that it's about.
import calls { Seen }
import widgets/dialog
import ../../share/cases { Case, Note }
import ../../share/readings { written }
import ../../share/replay { list_has_changed, unlabelled_have_changed }
import ../../src/decisions { Review }
import ../../src/proposals { ProposalPage }
import ./layout { LongField }
import ./replay_view { real_problems, unlabelled_alarms }

type Choice = adopt | reject

pub view DecisionForm(page: ProposalPage) {
  live review = review_of(page)
  live threshold = written(page.proposal.to, page.proposal.unit)

  // The page follows the logbook, so a list can change under the lead's eyes. Their next press is
  // stopped unless it has these, which they're taken to have read. The server catches a change
  // that hasn't reached the page. `calls.deciding_on` would also stop them for a problem that
  // joined the list and has gone again.
  var missed_as_read: List<Case>? = none
  var unlabelled_as_read: List<Case>? = none
  var times_stopped = 0

  // Once they've been told that a list has changed, their next press is for the new ones.
  task take_as_read {
    restart on @times_stopped

    @missed_as_read = @review.missed
    @unlabelled_as_read = @review.unlabelled
  }

  // An alarm that leaves a list may have been out of view as they read it, even if it's back.
  task watch_for_leavers {
    restart on @review

    if has_lost_any(@missed_as_read, @review.missed) { @missed_as_read = none }
    if has_lost_any(@unlabelled_as_read, @review.unlabelled) { @unlabelled_as_read = none }
  }

  fn decide(seen: Seen<Review>, choice: Choice, note: Note) {
    if choice is :reject {
      return await Server.decisions.reject(seen.value.proposal_id, note)
    }

    (missed, unlabelled) = (seen.value.missed.size, seen.value.unlabelled.size)
    if (missed == 0 and unlabelled == 0) or await accepts_the_cost(missed, unlabelled) {
      await adopt(seen, note)
    }
  }

  fn adopt(seen: Seen<Review>, note: Note) {
    if @missed_as_read != seen.value.missed { refuse(list_has_changed) }
    if @unlabelled_as_read != seen.value.unlabelled { refuse(unlabelled_have_changed) }

    await Server.decisions.adopt(seen, note) catch e {
      if e.code == "changed_elsewhere" { @times_stopped += 1 }
      fail e
    }
  }

  fn refuse(reason: Str) {
    @times_stopped += 1
    fail calls.invalid(reason)
  }

  fn accepts_the_cost(missed: Int, unlabelled: Int) -> Bool {
    var cost = ""
    if missed > 0 {
      cost += "{real_problems(missed)} on record would have gone unnoticed. "
    }

    if unlabelled > 0 {
      cost += "{unlabelled_alarms(unlabelled)} would have been silenced, and may have been real. "
    }

    await dialog.confirm(
      "Adopt {@threshold}?",
      "{cost}An adoption can't be undone.",
      accept: "Adopt it anyway",
      is_destructive: true,
    )
  }

  // A handler keeps this as it was at the press, whatever arrives while the question is up.
  seen = as_drawn(page)

  <form class="card form-card" aria-label="Your decision" on.submit={await decide(seen, form)}>
    <h2>"Your decision"</h2>
    <LongField label="A note for the record" name="note"/>
    <footer>
      <button name="choice" value="reject">"Reject"</button>
      <button name="choice" value="adopt" class="primary">"Adopt {@threshold}"</button>
    </footer>
  </form>
}

fn has_lost_any(as_read: List<Case>?, drawn: [Case]) -> Bool {
  earlier = as_read else return false
  still_there = Set.of(drawn)
  not earlier.all(case => still_there.has(case))
}

fn review_of(page: ProposalPage) -> Review {
  Review {
    proposal_id: page.proposal.id,
    missed: page.replay.missed,
    unlabelled: page.replay.unlabelled_silenced,
  }
}

// What to send for `page`, which the claim in app.stet looks back at.
pub fn as_drawn(page: ProposalPage) -> Seen<Review> {
  // allow(unchecked-edit): This is the list as it's being drawn, and not one read at the press.
  Seen.of(review_of(page))
}
