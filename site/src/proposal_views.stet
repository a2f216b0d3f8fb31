// How a proposal looks, wherever it's shown.
import widgets/relative_time { RelativeTime }
import ../../share/readings { written }
import ../../src/proposals { Proposal, Summary, Verdict }
import ./replay_view { false_alarms, real_problems, unlabelled_alarms }

pub fn raise_of(proposal: Proposal) -> Text {
  "{written(proposal.from, proposal.unit)} → {written(proposal.to, proposal.unit)}"
}

pub view StatusBadge(verdict: Verdict?) {
  match verdict {
    none => <span class="badge primary">"Waiting for a lead"</span>
    some(:adopted) => <span class="badge success">"Adopted"</span>
    some(:rejected) => <span class="badge danger">"Rejected"</span>
    some(:withdrawn) => <span class="badge">"Withdrawn"</span>
  }
}

pub view ProposalCards(summaries: [Summary]) {
  <div class="proposal-cards">
    for summary in summaries key summary.proposal.id {
      Summary { proposal, score, already_silent } = summary
      <a
        class="card"
        href="/proposals/{proposal.id}"
        aria-label="The proposal for {proposal.alert}"
      >
        <h3>{proposal.alert}</h3>
        <p class="raise">{raise_of(proposal)}</p>
        <p class="row">
          <span class="badge" class.success={score.saved > 0}>
            "{false_alarms(score.saved)} saved"
          </span>
          <span class="badge" class.danger={score.missed > 0}>
            "{real_problems(score.missed)} missed"
          </span>
          if score.unlabelled_silenced > 0 {
            <span class="badge primary">
              "{unlabelled_alarms(score.unlabelled_silenced)} silenced"
            </span>
          }
        </p>
        if already_silent > 0 {
          <small>"{already_silent.with_noun("of these is", "of these are")} silent already."</small>
        }
        if score.missed + score.caught == 0 {
          <small>"There's no real problem on record to go by."</small>
        }
        <small class="muted">
          "Proposed by {proposal.proposer}, "
          <RelativeTime at={proposal.proposed_at} is_past={true}/>
        </small>
      </a>
    }
  </div>
}
