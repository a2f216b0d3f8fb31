// How a proposal looks, wherever it's shown.
import ../../share/readings { written }
import ../../src/proposals { Ending, Proposal }

pub fn raise_of(proposal: Proposal) -> Text {
  "{written(proposal.from, proposal.unit)} → {written(proposal.to, proposal.unit)}"
}

pub view StatusBadge(ending: Ending?) {
  match ending?.verdict {
    none => <span class="badge primary">"Waiting for a lead"</span>
    some(:adopted) => <span class="badge success">"Adopted"</span>
    some(:rejected) => <span class="badge danger">"Rejected"</span>
    some(:withdrawn) => <span class="badge">"Withdrawn"</span>
  }
}
