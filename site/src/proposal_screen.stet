// One proposal, with the cases that a lead decides on.
import locale
import widgets/dialog
import ../../share/cases { PlayedDown }
import ../../share/readings { written }
import ../../share/replay { Replay }
import ../../src/proposals { Drift, Proposal, Verdict }
import ./case_views { CaseList, PlayedDownList }
import ./chart { Chart }
import ./decision_form { DecisionForm }
import ./layout { Shell }
import ./proposal_views { StatusBadge, raise_of }
import ./replay_view { ReplayResult }
import ./scale { Scale }

view ProposalScreen(id: Text) at "/proposals/{id}" in Shell {
  live page = await Server.proposals.one(id)
  live proposal = @page.proposal

  <title>"{@proposal.alert}: {raise_of(@proposal)}"</title>
  <header>
    <hgroup>
      <h1>
        <a href="/alerts/{@proposal.alert_id}">{@proposal.alert}</a> ": {raise_of(@proposal)}"
      </h1>
      <p>
        <StatusBadge verdict={@proposal.ending?.verdict}/>
        " Proposed by {@proposal.proposer} on {locale.moment_date(@proposal.proposed_at)}"
      </p>
    </hgroup>
    if @page.may_withdraw and @proposal.ending is none { <WithdrawButton id={id}/> }
  </header>
  if not @proposal.reason.is_blank() { <blockquote class="note">{@proposal.reason}</blockquote> }
  <EndingNotice proposal={@proposal}/>
  <ProposalChart proposal={@proposal} replay={@page.replay}/>
  <ReplayResult result={@page.replay} current={@proposal.from} unit={@proposal.unit}>
    <DriftNotice drift={@page.drift} proposal={@proposal}/>
    <PlayedDownNotice problems={@page.played_down} proposal={@proposal}/>
    if @page.may_decide and @proposal.ending is none {
      <DecisionForm page={@page}/>
    }
  </ReplayResult>
}

view WithdrawButton(id: Text) {
  <button
    on.click={
      if await dialog.confirm(
        "Withdraw this proposal?",
        "It stays on record, and you can make another.",
        accept: "Withdraw it",
      ) {
        await Server.proposals.withdraw(id)
      }
    }
  >
    "Withdraw"
  </button>
}

view EndingNotice(proposal: Proposal) {
  ending = proposal.ending else return

  <div class="card stack ending" role="status">
    <strong>
      "{ending.by} {past_tense(ending.verdict)} this on {locale.date_time(ending.at)}."
    </strong>
    if not ending.note.is_blank() { <p class="note">{ending.note}</p> }
    <p class="muted">
      "The replay below is kept as it stood then."
      if ending.verdict is :adopted {
        " The threshold in your monitoring has to be changed by hand."
      }
    </p>
  </div>
}

table past_tense(verdict: Verdict) -> Str {
  :adopted   => "adopted"
  :rejected  => "rejected"
  :withdrawn => "withdrew"
}

view ProposalChart(proposal: Proposal, replay: Replay) {
  live cases = replay.saved
    + replay.noisy
    + replay.unlabelled_firing
    + replay.unlabelled_silenced
    + replay.caught
    + replay.missed
  live scale = Scale.covering(@cases.map(case => case.report.peak), proposal.from, proposal.to)

  if not @cases.is_empty() {
    <div class="card">
      <Chart
        cases={@cases}
        scale={@scale}
        current={proposal.from}
        threshold={proposal.to}
        unit={proposal.unit}
      />
    </div>
  }
}

view DriftNotice(drift: Drift, proposal: Proposal) {
  Drift { joined, left, edited } = drift

  if joined.is_empty() and left.is_empty() and edited.is_empty() { return }

  <article class="card stack drift">
    <h2>"The missed problems changed after {proposal.proposer} proposed this"</h2>
    <div class="stack">
      if not joined.is_empty() {
        <div class="stack joined">
          <h3>"Joined the list"</h3>
          <CaseList cases={joined} current={proposal.from} unit={proposal.unit}/>
        </div>
      }
      if not left.is_empty() {
        <div class="stack left">
          <h3>"Left it, by being relabelled, corrected or deleted"</h3>
          <CaseList cases={left} current={proposal.from} unit={proposal.unit}/>
        </div>
      }
      if not edited.is_empty() {
        <div class="stack edited">
          <h3>"Still on it, but edited. This is what was recorded then"</h3>
          <CaseList cases={edited} current={proposal.from} unit={proposal.unit}/>
        </div>
      }
    </div>
  </article>
}

view PlayedDownNotice(problems: [PlayedDown], proposal: Proposal) {
  if problems.is_empty() { return }

  <article class="card stack played-down">
    <hgroup>
      <h2>"Once recorded as real problems below {written(proposal.to, proposal.unit)}"</h2>
      <p>
        "These were deleted, relabelled or given a higher reading, so they don't count as missed. Each is shown as it first read when it would have been."
      </p>
    </hgroup>
    <PlayedDownList problems={problems} current={proposal.from} unit={proposal.unit}/>
  </article>
}
