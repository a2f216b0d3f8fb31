// The proposals that are waiting, and the record of those that have been closed.
import ../../src/proposals
import ./closed_table { ClosedTable }
import ./layout { Shell }
import ./proposal_views { ProposalCards }

view ProposalsScreen() at "/proposals" in Shell {
  live waiting = await Server.proposals.waiting()
  live closed = await Server.proposals.closed(none)

  <title>"Proposals"</title>
  <hgroup>
    <h1>"Proposals"</h1>
    <p>"To make one, open an alert that you own and try a higher threshold."</p>
  </hgroup>
  if @waiting.is_empty() {
    <p class="empty">"Nothing is waiting for a lead."</p>
  } else {
    <ProposalCards summaries={@waiting}/>
  }
  if not @closed.is_empty() {
    <section>
      <h2>"The record"</h2>
      <ClosedTable summaries={@closed} is_one_alert={false}/>
    </section>
  }
}
