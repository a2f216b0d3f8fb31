// The first screen: how noisy the pager has been, what's waiting, and which alerts to tune.
import icons { Icon }
import locale
import ../../src/overview { Totals }
import ../../src/proposals
import ./alerts_table { AlertsTable }
import ./layout { Shell }
import ./proposal_views { ProposalCards }

view HomeScreen() at "/" in Shell {
  live all = await Server.overview.all()
  live waiting = await Server.proposals.waiting()

  <header>
    <hgroup>
      <h1>"Alerts"</h1>
      <p>"What woke the team, and what didn't need to."</p>
    </hgroup>
    if not @all.standings.is_empty() { <a class="button" href="/new-alert">"Add an alert"</a> }
  </header>
  if @all.standings.is_empty() {
    <Introduction/>
  } else {
    <RecentTotals totals={@all.totals}/>
    if not @waiting.is_empty() {
      <section>
        <h2>"Waiting for a lead"</h2>
        <ProposalCards summaries={@waiting}/>
      </section>
    }
    <AlertsTable standings={@all.standings}/>
  }
}

view RecentTotals(totals: Totals) {
  labelled = totals.false_alarms + totals.real_problems

  <dl class="stats">
    <div>
      <dt>"Alarms"</dt>
      <dd>{totals.alarms.with_commas()}</dd>
      <dd>
        "in the last 30 days"
        if labelled < totals.alarms { ", {(totals.alarms - labelled).with_commas()} unlabelled" }
      </dd>
    </div>
    <div>
      <dt>"False alarms"</dt>
      <dd>{totals.false_alarms.with_commas()}</dd>
      if labelled > 0 {
        whole = if labelled < totals.alarms { "those labelled" } else { "them" }
        <dd>"{locale.percent(F64(totals.false_alarms) / F64(labelled))} of {whole}"</dd>
      }
    </div>
    <div>
      <dt>"Woken for nothing"</dt>
      <dd>{totals.needless_wakings.with_commas()}</dd>
      <dd>"by a false alarm"</dd>
    </div>
    <div>
      <dt>"Real problems"</dt>
      <dd>{totals.real_problems.with_commas()}</dd>
      <dd>"needed something done"</dd>
    </div>
  </dl>
}

view Introduction() {
  <ol class="steps">
    <li class="card stack">
      <Icon name={icons.notebook_pen}/>
      <h2>"Log each alarm"</h2>
      <p>
        "Whoever is on call notes the highest reading, and whether anything really needed doing."
      </p>
    </li>
    <li class="card stack">
      <Icon name={icons.sliders_horizontal}/>
      <h2>"Replay them"</h2>
      <p>
        "The alert's owner tries a higher threshold, and sees what it would have saved and missed."
      </p>
    </li>
    <li class="card stack">
      <Icon name={icons.scale}/>
      <h2>"Decide"</h2>
      <p>"A lead adopts or rejects the proposal, with every missed problem in view."</p>
    </li>
  </ol>
  <p><a class="button primary" href="/new-alert">"Add an alert"</a></p>
}
