// One alert, with its alarms to replay.
import ../../share/readings { Reading, written }
import ../../src/alerts
import ../../src/proposals
import ./closed_table { ClosedTable }
import ./layout { Shell }
import ./workbench { Workbench }

// `trying` is the threshold to try first.
view AlertScreen(id: Text, trying: Reading? = none) at "/alerts/{id}" in Shell {
  live page = await Server.alerts.one(id)
  live closed = await Server.proposals.closed(id)
  live alert = @page.alert
  live unlabelled = @page.cases.count(case => case.report.label is :unlabelled)

  <title>{@alert.details.name}</title>
  <header>
    <hgroup>
      <h1>{@alert.details.name}</h1>
      <p>
        if @alert.is_retired {
          <span class="badge">"Retired"</span> " Fired at "
        } else {
          "Fires at "
        }
        <strong>{written(@alert.threshold, @alert.details.unit)}</strong>
        " · Owned by {@alert.owner}"
      </p>
    </hgroup>
    <div class="row">
      <a class="button ghost" href="/alarms?filter=alert:{id}">"Its logbook"</a>
      if @unlabelled > 0 {
        <a class="button ghost" href="/unlabelled?filter=alert:{id}">
          "Label {@unlabelled.with_noun("alarm", "alarms")}"
        </a>
      }
      if @page.may_manage {
        <a class="button ghost" href="/alerts/{id}/settings">"Settings"</a>
      }
      if not @alert.is_retired {
        <a class="button" href="/log?alert={id}">"Log an alarm for it"</a>
      }
    </div>
  </header>
  if not @alert.details.description.is_blank() {
    <p class="note">{@alert.details.description}</p>
  }
  <Workbench
    key={@alert.threshold}
    page={@page}
    first_try={max(trying else @alert.threshold, @alert.threshold)}
  />
  if not @closed.is_empty() {
    <section>
      <h2>"Earlier proposals"</h2>
      <ClosedTable summaries={@closed} is_one_alert={true}/>
    </section>
  }
}
