// The table of every alarm. Its search, filters and order are kept in the address.
import locale
import extra/data_table { FilterOption }
import ../../share/cases { Label }
import ../../share/readings { written }
import ../../src/alerts
import ../../src/logbook { Entry }
import ./case_views { LabelBadge, LoggerName, WokeMark }
import ./layout { Shell }
import ./tables { alert_options, query_of }

view LogbookScreen(
  edit search: Text = "",
  edit filter: Text = "",
  edit sort: Text = "",
  edit page: Int = 1,
  edit page_size: Int = 25,
) at "/alarms" in Shell {
  live all_alerts = await Server.alerts.list()
  live found = await Server.logbook.page(query_of(@search, @filter, @sort, @page, @page_size))
  live query = query_of(@search, @filter, @sort, @page, @page_size)
  live columns = columns_for(@all_alerts)
  live table = data_table.table(
    @found.rows,
    entry => entry.case.id,
    @columns,
    @query,
    default_sort: "-fired_at",
    server_total: @found.total,
    is_loading: @found.query != @query,
    own_filters: ["mine"],
    on.query: (@search, @filter, @sort, @page, @page_size) = value.parts(),
  )

  <title>"Logbook"</title>
  <header>
    <hgroup>
      <h1>"Logbook"</h1>
      <p>"Every alarm, as the engineer on call saw it."</p>
    </hgroup>
    <div class="row">
      <a class="button ghost" href="/unlabelled">"Label alarms"</a>
      <a class="button" href="/import">"Import"</a>
    </div>
  </header>
  <data_table.DataTable
    table={@table}
    label="Alarms"
    empty="No alarms have been logged yet."
    cell={EntryCell}
  >
    view filters() {
      <label>
        <input
          type="checkbox"
          checked={@query.filter_value("mine") != ""}
          on.change={@table.show(
            @query.with_filter_value("mine", if checked { "yes" } else { "" })
          )}
        />
        "Only mine"
      </label>
    }
  </data_table.DataTable>
}

fn columns_for(all_alerts: [alerts.Alert]) -> List<data_table.Column> {
  label_options = Label.all.map(it => FilterOption { value: it.name, label: it.title })
  [
    data_table.column("fired_at", "Fired"),
    data_table.column("alert", "Alert", options: alert_options(all_alerts)),
    data_table.column("peak", "Highest reading", numeric: true),
    data_table.column("label", "Label", sortable: false, options: label_options),
    data_table.column("note", "What happened", sortable: false, cell_class: "wrap"),
    data_table.column("logged_by", "Logged by", sortable: false),
  ]
}

view EntryCell(entry: Entry, field: Text) {
  report = entry.case.report

  match field {
    "fired_at" => <span class="row">
      <a class="row-link" href="/alarms/{entry.case.id}">{locale.date_time(report.fired_at)}</a>
      <WokeMark report={report}/>
    </span>
    "alert" => "{entry.alert}"
    "peak" => "{written(report.peak, entry.unit)}"
    "label" => <LabelBadge case={entry.case}/>
    "note" => <span class="muted">{report.note}</span>
    else => <LoggerName case={entry.case}/>
  }
}
