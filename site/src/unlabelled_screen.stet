// The alarms that are waiting for a label, each with a form to give it one.
import locale
import extra/data_table
import ../../share/readings { written }
import ../../src/alerts
import ../../src/logbook { Entry }
import ./label_form { LabelForm }
import ./layout { Shell }
import ./tables { alert_options, query_of }

view UnlabelledScreen(
  edit search: Text = "",
  edit filter: Text = "",
  edit page: Int = 1,
  edit page_size: Int = 25,
) at "/unlabelled" in Shell {
  live all_alerts = await Server.alerts.list()
  live found = await Server.logbook.unlabelled(query_of(@search, @filter, "", @page, @page_size))
  live query = query_of(@search, @filter, "", @page, @page_size)
  live columns = [
    data_table.column("alert", "Alert", sortable: false, options: alert_options(@all_alerts)),
    data_table.column("peak", "Highest reading", sortable: false, numeric: true),
    data_table.column("fired_at", "Fired", sortable: false),
    data_table.column(
      "label",
      "Did anything really need doing?",
      sortable: false,
      cell_class: "wrap",
    ),
  ]
  live table = data_table.table(
    @found.rows,
    entry => entry.case.id,
    @columns,
    @query,
    server_total: @found.total,
    is_loading: @found.query != @query,
    on.query: (@search, @filter, _, @page, @page_size) = value.parts(),
  )

  <title>"Unlabelled alarms"</title>
  <hgroup>
    <h1>"Unlabelled alarms"</h1>
    <p>
      "The lowest readings come first, since a higher threshold would silence them first. One that you label is then in your name."
    </p>
  </hgroup>
  <data_table.DataTable
    table={@table}
    label="Unlabelled alarms"
    empty="Every alarm has a label."
    cell={UnlabelledCell}
  />
}

view UnlabelledCell(entry: Entry, field: Text) {
  report = entry.case.report
  (reading, time) = (written(report.peak, entry.unit), locale.date_time(report.fired_at))

  match field {
    "alert" => "{entry.alert}"
    "peak" => "{reading}"
    "fired_at" => <a href="/alarms/{entry.case.id}">{time}</a>
    else => <LabelForm
      id={entry.case.id}
      alarm="{entry.alert} at {reading}, {time}"
      start={report}
    />
  }
}
