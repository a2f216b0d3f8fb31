// Each alert, with how its recorded alarms fare at today's threshold. The noisiest come first.
import fields
import extra/data_table
import ../../share/readings { Reading, written }
import ../../src/overview { Standing }
import ./tables { PagedTable }

data Row {
  id: Text,
  name: Text,
  owner: Text,
  threshold: Reading,
  unit: Text,
  noisy: Int,
  caught: Int,
  missed: Int,
  unlabelled_silenced: Int,
  unlabelled_firing: Int,
  could_save: Int?,
  ceiling: Reading?,
}

Row is fields.Fields

fn row_of(standing: Standing) -> Row {
  Standing { alert, score, headroom } = standing
  Row {
    id: alert.id,
    name: alert.details.name,
    owner: alert.owner,
    threshold: alert.threshold,
    unit: alert.details.unit,
    noisy: score.noisy,
    caught: score.caught,
    missed: score.missed,
    unlabelled_silenced: score.unlabelled_silenced,
    unlabelled_firing: score.unlabelled_firing,
    could_save: headroom?.saves,
    ceiling: headroom?.threshold,
  }
}

pub view AlertsTable(standings: List<Standing>) {
  var shows_retired = false
  live rows = standings.filter(it => it.alert.is_retired == @shows_retired).map(row_of)
  live columns = [
    data_table.column("name", "Alert"),
    data_table.column("owner", "Owner"),
    data_table.column("threshold", "Fires at", sortable: false, numeric: true),
    data_table.column("noisy", "False alarms"),
    data_table.column("caught", "Real problems"),
    data_table.column("unlabelled_firing", "Unlabelled"),
    data_table.column("could_save", "Could save, and miss no more"),
  ]
  live table = data_table.table(@rows, row => row.id, @columns, default_sort: "-noisy")

  <section>
    <header>
      <hgroup>
        <h2>
          if @shows_retired { "Retired alerts" } else { "Alerts in use" }
        </h2>
        <p>"The counts are of all the recorded alarms that reach today's threshold."</p>
      </hgroup>
      <div class="row">
        if @shows_retired or standings.any(it => it.alert.is_retired) {
          <label>
            <input type="checkbox" role="switch" checked={edit @shows_retired}/>"Retired"
          </label>
        }
        <data_table.Search table={@table}/>
      </div>
    </header>
    <PagedTable table={@table} label="Alerts" empty="There are none." cell={AlertCell}/>
  </section>
}

view AlertCell(row: Row, field: Text) {
  match field {
    "name" => <a class="row-link" href="/alerts/{row.id}">{row.name}</a>
    "owner" => "{row.owner}"
    "threshold" => "{written(row.threshold, row.unit)}"
    "noisy" => <NoiseBar row={row}/>
    "caught" => {
      if row.missed > 0 {
        <span class="badge danger">"{row.missed} more now silent"</span> " "
      }
      if row.unlabelled_silenced > 0 {
        <span class="badge primary">
          "{row.unlabelled_silenced.with_commas()} unlabelled now silent"
        </span> " "
      }
      "{row.caught.with_commas()}"
    }
    "unlabelled_firing" if row.unlabelled_firing == 0 => "0"
    "unlabelled_firing" => <a class="to-label" href="/unlabelled?filter=alert:{row.id}">
      "{row.unlabelled_firing.with_commas()} to label"
    </a>
    else => {
      if (row.could_save, row.ceiling) is (some(saves), some(ceiling)) {
        <a class="headroom" href="/alerts/{row.id}?trying={ceiling}">
          "{saves.with_commas()} at {written(ceiling, row.unit)}"
        </a>
      } else if row.caught == 0 and row.noisy > 0 {
        <span class="muted">"No real problem to go by"</span>
      } else {
        <span class="muted">"None"</span>
      }
    }
  }
}

// The bar is the share of its labelled alarms that are false.
view NoiseBar(row: Row) {
  if row.noisy > 0 {
    percent = 100 * row.noisy / (row.noisy + row.caught)
    whole = if row.unlabelled_firing > 0 { "labelled alarms" } else { "alarms" }
    <span class="bar" aria-hidden="true" data-tip="{percent}% of its {whole}">
      <span style.width="{percent}%"></span>
    </span>
  }
  <span class="figure">{row.noisy.with_commas()}</span>
}
