// The record of closed proposals, of every alert or of one.
import fields
import locale
import extra/data_table
import ../../src/proposals { Summary, Verdict }
import ./proposal_views { StatusBadge, raise_of }
import ./tables { PagedTable }

data Row {
  id: Text,
  closed_at: Moment,
  alert: Text,
  raise: Text,
  verdict: Verdict,
  saved: Int,
  missed: Int,
  unlabelled: Int,
  proposer: Text,
  closer: Text,
}

Row is fields.Fields

fn row_of(summary: Summary) -> Row? {
  Summary { proposal, score, .. } = summary
  ending = try proposal.ending
  Row {
    id: proposal.id,
    closed_at: ending.at,
    alert: proposal.alert,
    raise: raise_of(proposal),
    verdict: ending.verdict,
    saved: score.saved,
    missed: score.missed,
    unlabelled: score.unlabelled_silenced,
    proposer: proposal.proposer,
    closer: ending.by,
  }
}

pub view ClosedTable(summaries: List<Summary>, is_one_alert: Bool) {
  live columns = [
    data_table.column("closed_at", "Closed"),
    data_table.column("alert", "Alert", hidden: is_one_alert),
    data_table.column("raise", "Threshold", sortable: false),
    data_table.column("verdict", "Outcome"),
    data_table.column("saved", "Saved"),
    data_table.column("missed", "Missed"),
    data_table.column("proposer", "Proposed by"),
    data_table.column("closer", "Closed by"),
  ]
  live table = data_table.table(
    summaries.filter_map(row_of),
    row => row.id,
    @columns,
    default_sort: "-closed_at",
  )

  <PagedTable table={@table} label="Closed proposals">
    view cell(row, field) {
      match field {
        "closed_at" => <a class="row-link" href="/proposals/{row.id}">
          {locale.moment_date(row.closed_at)}
        </a>
        "verdict" => <StatusBadge verdict={row.verdict}/>
        "missed" if row.unlabelled > 0 => {
          <span class="badge primary">"{row.unlabelled.with_commas()} unlabelled"</span>
          " {row.missed.with_commas()}"
        }
        else => "{@table.cell_text(row, field)}"
      }
    }
  </PagedTable>
}
