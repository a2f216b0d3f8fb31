// What the screens' tables share.
import fields
import extra/data_table { FilterOption, Query }
import ../../src/alerts

// A table with no toolbar, which only has a footer once it has a second page. It passes everything
// on to `data_table.Table`, but has no default for `cell`.
pub view PagedTable<T: fields.Fields + Owned + Copy>(
  table: data_table.table<T>,
  label: Str,
  empty: Str = "",
  cell: view(T, Text),
  ...div,
) {
  <data_table.Table table={table} label={label} empty={empty} cell={cell} .../>
  if table.page_count > 1 { <data_table.Footer table={table}/> }
}

// The reverse of `Query.parts`, for a screen that keeps those in its address. Such a screen calls
// this for its table and again for its awaited query, whose arguments can't use a live value.
pub fn query_of(search: Text, filter: Text, sort: Text, page: Int, page_size: Int) -> Query {
  Query { search, filter, sort, page, page_size }
}

// The choices for a column that filters by alert.
pub fn alert_options(all_alerts: [alerts.Alert]) -> List<FilterOption> {
  all_alerts.map(it => FilterOption {
    value: it.id,
    label: if it.is_retired { "{it.details.name} (retired)" } else { it.details.name },
  })
}
