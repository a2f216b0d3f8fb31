// Someone's own imports, each of which they can take back.
import locale
import extra/data_table
import widgets/dialog
import widgets/toasts
import ../../src/imports { Import }
import ./tables { PagedTable }

pub view OwnImports(listed: List<Import>) {
  live columns = [
    data_table.column("at", "Imported"),
    data_table.column("file_name", "File", cell_class: "wrap"),
    data_table.column("added", "Alarms added"),
    data_table.column("labelled_by_others", "Labelled by others"),
    data_table.column("labels_set", "Labels set"),
    data_table.actions_column("Take back", width: 130),
  ]
  live table = data_table.table(listed, it => it.id, @columns, default_sort: "-at")

  <section class="own-imports">
    <h2>"Your imports"</h2>
    <PagedTable table={@table} label="Your imports">
      view cell(row, field) {
        match field {
          "at" => "{locale.date_time(row.at)}"
          "actions" if row.is_taken_back => <span class="badge">"Taken back"</span>
          "actions" => <button
            class="small"
            aria-label="Take back {row.file_name}"
            on.click={await take_back(row)}
          >
            "Take back"
          </button>
          else => "{@table.cell_text(row, field)}"
        }
      }
    </PagedTable>
  </section>
}

fn take_back(listed: Import) {
  if await dialog.confirm(
    "Take back this import?",
    "This deletes {listed.own.with_noun("alarm", "alarms")} from {listed.file_name}: only those that it added, and that are unlabelled or in your name. Any that others have labelled stay. It undoes no label that the file set. Proposals will still show a real problem that they would have missed.",
    accept: "Take it back",
    is_destructive: true,
  ) {
    deleted = await Server.imports.take_back(listed.id)
    toasts.show("Deleted {deleted.with_noun("alarm", "alarms")}.", kind: :success)
  }
}
