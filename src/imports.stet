// Importing a pager's history.
import calls { Seen }
import server/backend { Now, Tx, User }
import ./import_plan { Preview, plan }
import ./pager_file { rows_of }
import ./state { Alarm, State }

export query preview(_user: User, db: State, now: Now, file: Text) -> Preview {
  plan(db, rows_of(file), now).preview
}

const outcome_has_changed = "The notebook has changed since your preview, so nothing was imported. Read the new one before you confirm."

// Returns the import's id.
export mutation confirm(
  user: User,
  edit db: State,
  edit tx: Tx,
  seen: Seen<Preview>,
  file_name: Text,
  file: Text,
) -> Text {
  planned = plan(db, rows_of(file), tx.now)
  seen.check_unchanged(planned.preview, outcome_has_changed)
  if planned.preview.refusal is some(refusal) { fail calls.invalid(refusal) }

  id = tx.new_id()
  db.imports.insert(id, state.Import {
    importer_id: user.id,
    file_name: file_name.first_bytes(255),
    at: tx.now,
    added: planned.additions.size,
  })

  for addition in planned.additions {
    db.alarms.insert(tx.new_id(), Alarm {
      alert_id: addition.alert_id,
      logger_id: user.id,
      report: addition.report,
      import_id: id,
    })
  }

  id
}
