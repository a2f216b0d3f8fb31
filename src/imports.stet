// Importing a pager's history, and taking an import back.
import calls { Seen }
import fields
import server/backend { Now, Tx, User }
import ./access
import ./alarms
import ./import_plan { Preview, plan }
import ./pager_file { rows_of }
import ./state { Alarm, State }

export query preview(_user: User, db: State, now: Now, file: Text) -> Preview {
  plan(db, rows_of(file), now).preview
}

const outcome_has_changed = "The notebook has changed since your preview, so nothing was imported. Read the new one before you confirm."

// Returns the import's id.
export mutation confirm(
  user: User,
  edit db: State,
  edit tx: Tx,
  seen: Seen<Preview>,
  file_name: Text,
  file: Text,
) -> Text {
  planned = plan(db, rows_of(file), tx.now)
  seen.check_unchanged(planned.preview, outcome_has_changed)
  if planned.preview.refusal is some(refusal) { fail calls.invalid(refusal) }

  id = tx.new_id()
  db.imports.insert(id, state.Import {
    importer_id: user.id,
    file_name: file_name.first_bytes(255),
    at: tx.now,
    added: planned.additions.size,
  })

  for addition in planned.additions {
    db.alarms.insert(tx.new_id(), Alarm {
      alert_id: addition.alert_id,
      logger_id: user.id,
      report: addition.report,
      import_id: id,
    })
  }

  id
}

// Of the alarms that it added, `own` are still unlabelled or in its importer's name.
pub data Import {
  id: Text,
  file_name: Text,
  at: Moment,
  added: Int,
  own: Int,
  labelled_by_others: Int,
  is_taken_back: Bool,
}

pub Import is fields.Fields

export query mine(user: User, db: State) -> List<Import> {
  access.own_imports(db, user).map(((id, saved)) => {
    own = db.alarms.count_by(it => it.imported, (id, user.id))
    Import {
      id,
      file_name: saved.file_name,
      at: saved.at,
      added: saved.added,
      own,
      labelled_by_others: db.alarms.all_by(it => it.imported).under(id).count() - own,
      is_taken_back: saved.is_taken_back,
    }
  })
}

// Returns how many alarms it deleted. Those can only get fewer, so the id says all that was agreed
// to.
export mutation take_back(user: User, edit db: State, edit tx: Tx, id: Text) -> Int {
  saved = access.own_import(db, user, id)
  own = db.alarms.all_with_key(it => it.imported, (id, user.id)).keys()
  for alarm_id in own {
    alarms.remove(edit db, tx.now, alarm_id, access.alarm_to_delete(db, user, alarm_id))
  }

  db.imports.put(id, state.Import { ..saved, is_taken_back: true })
  own.size
}
