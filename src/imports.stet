// Importing a pager's history, and taking an import back.
import calls { Seen }
import fields
import server/backend { Now, Tx, User }
import ../share/cases { Report }
import ./access
import ./alarms
import ./import_plan { Addition, Preview, Revision, counts_each, may_revise, plan }
import ./pager_file { rows_of }
import ./state { Alarm, MatchedTime, State }

export query preview(user: User, db: State, now: Now, file: Text) -> Preview {
  plan(db, user.id, rows_of(file), now).preview
}

const outcome_has_changed = "The notebook has changed since your preview, so nothing was imported. Read the new one before you confirm."

// Returns the import's id.
export mutation confirm(
  user: User,
  edit db: State,
  edit tx: Tx,
  seen: Seen<Preview>,
  file_name: Text,
  file: Text,
) -> Text {
  // It only goes through with a preview that has no mistake, and each alert gains what that said.
  claim if succeeds {
    seen.value.mistakes.is_empty() and every alert_id: Text {
      db.alarm_count(alert_id) == (old db).alarm_count(alert_id) + seen.value.gain_of(alert_id)
    }
  }

  // No alarm that was there is touched, unless the preview has a label for it.
  claim every id: Text {
    if (old db).alarms.row(id) is some(was) and seen.value.labellings.all(it => it.alarm_id != id) {
      db.alarms.row(id) == was
    }
  }

  // Each of those gets that label in place of the one that the preview said. It's a different alarm
  // each time, so the preview's counts are of alarms.
  claim if succeeds {
    counts_each(seen.value.gains, seen.value.labellings)
      and seen.value.labellings.all_distinct(it => it.alarm_id)
      and every it in seen.value.labellings {
        (old db).alarms.row(it.alarm_id) is some(was)
          and was.alert_id == it.alert_id
          and was.report.label == it.was
          and it.label != it.was
          and db.alarms.row(it.alarm_id)?.report.label == it.label
      }
  }

  // No alarm's time or reading changes, and one that had a label keeps all else that it said.
  claim every id: Text {
    if (old db).alarms.row(id) is some(was) {
      db.alarms.row(id) is some(alarm)
        and alarm.report.fired_at == was.report.fired_at
        and alarm.report.peak == was.report.peak
        and (was.report.label is :unlabelled
          or alarm.report == Report { ..was.report, label: alarm.report.label })
    }
  }

  // Each that it adds is marked with this import, and its alert had room.
  claim every id: Text {
    if succeeds and (old db).alarms.row(id) is none and db.alarms.row(id) is some(alarm) {
      alarm.import_id == result and db.room_taken(alarm.alert_id) <= 10_000
    }
  }

  // None repeats an alarm that someone logged by hand, or one that was imported before.
  claim every id: Text {
    if (old db).alarms.row(id) is none and db.alarms.row(id) is some(alarm) {
      (old db).is_clear_of_hand_logged(alarm.alert_id, alarm.report.fired_at)
        and (old db).is_new_to_imports(alarm.alert_id, alarm.report.fired_at)
    }
  }

  planned = plan(db, user.id, rows_of(file), tx.now)
  seen.check_unchanged(planned.preview, outcome_has_changed)
  if planned.preview.refusal is some(refusal) { fail calls.invalid(refusal) }

  id = tx.new_id()
  db.imports.insert(id, state.Import {
    importer_id: user.id,
    file_name: file_name.first_bytes(255),
    at: tx.now,
    added: planned.additions.size,
    labels_set: planned.revisions.size,
  })

  remember_all(edit db, planned.matched_times)
  revise_all(edit db, user.id, tx.now, planned.revisions)
  add_all(edit db, edit tx, planned.additions, user.id, id)
  id
}

pub fn remember_all(edit db: State, times: [MatchedTime]) {
  for it in times { db.matched_times.put(it.firing, it.alarm_id) }
}

// Each is just as if the importer had labelled or relabelled that alarm by hand.
pub fn revise_all(edit db: State, importer_id: Text, now: Moment, revisions: [Revision]) {
  proved require every revision in revisions { may_revise(db, importer_id, revision) }
  proved require revisions.all_distinct(it => it.labelling.alarm_id)
  claim every revision in revisions { is_revised(old db, db, importer_id, now, revision) }
  claim leaves_the_rest(old db, db, revisions)

  spec before = db
  for done, revision in revisions {
    invariant every earlier in revisions[..done] {
      is_revised(before, db, importer_id, now, earlier)
    }

    invariant leaves_the_rest(before, db, revisions[..done])

    revise(edit db, importer_id, now, revision)
  }
}

fn revise(edit db: State, importer_id: Text, now: Moment, revision: Revision) {
  proved require may_revise(db, importer_id, revision)
  claim is_revised(old db, db, importer_id, now, revision)
  claim db.alarms.differs_only_at((old db).alarms, revision.labelling.alarm_id)
  claim db.traces.differs_only_at(
    (old db).traces,
    (revision.labelling.alert_id, revision.labelling.alarm_id),
  )
  claim takes_no_room(old db, db)

  id = revision.labelling.alarm_id
  saved = db.alarms.get(id) else panic("the plan was made from this notebook")
  spec before = db
  if revision.labelling.is_first() {
    alarms.put_first_label(edit db, importer_id, id, saved, revision.report)
  } else {
    alarms.rewrite(edit db, now, id, saved, revision.report)
  }

  prove every alert_id: Text {
    db.alarm_count(alert_id) == before.alarm_count(alert_id)
      and db.room_taken(alert_id) <= before.room_taken(alert_id)
  } by {
    state.editing_takes_no_room(before, db, saved.alert_id, id, alert_id)
  }
}

// The alarm says what the plan did. If it was relabelled, it has the mark and any trace that's due.
spec fn is_revised(
  before: State,
  after: State,
  importer_id: Text,
  now: Moment,
  revision: Revision,
) -> Bool {
  Revision { labelling, report } = revision
  key = (labelling.alert_id, labelling.alarm_id)
  was = before.alarms.row(labelling.alarm_id) else return false
  was_relabelled = was.was_relabelled or not labelling.is_first()
  after.alarms.row(labelling.alarm_id)
      == Alarm { ..was, logger_id: importer_id, report, was_relabelled }
    and if labelling.is_first()
        or (was.report.label is not :real and before.traces.row(key) is none) {
          after.traces.row(key) == before.traces.row(key)
        } else {
          after.traces.row(key) is some(trace)
            and is_traced(before, after, key)
            and trace.changed_at == now
            and not trace.is_deleted
            and (was.report.label is not :real
              or trace.lows.any(it => it.report.peak <= was.report.peak))
        }
}

spec fn leaves_the_rest(before: State, after: State, revisions: [Revision]) -> Bool {
  (every id: Text {
    after.alarms.row(id) == before.alarms.row(id)
      or revisions.any(it => it.labelling.alarm_id == id)
  })
    and (every key: (Text, Text) {
      after.traces.row(key) == before.traces.row(key)
        or revisions.any(it => (it.labelling.alert_id, it.labelling.alarm_id) == key)
    })
    and takes_no_room(before, after)
}

spec fn takes_no_room(before: State, after: State) -> Bool {
  every alert_id: Text {
    after.alarm_count(alert_id) == before.alarm_count(alert_id)
      and after.room_taken(alert_id) <= before.room_taken(alert_id)
  }
}

fn add_all(edit db: State, edit tx: Tx, additions: [Addition], logger_id: Text, import_id: Text) {
  claim has_gained(old db, db, additions, logger_id, import_id)

  spec before = db
  for done, addition in additions {
    invariant has_gained(before, db, additions[..done], logger_id, import_id)

    add(edit db, tx.new_id(), Alarm {
      alert_id: addition.alert_id,
      logger_id,
      report: addition.report,
      import_id,
    })
  }
}

fn add(edit db: State, id: Text, alarm: Alarm) {
  claim (old db).alarms.row(id) is none
    and db.alarms.row(id) == alarm
    and db.alarms.differs_only_at((old db).alarms, id)
  claim every alert_id: Text {
    db.alarm_count(alert_id) == (old db).alarm_count(alert_id) + Int(alert_id == alarm.alert_id)
  }

  spec before = db
  db.alarms.insert(id, alarm)
  prove db.alarms_of(alarm.alert_id) == before.alarms_of(alarm.alert_id).with_entry(id, alarm)
  prove every other: Text {
    if other != alarm.alert_id { db.alarms_of(other) == before.alarms_of(other) }
  }
}

// The alarms are those that were there, and one for each addition.
spec fn has_gained(
  before: State,
  after: State,
  additions: [Addition],
  logger_id: Text,
  import_id: Text,
) -> Bool {
  (every id: Text {
    if before.alarms.row(id) is some(was) { after.alarms.row(id) == was }
  })
    and (every id: Text {
      if before.alarms.row(id) is none and after.alarms.row(id) is some(alarm) {
        additions.any(
          it => alarm == Alarm { alert_id: it.alert_id, logger_id, report: it.report, import_id }
        )
      }
    })
    and (every alert_id: Text {
      after.alarm_count(alert_id)
        == before.alarm_count(alert_id) + additions.count(it => it.alert_id == alert_id)
    })
}

// Of the alarms that it added, `own` are still unlabelled or in its importer's name.
pub data Import {
  id: Text,
  file_name: Text,
  at: Moment,
  added: Int,
  labels_set: Int,
  own: Int,
  labelled_by_others: Int,
  is_taken_back: Bool,
}

pub Import is fields.Fields

export query mine(user: User, db: State) -> List<Import> {
  access.own_imports(db, user).map(((id, saved)) => {
    own = db.alarms.count_by(it => it.imported, (id, user.id))
    Import {
      id,
      file_name: saved.file_name,
      at: saved.at,
      added: saved.added,
      labels_set: saved.labels_set,
      own,
      labelled_by_others: db.alarms.all_by(it => it.imported).under(id).count() - own,
      is_taken_back: saved.is_taken_back,
    }
  })
}

// Returns how many alarms it deleted. Those can only get fewer, so the id says all that was agreed
// to.
export mutation take_back(user: User, edit db: State, edit tx: Tx, id: Text) -> Int {
  claim succeeds == ((old db).imports.row(id)?.importer_id == user.id)

  // It deletes exactly the import's alarms that are unlabelled or in their name.
  claim if succeeds {
    every alarm_id: Text {
      was = (old db).alarms.row(alarm_id)
      db.alarms.row(alarm_id)
        == if was?.import_id == id and was?.logger_id == user.id { none } else { was }
    }
  }

  saved = access.own_import(db, user, id)
  own = db.alarms.all_with_key(it => it.imported, (id, user.id)).keys()
  spec before = db
  for done, alarm_id in own {
    invariant every other: Text {
      db.alarms.row(other) == if own[..done].has(other) { none } else { before.alarms.row(other) }
    }

    invariant every key: (Text, Text) {
      db.traces.row(key) == before.traces.row(key)
        or (own[..done].has(key.1) and is_traced(before, db, key))
    }

    alarms.remove(edit db, tx.now, alarm_id, access.alarm_to_delete(db, user, alarm_id))
  }

  db.imports.put(id, state.Import { ..saved, is_taken_back: true })
  own.size
}

// The trace has what it had, and perhaps the real problem that was there.
spec fn is_traced(before: State, after: State, key: (Text, Text)) -> Bool {
  (some(trace), some(was)) = (after.traces.row(key), before.alarms.row(key.1)) else return false
  earlier = before.traces.row(key)?.lows.value else []
  was.alert_id == key.0
    and (trace.lows.value == earlier
      or (was.report.label is :real and trace.lows.value == earlier + [was]))
}
