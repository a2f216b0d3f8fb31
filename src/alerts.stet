// The alerts that the team is tuning.
import calls { Edit, Seen }
import unicode
import server/backend { Tx, User }
import ../share/cases { Case }
import ../share/readings { Reading, written }
import ./access
import ./account
import ./names { as_read }
import ./state { State }

pub type AlertDetails = state.AlertDetails

pub data Alert {
  key id: Text,
  details: AlertDetails,
  owner: Text,
  threshold: Reading,
  is_retired: Bool,
}

pub fn shown(db: State, id: Str, saved: state.Alert) -> Alert {
  Alert {
    id,
    details: saved.details,
    owner: db.name_of(saved.owner_id),
    threshold: saved.threshold,
    is_retired: saved.is_retired,
  }
}

// In the order of their names, including those that are retired.
export query list(_user: User, db: State) -> List<Alert> {
  listed = db.alerts.all().map(row => shown(db, row.key(), row.value()))
  listed.sorted_by(it => unicode.name_key(it.details.name))
}

pub data AlertPage {
  alert: Alert,
  cases: List<Case>,
  open_proposal: Text?,
  may_propose: Bool,
  may_manage: Bool,
}

export query one(user: User, db: State, id: Text) -> AlertPage {
  // The page replays these itself as someone tries a threshold.
  claim if succeeds {
    result.cases == db.cases(id) and db.alerts.row(id)?.threshold == result.alert.threshold
  }

  saved = access.alert(db, id)
  AlertPage {
    alert: shown(db, id, saved),
    cases: db.cases(id),
    open_proposal: db.open_proposal(id),
    may_propose: access.may_propose(user, saved),
    may_manage: access.may_manage(user, saved),
  }
}

// Whoever adds an alert owns it. Returns its id.
export mutation add(
  user: User,
  edit db: State,
  edit tx: Tx,
  details: AlertDetails,
  threshold: Reading,
) -> Text {
  id = tx.new_id()
  check_name_is_free(db, id, details.name)
  db.alerts.insert(id, state.Alert {
    details,
    owner_id: user.id,
    first_threshold: threshold,
    threshold,
  })

  id
}

// ## Settings

export query to_manage(user: User, db: State, id: Text) -> Alert {
  shown(db, id, access.alert_to_manage(db, user, id))
}

// Without `accepts_new_unit`, a new unit for an alert that has alarms is refused, in words for the
// page to ask with.
export mutation update(
  user: User,
  edit db: State,
  id: Text,
  change: Edit<AlertDetails>,
  accepts_new_unit: Bool = false,
) -> AlertDetails {
  // No alarm's reading gets another unit unasked.
  claim if succeeds and not accepts_new_unit {
    every alarm_id: Text {
      if db.alarms.row(alarm_id)?.alert_id == id {
        db.alerts.row(id)?.details.unit == (old db).alerts.row(id)?.details.unit
      }
    }
  }

  saved = access.alert_to_manage(db, user, id)
  details = change.over(saved.details)
  if not saved.is_retired { check_name_is_free(db, id, details.name) }
  if details.unit != saved.details.unit and db.open_proposal(id) is not none {
    fail calls.invalid(
      "The unit can't change until the open proposal is decided or withdrawn.",
      field: "unit",
    )
  }

  has_alarms = db.alarms.count_by(it => it.alert, id) > 0
  if details.unit != saved.details.unit and has_alarms and not accepts_new_unit {
    was = written(saved.threshold, saved.details.unit)
    warning = "Nothing is converted. Its threshold of {was} will read {written(saved.threshold, details.unit)}, and its alarms will keep their numbers too."
    fail calls.invalid(warning).with_code("new_unit")
  }

  db.alerts.put(id, state.Alert { ..saved, details, unedited: saved.first_heading() })
  details
}

export mutation hand_over(
  user: User,
  edit db: State,
  edit tx: Tx,
  seen: Seen<Alert>,
  owner_id: Text,
) {
  saved = unchanged(db, user, seen)
  if tx.members.get(owner_id).map(account.can_sign_in) != true {
    fail calls.invalid("Choose someone who can sign in.", field: "owner_id")
  }

  db.alerts.put(seen.value.id, state.Alert { ..saved, owner_id })
}

export mutation set_retired(user: User, edit db: State, seen: Seen<Alert>, is_retired: Bool) {
  (id, saved) = (seen.value.id, unchanged(db, user, seen))
  if is_retired and db.open_proposal(id) is not none {
    fail calls.invalid("It has an open proposal, which has to be decided or withdrawn first.")
  }

  if not is_retired and is_name_taken(db, id, saved.details.name) {
    fail calls.invalid("Another alert has taken its name. Rename one of them first.")
  }

  db.alerts.put(id, state.Alert { ..saved, is_retired })
}

// ## Checks

fn unchanged(db: State, user: User, seen: Seen<Alert>) -> state.Alert {
  saved = access.alert_to_manage(db, user, seen.value.id)
  seen.check_unchanged(shown(db, seen.value.id, saved))
  saved
}

pub fn check_is_in_use(alert: state.Alert) {
  if alert.is_retired { fail calls.invalid("{alert.details.name} has been retired.") }
}

fn check_name_is_free(db: State, id: Str, name: Str) {
  if is_name_taken(db, id, name) {
    fail calls.invalid("There's already an alert with that name.", field: "name")
  }
}

// This refuses more than the store's index of names, which has to go on accepting what's saved.
fn is_name_taken(db: State, id: Str, name: Str) -> Bool {
  wanted = as_read(name)
  db.alerts.all().any(row => {
    other = row.value()
    row.key() != id and not other.is_retired and as_read(other.details.name) == wanted
  })
}
