// The alerts that the team is tuning.
import calls
import unicode
import server/backend { Tx, User }
import ../share/cases { Case }
import ../share/readings { Reading }
import ./access
import ./state { State }

pub type AlertDetails = state.AlertDetails

pub data Alert { key id: Text, details: AlertDetails, owner: Text, threshold: Reading }

pub fn shown(db: State, id: Str, saved: state.Alert) -> Alert {
  Alert {
    id,
    details: saved.details,
    owner: db.name_of(saved.owner_id),
    threshold: saved.threshold,
  }
}

// In the order of their names.
export query list(_user: User, db: State) -> List<Alert> {
  db.alerts.all_by(it => it.name).map(row => shown(db, row.key(), row.value()))
}

pub data AlertPage { alert: Alert, cases: List<Case>, open_proposal: Text?, may_propose: Bool }

export query one(user: User, db: State, id: Text) -> AlertPage {
  saved = access.alert(db, id)
  AlertPage {
    alert: shown(db, id, saved),
    cases: db.cases(id),
    open_proposal: db.open_proposal(id),
    may_propose: access.may_propose(user, saved),
  }
}

// Whoever adds an alert owns it. Returns its id.
export mutation add(
  user: User,
  edit db: State,
  edit tx: Tx,
  details: AlertDetails,
  threshold: Reading,
) -> Text {
  id = tx.new_id()
  check_name_is_free(db, id, details.name)
  db.alerts.insert(id, state.Alert {
    details,
    owner_id: user.id,
    first_threshold: threshold,
    threshold,
  })

  id
}

fn check_name_is_free(db: State, id: Str, name: Str) {
  if db.alerts.find(it => it.name, unicode.name_key(name)) is some((other_id, _))
      and other_id != id {
    fail calls.invalid("There's already an alert with that name.", field: "name")
  }
}
