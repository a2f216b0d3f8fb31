// Who may do what. Queries and mutations get their rows from these functions, and don't test the
// user themselves. Everyone who is signed in may read every row.
import calls
import server/backend { User }
import ./state { Alarm, Alert, State }

// ## Alerts

pub fn alert(db: State, id: Str) -> Alert {
  db.alerts.get(id) else fail calls.not_found("There's no such alert.")
}

// ## Alarms

pub fn may_change_alarm(user: User, saved: Alarm) -> Bool { saved.logger_id == user.id }
