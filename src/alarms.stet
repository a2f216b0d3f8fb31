// The alarms that engineers log after being paged.
import calls
import server/backend { Tx, User }
import ../share/cases { Report }
import ../share/readings { written }
import ./access
import ./state { Alarm, Alert, State }

// A page's clock may be a little ahead of the server's.
const clock_allowance = 5m

// Anything before 2000 is a slip in typing the year.
const earliest_ms = 946_684_800_000

// Returns the alarm's id.
export mutation log(
  user: User,
  edit db: State,
  edit tx: Tx,
  alert_id: Text,
  report: Report,
) -> Text {
  alert = access.alert(db, alert_id)
  id = tx.new_id()
  check_report(alert, report, tx.now)
  check_not_logged(db, id, alert_id, report.fired_at)
  db.alarms.insert(id, Alarm { alert_id, logger_id: user.id, report })
  id
}

fn check_report(alert: Alert, report: Report, now: Moment) {
  if report.fired_at > now + clock_allowance {
    fail calls.invalid("That time hasn't come yet.", field: "fired_at")
  }

  if report.fired_at.ms() < earliest_ms {
    fail calls.invalid("That's too long ago. Check the year.", field: "fired_at")
  }

  if report.peak < alert.first_threshold {
    lowest = written(alert.first_threshold, alert.details.unit)
    fail calls.invalid(
      "This alert has never fired below {lowest}. Check the reading.",
      field: "peak",
    )
  }
}

// Two people who were paged by the same alarm may both sit down to log it.
fn check_not_logged(db: State, id: Str, alert_id: Str, fired_at: Moment) {
  (other_id, other) = db.alarms.find(it => it.firing, (alert_id, fired_at)) else return
  if other_id != id {
    logger = db.name_of(other.logger_id)
    fail calls.invalid("{logger} has already logged an alarm at that time.", field: "fired_at")
  }
}
