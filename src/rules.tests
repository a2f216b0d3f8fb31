// These tests break each rule on purpose. The mutations never do, so nothing else would notice if a
// rule were weakened or removed.
import server/saved_state
import ../share/cases { Label }
import ./alarms { report_of }
import ./state { Alarm, Alert, AlertDetails }

fn alert_of(owner_id: Str, name: state.AlertName = "CPU") -> Alert {
  Alert {
    details: AlertDetails { name, unit: "%", description: "" },
    owner_id,
    first_threshold: 80,
    threshold: 80,
  }
}

fn alarm_of(logger_id: Str, label: Label = :real, day: Int = 1) -> Alarm {
  Alarm { alert_id: "cpu", logger_id, report: report_of(day, 85, label) }
}

// Ann owns an alert, and Bo has logged a real problem on it.
fn notebook() -> State {
  var db = State {}
  db.alerts.insert("cpu", alert_of("ann"))
  db.alarms.insert("leak", alarm_of("bo"))
  db
}

// Returns the name of the rule that `user_id` would break with this edit. Lee is the only lead.
fn broken_rule(user_id: Str, make_edit: fn(edit State)) -> Text? {
  before = notebook()
  role: Role = if user_id == "lee" { :lead } else { :engineer }
  var after = copy before, tx = saved_state.fake_tx(user_id, Moment.epoch(), role.rank())
  make_edit(edit after)
  saved_state.run_rules(before, after, edit tx)
  tx.broken_rule.map(error => "{error.text()}")
}

test "only a lead can set someone else's name" {
  expect broken_rule(each("ann", "lee"), db => db.names.put("ann", "Ann")) is none
  expect broken_rule("bo", db => db.names.put("ann", "Ann"))
    == "only a lead can set someone else's name"
}

test "only its owner or a lead changes an alert" {
  rule = "only its owner or a lead changes an alert"
  expect broken_rule(each("ann", "lee"), db => db.alerts.put("cpu", alert_of("bo"))) is none
  expect broken_rule("bo", db => db.alerts.put("cpu", alert_of("bo"))) == rule
  expect broken_rule("bo", db => db.alerts.put("disk", alert_of("bo", "Disk"))) is none
  expect broken_rule("bo", db => db.alerts.put("disk", alert_of("ann", "Disk"))) == rule
}

test "only the person who logs an alarm changes it" {
  rule = "only the person who logs an alarm changes it"
  relabelled = Alarm { ..alarm_of("bo", :needless), was_relabelled: true }
  expect broken_rule("bo", db => db.alarms.put("leak", relabelled)) is none
  expect broken_rule("bo", db => db.alarms.remove("leak")) is none

  other = each("ann", "lee")
  expect broken_rule(other, db => db.alarms.put("leak", relabelled)) == rule
  expect broken_rule(other, db => db.alarms.remove("leak")) == rule
  expect broken_rule(other, db => db.alarms.put("leak", alarm_of(other))) == rule
  expect broken_rule(other, db => db.alarms.put("new", alarm_of("bo", day: 2))) == rule
}

test "a relabelled alarm says so" {
  expect broken_rule("bo", db => db.alarms.put("leak", alarm_of("bo", :needless)))
    == "a relabelled alarm says so"
}
