// The three people and the alert that most scenes start from.
import server/scenarios { TestClient }
import ../../share/cases { Case }
import ../../share/readings { Reading }
import ../alarms
import ../alerts
import ../proposals
import ./accounts { invited, joined }
import ./requests { add_alert, log_alarm }
import ./samples { report_of }

// Ann owns the alert `cpu`, which fires at 80%. Bo is an engineer too, and Lee is a lead.
pub data Team { ann: TestClient, bo: TestClient, lee: TestClient, cpu: Text }

// The alert has no alarms yet.
pub fn team() -> Team {
  (ann, bo, (lee, _)) = (joined("ann"), joined("bo"), invited("lee", :lead))
  Team { cpu: add_alert(ann), ann, bo, lee }
}

// Bo was on call in February. The false alarms peaked at 81, 84, 86, 90 and 95, and the first,
// third and last woke him. The real problems peaked at 88, 90 and 99. Another alert has an alarm
// too, which no replay of `cpu` counts.
pub fn team_with_history() -> Team {
  us = team()
  for report in [
    report_of(9, 86, :needless, woke: true),
    report_of(1, 81, :needless, woke: true),
    report_of(5, 84, :needless),
    report_of(13, 90, :needless),
    report_of(17, 95, :needless, woke: true),
    report_of(21, 90, :real, woke: true),
    report_of(25, 99, :real),
    report_of(11, 88, :real, woke: true, note: "A slow leak"),
  ] {
    _ = us.bo.send(Server.alarms.log(us.cpu, report))
  }

  _ = log_alarm(us.ann, add_alert(us.bo, "Disk"), 2, 82, :real)
  us
}

// The id of the quietest real problem in that history.
pub fn Team.leak(self) -> Text { @alarm_at(88) }

// Has Ann propose a threshold for her alert, and returns the proposal's id.
pub fn Team.propose(self, threshold: Reading) -> Text {
  @ann.send(Server.proposals.propose(@cpu, threshold, ""))
}

pub fn Team.threshold(self) -> Reading { @ann.send(Server.alerts.one(@cpu)).alert.threshold }

// The alarms of `cpu`, oldest first.
pub fn Team.cases(self) -> List<Case> { @ann.send(Server.alerts.one(@cpu)).cases.reversed() }

// The id of the oldest of those that has this reading.
pub fn Team.alarm_at(self, peak: Reading) -> Text {
  @cases().first_where(case => case.report.peak == peak)?.id else panic("there's none")
}

// All that each of them says, as in "02T03:00 85 real by bo, relabelled, woke: DB down". That
// starts with its day of the month and its time.
pub fn Team.alarms(self) -> List<Text> { @cases().map(described) }

fn described(case: Case) -> Text {
  report = case.report
  day_and_time = "{report.fired_at}"[8..16]
  var text = "{day_and_time} {report.peak} {report.label.name} by {case.logged_by}"
  if case.was_relabelled { text.add(", relabelled") }
  if report.woke_someone { text.add(", woke") }
  if report.note != "" { text.add(": {report.note}") }
  text
}
