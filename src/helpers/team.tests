// A small team with a month of alarms, which many scenes start from.
import server/scenarios { TestClient }
import ../../share/readings { Reading }
import ../alarms
import ../proposals
import ./accounts { invited, joined }
import ./requests { add_alert, log_alarm }
import ./samples { report_of }

// Ann owns the alert `cpu`, which fires at 80%. Bo was on call, and Lee is a lead. `leak` is the
// quietest real problem.
pub data Team { ann: TestClient, bo: TestClient, lee: TestClient, cpu: Text, leak: Text }

// The false alarms peaked at 81, 84, 86, 90 and 95, and the first, third and last woke Bo. The real
// problems peaked at 88, 90 and 99. Another alert has an alarm too, which no replay of `cpu`
// counts.
pub fn team() -> Team {
  (ann, bo, (lee, _)) = (joined("ann"), joined("bo"), invited("lee", :lead))
  cpu = add_alert(ann)
  for report in [
    report_of(9, 86, :needless, woke: true),
    report_of(1, 81, :needless, woke: true),
    report_of(5, 84, :needless),
    report_of(13, 90, :needless),
    report_of(17, 95, :needless, woke: true),
    report_of(21, 90, :real, woke: true),
    report_of(25, 99, :real),
  ] {
    _ = bo.send(Server.alarms.log(cpu, report))
  }

  leak = bo.send(Server.alarms.log(cpu, report_of(11, 88, :real, woke: true, note: "A slow leak")))
  _ = log_alarm(ann, add_alert(bo, "Disk"), 2, 82, :real)
  Team { ann, bo, lee, cpu, leak }
}

// Has Ann propose a threshold for her alert, and returns the proposal's id.
pub fn Team.propose(self, threshold: Reading) -> Text {
  @ann.send(Server.proposals.propose(@cpu, threshold, ""))
}
