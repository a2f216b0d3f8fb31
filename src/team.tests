// A small team with a month of alarms, which many scenes start from.
import tasks
import server/scenarios { Call, Reply, TestClient, wait }
import ../share/readings { Reading }
import ./account { joined }
import ./alarms { log_alarm, report_of }
import ./alerts { add_alert }
import ./people { invited }
import ./proposals

// Ann owns the alert `cpu`, which fires at 80%. Bo was on call, and Lee is a lead. `leak` is the
// quietest real problem.
pub data Team { ann: TestClient, bo: TestClient, lee: TestClient, cpu: Text, leak: Text }

// The false alarms peaked at 81, 84, 86, 90 and 95, and the first, third and last woke Bo. The real
// problems peaked at 88, 90 and 99. Another alert has an alarm too, which no replay of `cpu`
// counts.
pub fn team() -> Team {
  (ann, bo, (lee, _)) = (joined("ann"), joined("bo"), invited("lee", :lead))
  cpu = add_alert(ann)
  for report in [
    report_of(9, 86, :needless, woke: true),
    report_of(1, 81, :needless, woke: true),
    report_of(5, 84, :needless),
    report_of(13, 90, :needless),
    report_of(17, 95, :needless, woke: true),
    report_of(21, 90, :real, woke: true),
    report_of(25, 99, :real),
  ] {
    _ = bo.send(Server.alarms.log(cpu, report))
  }

  leak = bo.send(Server.alarms.log(cpu, report_of(11, 88, :real, woke: true, note: "A slow leak")))
  _ = log_alarm(ann, add_alert(bo, "Disk"), 2, 82, :real)
  Team { ann, bo, lee, cpu, leak }
}

// Has Ann propose a threshold for her alert, and returns the proposal's id.
pub fn Team.propose(self, threshold: Reading) -> Text {
  @ann.send(Server.proposals.propose(@cpu, threshold, ""))
}

// Sends two or three calls at once, and returns their replies in the order given. A simulation only
// tries a few schedules of a run this long, so the test is repeated for each order of setting off,
// with the calls together, overlapping and one after another.
pub fn race(calls: [Call]) -> List<Reply> {
  var unplaced = List.filled_by(calls.size, i => i), places = List<Int>()
  while not unplaced.is_empty() { places.push(unplaced.remove(each(0..unplaced.size))) }
  gap = each(0ms, 1ms, 100ms)
  simulate(only: [], () => tasks.map_index(calls.size, i => {
    wait(gap * places[i])
    calls[i].send()
  }))
}
