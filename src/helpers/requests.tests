// What people ask of the server, without opening a page.
//
// `Server.FILE.NAME(…)` makes the call that the page would. A client's `send` sends it and returns
// the result, or fails as it would on the page. `post_call` returns the whole reply.
import calls { Edit, ExportCall, Seen }
import tasks
import server/scenarios { Call, Reply, TestClient, wait }
import ../../share/cases { Answer, Case, Label, Report }
import ../../share/readings { Reading }
import ../alarms
import ../alerts { Alert, AlertDetails }
import ../decisions { Review }
import ../imports
import ../logbook
import ../proposals { ProposalPage }
import ../state
import ./samples { in_march, report_of }

// ## Alerts

// Adds an alert that's measured in percent, and returns its id.
pub fn add_alert(owner: TestClient, name: Str = "CPU", threshold: Reading = 80) -> Text {
  owner.send(Server.alerts.add(AlertDetails { name, unit: "%", description: "" }, threshold))
}

pub fn alert_seen_by(person: TestClient, id: Str) -> Seen<Alert> {
  Seen.of(person.send(Server.alerts.one(id)).alert)
}

pub fn describe_alert(manager: TestClient, id: Str, name: state.AlertName, unit: state.Unit) {
  was = copy alert_seen_by(manager, id).value.details
  change = Edit.of(was, AlertDetails { ..was, name, unit })
  _ = manager.send(Server.alerts.update(id, change, accepts_new_unit: true))
}

// ## Alarms

// Returns the alarm's id.
pub fn log_alarm(
  engineer: TestClient,
  alert_id: Str,
  day: Int,
  peak: Reading,
  label: Label,
) -> Text {
  engineer.send(Server.alarms.log(alert_id, report_of(day, peak, label)))
}

// Logs an alarm at 81%.
pub fn log_by_hand(at: Str, alert_id: Str, label: Label = :needless) -> ExportCall<Text> {
  Server.alarms.log(alert_id, Report {
    fired_at: in_march(at),
    peak: 81,
    label,
    woke_someone: false,
    note: "",
  })
}

pub fn labelling(id: Str, label: Answer) -> ExportCall<()> {
  Server.alarms.label(id, label, false, "")
}

pub fn case_seen_by(engineer: TestClient, id: Str) -> Case {
  engineer.send(Server.logbook.one(id)).case
}

pub fn relabel_alarm(engineer: TestClient, id: Str, label: Answer) {
  engineer.send(Server.alarms.relabel(Seen.of(case_seen_by(engineer, id)), label))
}

pub fn correct_alarm(engineer: TestClient, id: Str, change: fn(edit Report)) {
  was = copy case_seen_by(engineer, id).report
  var report = copy was
  change(edit report)
  _ = engineer.send(Server.alarms.correct(id, Edit.of(was, report)))
}

// Corrects its time to one in March 2026, such as "10T03:00".
pub fn move_alarm(engineer: TestClient, id: Str, to: Str) {
  correct_alarm(engineer, id, it => { it.fired_at = in_march(to) })
}

pub fn delete_alarm(engineer: TestClient, id: Str) {
  engineer.send(Server.alarms.delete(Seen.of(case_seen_by(engineer, id))))
}

// ## Imports

// The line and the reason of each row that `person`'s preview skips.
pub fn skip_reasons(person: TestClient, file: Str) -> List<Text> {
  person.send(Server.imports.preview(file)).skipped.map(it => "{it.line}: {it.reason}")
}

// The call that imports a file, with the preview that `person` gets at this moment.
pub fn confirmation(person: TestClient, file: Str) -> ExportCall<Text> {
  Server.imports.confirm(Seen.of(person.send(Server.imports.preview(file))), "pager.csv", file)
}

// Returns the import's id.
pub fn import_file(person: TestClient, file: Str) -> Text {
  person.send(confirmation(person, file))
}

// ## Proposals

pub fn page_seen_by(person: TestClient, id: Str) -> ProposalPage {
  person.send(Server.proposals.one(id))
}

// The call that adopts a proposal, with the lists that `lead` can see at this moment.
pub fn adoption(lead: TestClient, id: Str) -> ExportCall<()> {
  shown = page_seen_by(lead, id).replay
  review = Review { proposal_id: id, missed: shown.missed, unlabelled: shown.unlabelled_silenced }
  Server.decisions.adopt(Seen.of(review), "")
}

// ## At the same time

// Sends two or three calls at once, and returns their replies in the order given. A simulation only
// tries a few schedules of a run this long, so the test is repeated for each order of setting off,
// with the calls together, overlapping and one after another.
pub fn race(calls: [Call]) -> List<Reply> {
  var unplaced = List.filled_by(calls.size, i => i), places = List<Int>()
  while not unplaced.is_empty() { places.push(unplaced.remove(each(0..unplaced.size))) }
  gap = each(0ms, 1ms, 100ms)
  simulate(only: [], () => tasks.map_index(calls.size, i => {
    wait(gap * places[i])
    calls[i].send()
  }))
}
