import ../share/cases { Answer, Label }
import ../share/readings { Reading }
import ./alarms { rewrite }
import ./helpers/pager_files { cpu_file, march }
import ./helpers/samples { february, report_of }
import ./imports { remember_all, revise_all }
import ./pager_file { rows_of }
import ./state { Alarm, Alert, AlertDetails }

// Each alert fires at 80%, and has its name for an id.
fn notebook(names: [state.AlertName] = ["CPU"]) -> State {
  var db = State {}
  for name in names {
    details = AlertDetails { name, unit: "%", description: "" }
    db.alerts.insert(name, Alert { details, owner_id: "ann", first_threshold: 80, threshold: 80 })
  }

  db
}

// Adds an alarm some time from 03:00 on February 9.
fn add_alarm(edit db: State, alert_id: Str, offset: Duration, is_imported: Bool = false) {
  report = Report { ..report_of(9, 85, :needless), fired_at: february(9) + offset }
  import_id: Text? = if is_imported { "earlier" } else { none }
  db.alarms.put("{alert_id} {offset.ms()}", Alarm { alert_id, logger_id: "bo", report, import_id })
}

fn preview_of(db: State, file: Str) -> Preview {
  plan(db, "ann", rows_of(file), february(28)).preview
}

fn told(remarks: [Remark]) -> List<Text> { remarks.map(it => "{it.line}: {it.reason}") }

test "the March file adds five alarms, and skips two rows" {
  expect preview_of(notebook(), march) == Preview {
    gains: [
      Gain {
        alert_id: "CPU",
        alert: "CPU",
        alarms: 5,
        unlabelled: 2,
        first_labels: 0,
        changed_labels: 0,
        fits: true,
      },
    ],
    labellings: [],
    kept_out: [],
    skipped: [
      Remark { line: 7, reason: "No alert in use is named “Swap”." },
      Remark { line: 8, reason: "Line 2 has the same alert and time." },
    ],
    mistakes: [],
    refusal: none,
  }
}

test "a row goes to the alert in use whose name reads the same" {
  var db = notebook(["Disk full", "CPU", "Swap"])
  _ = db.alerts.update("Swap", alert => { alert.is_retired = true })
  rows =
    [" disk \u{200b} FULL", "Swap", "Diskfull", "cpu"].map(name => "\n{name},2026-03-01T03:00Z,85")
  found = preview_of(db, "alert,fired_at,peak" + rows.join(""))
  expect found.gains.map(it => it.alert) == ["CPU", "Disk full"]
  expect found.skipped.map(it => it.line) == [3, 4]
}

test "of two old alerts whose names read alike, a row goes to the one that it spells" {
  name = each("CPU load", "CPU  load")
  found = preview_of(
    notebook(["CPU load", "CPU  load"]),
    "alert,fired_at,peak\n{name},2026-03-01T03:00Z,85",
  )
  expect found.gains.map(it => it.alert) == [name]
}

test "each row that's unreadable, or that logging would refuse, is a mistake" {
  file = """
    alert,fired_at,peak,label
    CPU,2026-03-01T03:00:00Z,80,
    CPU,2026-03-02T03:00:00,85,
    CPU,2026-03-03T03:00:00Z,79,
    CPU,2026-03-04T03:00:00Z,85,maybe
    CPU,2999-03-05T03:00:00Z,85,
    CPU,1999-12-31T23:59:59Z,85,
    CPU,2026-03-07T03:00:00Z,85
    """
  found = preview_of(notebook(), file)
  expect told(found.mistakes) == [
    "3: The time has to be ISO 8601, with Z or an offset, as in 2026-03-01T03:00:00Z.",
    "4: This alert has never fired below 80%. Check the reading.",
    "5: The label has to be real, false or empty.",
    "6: That time hasn't come yet.",
    "7: That's too long ago. Check the year.",
    "8: It has 3 cells, and the header has 4.",
  ]
  expect found.refusal == "Nothing can be imported, since the file has 6 mistakes."
}

test "a row that's skipped for its alert or its time isn't a mistake, whatever else it says" {
  var db = notebook()
  add_alarm(edit db, "CPU", 0s)
  file =
    "alert,fired_at,peak\nSwap,never,none\nCPU,2027-02-09T03:00Z,none\nCPU,2027-02-09T03:10Z,79"
  found = preview_of(db, file)
  expect found.mistakes.is_empty() and found.refusal == "This file has nothing to add."
  expect told(found.skipped) == [
    "2: No alert in use is named “Swap”.",
    "3: Its alert already has an alarm at that time.",
    "4: An alarm was logged by hand within ten minutes of it.",
  ]
}

test "a real problem that's kept out isn't a mistake either, and may be in capitals" {
  var db = notebook()
  add_alarm(edit db, "CPU", 0s)
  found = preview_of(db, "alert,fired_at,peak,label\nCPU,2027-02-09T02:50Z,none, REAL ")
  expect found.mistakes.is_empty() and found.kept_out.map(it => it.fired_at) == [february(9)]
}

test "a repeated row is skipped with no warning, even if it's real and the first was false" {
  found = preview_of(notebook(), cpu_file(["01T03:00Z,85,false", "01T03:00Z,85,real"]))
  expect found.kept_out.is_empty()
    and told(found.skipped) == ["3: Line 2 has the same alert and time."]
}

test "a matching row that has a label is checked for mistakes, even if it would change nothing" {
  var db = notebook()
  add_alarm(edit db, "CPU", 0s)
  for (cells, subject) in [
    ("85,maybe,", "label"),
    ("79,false,", "never fired below"),
    (",real,", "reading"),
    ("85,false,perhaps", "woke"),
  ] {
    found = preview_of(db, "alert,fired_at,peak,label,woke\nCPU,2027-02-09T03:00Z,{cells}")
    expect found.mistakes is [only] and only.reason.contains(subject)
  }
}

test "an alert that's full, or over its limit, can still have its alarms labelled" {
  set_time_limit(2m)
  var db = notebook(["CPU", "Disk"])
  for i in 0..each(10_000, 10_001) { add_alarm(edit db, "CPU", 1h * -i) }
  file = "alert,fired_at,peak,label\nCPU,2027-02-09T03:00Z,85,real\nDisk,2027-02-10T03:00Z,85,"
  found = plan(db, "bo", rows_of(file), february(28)).preview
  expect found.refusal is none
  expect found.gains.map(it => (it.alarms, it.changed_labels, it.fits))
    == [(0, 1, true), (1, 0, true)]
}

test "a file may fill an alert, but not take it past its limit" {
  set_time_limit(2m)
  var db = notebook(["CPU", "Disk"])
  for i in 1..=9_999 { add_alarm(edit db, "CPU", 1h * -i) }
  file = "alert,fired_at,peak\nDisk,2027-02-10T03:00Z,85\nCPU,2027-02-10T03:00Z,85\nCPU,2027-02-09T02:00Z,85"
  expect preview_of(db, file).refusal is none

  found = preview_of(db, file + "\nCPU,2027-02-11T03:00Z,85")
  expect found.gains.map(it => (it.alarms, it.fits)) == [(2, false), (1, true)]
  expect found.refusal?.contains("CPU would go past its limit of 10,000 alarms") == true
}

// ## Against a model

// These are the same, ten minutes apart or just over that, in many ways.
table Offset | time: Duration {
  start      | 0s
  second     | 1s
  ten        | 10m
  just_over  | 10m + 1ms
  twenty     | 20m
  before     | -10m
}

type Name = cpu | disk | swap

type Person = ann | bo

// Only an imported alarm can be unlabelled, and only one that has a label can have been moved.
data Logged {
  name: Name,
  at: Offset,
  is_imported: Bool,
  label: Label,
  by: Person,
  woke: Bool,
  moved_from: Offset?,
}

data Line { name: Name, at: Offset, label: Label, is_too_low: Bool, woke: Bool?, has_note: Bool }

fn Logged.imported_at(self) -> Offset? {
  if @label is :unlabelled { @at } else if @is_imported { @moved_from else @at } else { none }
}

// Leaves out each that has the time of an earlier one, or was imported with the same time.
fn possible(logged: [Logged]) -> List<Logged> {
  var kept = List<Logged>()
  for alarm in logged {
    clashes = kept.any(
      it => it.name == alarm.name
        and (it.at == alarm.at or (it.imported_at() is some(at) and alarm.imported_at() == at))
    )
    if not clashes { kept.push(alarm) }
  }

  kept
}

// Each alarm reads 90%, and has its alert and time for an id.
fn notebook_with(logged: [Logged]) -> State {
  var db = notebook(["cpu", "disk"])
  db.names.insert("ann", "Ann")
  db.names.insert("bo", "Bo")
  for it in possible(logged) {
    db.alarms.put("{it.name.name} {it.at.name}", Alarm {
      alert_id: it.name.name,
      logger_id: it.by.name,
      report: Report {
        ..report_of(9, 90, it.label, woke: it.woke, note: "old"),
        fired_at: february(9) + it.at.time,
      },
      import_id: if it.is_imported or it.label is :unlabelled { "earlier" } else { none },
      moved_from: if it.imported_at() is some(at) and at != it.at {
        february(9) + at.time
      } else {
        none
      },
    })
  }

  db
}

fn file_of(lines: [Line]) -> Text {
  "alert,fired_at,peak,label,woke,note"
    + lines
      .map(line => {
        (peak, label) = (85 - 6 * Int(line.is_too_low), ["false", "real", ""][Int(line.label)])
        woke = match line.woke {
          none => ""
          some(true) => "yes"
          some(false) => "no"
        }

        note = if line.has_note { "new" } else { "" }
        "\n{line.name.name},{february(9) + line.at.time},{peak},{label},{woke},{note}"
      })
      .join("")
}

fn matched_by(line: Line, present: [Logged]) -> Logged? {
  own = present.filter(it => it.name == line.name)
  (own.filter(it => it.at == line.at) + own.filter(it => it.imported_at() == line.at)).first()
}

fn gap(alarm: Logged, line: Line) -> Int { (alarm.at.time - line.at.time).ms().abs() }

fn is_by_hand_near(alarm: Logged, line: Line) -> Bool {
  alarm.name == line.name
    and gap(alarm, line) <= 600_000
    and not alarm.is_imported
    and alarm.label is not :unlabelled
}

fn warning_of(alarm: Logged, line: Int) -> KeptOut {
  KeptOut {
    line,
    alert: alarm.name.name,
    fired_at: february(9) + alarm.at.time,
    logged_by: ["Ann", "Bo"][Int(alarm.by)],
  }
}

test "each row is added, sets a label, is kept out, is skipped or is a mistake, as the rules say" (
  logged: List<Logged>,
  lines: List<Line>,
) {
  present = possible(logged)
  var added = List<Line>(), skipped = List<Int>(), mistakes = List<Int>()
  var labelled = List<Revision>(), kept_out = List<KeptOut>()
  for i, line in lines {
    firing = (line.name, line.at)
    near = present.filter(it => is_by_hand_near(it, line))
    if line.name is :swap {
      skipped.push(i + 2)
    } else if matched_by(line, present) is some(alarm) {
      is_first = alarm.label is :unlabelled
      if line.label is :unlabelled or lines[..i].any(it => matched_by(it, present) == alarm) {
        skipped.push(i + 2)
      } else if line.is_too_low {
        mistakes.push(i + 2)
      } else if line.label is :real and alarm.label is :needless and alarm.by is :bo {
        kept_out.push(warning_of(alarm, i + 2))
      } else if line.label == alarm.label or (not is_first and alarm.by is :bo) {
        skipped.push(i + 2)
      } else {
        labelled.push(Revision {
          labelling: Labelling {
            line: i + 2,
            alarm_id: "{line.name.name} {alarm.at.name}",
            alert_id: line.name.name,
            was: alarm.label,
            label: line.label,
          },
          report: Report {
            fired_at: february(9) + alarm.at.time,
            peak: 90,
            label: line.label,
            woke_someone: if is_first { line.woke else alarm.woke } else { alarm.woke },
            note: if is_first and line.has_note { "new" } else { "old" },
          },
        })
      }
    } else if line.label is :real
        and near.all(it => it.label is not :real)
        and near.min_by(it => (gap(it, line), it.at.time)) is some(nearest) {
      kept_out.push(warning_of(nearest, i + 2))
    } else if not near.is_empty() or added.any(it => (it.name, it.at) == firing) {
      skipped.push(i + 2)
    } else if line.is_too_low {
      mistakes.push(i + 2)
    } else {
      added.push(line)
    }
  }

  Plan { preview, additions, revisions, .. } =
    plan(notebook_with(logged), "ann", rows_of(file_of(lines)), february(28))
  expect preview.kept_out == kept_out
  expect preview.skipped.map(it => it.line) == skipped
    and preview.mistakes.map(it => it.line) == mistakes
  expect additions.map(it => (it.alert_id, it.report.fired_at, it.report.label))
    == added.map(it => (Text(it.name.name), february(9) + it.at.time, it.label))
  expect revisions == labelled and preview.labellings == labelled.map(it => it.labelling)
  expect (preview.refusal is none) == (mistakes.is_empty() and added.size + labelled.size > 0)
  for name in Name.all {
    (gain, rows) =
      (preview.gains.first_where(it => it.alert == name.name), added.filter(it => it.name == name))
    expect (gain?.alarms else 0, gain?.unlabelled else 0)
      == (rows.size, rows.count(it => it.label is :unlabelled))

    olds = labelled.filter(it => it.labelling.alert_id == name.name).map(it => it.labelling.was)
    expect (gain?.first_labels else 0, gain?.changed_labels else 0)
      == (olds.count(it => it is :unlabelled), olds.count(it => it is not :unlabelled))
  }
}

// The notebook once Ann has imported `file`.
fn after_importing(take db: State, file: Str) -> State {
  Plan { additions, revisions, matched_times, .. } = plan(db, "ann", rows_of(file), february(28))
  remember_all(edit db, matched_times)
  revise_all(edit db, "ann", february(28), revisions)
  for i, it in additions {
    db.alarms.insert("{i}", Alarm {
      alert_id: it.alert_id,
      logger_id: "ann",
      report: it.report,
      import_id: "first",
    })
  }

  db
}

test "once a file is in, every row of it is skipped" (logged: List<Logged>, lines: List<Line>) {
  file = file_of(lines.map(it => Line { ..it, is_too_low: false }))
  again = preview_of(after_importing(notebook_with(logged), file), file)
  expect again.kept_out.size + again.skipped.size == lines.size
}

test "a lone row's real problem ends up on record, or else the preview warns of it" (
  logged: List<Logged>,
  line: Line,
) {
  (db, file) =
    (notebook_with(logged), file_of([Line { ..line, name: :cpu, label: :real, is_too_low: false }]))
  is_warned_of = preview_of(db, file).kept_out.map(it => it.line) == [2]
  at = february(9) + line.at.time
  is_on_record = after_importing(db, file).alarms.all().values().any(it => {
    is_that_alarm = (it.report.fired_at - at).ms().abs() <= 600_000 or it.moved_from == at
    it.alert_id == "cpu" and it.report.label is :real and is_that_alarm
  })

  expect is_on_record or is_warned_of
}

// It's of the imported alarm at that position, counting round.
data Correction { position: u8, to: Offset, label: Answer, peak: Reading }

test "however imported alarms are corrected, the same file adds none of them again" (
  logged: List<Logged>,
  lines: List<Line>,
  corrections: List<Correction>,
) {
  file = file_of(lines.map(it => Line { ..it, is_too_low: false }))
  var db = after_importing(notebook_with(logged), file)
  imported = db.alarms.all().to_list().filter(((_, alarm)) => alarm.import_id is not none)
  if imported.is_empty() { return }

  for Correction { position, to, label, peak } in corrections {
    id = imported[Int(position) % imported.size].0
    saved = db.alarms.get(id) else panic("none is deleted")
    fired_at = february(9) + to.time
    if db.alarms.find(it => it.firing, (saved.alert_id, fired_at)) is not none { continue }
    rewrite(edit db, february(28), id, saved, Report { ..saved.report, fired_at, label, peak })
    expect plan(db, "ann", rows_of(file), february(28)).additions.is_empty()
  }
}
