import ../share/cases { Label }
import ./alarms { february, report_of }
import ./pager_file { march, rows_of }
import ./state { Alarm, Alert, AlertDetails }

// Each alert fires at 80%, and has its name for an id.
fn notebook(names: [state.AlertName] = ["CPU"]) -> State {
  var db = State {}
  for name in names {
    details = AlertDetails { name, unit: "%", description: "" }
    db.alerts.insert(name, Alert { details, owner_id: "ann", first_threshold: 80, threshold: 80 })
  }

  db
}

// Adds an alarm some time from 03:00 on February 9.
fn add_alarm(edit db: State, alert_id: Str, offset: Duration, is_imported: Bool = false) {
  report = Report { ..report_of(9, 85, :needless), fired_at: february(9) + offset }
  import_id: Text? = if is_imported { "earlier" } else { none }
  db.alarms.put("{alert_id} {offset.ms()}", Alarm { alert_id, logger_id: "bo", report, import_id })
}

fn preview_of(db: State, file: Str) -> Preview { plan(db, rows_of(file), february(28)).preview }

fn told(remarks: [Remark]) -> List<Text> { remarks.map(it => "{it.line}: {it.reason}") }

test "the March file adds five alarms, and skips two rows" {
  expect preview_of(notebook(), march) == Preview {
    gains: [Gain { alert_id: "CPU", alert: "CPU", alarms: 5, unlabelled: 2, fits: true }],
    skipped: [
      Remark { line: 7, reason: "No alert in use is named “Swap”." },
      Remark { line: 8, reason: "Line 2 has the same alert and time." },
    ],
    mistakes: [],
    refusal: none,
  }
}

test "a row goes to the alert in use whose name reads the same" {
  var db = notebook(["Disk full", "CPU", "Swap"])
  _ = db.alerts.update("Swap", alert => { alert.is_retired = true })
  rows =
    [" disk \u{200b} FULL", "Swap", "Diskfull", "cpu"].map(name => "\n{name},2026-03-01T03:00Z,85")
  found = preview_of(db, "alert,fired_at,peak" + rows.join(""))
  expect found.gains.map(it => it.alert) == ["CPU", "Disk full"]
  expect found.skipped.map(it => it.line) == [3, 4]
}

test "of two old alerts whose names read alike, a row goes to the one that it spells" {
  name = each("CPU load", "CPU  load")
  found = preview_of(
    notebook(["CPU load", "CPU  load"]),
    "alert,fired_at,peak\n{name},2026-03-01T03:00Z,85",
  )
  expect found.gains.map(it => it.alert) == [name]
}

test "each row that's unreadable, or that logging would refuse, is a mistake" {
  file = """
    alert,fired_at,peak,label
    CPU,2026-03-01T03:00:00Z,80,
    CPU,2026-03-02T03:00:00,85,
    CPU,2026-03-03T03:00:00Z,79,
    CPU,2026-03-04T03:00:00Z,85,maybe
    CPU,2999-03-05T03:00:00Z,85,
    CPU,1999-12-31T23:59:59Z,85,
    CPU,2026-03-07T03:00:00Z,85
    """
  found = preview_of(notebook(), file)
  expect told(found.mistakes) == [
    "3: The time has to be ISO 8601, with Z or an offset, as in 2026-03-01T03:00:00Z.",
    "4: This alert has never fired below 80%. Check the reading.",
    "5: The label has to be real, false or empty.",
    "6: That time hasn't come yet.",
    "7: That's too long ago. Check the year.",
    "8: It has 3 cells, and the header has 4.",
  ]
  expect found.refusal == "Nothing can be imported, since the file has 6 mistakes."
}

test "a row that's skipped isn't a mistake, whatever else it says" {
  var db = notebook()
  add_alarm(edit db, "CPU", 0s)
  file =
    "alert,fired_at,peak\nSwap,never,none\nCPU,2027-02-09T03:00Z,none\nCPU,2027-02-09T03:10Z,79"
  found = preview_of(db, file)
  expect found.mistakes.is_empty() and found.refusal == "This file has nothing to add."
  expect told(found.skipped) == [
    "2: No alert in use is named “Swap”.",
    "3: Its alert already has an alarm at that time.",
    "4: An alarm was logged by hand within ten minutes of it.",
  ]
}

test "a file may fill an alert, but not take it past its limit" {
  set_time_limit(2m)
  var db = notebook(["CPU", "Disk"])
  for i in 1..=9_999 { add_alarm(edit db, "CPU", 1h * -i) }
  file = "alert,fired_at,peak\nDisk,2027-02-10T03:00Z,85\nCPU,2027-02-10T03:00Z,85\nCPU,2027-02-09T02:00Z,85"
  expect preview_of(db, file).refusal is none

  found = preview_of(db, file + "\nCPU,2027-02-11T03:00Z,85")
  expect found.gains.map(it => (it.alarms, it.fits)) == [(2, false), (1, true)]
  expect found.refusal?.contains("CPU would go past its limit of 10,000 alarms") == true
}

// ## Against a model

// These are the same, ten minutes apart or just over that, in many ways.
table Offset | time: Duration {
  start      | 0s
  second     | 1s
  ten        | 10m
  just_over  | 10m + 1ms
  twenty     | 20m
  before     | -10m
}

type Name = cpu | disk | swap

data Logged { name: Name, at: Offset, is_imported: Bool }
data Line { name: Name, at: Offset, label: Label, is_too_low: Bool }

test "each row is added, skipped or a mistake, as the rules say" (
  logged: List<Logged>,
  lines: List<Line>,
) {
  var db = notebook(["cpu", "disk"]), present = Map<(Name, Offset), Bool>()
  for it in logged {
    add_alarm(edit db, it.name.name, it.at.time, is_imported: it.is_imported)
    present[(it.name, it.at)] = it.is_imported
  }

  var file = "alert,fired_at,peak,label", added = List<Line>()
  var skipped = List<Int>(), mistakes = List<Int>()
  for i, line in lines {
    label = ["false", "real", ""][Int(line.label)]
    file.add(
      "\n{line.name.name},{february(9) + line.at.time},{85 - 6 * Int(line.is_too_low)},{label}"
    )
    is_known = present.any((key, is_imported) => {
      gap = (key.1.time - line.at.time).ms().abs()
      key.0 == line.name and gap <= if is_imported { 0 } else { 600_000 }
    })

    if line.name is :swap or is_known or added.any(it => (it.name, it.at) == (line.name, line.at)) {
      skipped.push(i + 2)
    } else if line.is_too_low {
      mistakes.push(i + 2)
    } else {
      added.push(line)
    }
  }

  Plan { preview, additions } = plan(db, rows_of(file), february(28))
  expect preview.skipped.map(it => it.line) == skipped
    and preview.mistakes.map(it => it.line) == mistakes
  expect additions.map(it => (it.alert_id, it.report.fired_at, it.report.label))
    == added.map(it => (Text(it.name.name), february(9) + it.at.time, it.label))
  expect (preview.refusal is none) == (mistakes.is_empty() and not added.is_empty())
  for name in Name.all {
    (gain, rows) =
      (preview.gains.first_where(it => it.alert == name.name), added.filter(it => it.name == name))
    expect (gain?.alarms else 0, gain?.unlabelled else 0)
      == (rows.size, rows.count(it => it.label is :unlabelled))
  }
}
