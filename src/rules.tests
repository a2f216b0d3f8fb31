// These tests break each rule on purpose. The mutations never do, so nothing else would notice if a
// rule were weakened or removed.
import server/saved_state
import ../share/cases { Case, Label, PlayedDown, Report }
import ../share/readings { Reading }
import ./helpers/samples { february, report_of }
import ./state { Alarm, Alert, AlertDetails, Heading, Proposal, Trace, Verdict }

fn alert_of(owner_id: Str, name: state.AlertName = "CPU") -> Alert {
  Alert {
    details: AlertDetails { name, unit: "%", description: "" },
    owner_id,
    first_threshold: 80,
    threshold: 80,
  }
}

fn alarm_of(logger_id: Str, label: Label = :real, day: Int = 1) -> Alarm {
  Alarm { alert_id: "cpu", logger_id, report: report_of(day, 85, label) }
}

fn terms_of(proposer_id: Str, alert_id: Str = "cpu") -> Terms {
  Terms {
    alert_id,
    from: 80,
    to: 90,
    proposer_id,
    proposed_at: Moment.epoch(),
    reason: "",
    missed: Frozen.of([]),
  }
}

// The open proposal, as it would be once it's closed.
fn closed(verdict: Verdict, by_id: Str) -> Proposal { closed_with(closing_of(verdict, by_id)) }

fn closed_with(closing: Closing) -> Proposal { Proposal(terms_of("ann")).closed(closing) }

fn closing_of(verdict: Verdict, by_id: Str) -> Closing {
  replay = notebook().replay("cpu", 90) else panic("90 is higher")
  Closing {
    verdict,
    by_id,
    at: Moment.epoch(),
    note: "",
    replay: Frozen.of(replay),
    heading: alert_of("ann").heading(),
  }
}

// Ann owns two alerts. She has proposed to raise one past a real problem that Bo logged.
fn notebook() -> State {
  var db = State {}
  db.alerts.insert("cpu", alert_of("ann"))
  db.alerts.insert("memory", alert_of("ann", "Memory"))
  db.proposals.insert("open", Proposal(terms_of("ann")))
  db.alarms.insert("leak", alarm_of("bo"))
  db
}

fn trace_of(lows: List<Alarm>, is_deleted: Bool = false) -> Trace {
  Trace { lows: Frozen.of(lows), changed_at: february(28), is_deleted }
}

// Replaces or deletes Bo's real problem, and leaves the trace that the rules ask for.
fn change_leak(edit db: State, replacement: Alarm?) {
  db.traces.put(("cpu", "leak"), trace_of([alarm_of("bo")], is_deleted: replacement is none))
  if replacement is some(alarm) { db.alarms.put("leak", alarm) } else { db.alarms.remove("leak") }
}

fn once_rejected() -> State {
  var db = notebook()
  db.proposals.put("open", closed(:rejected, "lee"))
  db
}

// Returns the name of the rule that `user_id` would break with this edit. Lee is the only lead.
fn broken_rule(user_id: Str, make_edit: fn(edit State)) -> Text? {
  broken_rule_from(notebook(), user_id, make_edit)
}

fn broken_rule_from(before: State, user_id: Str, make_edit: fn(edit State)) -> Text? {
  role: Role = if user_id == "lee" { :lead } else { :engineer }
  var after = copy before, tx = saved_state.fake_tx(user_id, february(28), role.rank())
  make_edit(edit after)
  saved_state.run_rules(before, after, edit tx)
  tx.broken_rule.map(error => "{error.text()}")
}

test "only a lead can set someone else's name" {
  expect broken_rule(each("ann", "lee"), db => db.names.put("ann", "Ann")) is none
  expect broken_rule("bo", db => db.names.put("ann", "Ann"))
    == "only a lead can set someone else's name"
}

test "nobody is given a name that reads like someone else's" {
  rule = "nobody is given a name that reads like someone else's"
  var before = notebook()
  for (id, name) in [("admin", "Admin"), ("ann", "Ann"), ("bo", "Bo"), ("twin", "Bo")] {
    before.names.insert(id, name)
  }

  expect broken_rule_from(before, "lee", db => db.names.put(each("new", "ann"), "bo ")) == rule
  expect broken_rule_from(before, "lee", db => db.names.put("new", "Admin")) == rule
  expect broken_rule_from(before, "ann", db => db.names.put("ann", "Admin")) == rule
  expect broken_rule_from(before, "new", db => db.names.put("new", "Admin")) is none
  expect broken_rule_from(before, "lee", db => db.names.put("new", "Bo K")) is none
  expect broken_rule_from(before, "lee", db => db.names.put("twin", "BO")) is none
}

test "only its owner or a lead changes an alert" {
  rule = "only its owner or a lead changes an alert"
  expect broken_rule(each("ann", "lee"), db => db.alerts.put("cpu", alert_of("bo"))) is none
  expect broken_rule("bo", db => db.alerts.put("cpu", alert_of("bo"))) == rule
  expect broken_rule("bo", db => db.alerts.put("disk", alert_of("bo", "Disk"))) is none
  expect broken_rule("bo", db => db.alerts.put("disk", alert_of("ann", "Disk"))) == rule
}

test "an alert is never removed" {
  expect broken_rule("ann", db => db.alerts.remove("memory")) == "an alert is never removed"
}

test "an alert remembers how it began" {
  rule = "an alert remembers how it began"
  rewritten = Alert { ..alert_of("ann"), first_threshold: 70 }
  expect broken_rule(each("ann", "lee"), db => db.alerts.put("cpu", rewritten)) == rule

  raised_already = Alert { ..alert_of("ann", "Disk"), threshold: 90 }
  expect broken_rule("ann", db => db.alerts.put("disk", raised_already)) == rule

  renamed = alert_of("ann", "Processor")
  remembering = Alert { ..renamed, unedited: alert_of("ann").heading() }
  expect broken_rule("ann", db => db.alerts.put("cpu", remembering)) is none
  expect broken_rule("ann", db => db.alerts.put("cpu", renamed)) == rule
}

test "an alert's unit doesn't change while a proposal is open" {
  was = alert_of("ann")
  in_seconds = Alert {
    ..was,
    details: AlertDetails { ..was.details, unit: "s" },
    unedited: was.heading(),
  }

  expect broken_rule(each("ann", "lee"), db => db.alerts.put("cpu", in_seconds))
    == "an alert's unit doesn't change while a proposal is open"
  expect broken_rule_from(once_rejected(), "ann", db => db.alerts.put("cpu", in_seconds)) is none
}

test "an alert isn't retired while a proposal is open" {
  retired = Alert { ..alert_of("ann"), is_retired: true }
  expect broken_rule(each("ann", "lee"), db => db.alerts.put("cpu", retired))
    == "an alert isn't retired while a proposal is open"
  expect broken_rule_from(once_rejected(), "ann", db => db.alerts.put("cpu", retired)) is none
}

test "only an alert that's in use takes alarms and proposals" {
  rule = "only an alert that's in use takes alarms and proposals"
  var retired = notebook()
  retired.alerts.put("memory", Alert { ..alert_of("ann", "Memory"), is_retired: true })
  alarm = Alarm { ..alarm_of("ann"), alert_id: each("memory", "nothing") }
  proposal = Proposal(terms_of("ann", "memory"))
  expect broken_rule_from(retired, "ann", db => db.alarms.put("new", alarm)) == rule
  expect broken_rule_from(retired, "ann", db => db.proposals.put("new", proposal)) == rule
}

test "only the person who logs an alarm changes it" {
  rule = "only the person who logs an alarm changes it"
  relabelled = Alarm { ..alarm_of("bo", :needless), was_relabelled: true }
  expect broken_rule("bo", db => change_leak(edit db, relabelled)) is none
  expect broken_rule("bo", db => change_leak(edit db, none)) is none

  other = each("ann", "lee")
  expect broken_rule(other, db => db.alarms.put("leak", relabelled)) == rule
  expect broken_rule(other, db => db.alarms.remove("leak")) == rule
  expect broken_rule(other, db => db.alarms.put("leak", alarm_of(other))) == rule
  expect broken_rule(other, db => db.alarms.put("new", alarm_of("bo", day: 2))) == rule
}

test "an alarm stays with its alert" {
  moved = Alarm { ..alarm_of("bo"), alert_id: "memory" }
  expect broken_rule("bo", db => db.alarms.put("leak", moved)) == "an alarm stays with its alert"
}

fn imported_by(importer_id: Str, label: Label = :unlabelled) -> Alarm {
  Alarm { ..alarm_of(importer_id, label, day: 2), import_id: "march" }
}

// Bo has imported an alarm that has no label.
fn once_imported() -> State {
  var db = notebook()
  db.imports.insert("march", state.Import {
    importer_id: "bo",
    file_name: "",
    at: february(3),
    added: 1,
  })

  db.alarms.insert("page", imported_by("bo"))
  db
}

test "an imported alarm says so" {
  var before = notebook()
  before.alarms.insert("page", imported_by("bo", :needless))
  disguised = Alarm { ..imported_by("bo", :needless), import_id: each(none, some("april")) }
  expect broken_rule_from(before, "bo", db => db.alarms.put("page", disguised))
    == "an imported alarm says so"
}

test "an alarm remembers the time that it was imported with" {
  rule = "an alarm remembers the time that it was imported with"
  var before = notebook(), moved = imported_by("bo", :needless)
  before.alarms.insert("page", moved)
  moved.report.fired_at = february(3)
  remembering = Alarm { ..moved, moved_from: february(2) }
  forgetting = Alarm { ..moved, moved_from: each(none, some(february(4))) }
  expect broken_rule_from(before, "bo", db => db.alarms.put("page", remembering)) is none
  expect broken_rule_from(before, "bo", db => db.alarms.put("page", forgetting)) == rule
  expect broken_rule("bo", db => db.alarms.put("new", remembering)) == rule
}

test "a matched time is one that its imported alarm had, and is never forgotten" {
  rule = "a matched time is one that its imported alarm had, and is never forgotten"
  var before = once_imported()
  expect broken_rule_from(before, "ann", db => db.matched_times.put(("cpu", february(2)), "page"))
    is none

  (alert_id, day, id) = each(("cpu", 3, "page"), ("memory", 2, "page"), ("cpu", 1, "leak"))
  expect broken_rule_from(before, "ann", db => db.matched_times.put((alert_id, february(day)), id))
    == rule

  before.matched_times.put(("cpu", february(2)), "page")
  expect broken_rule_from(before, "ann", db => db.matched_times.remove(("cpu", february(2))))
    == rule
}

test "only an import makes an unlabelled alarm, and nobody corrects it" {
  rule = "only an import makes an unlabelled alarm, and nobody corrects it"
  expect broken_rule("bo", db => db.alarms.put("page", imported_by("bo"))) is none
  expect broken_rule(
    "bo",
    db => db.alarms.put(each("leak", "new"), alarm_of("bo", :unlabelled, day: 2)),
  ) == rule

  var corrected = imported_by("bo")
  corrected.report.peak = 95
  expect broken_rule_from(once_imported(), "bo", db => db.alarms.put("page", corrected)) == rule
  expect broken_rule_from(once_imported(), "bo", db => db.alarms.remove("page")) is none
}

test "anyone gives the first label in their own name, with no mark, and changes no reading" {
  (before, labeller) = (once_imported(), each("ann", "bo"))
  labelled = imported_by(labeller, :real)
  var raised = copy labelled
  raised.report.peak = 95
  expect broken_rule_from(before, labeller, db => db.alarms.put("page", labelled)) is none
  expect broken_rule_from(before, labeller, db => db.alarms.put("page", raised))
    == "only an import makes an unlabelled alarm, and nobody corrects it"
  expect broken_rule_from(before, labeller, db => db.alarms.put("page", Alarm {
    ..labelled,
    was_relabelled: true,
  })) == "a relabelled alarm says so"

  rule = "only the person who logs an alarm changes it"
  expect broken_rule_from(before, "lee", db => db.alarms.put("page", labelled)) == rule
  expect broken_rule_from(before, "lee", db => db.alarms.put("page", imported_by("lee"))) == rule
  expect broken_rule_from(before, "lee", db => db.alarms.remove("page")) == rule
}

test "an import is its importer's own" {
  rule = "an import is its importer's own"
  bos = once_imported().imports.get("march") else panic("it's there")
  expect broken_rule("bo", db => db.imports.put("march", bos)) is none
  expect broken_rule("lee", db => db.imports.put("march", bos)) == rule
  expect broken_rule_from(once_imported(), "lee", db => db.imports.remove("march")) == rule
}

test "an alarm has a reading and a time that it could have fired at" {
  (id, was) = (each("leak", "new"), alarm_of("bo", day: 2))
  at_the_limits = Report { ..was.report, peak: 80, fired_at: february(28) + 5m }
  possible = Alarm { ..was, report: at_the_limits }
  expect broken_rule("bo", db => if id == "leak" {
    change_leak(edit db, possible)
  } else {
    db.alarms.put(id, possible)
  }) is none

  for report in [
    Report { ..was.report, peak: 79.999 },
    Report { ..was.report, fired_at: february(28) + 5m + 1ms },
    Report { ..was.report, fired_at: Moment.epoch() },
  ] {
    expect broken_rule("bo", db => db.alarms.put(id, Alarm { ..was, report }))
      == "an alarm has a reading and a time that it could have fired at"
  }
}

// Has Bo's leak, a deleted real problem, and enough of his false alarms to make `count` in all.
fn holding(count: Int) -> State {
  var db = notebook()
  db.traces.insert(("cpu", "gone"), trace_of([alarm_of("bo")], is_deleted: true))
  db.traces.insert(("cpu", "leak"), trace_of([alarm_of("bo")]))
  for i in 2..count {
    var alarm = alarm_of("bo", :needless)
    alarm.report.fired_at -= 1h * i
    db.alarms.insert("{i}", alarm)
  }

  db
}

test "an alert takes at most 10,000 alarms, and one that's over that keeps what it has" {
  set_time_limit(2m)
  (count, another) = (each(9_999, 10_000, 10_001), alarm_of("bo", :needless, day: 2))
  before = holding(count)
  expect broken_rule_from(before, "bo", db => db.alarms.put("new", another))
    == if count < 10_000 { none } else { some("an alert takes at most 10,000 alarms") }

  elsewhere = Alarm { ..another, alert_id: "memory" }
  expect broken_rule_from(before, "bo", db => db.alarms.put("new", elsewhere)) is none
  expect broken_rule_from(before, "bo", db => db.alarms.put("2", another)) is none
  expect broken_rule_from(before, "bo", db => db.alarms.remove("2")) is none
}

test "a relabelled alarm says so" {
  expect broken_rule("bo", db => db.alarms.put("leak", alarm_of("bo", :needless)))
    == "a relabelled alarm says so"

  var marked = notebook()
  marked.alarms.put("leak", Alarm { ..alarm_of("bo"), was_relabelled: true })
  expect broken_rule_from(marked, "bo", db => db.alarms.put("leak", alarm_of("bo")))
    == "a relabelled alarm says so"
}

test "a real problem that's changed or deleted leaves a trace" {
  rule = "a real problem that's changed or deleted leaves a trace"
  var raised = alarm_of("bo")
  raised.report.peak = 95
  expect broken_rule("bo", db => db.alarms.put("leak", raised)) == rule
  expect broken_rule("bo", db => db.alarms.remove("leak")) == rule

  honest = trace_of([alarm_of("bo")], is_deleted: true)
  misleading = each(
    Trace { ..honest, lows: Frozen.of([copy raised]) },
    Trace { ..honest, changed_at: february(1) },
    Trace { ..honest, is_deleted: false },
  )

  expect broken_rule("bo", db => {
    db.alarms.remove("leak")
    db.traces.put(("cpu", "leak"), misleading)
  }) == rule
}

test "a trace only gains what its alarm said" {
  rule = "a trace only gains what its alarm said"
  var traced = notebook()
  traced.traces.insert(("cpu", "leak"), trace_of([alarm_of("bo", day: 2)]))
  expect broken_rule_from(traced, "bo", db => db.traces.remove(("cpu", "leak"))) == rule
  expect broken_rule_from(traced, "bo", db => change_leak(edit db, none)) == rule

  invented = trace_of([alarm_of("bo")])
  expect broken_rule("bo", db => db.traces.put(("cpu", each("leak", "new")), invented)) == rule
}

test "only an alert's owner proposes, and only to raise its threshold" {
  rule = "only an alert's owner proposes, and only to raise its threshold"
  anns = terms_of("ann", "memory")
  expect broken_rule("ann", db => db.proposals.put("new", Proposal(anns))) is none
  for (user_id, terms) in [
    ("lee", copy anns),
    ("lee", terms_of("lee", "memory")),
    ("ann", terms_of("bo", "memory")),
    ("ann", Terms { ..anns, from: 60, to: 70 }),
  ] {
    expect broken_rule(user_id, db => db.proposals.put("new", Proposal(terms))) == rule
  }
}

test "a proposal opens with a true list of missed problems" {
  leak = notebook().case_of("leak", alarm_of("bo"))
  honest = Proposal(Terms { ..terms_of("ann"), missed: Frozen.of([copy leak]) })
  expect broken_rule_from(once_rejected(), "ann", db => db.proposals.put("new", honest)) is none

  for terms in [
    Terms { ..honest.terms, missed: Frozen.of([]) },
    Terms { ..honest.terms, missed: Frozen.of([copy leak, copy leak]) },
    Terms { ..honest.terms, missed: Frozen.of([Case { ..leak, logged_by: "Cy" }]) },
    Terms { ..honest.terms, to: 85 },  // The leak reached 85, so that would catch it.
  ] {
    expect broken_rule_from(once_rejected(), "ann", db => db.proposals.put("new", Proposal(terms)))
      == "a proposal opens with a true list of missed problems"
  }
}

test "a proposal changes only by being closed" {
  rule = "a proposal changes only by being closed"
  higher = Proposal(Terms { ..terms_of("ann"), to: 99 })
  expect broken_rule("ann", db => db.proposals.put("open", higher)) == rule
  expect broken_rule("ann", db => db.proposals.remove("open")) == rule

  changed = each(Proposal(terms_of("ann")), closed(:withdrawn, "ann"))
  expect broken_rule_from(once_rejected(), "ann", db => db.proposals.put("open", changed)) == rule
}

test "only a lead decides a proposal, and only the owner withdraws it" {
  rule = "only a lead decides a proposal, and only the owner withdraws it"
  expect broken_rule("lee", db => db.proposals.put("open", closed(:rejected, "lee"))) is none
  expect broken_rule("ann", db => db.proposals.put("open", closed(:withdrawn, "ann"))) is none
  for (user_id, proposal) in [
    ("ann", closed(:adopted, "ann")),
    ("ann", closed(:rejected, "ann")),
    ("lee", closed(:rejected, "ann")),
    ("lee", closed(:withdrawn, "lee")),
  ] {
    expect broken_rule(user_id, db => db.proposals.put("open", proposal)) == rule
  }
}

test "a proposal closes with a true replay" {
  var flattering = closing_of(:rejected, "lee")
  flattering.replay.edit_value(it => it.missed.clear())
  expect broken_rule("lee", db => db.proposals.put("open", closed_with(flattering)))
    == "a proposal closes with a true replay"
}

test "a proposal closes with a true list of played-down problems" {
  var before = notebook()
  before.traces.insert(("cpu", "gone"), trace_of([alarm_of("bo", day: 2)], is_deleted: true))
  case = before.case_of("gone", alarm_of("bo", day: 2))
  silent = closing_of(:rejected, "lee")
  honest = Closing {
    ..silent,
    played_down: Frozen.of([PlayedDown { case, changed_at: february(28), present: none }]),
  }

  expect broken_rule_from(before, "lee", db => db.proposals.put("open", closed_with(honest)))
    is none
  expect broken_rule_from(before, "lee", db => db.proposals.put("open", closed_with(silent)))
    == "a proposal closes with a true list of played-down problems"
}

test "a proposal closes with its alert's name and unit" {
  for heading in [
    none,
    some(Heading { name: "CPU", unit: "s" }),
    some(Heading { name: "Disk", unit: "%" }),
  ] {
    misleading = closed_with(Closing { ..closing_of(:rejected, "lee"), heading })
    expect broken_rule("lee", db => db.proposals.put("open", misleading))
      == "a proposal closes with its alert's name and unit"
  }
}

test "a proposal that was closed before headings were saved doesn't follow its alert either" {
  early = closed_with(Closing { ..closing_of(:rejected, "lee"), heading: none })
  was = alert_of("ann")
  edited = Alert { ..alert_of("ann", "Processor"), unedited: was.heading() }
  expect early.heading(each(copy was, copy edited)) == Heading { name: "CPU", unit: "%" }
}

// Gives the open proposal a verdict, and its alert a threshold.
fn decide(edit db: State, verdict: Verdict?, threshold: Reading) {
  if verdict is some(given) { db.proposals.put("open", closed(given, "lee")) }
  db.alerts.put("cpu", Alert { ..alert_of("ann"), threshold })
}

test "a threshold changes exactly when a proposal is adopted" {
  rule = "a threshold changes exactly when a proposal is adopted"
  expect broken_rule("lee", db => decide(edit db, :adopted, 90)) is none
  expect broken_rule("lee", db => decide(edit db, :adopted, each(80, 89, 91))) == rule
  expect broken_rule("lee", db => decide(edit db, :rejected, 90)) == rule
  expect broken_rule(each("ann", "lee"), db => decide(edit db, none, 90)) == rule
}
