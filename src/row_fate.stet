// What importing would do with one row of a file.
part of import_plan

type Fate =
  | added(Addition)
  | revised(Revision)
  | kept_out(KeptOut)
  | skipped(reason: Text)
  | mistaken(reason: Text)

// What's the same for every row of the file.
data Context { db: read State, importer_id: Text, now: Moment, alert_ids: Map<Text, Text> }

// For spotting repeats: the first line that has counted for each firing, and for each alarm's id,
// since an alarm that has been moved can be matched at several times. A row counts if it's added or
// matches an alarm. It does so even if it changes nothing, or else importing the file again would
// reach the next such row.
type FirstLines { by_firing: Map<Firing, Int> = Map(), by_alarm: Map<Text, Int> = Map() }

// This and the functions that it calls fail for a mistake. A row that's skipped for its alert or
// its time is read no further.
fn fate_of(
  context: Context,
  row: Row,
  edit first_lines: FirstLines,
  edit matched_times: List<MatchedTime>,
) -> Fate {
  proved require every _, id in context.alert_ids { context.db.alerts.row(id)?.is_retired == false }
  claim if succeeds and result is :added(addition) { may_add(context.db, addition, context.now) }
  claim if succeeds and result is :revised(revision) {
    may_revise(context.db, context.importer_id, revision)
      and first_lines.by_alarm.has(revision.labelling.alarm_id)
      and not (old first_lines).by_alarm.has(revision.labelling.alarm_id)
  }

  claim every id, _ in (old first_lines).by_alarm { first_lines.by_alarm.has(id) }
  claim every it in matched_times {
    (old matched_times).has(it) or context.db.is_imported_alarm_at(it.alarm_id, it.firing)
  }

  cells = match row.content {
    :cells(readable) => readable
    :garbled(reason) => return :mistaken(reason)
  }

  alert_id = context.alert_named(cells.alert)
    else return :skipped("No alert in use is named “{shortened(cells.alert)}”.")
  firing = (alert_id, cells.time())
  if first_lines.by_firing.get(firing) is some(first) {
    return :skipped("Line {first} has the same alert and time.")
  }

  found = context.db.match_for(firing) else {
    fate = fate_without_match(context, firing, row.line, cells)
    if fate is :added(_) { first_lines.by_firing[firing] = row.line }
    return fate
  }

  if found.time_to_keep() is some(time) { matched_times.push(time) }
  if first_lines.count_match(found, row.line) is some(first) {
    return :skipped("Line {first} matches the same alarm.")
  }

  fate_of_match(context, found, row.line, cells)
}

// Returns the earlier line that matched the same alarm, if there is one.
fn FirstLines.count_match(edit self, found: Match, line: Int) -> Int? {
  @by_firing[found.firing] = line
  if @by_alarm.get(found.alarm_id) is some(first) { return first }
  @by_alarm[found.alarm_id] = line
  none
}

// ## Its alert

// Their ids, by their names. Two from an early release can have names that read alike, so each is
// also there under its own spelling.
fn alerts_in_use(db: State) -> Map<Text, Text> {
  claim every _, id in result { db.alerts.row(id)?.is_retired == false }

  in_use = db.alerts.all().to_list().filter(((_, alert)) => not alert.is_retired)
  var ids = Map.of(in_use, ((id, alert)) => (as_read(alert.details.name), id))
  for (id, alert) in in_use { ids[unicode.name_key(alert.details.name)] = id }
  ids
}

fn Context.alert_named(self, name: Str) -> Text? {
  @alert_ids.get(unicode.name_key(name)) else @alert_ids.get(as_read(name))
}

// A preview is sent back along with its file, so it mustn't be nearly as large.
fn shortened(name: Str) -> Text {
  if name.size <= 80 { name } else { "{name.first_bytes(80)}…" }
}

// ## Its alarm

fn fate_without_match(context: Context, firing: Firing, line: Int, cells: Cells) -> Fate {
  (alert_id, fired_at) = firing
  match context.db.hand_logged_near(alert_id, fired_at, cells.is_real()) {
    :likely_the_same => :skipped("An alarm was logged by hand within ten minutes of it.")
    :contradiction(nearest) => kept_out_by(context.db, nearest, line)
    :nothing => :added(Addition { alert_id, report: context.report_in(cells, alert_id) })
  }
}

fn fate_of_match(context: Context, found: Match, line: Int, cells: Cells) -> Fate {
  Match { alarm_id, alarm, .. } = found
  if not cells.has_label() {
    return unchanged(found, "Its alert already has an alarm at that time.")
  }

  said = context.report_in(cells, alarm.alert_id)
  (was, label) = (alarm.report.label, said.label)
  if label == was {
    return unchanged(found, "The alarm at that time already has that label.")
  }

  labelling = Labelling { line, alarm_id, alert_id: alarm.alert_id, was, label }
  var report = Report { ..alarm.report, label }
  if labelling.is_first() {
    if cells.has_woke() { report.woke_someone = said.woke_someone }
    if cells.has_note() { report.note = said.note }
  } else if not access.is_logger(context.importer_id, alarm) {
    if label is :real { return kept_out_by(context.db, alarm, line) }
    logger = context.db.name_of(alarm.logger_id)
    return :skipped("Only {logger} can relabel that alarm, which they logged as a real problem.")
  }

  :revised(Revision { labelling, report })
}

// What the row says. It's a mistake if that's unreadable, or if logging would refuse it.
fn Context.report_in(self, cells: Cells, alert_id: Str) -> Report {
  report = cells.report()
  alarms.check_report(@db.alert_of(alert_id), report, @now)
  report
}

// `reason` speaks of the alarm at the row's time, so it won't do for one that has been moved.
fn unchanged(found: Match, reason: Str) -> Fate {
  if not found.is_by_earlier_time() { return :skipped(reason) }
  :skipped("It has been imported already, and its time has since been corrected.")
}

fn kept_out_by(db: State, false_alarm: Alarm, line: Int) -> Fate {
  :kept_out(KeptOut {
    line,
    alert: db.alert_of(false_alarm.alert_id).details.name,
    fired_at: false_alarm.report.fired_at,
    logged_by: db.name_of(false_alarm.logger_id),
  })
}
