// What importing a file would do to the notebook as it is. A preview shows it, and an import
// carries it out.
import fields
import unicode
import ../share/cases { Answer, Label, Report }
import ./access
import ./alarms
import ./names { as_read }
import ./pager_file { Cells, Row }
import ./state { Alarm, MatchedTime, State }

// `alarms` are the new ones, and `unlabelled` counts some of those. It doesn't fit if they would
// take the alert past its limit. The labels are for alarms that are there already.
pub data Gain {
  key alert_id: Text,
  alert: Text,
  alarms: Int,
  unlabelled: Int,
  first_labels: Int,
  changed_labels: Int,
  fits: Bool,
}

pub Gain is fields.Fields

// A label that a row gives to the alarm that it matches. If that `was` unlabelled, it's the first.
pub data Labelling { line: Int, alarm_id: Text, alert_id: Text, was: Label, label: Answer }

pub fn Labelling.is_first(self) -> Bool { @was is :unlabelled }

// Why a row is skipped, or is a mistake.
pub data Remark { line: Int, reason: Text }

pub Remark is fields.Fields

// A real problem's row that's skipped because of a false alarm, whose time and logger these are.
pub data KeptOut { line: Int, alert: Text, fired_at: Moment, logged_by: Text }

pub KeptOut is fields.Fields

// This is compared when it's confirmed, so it has nothing that can change without the outcome, such
// as how many alarms an alert has. `skipped` leaves out the rows in `kept_out`. `refusal` says why
// the file can't be imported, if it can't.
pub data Preview {
  gains: List<Gain>,
  labellings: List<Labelling>,
  kept_out: List<KeptOut>,
  skipped: List<Remark>,
  mistakes: List<Remark>,
  refusal: Text?,
}

// How many alarms it says that an alert would gain.
pub spec fn Preview.gain_of(self, alert_id: Text) -> Int { gain_in(@gains, alert_id) }

spec fn gain_in(gains: [Gain], alert_id: Text) -> Int {
  gains.first_where(it => it.alert_id == alert_id)?.alarms else 0
}

// Each alert's first and changed labels are counted, and none is left out.
pub spec fn counts_each(gains: [Gain], labellings: [Labelling]) -> Bool {
  (every gain in gains {
    gain.first_labels
        == labellings.count(it => it.alert_id == gain.alert_id and it.was is :unlabelled)
      and gain.changed_labels
        == labellings.count(it => it.alert_id == gain.alert_id and it.was is not :unlabelled)
  }) and (every labelling in labellings { gains.any(gain => gain.alert_id == labelling.alert_id) })
}

pub data Addition { alert_id: Text, report: Report }

// `report` is all that the alarm says afterwards. A preview leaves it out, since that's sent back
// along with its file, and the notes could double the size.
pub data Revision { labelling: Labelling, report: Report }

pub data Plan {
  preview: Preview,
  additions: List<Addition>,
  revisions: List<Revision>,
  matched_times: List<MatchedTime>,
}

type Fate =
  | added(Addition)
  | revised(Revision)
  | kept_out(KeptOut)
  | skipped(reason: Text)
  | mistaken(reason: Text)

// The first line that's added or matches an alarm, for each alert and time, and for each alarm's
// id. An alarm that has been moved can be matched at several times.
type FirstLines { by_time: Map<state.Firing, Int> = Map(), by_alarm: Map<Text, Int> = Map() }

pub fn plan(db: State, importer_id: Text, rows: [Row], now: Moment) -> Plan {
  claim every addition in result.additions { may_add(db, addition, now) }
  claim every revision in result.revisions { may_revise(db, importer_id, revision) }
  claim every it in result.matched_times { db.is_imported_alarm_at(it.alarm_id, it.firing) }
  claim result.revisions.all_distinct(it => it.labelling.alarm_id)
  claim result.preview.labellings == result.revisions.map(it => it.labelling)
  claim counts_each(result.preview.gains, result.preview.labellings)
  claim every alert_id: Text {
    result.preview.gain_of(alert_id) == result.additions.count(it => it.alert_id == alert_id)
  }

  claim if result.preview.refusal is none {
    result.preview.mistakes.is_empty() and every addition in result.additions {
      db.room_taken(addition.alert_id) + result.preview.gain_of(addition.alert_id) <= 10_000
    }
  }

  alert_ids = alerts_in_use(db)
  var additions = List<Addition>(), revisions = List<Revision>(), kept_out = List<KeptOut>()
  var skipped = List<Remark>(), mistakes = List<Remark>(), lines = FirstLines {}
  var matched_times = List<MatchedTime>()
  for row in rows {
    invariant every addition in additions { may_add(db, addition, now) }
    invariant every revision in revisions {
      may_revise(db, importer_id, revision) and lines.by_alarm.has(revision.labelling.alarm_id)
    }

    invariant revisions.all_distinct(it => it.labelling.alarm_id)

    fate: Fate = match row.content {
      :garbled(reason) => :mistaken(reason)
      :cells(cells) => fate_of(
        db,
        importer_id,
        alert_ids,
        edit lines,
        edit matched_times,
        row.line,
        cells,
        now,
      ) catch e {
        :mistaken(e.message)
      }
    }

    match fate {
      :added(addition) => additions.push(addition)
      :revised(revision) => revisions.push(revision)
      :kept_out(problem) => kept_out.push(problem)
      :skipped(reason) => skipped.push(Remark { line: row.line, reason })
      :mistaken(reason) => mistakes.push(Remark { line: row.line, reason })
    }
  }

  labellings = revisions.map(it => it.labelling)
  gains = gains_from(db, additions, labellings)
  Plan {
    preview: Preview {
      refusal: refusal_for(gains, mistakes),
      gains,
      labellings,
      kept_out,
      skipped,
      mistakes,
    },
    additions,
    revisions,
    matched_times,
  }
}

// Logging wouldn't refuse its alert, its reading or its time, and nobody has logged it by hand or
// imported it.
pub spec fn may_add(db: State, addition: Addition, now: Moment) -> Bool {
  db.alerts.row(addition.alert_id) is some(alert)
    and not alert.is_retired
    and addition.report.peak >= alert.first_threshold
    and addition.report.fired_at.ms() >= 946_684_800_000
    and addition.report.fired_at <= now + 5m
    and db.is_clear_of_hand_logged(addition.alert_id, addition.report.fired_at)
    and db.is_new_to_imports(addition.alert_id, addition.report.fired_at)
}

// It gives a first label, which leaves the time and the reading alone, or changes the label of one
// of the importer's own alarms, and nothing else.
pub spec fn may_revise(db: State, importer_id: Text, revision: Revision) -> Bool {
  Revision { labelling, report } = revision
  db.alarms.row(labelling.alarm_id) is some(alarm)
    and alarm.alert_id == labelling.alert_id
    and alarm.report.label == labelling.was
    and report.label == labelling.label
    and labelling.label != labelling.was
    and if labelling.was is :unlabelled {
      report.fired_at == alarm.report.fired_at and report.peak == alarm.report.peak
    } else {
      alarm.logger_id == importer_id and report == Report { ..alarm.report, label: report.label }
    }
}

// Their ids, by their names. Two from an early release can have names that read alike, so each is
// also there under its own spelling.
fn alerts_in_use(db: State) -> Map<Text, Text> {
  claim every _, id in result { db.alerts.row(id)?.is_retired == false }

  in_use = db.alerts.all().to_list().filter(((_, alert)) => not alert.is_retired)
  var ids = Map.of(in_use, ((id, alert)) => (as_read(alert.details.name), id))
  for (id, alert) in in_use { ids[unicode.name_key(alert.details.name)] = id }
  ids
}

// It fails for a mistake. A row that's skipped for its alert or its time is read no further.
fn fate_of(
  db: State,
  importer_id: Text,
  alert_ids: Map<Text, Text>,
  edit lines: FirstLines,
  edit matched_times: List<MatchedTime>,
  line: Int,
  cells: Cells,
  now: Moment,
) -> Fate {
  proved require every _, id in alert_ids { db.alerts.row(id)?.is_retired == false }
  claim if succeeds and result is :added(addition) { may_add(db, addition, now) }
  claim if succeeds and result is :revised(revision) {
    may_revise(db, importer_id, revision)
      and lines.by_alarm.has(revision.labelling.alarm_id)
      and not (old lines).by_alarm.has(revision.labelling.alarm_id)
  }

  claim every id, _ in (old lines).by_alarm { lines.by_alarm.has(id) }

  alert_id = alert_ids.get(unicode.name_key(cells.alert))
    else alert_ids.get(as_read(cells.alert))
    else return :skipped("No alert in use is named “{shortened(cells.alert)}”.")
  fired_at = cells.time()
  firing = (alert_id, fired_at)
  if lines.by_time.get(firing) is some(first) {
    return :skipped("Line {first} has the same alert and time.")
  }

  if db.match_for(firing) is some(found) {
    (id, alarm) = (found.alarm_id, found.alarm)
    if found.time_to_keep() is some(time) { matched_times.push(time) }

    // It counts even if it changes nothing, or else importing twice would reach the next such row.
    lines.by_time[firing] = line
    if lines.by_alarm.get(id) is some(first) {
      return :skipped("Line {first} matches the same alarm.")
    }

    lines.by_alarm[id] = line
    return fate_of_match(db, importer_id, id, alarm, line, cells, now)
  }

  match db.hand_logged_near(firing, cells.is_real()) {
    :nothing => {}
    :likely_the_same => return :skipped("An alarm was logged by hand within ten minutes of it.")
    :contradiction(nearest) => return kept_out_by(db, nearest, line)
  }

  report = cells.report()
  alarms.check_report(db.alert_of(alert_id), report, now)
  lines.by_time[firing] = line
  :added(Addition { alert_id, report })
}

const was_moved = "It has been imported already, and its time has since been corrected."

// The row matches `alarm`.
fn fate_of_match(
  db: State,
  importer_id: Text,
  alarm_id: Text,
  alarm: Alarm,
  line: Int,
  cells: Cells,
  now: Moment,
) -> Fate {
  is_moved = cells.time() != alarm.report.fired_at
  if not cells.has_label() {
    return :skipped(
      if is_moved { was_moved } else { "Its alert already has an alarm at that time." }
    )
  }

  said = cells.report()
  alarms.check_report(db.alert_of(alarm.alert_id), said, now)

  (was, label) = (alarm.report.label, said.label)
  if label == was {
    return :skipped(
      if is_moved { was_moved } else { "The alarm at that time already has that label." }
    )
  }

  labelling = Labelling { line, alarm_id, alert_id: alarm.alert_id, was, label }
  var report = Report { ..alarm.report, label }
  if labelling.is_first() {
    if cells.has_woke() { report.woke_someone = said.woke_someone }
    if cells.has_note() { report.note = said.note }
  } else if not access.is_logger(importer_id, alarm) {
    if label is :real { return kept_out_by(db, alarm, line) }
    logger = db.name_of(alarm.logger_id)
    return :skipped("Only {logger} can relabel that alarm, which they logged as a real problem.")
  }

  :revised(Revision { labelling, report })
}

fn kept_out_by(db: State, false_alarm: Alarm, line: Int) -> Fate {
  :kept_out(KeptOut {
    line,
    alert: db.alert_of(false_alarm.alert_id).details.name,
    fired_at: false_alarm.report.fired_at,
    logged_by: db.name_of(false_alarm.logger_id),
  })
}

// A preview is sent back along with its file, so it mustn't be nearly as large.
fn shortened(name: Str) -> Text {
  if name.size <= 80 { name } else { "{name.first_bytes(80)}…" }
}

data Tally { alarms: Int = 0, unlabelled: Int = 0, first_labels: Int = 0, changed_labels: Int = 0 }

// In the order of the alerts' names.
fn gains_from(db: State, additions: [Addition], labellings: [Labelling]) -> List<Gain> {
  claim every gain in result {
    gain.alarms == additions.count(it => it.alert_id == gain.alert_id)
      and gain.unlabelled
        == additions.count(it => it.alert_id == gain.alert_id and it.report.label is :unlabelled)
      and gain.fits == (gain.alarms == 0 or db.room_taken(gain.alert_id) + gain.alarms <= 10_000)
  }

  claim every addition in additions { result.any(gain => gain.alert_id == addition.alert_id) }
  claim counts_each(result, labellings)

  var tallies = Map<Text, Tally>()
  for done, addition in additions {
    invariant every id: Text {
      (tallies.get(id) else Tally {}) == Tally {
        alarms: additions[..done].count(it => it.alert_id == id),
        unlabelled: additions[..done].count(
          it => it.alert_id == id and it.report.label is :unlabelled
        ),
      }
    }

    invariant every earlier in additions[..done] { tallies.has(earlier.alert_id) }

    edit tally = tallies.get_or_insert(addition.alert_id, Tally {})
    tally.alarms += 1
    if addition.report.label is :unlabelled { tally.unlabelled += 1 }
  }

  spec added = tallies
  for done, labelling in labellings {
    invariant every id: Text {
      (tallies.get(id) else Tally {}) == Tally {
        ..added.get(id) else Tally {},
        first_labels: labellings[..done].count(it => it.alert_id == id and it.was is :unlabelled),
        changed_labels: labellings[..done].count(
          it => it.alert_id == id and it.was is not :unlabelled
        ),
      }
    }

    invariant every addition in additions { tallies.has(addition.alert_id) }
    invariant every earlier in labellings[..done] { tallies.has(earlier.alert_id) }

    edit tally = tallies.get_or_insert(labelling.alert_id, Tally {})
    if labelling.is_first() { tally.first_labels += 1 } else { tally.changed_labels += 1 }
  }

  gains = tallies.map((alert_id, tally) => Gain {
    alert_id,
    alert: db.alert_of(alert_id).details.name,
    alarms: tally.alarms,
    unlabelled: tally.unlabelled,
    first_labels: tally.first_labels,
    changed_labels: tally.changed_labels,
    // An alert from before the limit can be over it already.
    fits: tally.alarms == 0 or db.alarms_held(alert_id) + tally.alarms <= alarms.most_alarms,
  })

  gains.sorted_by(gain => unicode.name_key(gain.alert))
}

fn refusal_for(gains: [Gain], mistakes: [Remark]) -> Text? {
  if not mistakes.is_empty() {
    return "Nothing can be imported, since the file has {mistakes.size.with_noun("mistake", "mistakes")}."
  }

  if gains.first_where(gain => not gain.fits) is some(gain) {
    return "Nothing can be imported, since {gain.alert} would go past its limit of {alarms.most_alarms.with_commas()} alarms, counting deleted real problems."
  }

  if gains.is_empty() { "This file has nothing to add." } else { none }
}
