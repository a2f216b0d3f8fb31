// What importing a file would do to the notebook as it is. A preview shows it, and an import
// carries it out. row_fate.stet decides each row, and this adds them up.
import fields
import unicode
import ../share/cases { Report }
import ../share/labellings { Labelling }
import ./access
import ./alarms
import ./names { as_read }
import ./pager_file { Cells, Row }
import ./state { Alarm, Firing, Match, MatchedTime, State }

part row_fate

// `alarms` are the new ones, and `unlabelled` counts some of those. It doesn't fit if they would
// take the alert past its limit. The labels are for alarms that are there already.
pub data Gain {
  key alert_id: Text,
  alert: Text,
  alarms: Int,
  unlabelled: Int,
  first_labels: Int,
  changed_labels: Int,
  fits: Bool,
}

pub Gain is fields.Fields

// Why a row is skipped, or is a mistake.
pub data Remark { line: Int, reason: Text }

pub Remark is fields.Fields

// A real problem's row that's skipped because of a false alarm, whose time and logger these are.
pub data KeptOut { line: Int, alert: Text, fired_at: Moment, logged_by: Text }

pub KeptOut is fields.Fields

// This is compared when it's confirmed, so it has nothing that can change without the outcome, such
// as how many alarms an alert has. `skipped` leaves out the rows in `kept_out`. `refusal` says why
// the file can't be imported, if it can't.
pub data Preview {
  gains: List<Gain>,
  labellings: List<Labelling>,
  kept_out: List<KeptOut>,
  skipped: List<Remark>,
  mistakes: List<Remark>,
  refusal: Text?,
}

// How many alarms it says that an alert would gain.
pub spec fn Preview.gain_of(self, alert_id: Text) -> Int { gain_in(@gains, alert_id) }

spec fn gain_in(gains: [Gain], alert_id: Text) -> Int {
  gains.first_where(it => it.alert_id == alert_id)?.alarms else 0
}

// Each alert's first and changed labels are counted, and none is left out.
pub spec fn counts_each(gains: [Gain], labellings: [Labelling]) -> Bool {
  (every gain in gains {
    gain.first_labels
        == labellings.count(it => it.alert_id == gain.alert_id and it.was is :unlabelled)
      and gain.changed_labels
        == labellings.count(it => it.alert_id == gain.alert_id and it.was is not :unlabelled)
  }) and (every labelling in labellings { gains.any(gain => gain.alert_id == labelling.alert_id) })
}

pub data Addition { alert_id: Text, report: Report }

// `report` is all that the alarm says afterwards. A preview leaves it out, since that's sent back
// along with its file, and the notes could double the size.
pub data Revision { labelling: Labelling, report: Report }

pub data Plan {
  preview: Preview,
  additions: List<Addition>,
  revisions: List<Revision>,
  matched_times: List<MatchedTime>,
}

pub fn plan(db: State, importer_id: Text, rows: [Row], now: Moment) -> Plan {
  claim every addition in result.additions { may_add(db, addition, now) }
  claim every revision in result.revisions { may_revise(db, importer_id, revision) }
  claim every it in result.matched_times { db.is_imported_alarm_at(it.alarm_id, it.firing) }
  claim result.revisions.all_distinct(it => it.labelling.alarm_id)
  claim result.preview.labellings == result.revisions.map(it => it.labelling)
  claim counts_each(result.preview.gains, result.preview.labellings)
  claim every alert_id: Text {
    result.preview.gain_of(alert_id) == result.additions.count(it => it.alert_id == alert_id)
  }

  claim if result.preview.refusal is none {
    result.preview.mistakes.is_empty() and every addition in result.additions {
      db.room_taken(addition.alert_id) + result.preview.gain_of(addition.alert_id) <= 10_000
    }
  }

  context = Context { db, importer_id, now, alert_ids: alerts_in_use(db) }
  var additions = List<Addition>(), revisions = List<Revision>(), kept_out = List<KeptOut>()
  var skipped = List<Remark>(), mistakes = List<Remark>(), first_lines = FirstLines {}
  var matched_times = List<MatchedTime>()
  for row in rows {
    invariant every addition in additions { may_add(db, addition, now) }
    invariant every revision in revisions {
      may_revise(db, importer_id, revision)
        and first_lines.by_alarm.has(revision.labelling.alarm_id)
    }

    invariant revisions.all_distinct(it => it.labelling.alarm_id)
    invariant every it in matched_times { db.is_imported_alarm_at(it.alarm_id, it.firing) }

    fate = fate_of(context, row, edit first_lines, edit matched_times) catch e {
      :mistaken(e.message)
    }

    match fate {
      :added(addition) => additions.push(addition)
      :revised(revision) => revisions.push(revision)
      :kept_out(problem) => kept_out.push(problem)
      :skipped(reason) => skipped.push(Remark { line: row.line, reason })
      :mistaken(reason) => mistakes.push(Remark { line: row.line, reason })
    }
  }

  labellings = revisions.map(it => it.labelling)
  gains = gains_from(db, additions, labellings)
  Plan {
    preview: Preview {
      refusal: refusal_for(gains, mistakes),
      gains,
      labellings,
      kept_out,
      skipped,
      mistakes,
    },
    additions,
    revisions,
    matched_times,
  }
}

// Logging wouldn't refuse its alert, its reading or its time, and nobody has logged it by hand or
// imported it.
pub spec fn may_add(db: State, addition: Addition, now: Moment) -> Bool {
  db.alerts.row(addition.alert_id) is some(alert)
    and not alert.is_retired
    and addition.report.peak >= alert.first_threshold
    and addition.report.fired_at.ms() >= 946_684_800_000
    and addition.report.fired_at <= now + 5m
    and db.is_clear_of_hand_logged(addition.alert_id, addition.report.fired_at)
    and db.is_new_to_imports(addition.alert_id, addition.report.fired_at)
}

// It gives a first label, which leaves the time and the reading alone, or changes the label of one
// of the importer's own alarms, and nothing else.
pub spec fn may_revise(db: State, importer_id: Text, revision: Revision) -> Bool {
  Revision { labelling, report } = revision
  db.alarms.row(labelling.alarm_id) is some(alarm)
    and alarm.alert_id == labelling.alert_id
    and alarm.report.label == labelling.was
    and report.label == labelling.label
    and labelling.label != labelling.was
    and if labelling.was is :unlabelled {
      report.fired_at == alarm.report.fired_at and report.peak == alarm.report.peak
    } else {
      alarm.logger_id == importer_id and report == Report { ..alarm.report, label: report.label }
    }
}

data Tally { alarms: Int = 0, unlabelled: Int = 0, first_labels: Int = 0, changed_labels: Int = 0 }

// In the order of the alerts' names.
fn gains_from(db: State, additions: [Addition], labellings: [Labelling]) -> List<Gain> {
  claim every gain in result {
    gain.alarms == additions.count(it => it.alert_id == gain.alert_id)
      and gain.unlabelled
        == additions.count(it => it.alert_id == gain.alert_id and it.report.label is :unlabelled)
      and gain.fits == (gain.alarms == 0 or db.room_taken(gain.alert_id) + gain.alarms <= 10_000)
  }

  claim every addition in additions { result.any(gain => gain.alert_id == addition.alert_id) }
  claim counts_each(result, labellings)

  var tallies = Map<Text, Tally>()
  for done, addition in additions {
    invariant every id: Text {
      (tallies.get(id) else Tally {}) == Tally {
        alarms: additions[..done].count(it => it.alert_id == id),
        unlabelled: additions[..done].count(
          it => it.alert_id == id and it.report.label is :unlabelled
        ),
      }
    }

    invariant every earlier in additions[..done] { tallies.has(earlier.alert_id) }

    edit tally = tallies.get_or_insert(addition.alert_id, Tally {})
    tally.alarms += 1
    if addition.report.label is :unlabelled { tally.unlabelled += 1 }
  }

  spec added = tallies
  for done, labelling in labellings {
    invariant every id: Text {
      (tallies.get(id) else Tally {}) == Tally {
        ..added.get(id) else Tally {},
        first_labels: labellings[..done].count(it => it.alert_id == id and it.was is :unlabelled),
        changed_labels: labellings[..done].count(
          it => it.alert_id == id and it.was is not :unlabelled
        ),
      }
    }

    invariant every addition in additions { tallies.has(addition.alert_id) }
    invariant every earlier in labellings[..done] { tallies.has(earlier.alert_id) }

    edit tally = tallies.get_or_insert(labelling.alert_id, Tally {})
    if labelling.is_first() { tally.first_labels += 1 } else { tally.changed_labels += 1 }
  }

  gains = tallies.map((alert_id, tally) => Gain {
    alert_id,
    alert: db.alert_of(alert_id).details.name,
    alarms: tally.alarms,
    unlabelled: tally.unlabelled,
    first_labels: tally.first_labels,
    changed_labels: tally.changed_labels,
    // An alert from before the limit can be over it already.
    fits: tally.alarms == 0 or db.alarms_held(alert_id) + tally.alarms <= alarms.most_alarms,
  })

  gains.sorted_by(gain => unicode.name_key(gain.alert))
}

fn refusal_for(gains: [Gain], mistakes: [Remark]) -> Text? {
  if not mistakes.is_empty() {
    return "Nothing can be imported, since the file has {mistakes.size.with_noun("mistake", "mistakes")}."
  }

  if gains.first_where(gain => not gain.fits) is some(gain) {
    return "Nothing can be imported, since {gain.alert} would go past its limit of {alarms.most_alarms.with_commas()} alarms, counting deleted real problems."
  }

  if gains.is_empty() { "This file has nothing to add." } else { none }
}
