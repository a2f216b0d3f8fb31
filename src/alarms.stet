// The alarms that engineers log after being paged.
import calls { Edit, Seen }
import server/backend { Tx, User }
import ../share/cases { Answer, Case, Label, Note, Report }
import ../share/readings { written }
import ./access
import ./alerts
import ./state { Alarm, Alert, State, Trace }

// A page's clock may be a little ahead of the server's.
const clock_allowance = 5m

// Anything before 2000 is a slip in typing the year.
const earliest_ms = 946_684_800_000

// A proposal copies its alert's alarms, and has to stay small enough to read and to close.
pub const most_alarms = 10_000

// Returns the alarm's id. `different_from` is the nearby alarm that the engineer has said this
// isn't.
export mutation log(
  user: User,
  edit db: State,
  edit tx: Tx,
  alert_id: Text,
  report: Report,
  different_from: Text? = none,
) -> Text {
  claim succeeds
    == ((old db).alerts.row(alert_id) is some(found)
      and not found.is_retired
      and (old db).alarms_held(alert_id) < 10_000
      and report.label is not :unlabelled
      and report.peak >= found.first_threshold
      and earliest_ms <= report.fired_at.ms()
      and report.fired_at <= (old tx).now + 5m
      and (old db).alarms.find(it => it.firing, (alert_id, report.fired_at)) is none
      and ((old db).nearby_alarm(alert_id, report.fired_at) is none
        or (old db).nearby_alarm(alert_id, report.fired_at) == different_from))
  claim if succeeds {
    db.alarms.row(result) == Alarm { alert_id, logger_id: user.id, report }
  }

  alert = access.alert(db, alert_id)
  alerts.check_is_in_use(alert)
  check_has_room(db, alert_id)
  id = tx.new_id()
  check_is_answer(report.label)
  check_report(alert, report, tx.now)
  check_not_logged(db, id, alert_id, report.fired_at)
  if db.nearby_alarm(alert_id, report.fired_at) is some(nearest) and different_from != nearest {
    fail calls.invalid("There's already an alarm within ten minutes of that.").with_code("nearby")
  }

  db.alarms.insert(id, Alarm { alert_id, logger_id: user.id, report })
  id
}

// Gives an alarm its first label. Nothing changes it before that, so its id says all that they saw.
export mutation label(
  user: User,
  edit db: State,
  id: Text,
  label: Answer,
  woke_someone: Bool,
  note: Note,
) {
  spec target = (old db).alarms.row(id)

  // It goes through for anyone, exactly if nobody got there first.
  claim succeeds == (target?.report.label == :unlabelled)
  claim if succeeds and target is some(alarm) {
    db.alarms.row(id) == Alarm {
      ..alarm,
      logger_id: user.id,
      report: Report { ..alarm.report, label, woke_someone, note },
    } and db.alarms.differs_only_at((old db).alarms, id)
  }

  saved = access.alarm_to_label(db, id)
  put_first_label(edit db, user.id, id, saved, Report { ..saved.report, label, woke_someone, note })
}

pub fn put_first_label(edit db: State, logger_id: Str, id: Str, saved: Alarm, report: Report) {
  db.alarms.put(id, Alarm { ..saved, logger_id, report })
}

export mutation relabel(user: User, edit db: State, edit tx: Tx, seen: Seen<Case>, label: Answer) {
  spec target = (old db).alarms.row(seen.value.id)

  // It goes through exactly for whoever logged the alarm, if they've seen it as it is.
  claim succeeds
    == (target is some(alarm)
      and alarm.logger_id == user.id
      and alarm.report.label is not :unlabelled
      and seen.value == (old db).case_of(seen.value.id, alarm))
  claim if succeeds and target is some(alarm) {
    db.alarms.row(seen.value.id)?.report == Report { ..alarm.report, label }
      and db.alarms.differs_only_at((old db).alarms, seen.value.id)
  }

  id = seen.value.id
  saved = access.own_alarm(db, user, id)
  seen.check_unchanged(db.case_of(id, saved))
  rewrite(edit db, tx.now, id, saved, Report { ..saved.report, label })
}

export mutation correct(
  user: User,
  edit db: State,
  edit tx: Tx,
  id: Text,
  change: Edit<Report>,
) -> Report {
  saved = access.own_alarm(db, user, id)
  report = change.over(saved.report)
  check_is_answer(report.label)
  check_report(db.alert_of(saved.alert_id), report, tx.now)
  check_not_logged(db, id, saved.alert_id, report.fired_at)
  rewrite(edit db, tx.now, id, saved, report)
  report
}

export mutation delete(user: User, edit db: State, edit tx: Tx, seen: Seen<Case>) {
  id = seen.value.id
  saved = access.alarm_to_delete(db, user, id)
  seen.check_unchanged(db.case_of(id, saved))
  remove(edit db, tx.now, id, saved)
}

pub fn remove(edit db: State, now: Moment, id: Str, saved: Alarm) {
  leave_trace(edit db, now, id, saved, is_deleted: true)
  db.alarms.remove(id)
}

pub fn rewrite(edit db: State, now: Moment, id: Str, saved: Alarm, report: Report) {
  if report == saved.report { return }
  leave_trace(edit db, now, id, saved)
  was_relabelled = saved.was_relabelled or report.label != saved.report.label
  is_moved = report.fired_at != saved.report.fired_at
  moved_from = if is_moved { saved.imported_time() } else { saved.moved_from }
  db.alarms.put(id, Alarm { ..saved, report, was_relabelled, moved_from })
}

// Keeps what proposals need of `saved`, which is about to be changed or deleted.
fn leave_trace(edit db: State, now: Moment, id: Str, saved: Alarm, is_deleted: Bool = false) {
  trace = db.traces.get((saved.alert_id, id))
  if trace is none and saved.report.label is not :real { return }

  var lows = trace?.lows else Frozen.of(List<Alarm>())
  if saved.report.label is :real and lows.all(low => saved.report.peak < low.report.peak) {
    lows.edit_value(it => it.push(saved))
  }

  db.traces.put((saved.alert_id, id), Trace { lows, changed_at: now, is_deleted })
}

fn check_has_room(db: State, alert_id: Str) {
  if db.alarms_held(alert_id) >= most_alarms {
    fail calls.invalid(
      "An alert takes at most {most_alarms.with_commas()} alarms, counting deleted real problems, and this one is full. Retire it and add it afresh."
    )
  }
}

fn check_is_answer(label: Label) {
  if label is :unlabelled {
    fail calls.invalid("Say whether anything really needed doing.", field: "label")
  }
}

pub fn check_report(alert: Alert, report: Report, now: Moment) {
  if report.fired_at > now + clock_allowance {
    fail calls.invalid("That time hasn't come yet.", field: "fired_at")
  }

  if report.fired_at.ms() < earliest_ms {
    fail calls.invalid("That's too long ago. Check the year.", field: "fired_at")
  }

  if report.peak < alert.first_threshold {
    lowest = written(alert.first_threshold, alert.details.unit)
    fail calls.invalid(
      "This alert has never fired below {lowest}. Check the reading.",
      field: "peak",
    )
  }
}

// Two people who were paged by the same alarm may both sit down to log it.
fn check_not_logged(db: State, id: Str, alert_id: Str, fired_at: Moment) {
  (other_id, other) = db.alarms.find(it => it.firing, (alert_id, fired_at)) else return
  if other_id == id { return }
  logger = db.name_of(other.logger_id)
  if other.report.label is :unlabelled {
    fail calls.invalid("{logger} has already imported an alarm at that time.", field: "fired_at")
      .with_code("unlabelled")
  }

  fail calls.invalid("{logger} has already logged an alarm at that time.", field: "fired_at")
}
