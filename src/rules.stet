// How saved data may change. Each function compares the State before a change with the one after,
// and `State.rules` holds every change to all of them.
//
// In `all_changes`, the old row is none if it's being added, and the new one if it's being removed.
import server/saved_state { Tx }
import ../share/readings { Reading }
import ./names { as_read }
import ./roles { Role }
import ./state { Alarm, Closing, State, Terms }

fn is_lead(tx: Tx) -> Bool { tx.role >= Role.lead.rank() }

pub fn names_are_own(before: State, after: State, tx: Tx) -> Bool {
  is_lead(tx) or after.names.all_changes(before.names, (id, _, _) => id == tx.user_id)
}

// People who already share a name may keep it. An admin who is added at start-up names themselves.
pub fn names_are_distinct(before: State, after: State, tx: Tx) -> Bool {
  after.names.all_changes(before.names, (id, old_name, new_name) => {
    name = new_name else return true
    if name == "Admin" and id == tx.user_id and old_name is none { return true }
    if old_name is some(was) and as_read(was) == as_read(name) { return true }
    after.names.all()
      .to_list()
      .all(((other_id, other)) => { other_id == id or as_read(other) != as_read(name) })
  })
}

// ## Alerts

pub fn alerts_are_managed(before: State, after: State, tx: Tx) -> Bool {
  after.alerts.all_changes(before.alerts, (_, old_alert, new_alert) => {
    previous = old_alert else return new_alert?.owner_id == tx.user_id
    previous.owner_id == tx.user_id or is_lead(tx)
  })
}

pub fn alerts_are_kept(before: State, after: State) -> Bool {
  after.alerts.all_changes(before.alerts, (_, _, new_alert) => new_alert is not none)
}

// Alarms are checked against the first threshold, and the oldest proposals show the first heading.
pub fn origins_are_kept(before: State, after: State) -> Bool {
  after.alerts.all_changes(before.alerts, (_, old_alert, new_alert) => {
    now = new_alert else return true
    was = old_alert else return now.first_threshold == now.threshold
    now.first_threshold == was.first_threshold and now.first_heading() == was.first_heading()
  })
}

pub fn units_wait(before: State, after: State) -> Bool {
  after.alerts.all_changes(before.alerts, (id, old_alert, new_alert) => {
    (some(was), some(now)) = (old_alert, new_alert) else return true
    now.details.unit == was.details.unit
      or (before.open_proposal(id) is none and after.open_proposal(id) is none)
  })
}

pub fn retirements_wait(before: State, after: State) -> Bool {
  after.alerts.all_changes(before.alerts, (id, old_alert, new_alert) => {
    is_retiring = old_alert?.is_retired == false and new_alert?.is_retired == true
    not is_retiring or after.open_proposal(id) is none
  })
}

pub fn additions_have_alerts(before: State, after: State) -> Bool {
  after.alarms.all_new_values(before.alarms, it => it.alert_id, id => is_in_use(after, id))
    and after.proposals.all_new_values(
      before.proposals,
      it => it.terms.alert_id,
      id => is_in_use(after, id),
    )
}

fn is_in_use(db: State, alert_id: Str) -> Bool { db.alerts.get(alert_id)?.is_retired == false }

// ## Alarms

const start_of_2000_ms = 946_684_800_000

// Whoever gives an alarm its first label becomes its logger.
pub fn alarms_are_own(before: State, after: State, tx: Tx) -> Bool {
  after.alarms.all_changes(before.alarms, (_, old_alarm, new_alarm) => {
    was = old_alarm else return true
    if new_alarm is some(now) and is_first_label(was, now) { return now.logger_id == tx.user_id }
    new_alarm == was or was.logger_id == tx.user_id
  })
    and after.alarms.all_new_values(before.alarms, alarm => alarm.logger_id, id => id == tx.user_id)
}

fn is_first_label(was: Alarm, now: Alarm) -> Bool {
  was.report.label is :unlabelled and now.report.label is not :unlabelled
}

// The limits are written out again, so that a slip in those of alarms.stet is caught.
pub fn alarms_are_possible(before: State, after: State, tx: Tx) -> Bool {
  after.alarms.all_new_values(
    before.alarms,
    alarm => (alarm.alert_id, alarm.report.peak),
    ((alert_id, peak)) => after.alerts.get(alert_id) is some(alert)
      and peak >= alert.first_threshold,
  )
    and after.alarms.all_new_values(
      before.alarms,
      alarm => alarm.report.fired_at,
      fired_at => fired_at.ms() >= start_of_2000_ms and fired_at <= tx.now + 5m,
    )
}

// An alert that was over the limit before there was one keeps what it has.
pub fn alarms_fit(before: State, after: State) -> Bool {
  after.alarms.all_new_values(
    before.alarms,
    alarm => alarm.alert_id,
    id => after.alarms_held(id) <= 10_000,
  )
}

pub fn alarms_stay_put(before: State, after: State) -> Bool {
  after.alarms.all_changes(before.alarms, (_, old_alarm, new_alarm) => {
    (some(was), some(now)) = (old_alarm, new_alarm) else return true
    now.alert_id == was.alert_id
  })
}

pub fn relabelling_shows(before: State, after: State) -> Bool {
  after.alarms.all_changes(before.alarms, (_, old_alarm, new_alarm) => {
    (some(was), some(now)) = (old_alarm, new_alarm) else return true
    is_relabelling = now.report.label != was.report.label and not is_first_label(was, now)
    now.was_relabelled == (was.was_relabelled or is_relabelling)
  })
}

// ## Imports

pub fn sources_are_kept(before: State, after: State) -> Bool {
  after.alarms.all_changes(before.alarms, (_, old_alarm, new_alarm) => {
    (some(was), some(now)) = (old_alarm, new_alarm) else return true
    now.import_id == was.import_id
  })
}

// That's how its row is known when the file is imported again.
pub fn imported_times_are_kept(before: State, after: State) -> Bool {
  after.alarms.all_changes(before.alarms, (_, old_alarm, new_alarm) => {
    now = new_alarm else return true
    was = old_alarm else return now.moved_from is none
    now.imported_time() == was.imported_time()
  })
}

pub fn matched_times_are_true(before: State, after: State) -> Bool {
  after.matched_times.all_changes(before.matched_times, (firing, _, new_id) => {
    before.is_imported_alarm_at(new_id else return false, firing)
  })
}

pub fn unlabelled_alarms_wait(before: State, after: State) -> Bool {
  after.alarms.all_changes(before.alarms, (_, old_alarm, new_alarm) => {
    now = new_alarm else return true
    was = old_alarm else return now.report.label is not :unlabelled or now.import_id is not none
    if now.report.label is :unlabelled { return now == was }
    not is_first_label(was, now)
      or (now.report.fired_at, now.report.peak) == (was.report.fired_at, was.report.peak)
  })
}

pub fn imports_are_own(before: State, after: State, tx: Tx) -> Bool {
  after.imports.all_old_rows(before.imports, it => it.importer_id == tx.user_id)
    and after.imports.all_new_values(before.imports, it => it.importer_id, id => id == tx.user_id)
}

// ## Traces

// Whatever threshold would have missed it as it was, its trace has a version that's missed too.
pub fn real_problems_leave_traces(before: State, after: State, tx: Tx) -> Bool {
  after.alarms.all_changes(before.alarms, (id, old_alarm, new_alarm) => {
    was = old_alarm else return true
    if new_alarm == was or (new_alarm is some(now) and is_first_label(was, now)) { return true }
    trace = after.traces.get((was.alert_id, id)) else return was.report.label is not :real
    trace.changed_at == tx.now
      and trace.is_deleted == (new_alarm is none)
      and (was.report.label is not :real or trace.lows.any(it => it.report.peak <= was.report.peak))
  })
}

// A trace changes only with its alarm, loses nothing, and gains only the real problem that was
// there.
pub fn traces_are_true(before: State, after: State) -> Bool {
  after.traces.all_changes(before.traces, ((alert_id, id), old_trace, new_trace) => {
    (some(trace), some(was)) = (new_trace, before.alarms.get(id)) else return false
    earlier = old_trace?.lows.value else []
    was.alert_id == alert_id
      and after.alarms.get(id) != was
      and (trace.lows.value == earlier
        or (was.report.label is :real and trace.lows.value == earlier + [was]))
  })
}

// ## Proposals

pub fn proposals_are_owners(before: State, after: State, tx: Tx) -> Bool {
  after.proposals.all_new_values(
    before.proposals,
    proposal => proposal.terms,
    terms => {
      alert = before.alerts.get(terms.alert_id) else return false
      alert.owner_id == tx.user_id
        and terms.proposer_id == tx.user_id
        and terms.from == alert.threshold
    },
  )
}

// The notice of problems that have joined or left the list is worked out from `missed`.
pub fn proposals_have_true_replays(before: State, after: State) -> Bool {
  after.proposals.all_changes(before.proposals, (_, old_proposal, new_proposal) => {
    (none, some(added)) = (old_proposal, new_proposal) else return true
    before.replay(added.terms.alert_id, added.terms.to)?.missed == added.terms.missed.value
  })
}

pub fn proposals_are_kept(before: State, after: State) -> Bool {
  after.proposals.all_changes(before.proposals, (_, old_proposal, new_proposal) => {
    now = new_proposal else return false
    was = old_proposal else return now.closing is none
    now == was or (was.closing is none and now.terms == was.terms)
  })
}

pub fn closings_are_allowed(before: State, after: State, tx: Tx) -> Bool {
  all_closings(before, after, (terms, closing) => {
    closing.by_id == tx.user_id and match closing.verdict {
      :adopted | :rejected => is_lead(tx)
      :withdrawn => before.alerts.get(terms.alert_id)?.owner_id == tx.user_id
    }
  })
}

pub fn closings_have_true_replays(before: State, after: State) -> Bool {
  all_closings(
    before,
    after,
    (terms, closing) => before.replay(terms.alert_id, terms.to) == closing.replay.value,
  )
}

pub fn closings_keep_the_played_down(before: State, after: State) -> Bool {
  all_closings(
    before,
    after,
    (terms, closing) => before.played_down(terms) == closing.played_down.value,
  )
}

pub fn closings_have_true_headings(before: State, after: State) -> Bool {
  all_closings(before, after, (terms, closing) => {
    alert = before.alerts.get(terms.alert_id) else return false
    closing.heading == alert.heading()
  })
}

// Tests each proposal that this change closes.
fn all_closings(before: State, after: State, is_right: fn(Terms, Closing) -> Bool) -> Bool {
  after.proposals.all_changes(before.proposals, (_, old_proposal, new_proposal) => {
    now = new_proposal else return true
    closing = now.closing else return true
    old_proposal == now or is_right(now.terms, closing)
  })
}

// A threshold that moves, moves up to what its open proposal asked for, and that's now adopted.
pub fn thresholds_follow_adoptions(before: State, after: State) -> Bool {
  after.alerts.all_changes(before.alerts, (id, old_alert, new_alert) => {
    (some(was), some(now)) = (old_alert, new_alert) else return true
    if now.threshold == was.threshold { return true }
    proposal = after.proposals.get(before.open_proposal(id) else return false) else return false
    proposal.closing?.verdict == :adopted and was.threshold < now.threshold == proposal.terms.to
  })
}

pub fn adoptions_take_effect(before: State, after: State) -> Bool {
  all_closings(before, after, (terms, closing) => {
    closing.verdict != :adopted or after.alerts.get(terms.alert_id)?.threshold == terms.to
  })
}

// ## What a reader sees

// A proposal goes on being shown with the same numbers in the same unit. Once it's closed, its
// alert's name and its ending stay the same too.
pub spec fn proposals_read_the_same(before: State, after: State) -> Bool {
  every id: Text {
    if before.proposals.row(id) is some(was)
        and before.alerts.row(was.terms.alert_id) is some(old_alert) {
      after.proposals.row(id) is some(now)
        and after.alerts.row(now.terms.alert_id) is some(new_alert)
        and now.terms == was.terms
        and now.heading(new_alert).unit == was.heading(old_alert).unit
        and (was.closing is none
          or (now == was and now.heading(new_alert) == was.heading(old_alert)))
    }
  }
}

// Once a threshold would have missed an alarm, how it read then is never lost or rewritten.
pub spec fn missed_problems_are_remembered(before: State, after: State) -> Bool {
  every alert_id: Text {
    every id: Text {
      every threshold: Reading {
        if before.as_first_missed(alert_id, id, threshold) is some(first) {
          after.as_first_missed(alert_id, id, threshold) == first
        }
      }
    }
  }
}

// Whatever anyone else does, an alarm that has a label stays just as its logger left it.
pub spec fn labelled_alarms_are_left_alone(before: State, after: State, user_id: Text) -> Bool {
  every id: Text {
    if before.alarms.row(id) is some(was)
        and was.report.label is not :unlabelled
        and was.logger_id != user_id {
      after.alarms.row(id) == was
    }
  }
}
