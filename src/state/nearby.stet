// Finding an alert's alarms by their time.
part of state

// The id of the alert's alarm that's nearest to `at`, if any is within ten minutes. Of two that are
// as near, it's the earlier.
pub fn State.nearby_alarm(self, alert_id: Str, at: Moment) -> Text? {
  claim if result is some(id) { @is_between(id, alert_id, at - 10m, at + 10m) }
  claim if result is none {
    every id: Text { not @is_between(id, alert_id, at - 10m, at + 10m) }
  }

  nearby = @alarms_between(alert_id, at - 10m, at + 10m)
  nearby.min_by(((_, alarm)) => (distance(alarm.report.fired_at, at), alarm.report.fired_at))?.0
}

spec fn State.is_between(self, id: Text, alert_id: Str, first: Moment, last: Moment) -> Bool {
  @alarms.row(id) is some(alarm)
    and alarm.alert_id == alert_id
    and first <= alarm.report.fired_at <= last
}

fn State.alarms_between(self, alert_id: Text, first: Moment, last: Moment) -> List<(Text, Alarm)> {
  claim every row in result { @is_between(row.0, alert_id, first, last) }
  claim every id: Text {
    if @is_between(id, alert_id, first, last) { result.any(row => row.0 == id) }
  }

  @alarms.all_by(it => it.firing).from((alert_id, first)).through((alert_id, last)).to_list()
}

// Whether an alarm that wasn't imported is within ten minutes of `at`.
pub fn State.has_hand_logged_near(self, alert_id: Text, at: Moment) -> Bool {
  claim result or @is_clear_of_hand_logged(alert_id, at)

  near = @alarms.all_by(it => it.by_hand).from((alert_id, at - 10m)).through((alert_id, at + 10m))
  not near.limit(1).keys().is_empty()
}

pub spec fn State.is_clear_of_hand_logged(self, alert_id: Text, at: Moment) -> Bool {
  every id: Text {
    if @is_between(id, alert_id, at - 10m, at + 10m) { @alarms.row(id)?.import_id is not none }
  }
}

// Whether a real problem that wasn't imported is within ten minutes of `at`.
pub fn State.has_real_hand_logged_near(self, alert_id: Text, at: Moment) -> Bool {
  claim result == any id: Text { @is_real_hand_logged_near(id, alert_id, at) }

  near =
    @alarms.all_by(it => it.real_by_hand).from((alert_id, at - 10m)).through((alert_id, at + 10m))
  found = near.limit(1).keys()
  prove every id in found { @is_real_hand_logged_near(id, alert_id, at) }
  not found.is_empty()
}

spec fn State.is_real_hand_logged_near(self, id: Text, alert_id: Text, at: Moment) -> Bool {
  @is_between(id, alert_id, at - 10m, at + 10m)
    and @alarms.row(id) is some(alarm)
    and alarm.import_id is none
    and alarm.report.label is :real
}

// The nearest alarm within ten minutes of `at` that wasn't imported, or the earlier of two. A file
// asks this for each row, so it reads only the one on each side.
pub fn State.nearest_hand_logged(self, alert_id: Text, at: Moment) -> Alarm? {
  earlier = @alarms.all_by(it => it.by_hand).from((alert_id, at - 10m)).through((alert_id, at))
  later = @alarms.all_by(it => it.by_hand).from((alert_id, at)).through((alert_id, at + 10m))
  neighbours = earlier.reversed().limit(1).values() + later.limit(1).values()
  neighbours.min_by(it => (distance(it.report.fired_at, at), it.report.fired_at))
}

fn distance(a: Moment, b: Moment) -> Duration { max(a, b) - min(a, b) }
