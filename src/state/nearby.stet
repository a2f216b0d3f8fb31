// Finding the alarms that are near a time, any of which may be the same alarm recorded twice.
part of state

// How near is near, either way, with exactly this much included. The claims write it out again.
const reach = 10m

// The first and the last firing that are near this one.
fn reach_of(firing: Firing) -> (Firing, Firing) {
  (alert_id, at) = firing
  ((alert_id, at - reach), (alert_id, at + reach))
}

// The least is the nearest alarm's, or the earlier of two that are as near.
fn distance(alarm: Alarm, at: Moment) -> (Duration, Moment) {
  fired_at = alarm.report.fired_at
  (max(fired_at, at) - min(fired_at, at), fired_at)
}

// ## For logging by hand

// The id of the alert's alarm that's nearest to `at`, if any is near.
pub fn State.nearby_alarm(self, alert_id: Str, at: Moment) -> Text? {
  claim if result is some(id) { @is_between(id, alert_id, at - 10m, at + 10m) }
  claim if result is none {
    every id: Text { not @is_between(id, alert_id, at - 10m, at + 10m) }
  }

  @alarms_near(alert_id, at).min_by(((_, alarm)) => distance(alarm, at))?.0
}

fn State.alarms_near(self, alert_id: Text, at: Moment) -> List<(Text, Alarm)> {
  claim every row in result { @is_between(row.0, alert_id, at - 10m, at + 10m) }
  claim every id: Text {
    if @is_between(id, alert_id, at - 10m, at + 10m) { result.any(row => row.0 == id) }
  }

  (first, last) = reach_of((alert_id, at))
  @alarms.all_by(it => it.firing).from(first).through(last).to_list()
}

spec fn State.is_between(self, id: Text, alert_id: Str, first: Moment, last: Moment) -> Bool {
  @alarms.row(id) is some(alarm)
    and alarm.alert_id == alert_id
    and first <= alarm.report.fired_at <= last
}

// ## For importing

// What has been logged by hand near a row. Only false alarms, and no real problem, contradict a row
// that's `real`.
pub type HandLogged = nothing | likely_the_same | contradiction(nearest: Alarm)

// A file asks this for each row, so it reads as few alarms as it can, however many are near.
pub fn State.hand_logged_near(self, firing: Firing, is_real: Bool) -> HandLogged {
  spec alert_id = firing.0
  spec at = firing.1

  claim (result is :nothing) == @is_clear_of_hand_logged(alert_id, at)
  claim (result is :contradiction(_))
    == (is_real
      and not @is_clear_of_hand_logged(alert_id, at)
      and not any id: Text { @is_real_hand_logged_near(id, alert_id, at) })

  (first, last) = reach_of(firing)
  earliest = @alarms.all_by(it => it.by_hand).from(first).through(last).limit(1).values()
  var nearest = earliest.first() else return :nothing
  if not is_real { return :likely_the_same }

  real = @alarms.all_by(it => it.real_by_hand).from(first).through(last).limit(1).keys()
  prove every id in real { @is_real_hand_logged_near(id, alert_id, at) }
  if not real.is_empty() { return :likely_the_same }

  earlier = @alarms.all_by(it => it.by_hand).from(first).through(firing).reversed()
  later = @alarms.all_by(it => it.by_hand).from(firing).through(last)
  for alarm in earlier.limit(1).values() + later.limit(1).values() {
    if distance(alarm, firing.1) < distance(nearest, firing.1) { nearest = alarm }
  }

  :contradiction(nearest)
}

pub spec fn State.is_clear_of_hand_logged(self, alert_id: Text, at: Moment) -> Bool {
  every id: Text {
    if @is_between(id, alert_id, at - 10m, at + 10m) { @alarms.row(id)?.import_id is not none }
  }
}

spec fn State.is_real_hand_logged_near(self, id: Text, alert_id: Text, at: Moment) -> Bool {
  @is_between(id, alert_id, at - 10m, at + 10m)
    and @alarms.row(id) is some(alarm)
    and alarm.import_id is none
    and alarm.report.label is :real
}
