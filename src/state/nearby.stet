// Finding the alarms that are near a time, any of which may be the same alarm recorded twice.
part of state

// The first and the last time that are near `at`. The claims write the ten minutes out again.
fn near(at: Moment) -> (Moment, Moment) { (at - reach, at + reach) }

const reach = 10m

// The least is the nearest alarm's, or the earlier of two that are as near.
fn distance(alarm: Alarm, at: Moment) -> (Duration, Moment) {
  fired_at = alarm.report.fired_at
  (max(fired_at, at) - min(fired_at, at), fired_at)
}

// ## For logging by hand

// The id of the alert's alarm that's nearest to `at`, if any is near.
pub fn State.nearby_alarm(self, alert_id: Str, at: Moment) -> Text? {
  claim if result is some(id) { @is_between(id, alert_id, at - 10m, at + 10m) }
  claim if result is none {
    every id: Text { not @is_between(id, alert_id, at - 10m, at + 10m) }
  }

  (first, last) = near(at)
  @alarms_between(alert_id, first, last).min_by(((_, alarm)) => distance(alarm, at))?.0
}

fn State.alarms_between(self, alert_id: Text, first: Moment, last: Moment) -> List<(Text, Alarm)> {
  claim every row in result { @is_between(row.0, alert_id, first, last) }
  claim every id: Text {
    if @is_between(id, alert_id, first, last) { result.any(row => row.0 == id) }
  }

  @alarms.all_by(it => it.firing).from((alert_id, first)).through((alert_id, last)).to_list()
}

spec fn State.is_between(self, id: Text, alert_id: Str, first: Moment, last: Moment) -> Bool {
  @alarms.row(id) is some(alarm)
    and alarm.alert_id == alert_id
    and first <= alarm.report.fired_at <= last
}

// ## For importing

// What has been logged by hand near a row. Any such alarm is likely the same one, unless the row is
// `real` and they're all false alarms, which is a contradiction.
pub type HandLogged = nothing | likely_the_same | contradiction(nearest: Alarm)

// A file asks this for each row, so it reads as few alarms as it can, however many are near.
pub fn State.hand_logged_near(self, alert_id: Text, at: Moment, is_real: Bool) -> HandLogged {
  claim (result is :nothing) == @is_clear_of_hand_logged(alert_id, at)
  claim (result is :likely_the_same)
    == any id: Text { @is_hand_logged(id, alert_id, at - 10m, at + 10m, is_real) }

  (first, last) = near(at)
  if @has_hand_logged(alert_id, first, last, is_real) { return :likely_the_same }
  if not is_real { return :nothing }

  var nearest = @first_hand_logged(alert_id, first, last) else return :nothing
  earlier = @alarms.all_by(it => it.by_hand).from((alert_id, first)).through((alert_id, at))
  later = @alarms.all_by(it => it.by_hand).from((alert_id, at)).through((alert_id, last))
  for alarm in earlier.reversed().limit(1).values() + later.limit(1).values() {
    if distance(alarm, at) < distance(nearest, at) { nearest = alarm }
  }

  :contradiction(nearest)
}

fn State.has_hand_logged(
  self,
  alert_id: Text,
  first: Moment,
  last: Moment,
  only_real: Bool,
) -> Bool {
  claim result == any id: Text { @is_hand_logged(id, alert_id, first, last, only_real) }

  walk = if only_real {
    @alarms.all_by(it => it.real_by_hand)
  } else {
    @alarms.all_by(it => it.by_hand)
  }

  found = walk.from((alert_id, first)).through((alert_id, last)).limit(1).keys()
  prove every id in found { @is_hand_logged(id, alert_id, first, last, only_real) }
  not found.is_empty()
}

fn State.first_hand_logged(self, alert_id: Text, first: Moment, last: Moment) -> Alarm? {
  claim (result is none) == every id: Text {
    if @is_between(id, alert_id, first, last) { @alarms.row(id)?.import_id is not none }
  }

  walk = @alarms.all_by(it => it.by_hand).from((alert_id, first)).through((alert_id, last))
  found = walk.limit(1).to_list()
  prove every row in found {
    @is_between(row.0, alert_id, first, last) and @alarms.row(row.0)?.import_id is none
  }

  found.first()?.1
}

pub spec fn State.is_clear_of_hand_logged(self, alert_id: Text, at: Moment) -> Bool {
  every id: Text {
    if @is_between(id, alert_id, at - 10m, at + 10m) { @alarms.row(id)?.import_id is not none }
  }
}

spec fn State.is_hand_logged(
  self,
  id: Text,
  alert_id: Text,
  first: Moment,
  last: Moment,
  only_real: Bool,
) -> Bool {
  @is_between(id, alert_id, first, last)
    and @alarms.row(id) is some(alarm)
    and alarm.import_id is none
    and (not only_real or alarm.report.label is :real)
}
