// Which alarm a file's row is about, though that alarm's time may have been corrected since.
//
// A row matches an alarm of its alert by one of three kinds of time, which are tried in this order:
// 1. The time that the alarm has now.
// 2. Its *imported time*, which it came in with. The first correction of its time keeps that in
//    `Alarm.moved_from` (alarms.stet), and it never changes.
// 3. A *matched time*, which it had been moved to when a file with that time was imported. That
//    import keeps it in `State.matched_times`, so that the row still matches after another move. An
//    alarm can have many, and they mean nothing once it's deleted.
//
// Any other time that an alarm once had is forgotten, since no imported file had it.
part of state

// If it was moved before `moved_from` was kept, this is the time that it was left at.
pub fn Alarm.imported_time(self) -> Moment? {
  if @import_id is none { none } else { @moved_from else @report.fired_at }
}

// `firing` is the row's, and `alarm` is what it matches.
pub data Match { firing: Firing, alarm_id: Text, alarm: Alarm }

pub fn State.match_for(self, firing: Firing) -> Match? {
  claim if result is some(it) { it.firing == firing and @alarms.row(it.alarm_id) == it.alarm }

  (alarm_id, alarm) = try (@alarms.find(it => it.firing, firing)
    else @alarms.find(it => it.imported_firing, firing)
    else @alarm_by_matched_time(firing))
  Match { firing, alarm_id, alarm }
}

fn State.alarm_by_matched_time(self, firing: Firing) -> (Text, Alarm)? {
  id = try @matched_times.get(firing)
  (id, try @alarms.get(id))
}

// Whether the row has the second or the third kind of time.
pub fn Match.is_by_earlier_time(self) -> Bool { @alarm.firing() != @firing }

pub data MatchedTime { firing: Firing, alarm_id: Text }

// What importing the row has to keep, if it has the time that an imported alarm has been moved to.
pub fn Match.time_to_keep(self) -> MatchedTime? {
  if @is_by_earlier_time() or (try @alarm.imported_time()) == @firing.1 { return none }
  MatchedTime { firing: @firing, alarm_id: @alarm_id }
}

pub fn State.is_imported_alarm_at(self, id: Text, firing: Firing) -> Bool {
  @alarms.get(id) is some(alarm)
    and alarm.import_id is not none
    and (alarm.alert_id, alarm.report.fired_at) == firing
}

// No alarm of the alert was imported with that time, wherever it has been moved since.
pub spec fn State.is_new_to_imports(self, alert_id: Text, at: Moment) -> Bool {
  every id: Text {
    if @alarms.row(id) is some(alarm) and alarm.alert_id == alert_id { alarm.imported_time() != at }
  }
}
