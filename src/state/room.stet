// How much of an alert's room for alarms is taken, and the proof that editing one takes no more.
part of state

// How many alarms count toward an alert's limit. A proposal can hold any of them.
pub fn State.alarms_held(self, alert_id: Str) -> Int {
  // The store's counts stop far past the limit.
  claim result == @room_taken(alert_id) or min(result, @room_taken(alert_id)) >= 1 << 50

  present = @alarms.count_by(it => it.alert, alert_id)
  prove present == min(@alarm_count(alert_id), 1 << 50)
  deleted = @traces.count_by(it => it.deleted, alert_id)
  prove deleted == min(@deleted_count(alert_id), 1 << 50)
  present + deleted
}

pub spec fn State.room_taken(self, alert_id: Str) -> Int {
  @alarm_count(alert_id) + @deleted_count(alert_id)
}

spec fn State.deleted_count(self, alert_id: Str) -> Int { @deleted_of(alert_id).size() }

spec fn State.deleted_of(self, alert_id: Str) -> SpecMap<(Text, Text), Trace> {
  @traces.contents().filter((key, trace) => key.0 == alert_id and trace.is_deleted)
}

pub spec fn State.alarm_count(self, alert_id: Str) -> Int { @alarms_of(alert_id).size() }

pub spec fn State.alarms_of(self, alert_id: Str) -> SpecMap<Text, Alarm> {
  @alarms.contents().filter((_, alarm) => alarm.alert_id == alert_id)
}

// Editing an alarm of `edited_alert`, and leaving its trace, takes none of any alert's room.
pub proof fn editing_takes_no_room(
  before: State,
  after: State,
  edited_alert: Text,
  id: Text,
  alert_id: Text,
) {
  spec key = (edited_alert, id)

  require after.alarms.differs_only_at(before.alarms, id)
    and before.alarms.row(id)?.alert_id == edited_alert
    and after.alarms.row(id)?.alert_id == edited_alert
  require after.traces.differs_only_at(before.traces, key)
    and (after.traces.row(key) == before.traces.row(key)
      or after.traces.row(key)?.is_deleted == false)

  claim after.alarm_count(alert_id) == before.alarm_count(alert_id)
  claim after.room_taken(alert_id) <= before.room_taken(alert_id)

  if alert_id == edited_alert and after.alarms.row(id) is some(alarm) {
    prove after.alarms_of(alert_id) == before.alarms_of(alert_id).with_entry(id, alarm)
  } else {
    prove after.alarms_of(alert_id) == before.alarms_of(alert_id)
  }

  prove after.deleted_of(alert_id) == before.deleted_of(alert_id)
    or after.deleted_of(alert_id) == before.deleted_of(alert_id).without(key)
}
