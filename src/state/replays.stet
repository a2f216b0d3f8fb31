// An alert's alarms, as a replay is given them.
part of state

// An alert's alarms, newest first.
pub fn State.cases(self, alert_id: Str) -> List<Case> {
  // None is left out.
  claim every id: Text {
    if @alarms.row(id) is some(alarm) and alarm.alert_id == alert_id {
      result.any(case => case.id == id and case.report == alarm.report)
    }
  }

  // None is another alert's, or made up, and each is as it was logged.
  claim every case in result {
    @alarms.row(case.id) is some(alarm)
      and alarm.alert_id == alert_id
      and case.report == alarm.report
      and case.logged_by == (@names.row(alarm.logger_id) else "")
      and case.was_relabelled == alarm.was_relabelled
      and case.is_imported == (alarm.import_id is not none)
  }

  // None is listed twice.
  claim result.all_distinct(case => case.id)

  // The newest comes first.
  claim every i in 1..result.size {
    result[i - 1].report.fired_at.ms() >= result[i].report.fired_at.ms()
  }

  logged = @alarms.all_with_key(it => it.alert, alert_id).to_list()
  logged.map(((id, alarm)) => @case_of(id, alarm)).sorted_by(case => -case.report.fired_at.ms())
}

// It's none if there's no such alert, or if the threshold is below its current one.
pub fn State.replay(self, alert_id: Str, threshold: Reading) -> Replay? {
  claim (result is not none)
    == (@alerts.row(alert_id) is some(found) and found.threshold <= threshold)
  claim if @alerts.row(alert_id) is some(found) {
    result == replay(@cases(alert_id), found.threshold, threshold)
  }

  alert = try @alerts.get(alert_id)
  replay(@cases(alert_id), alert.threshold, threshold)
}
