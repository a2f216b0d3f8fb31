// The real problems that a proposal would have missed, had they not been deleted, relabelled or
// given a higher reading. They're found in the traces that alarms.stet leaves.
part of state

// An alarm as it was first recorded as a real problem below `threshold`, if it ever was.
pub spec fn State.as_first_missed(self, alert_id: Text, id: Text, threshold: Reading) -> Alarm? {
  earlier = @traces.row((alert_id, id))?.lows.first_where(low => low.report.peak < threshold)
  if earlier is not none { return earlier }
  if @misses(alert_id, id, threshold) { @alarms.row(id) } else { none }
}

spec fn State.misses(self, alert_id: Text, id: Text, threshold: Reading) -> Bool {
  @alarms.row(id) is some(alarm)
    and alarm.alert_id == alert_id
    and alarm.report.label is :real
    and alarm.report.peak < threshold
}

// It's as it first read when it would have been missed, says truly what it is now, and isn't
// missed.
spec fn State.is_played_down(self, listed: PlayedDown, alert_id: Text, threshold: Reading) -> Bool {
  id = listed.case.id
  @as_first_missed(alert_id, id, threshold) is some(first)
    and listed.case == @case_of(id, first)
    and listed.changed_at == @traces.row((alert_id, id))?.changed_at
    and listed.present?.label == @alarms.row(id)?.report.label
    and listed.present?.peak == @alarms.row(id)?.report.peak
    and not @misses(alert_id, id, threshold)
}

// The problems that an open proposal would have missed, apart from those that it does miss or was
// made with. The newest comes first.
pub fn State.played_down(self, terms: Terms) -> List<PlayedDown> {
  // None is left out.
  claim every id: Text {
    if @as_first_missed(terms.alert_id, id, terms.to) is not none {
      @misses(terms.alert_id, id, terms.to)
        or terms.missed.any(case => case.id == id)
        or result.any(it => it.case.id == id)
    }
  }

  // None is made up, or shown as having left the list too.
  claim every listed in result {
    @is_played_down(listed, terms.alert_id, terms.to)
      and terms.missed.all(case => case.id != listed.case.id)
  }

  made_with = Set.of(terms.missed.map(case => case.id))
  others = @traced_alarms(terms.alert_id).filter(id => not made_with.has(id))
  found = others.filter_map(id => @as_played_down(terms.alert_id, id, terms.to))
  newest_first(found)
}

fn State.traced_alarms(self, alert_id: Text) -> List<Text> {
  claim every id: Text {
    if @traces.row((alert_id, id)) is not none { result.has(id) }
  }

  @traces.all_with_key(it => it.alert, alert_id).keys().map(((_, id)) => id)
}

fn newest_first(problems: [PlayedDown]) -> List<PlayedDown> {
  claim is_permutation(result, problems)

  problems.sorted_by(it => it.case.report.fired_at).reversed()
}

fn State.as_played_down(self, alert_id: Text, id: Text, threshold: Reading) -> PlayedDown? {
  claim match result {
    some(listed) => listed.case.id == id and @is_played_down(listed, alert_id, threshold)
    none => @as_first_missed(alert_id, id, threshold) is none or @misses(alert_id, id, threshold)
  }

  trace = try @traces.get((alert_id, id))
  first = try trace.lows.first_where(low => low.report.peak < threshold)
  alarm = @alarms.get(id)
  present = alarm.map(it => Present { label: it.report.label, peak: it.report.peak })
  is_missed = present is some(now) and now.label is :real and now.peak < threshold
  if is_missed and alarm?.alert_id == alert_id { return none }
  PlayedDown { case: @case_of(id, first), changed_at: trace.changed_at, present }
}
