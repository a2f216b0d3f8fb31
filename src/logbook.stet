// Every alarm that has been logged, a page at a time.
import fields
import text_search
import unicode
import extra/data_table { Query, ServerPage }
import server/backend { User }
import ../share/cases { Case }
import ./access
import ./state { Alarm, State }

// `was_ever_real` says that it's a real problem, or has left a trace as one.
pub data Entry {
  case: Case,
  alert_id: Text,
  alert: Text,
  unit: Text,
  may_change: Bool,
  may_delete: Bool,
  was_ever_real: Bool,
}

pub Entry is fields.Fields

fn entry(db: State, user: User, id: Str, alarm: Alarm) -> Entry {
  alert = db.alert_of(alarm.alert_id)
  Entry {
    case: db.case_of(id, alarm),
    alert_id: alarm.alert_id,
    alert: alert.details.name,
    unit: alert.details.unit,
    may_change: access.may_change_alarm(user, alarm),
    may_delete: access.may_delete_alarm(user, alarm),
    was_ever_real: alarm.report.label is :real or db.traces.has((alarm.alert_id, id)),
  }
}

export query one(user: User, db: State, id: Text) -> Entry {
  entry(db, user, id, access.alarm(db, id))
}

// The alarm to ask about, before another is logged for `fired_at`.
export query nearby(user: User, db: State, alert_id: Text, fired_at: Moment) -> Entry? {
  id = try db.nearby_alarm(alert_id, fired_at)
  entry(db, user, id, access.alarm(db, id))
}

// The filters are "alert", by id, "label", and "mine". The newest alarms come first, unless the
// query has another order.
export query page(user: User, db: State, query: Query) -> ServerPage<Entry> {
  var entries = List<Entry>()
  for row in db.alarms.all() { entries.push(entry(db, user, row.key(), row.value())) }
  apply_filters(edit entries, query)

  order = query.order("-fired_at")
  entries.sort_by(it => it.case.report.fired_at)
  match order.field {
    "alert" => entries.sort_by(it => unicode.name_key(it.alert))
    "peak" => entries.sort_by(it => it.case.report.peak)
    else => {}
  }

  if order.is_descending { entries.reverse() }
  query.page_of(entries)
}

// The alarms that have no label, by alert, with the lowest reading first. It's filtered as `page`
// is.
export query unlabelled(user: User, db: State, query: Query) -> ServerPage<Entry> {
  // Imports can leave very many, so only one alert's are held at a time.
  var ids = List<Text>()
  for (alert_id, _) in db.alerts.all()
      .to_list()
      .sorted_by(((_, alert)) => unicode.name_key(alert.details.name)) {
    var entries = List<Entry>()
    for row in db.alarms.all_with_key(it => it.alert, alert_id) {
      alarm = row.value()
      if alarm.report.label is :unlabelled { entries.push(entry(db, user, row.key(), alarm)) }
    }

    apply_filters(edit entries, query)
    entries.sort_by(it => (it.case.report.peak, it.case.report.fired_at))
    ids += entries.map(it => it.case.id)
  }

  found = query.page_of(ids)
  rows = found.rows.map(id => entry(db, user, id, access.alarm(db, id)))
  ServerPage { rows, total: found.total, query: found.query }
}

fn apply_filters(edit entries: List<Entry>, query: Query) {
  (alert_ids, labels) = (query.filter_values("alert"), query.filter_values("label"))
  if not alert_ids.is_empty() { entries.retain(it => alert_ids.has(it.alert_id)) }
  if not labels.is_empty() { entries.retain(it => labels.has(it.case.report.label.name)) }
  if query.filter_value("mine") != "" { entries.retain(it => it.may_change) }
  for word in query.search_words() {
    entries.retain(
      it => text_search.contains("{it.alert} {it.case.logged_by} {it.case.report.note}", word)
    )
  }
}
