// What importing a file would do to the notebook as it is. A preview shows it, and an import
// carries it out.
import fields
import unicode
import ../share/cases { Report }
import ./alarms
import ./names { as_read }
import ./pager_file { Cells, Row }
import ./state { State }

// `unlabelled` counts some of `alarms`. It doesn't fit if they would take the alert past its limit.
pub data Gain { key alert_id: Text, alert: Text, alarms: Int, unlabelled: Int, fits: Bool }

pub Gain is fields.Fields

// Why a row is skipped, or is a mistake.
pub data Remark { line: Int, reason: Text }

pub Remark is fields.Fields

// This is compared when it's confirmed, so it has nothing that can change without the outcome, such
// as how many alarms an alert has. `refusal` says why the file can't be imported, if it can't.
pub data Preview {
  gains: List<Gain>,
  skipped: List<Remark>,
  mistakes: List<Remark>,
  refusal: Text?,
}

// How many alarms it says that an alert would gain.
pub spec fn Preview.gain_of(self, alert_id: Text) -> Int { gain_in(@gains, alert_id) }

spec fn gain_in(gains: [Gain], alert_id: Text) -> Int {
  gains.first_where(it => it.alert_id == alert_id)?.alarms else 0
}

pub data Addition { alert_id: Text, report: Report }
pub data Plan { preview: Preview, additions: List<Addition> }

type Fate = added(Addition) | skipped(reason: Text) | mistaken(reason: Text)

pub fn plan(db: State, rows: [Row], now: Moment) -> Plan {
  claim every addition in result.additions { may_add(db, addition, now) }
  claim every alert_id: Text {
    result.preview.gain_of(alert_id) == result.additions.count(it => it.alert_id == alert_id)
  }

  claim if result.preview.refusal is none {
    result.preview.mistakes.is_empty() and every addition in result.additions {
      db.places_taken(addition.alert_id) + result.preview.gain_of(addition.alert_id) <= 10_000
    }
  }

  alert_ids = alerts_in_use(db)
  var additions = List<Addition>(), skipped = List<Remark>(), mistakes = List<Remark>()
  var lines = Map<(Text, Moment), Int>()  // of the additions, by alert and time
  for row in rows {
    invariant every addition in additions { may_add(db, addition, now) }

    fate: Fate = match row.content {
      :garbled(reason) => :mistaken(reason)
      :cells(cells) => fate_of(db, alert_ids, lines, cells, now) catch e { :mistaken(e.message) }
    }

    match fate {
      :added(addition) => {
        lines[(addition.alert_id, addition.report.fired_at)] = row.line
        additions.push(addition)
      }
      :skipped(reason) => skipped.push(Remark { line: row.line, reason })
      :mistaken(reason) => mistakes.push(Remark { line: row.line, reason })
    }
  }

  gains = gains_from(db, additions)
  Plan {
    preview: Preview { refusal: refusal_for(gains, mistakes), gains, skipped, mistakes },
    additions,
  }
}

// Logging wouldn't refuse its alert, its reading or its time, and nobody has logged it by hand.
pub spec fn may_add(db: State, addition: Addition, now: Moment) -> Bool {
  db.alerts.row(addition.alert_id) is some(alert)
    and not alert.is_retired
    and addition.report.peak >= alert.first_threshold
    and addition.report.fired_at.ms() >= 946_684_800_000
    and addition.report.fired_at <= now + 5m
    and db.is_clear_of_hand_logged(addition.alert_id, addition.report.fired_at)
}

// Their ids, by their names. Two from an early release can have names that read alike, so each is
// also there under its own spelling.
fn alerts_in_use(db: State) -> Map<Text, Text> {
  claim every _, id in result { db.alerts.row(id)?.is_retired == false }

  in_use = db.alerts.all().to_list().filter(((_, alert)) => not alert.is_retired)
  var ids = Map.of(in_use, ((id, alert)) => (as_read(alert.details.name), id))
  for (id, alert) in in_use { ids[unicode.name_key(alert.details.name)] = id }
  ids
}

// It fails for a mistake. A row that's skipped is read no further.
fn fate_of(
  db: State,
  alert_ids: Map<Text, Text>,
  lines: Map<(Text, Moment), Int>,
  cells: Cells,
  now: Moment,
) -> Fate {
  proved require every _, id in alert_ids { db.alerts.row(id)?.is_retired == false }
  claim if succeeds and result is :added(addition) { may_add(db, addition, now) }

  alert_id = alert_ids.get(unicode.name_key(cells.alert))
    else alert_ids.get(as_read(cells.alert))
    else return :skipped("No alert in use is named “{shortened(cells.alert)}”.")
  fired_at = cells.time()
  if db.alarms.find(it => it.firing, (alert_id, fired_at)) is not none {
    return :skipped("Its alert already has an alarm at that time.")
  }

  if lines.get((alert_id, fired_at)) is some(line) {
    return :skipped("Line {line} has the same alert and time.")
  }

  if db.has_hand_logged_near(alert_id, fired_at) {
    return :skipped("An alarm was logged by hand within ten minutes of it.")
  }

  report = cells.report()
  alarms.check_report(db.alert_of(alert_id), report, now)
  :added(Addition { alert_id, report })
}

// A preview is sent back along with its file, so it mustn't be nearly as large.
fn shortened(name: Str) -> Text {
  if name.size <= 80 { name } else { "{name.first_bytes(80)}…" }
}

// In the order of the alerts' names.
fn gains_from(db: State, additions: [Addition]) -> List<Gain> {
  claim every gain in result {
    gain.alarms == additions.count(it => it.alert_id == gain.alert_id)
      and gain.unlabelled
        == additions.count(it => it.alert_id == gain.alert_id and it.report.label is :unlabelled)
      and gain.fits == (db.places_taken(gain.alert_id) + gain.alarms <= 10_000)
  }

  claim every addition in additions { result.any(gain => gain.alert_id == addition.alert_id) }

  var counts = Map<Text, (Int, Int)>()
  for done, addition in additions {
    invariant every id: Text {
      (counts.get(id) else (0, 0))
        == (
          additions[..done].count(it => it.alert_id == id),
          additions[..done].count(it => it.alert_id == id and it.report.label is :unlabelled),
        )
    }

    invariant every earlier in additions[..done] { counts.has(earlier.alert_id) }

    edit count = counts.get_or_insert(addition.alert_id, (0, 0))
    count.0 += 1
    if addition.report.label is :unlabelled { count.1 += 1 }
  }

  gains = counts.map((alert_id, count) => Gain {
    alert_id,
    alert: db.alert_of(alert_id).details.name,
    alarms: count.0,
    unlabelled: count.1,
    fits: db.alarms_held(alert_id) + count.0 <= alarms.most_alarms,
  })

  gains.sorted_by(gain => unicode.name_key(gain.alert))
}

fn refusal_for(gains: [Gain], mistakes: [Remark]) -> Text? {
  if not mistakes.is_empty() {
    return "Nothing can be imported, since the file has {mistakes.size.with_noun("mistake", "mistakes")}."
  }

  if gains.first_where(gain => not gain.fits) is some(gain) {
    return "Nothing can be imported, since {gain.alert} would go past its limit of {alarms.most_alarms.with_commas()} alarms, counting deleted real problems."
  }

  if gains.is_empty() { "This file has nothing to add." } else { none }
}
