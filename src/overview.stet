// How noisy the alerts are, and which would repay tuning.
import unicode
import server/backend { Now, User }
import ../share/cases { Case }
import ../share/readings { Reading }
import ../share/replay { Score, ceiling, further_savings }
import ./alerts { Alert }
import ./state { State }

const recent = 720h  // 30 days

// The recent alarms, of every alert.
pub data Totals { alarms: Int, false_alarms: Int, needless_wakings: Int, real_problems: Int }

// The most that an alert could save without losing a real problem or an unlabelled alarm that fires
// today.
pub data Headroom { threshold: Reading, saves: Int }

// `score` is the replay at its current threshold.
pub data Standing { alert: Alert, score: Score, headroom: Headroom? }

pub data Overview { totals: Totals, standings: List<Standing> }

export query all(_user: User, db: State, now: Now) -> Overview {
  standings = db.alerts.all().map(row => standing(db, row.key(), row.value()))
  Overview {
    totals: totals_since(db, now - recent),
    standings: standings.sorted_by(it => unicode.name_key(it.alert.details.name)),
  }
}

fn totals_since(db: State, start: Moment) -> Totals {
  reports = db.alarms.all_by(it => it.fired).from(start).map(row => row.value().report)
  needless = reports.filter(report => report.label is :needless)
  Totals {
    alarms: reports.size,
    false_alarms: needless.size,
    needless_wakings: needless.count(report => report.woke_someone),
    real_problems: reports.count(report => report.label is :real),
  }
}

fn standing(db: State, id: Str, saved: state.Alert) -> Standing {
  cases = db.cases(id)
  today = replay.replay(cases, saved.threshold, saved.threshold) else panic("it isn't lower")
  Standing {
    alert: alerts.shown(db, id, saved),
    score: today.score(),
    headroom: headroom(cases, saved.threshold),
  }
}

fn headroom(cases: [Case], current: Reading) -> Headroom? {
  threshold = try ceiling(cases, current)
  saves = further_savings(cases, current, threshold)
  if saves > 0 { Headroom { threshold, saves } } else { none }
}
