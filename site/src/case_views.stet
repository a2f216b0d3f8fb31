// How an alarm looks, wherever it's shown.
import icons { Icon }
import locale
import ../../share/cases { Case, Report }
import ../../share/readings { Reading, written }
import ../../share/replay { survives }

pub view LabelBadge(case: Case) {
  <span class="badge" class.danger={case.report.label is :real}>{case.report.label.title}</span>
  if case.was_relabelled { <small class="muted">" relabelled"</small> }
}

pub view WokeMark(report: Report) {
  if report.woke_someone {
    <span class="woke" role="img" aria-label="It woke someone up" title="It woke someone up">
      <Icon name={icons.moon}/>
    </span>
  }
}

// The cases that don't reach `current` are marked as already silent.
pub view CaseList(cases: [Case], current: Reading, unit: Str) {
  if cases.is_empty() { return }

  <ul class="cases">
    for case in cases {
      <li>
        <strong class="peak">{written(case.report.peak, unit)}</strong>
        <div>
          if not case.report.note.is_blank() { <p class="note">{case.report.note}</p> }
          <small class="about muted">
            <a href="/alarms/{case.id}">{locale.date_time(case.report.fired_at)}</a>
            <span>{case.logged_by}</span>
            <WokeMark report={case.report}/>
            if case.was_relabelled { <span class="badge warning">"Relabelled"</span> }
            if not survives(case, current) { <span class="badge">"Already silent"</span> }
          </small>
        </div>
      </li>
    }
  </ul>
}
