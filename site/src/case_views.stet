// How an alarm looks, wherever it's shown.
import icons { Icon }
import locale
import ../../share/cases { Case, PlayedDown, Report }
import ../../share/readings { Reading, written }
import ../../share/replay { survives }

pub view LabelBadge(case: Case) {
  <span
    class="badge"
    class.danger={case.report.label is :real}
    class.primary={case.report.label is :unlabelled}
  >
    {case.report.label.title}
  </span>
  if case.was_relabelled { <small class="muted">" relabelled"</small> }
}

// An unlabelled alarm is in nobody's name yet.
pub view LoggerName(case: Case) {
  if case.report.label is :unlabelled {
    <span class="muted">"Imported by {case.logged_by}"</span>
  } else {
    <span>
      {case.logged_by} if case.is_imported { " " <span class="badge">"Imported"</span> }
    </span>
  }
}

pub view WokeMark(report: Report) {
  if report.woke_someone {
    <span class="woke" role="img" aria-label="It woke someone up" title="It woke someone up">
      <Icon name={icons.moon}/>
    </span>
  }
}

pub view CaseList(cases: [Case], current: Reading, unit: Str) {
  if cases.is_empty() { return }

  <ul class="cases">
    for case in cases { <CaseItem case={case} current={current} unit={unit}/> }
  </ul>
}

pub view PlayedDownList(problems: [PlayedDown], current: Reading, unit: Str) {
  <ul class="cases">
    for problem in problems key problem.case.id {
      present = match problem.present {
        some(now) => "a {now.label.title.lower_ascii()} at {written(now.peak, unit)}"
        none => "deleted"
      }

      <CaseItem case={problem.case} current={current} unit={unit}>
        <p class="present">
          <strong>"Now {present}."</strong>
          " Last changed {locale.date_time(problem.changed_at)}."
        </p>
      </CaseItem>
    }
  </ul>
}

// A case that doesn't reach `current` is marked as already silent.
view CaseItem(case: Case, current: Reading, unit: Str, children: view()) {
  <li>
    <strong class="peak">{written(case.report.peak, unit)}</strong>
    <div>
      if not case.report.note.is_blank() { <p class="note">{case.report.note}</p> }
      <small class="about muted">
        <a href="/alarms/{case.id}">{locale.date_time(case.report.fired_at)}</a>
        <LoggerName case={case}/>
        <WokeMark report={case.report}/>
        if case.was_relabelled { <span class="badge warning">"Relabelled"</span> }
        if not survives(case, current) { <span class="badge">"Already silent"</span> }
      </small>
      children()
    </div>
  </li>
}
