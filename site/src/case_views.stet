// How an alarm looks, wherever it's shown.
import icons { Icon }
import ../../share/cases { Case, Report }

pub view LabelBadge(case: Case) {
  <span class="badge" class.danger={case.report.label is :real}>{case.report.label.title}</span>
  if case.was_relabelled { <small class="muted">" relabelled"</small> }
}

pub view WokeMark(report: Report) {
  if report.woke_someone {
    <span class="woke" role="img" aria-label="It woke someone up" title="It woke someone up">
      <Icon name={icons.moon}/>
    </span>
  }
}
