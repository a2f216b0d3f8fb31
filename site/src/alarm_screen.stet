// One alarm. Whoever logged it can relabel, correct or delete it here.
import calls
import locale
import router
import widgets/dialog
import ../../share/cases { Answer, Case }
import ../../share/readings { written }
import ../../src/alarms
import ../../src/logbook { Entry }
import ./alarm_forms { CorrectionForm }
import ./case_views { LabelBadge }
import ./layout { Shell }

view AlarmScreen(id: Text) at "/alarms/{id}" in Shell {
  live entry = await Server.logbook.one(id)
  var is_correcting = false

  <title>"An alarm from {@entry.alert}"</title>
  <hgroup>
    <h1>"An alarm from " <a href="/alerts/{@entry.alert_id}">{@entry.alert}</a></h1>
    <p>"{locale.date_time(@entry.case.report.fired_at)}, logged by {@entry.case.logged_by}"</p>
  </hgroup>
  if @is_correcting {
    <CorrectionForm case={@entry.case} on.close={@is_correcting = false}/>
  } else {
    <div class="card stack form-card">
      <AlarmFacts entry={@entry}/>
      if @entry.may_change {
        <AlarmButtons
          case={@entry.case}
          was_ever_real={@entry.was_ever_real}
          on.correct={@is_correcting = true}
        />
      } else {
        <p class="muted">"Only {@entry.case.logged_by}, who logged this alarm, can relabel it."</p>
      }
    </div>
  }
}

view AlarmFacts(entry: Entry) {
  report = entry.case.report

  <dl class="facts">
    <dt>"Highest reading"</dt>
    <dd>{written(report.peak, entry.unit)}</dd>
    <dt>"Label"</dt>
    <dd><LabelBadge case={entry.case}/></dd>
    <dt>"Woke someone up"</dt>
    <dd>
      if report.woke_someone { "Yes" } else { "No" }
    </dd>
    if not report.note.is_blank() {
      <dt>"What happened"</dt>
      <dd class="note">{report.note}</dd>
    }
  </dl>
}

view AlarmButtons(case: Case, was_ever_real: Bool, on.correct) {
  live decision = calls.deciding_on(case)
  live other_label: Answer = if case.report.label is :real { :needless } else { :real }

  <div class="row">
    <button on.click={await Server.alarms.relabel(@decision.seen, @other_label)}>
      "Relabel as a {@other_label.title.lower_ascii()}"
    </button>
    <button class="ghost" on.click={on.correct()}>"Correct"</button>
    <button
      class="ghost end"
      on.click={
        detail = deletion_detail(was_ever_real)
        if await dialog.confirm(
          "Delete this alarm?",
          detail,
          accept: "Delete it",
          is_destructive: true,
        ) {
          await Server.alarms.delete(@decision.seen)
          router.replace("/alarms")
        }
      }
    >
      "Delete"
    </button>
  </div>
}

table deletion_detail(was_ever_real: Bool) -> Str {
  true  => "It has been recorded as a real problem, so proposals will still show it if they would have missed it. It won't count in their scores."
  false => "Replays will go on as if it had never fired."
}
