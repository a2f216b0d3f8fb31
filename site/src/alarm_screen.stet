// One alarm. Whoever logged it can relabel, correct or delete it here, and anyone can give it its
// first label.
import calls
import locale
import router
import widgets/dialog
import ../../share/cases { Answer, Case }
import ../../share/readings { written }
import ../../src/alarms
import ../../src/logbook { Entry }
import ./alarm_forms { CorrectionForm }
import ./case_views { LabelBadge }
import ./label_form { LabelForm }
import ./layout { Shell }

view AlarmScreen(id: Text) at "/alarms/{id}" in Shell {
  live entry = await Server.logbook.one(id)
  var is_correcting = false

  <title>"An alarm from {@entry.alert}"</title>
  <hgroup>
    <h1>"An alarm from " <a href="/alerts/{@entry.alert_id}">{@entry.alert}</a></h1>
    <p>"{locale.date_time(@entry.case.report.fired_at)}, {source_of(@entry.case)}"</p>
  </hgroup>
  if @is_correcting {
    <CorrectionForm case={@entry.case} on.close={@is_correcting = false}/>
  } else {
    <div class="card stack form-card">
      <AlarmFacts entry={@entry}/>
      if @entry.case.report.label is :unlabelled {
        <p class="muted">"Anyone can label it, and it's then in their name."</p>
        <LabelForm id={id} alarm="this alarm" start={@entry.case.report}/>
      }
      if @entry.may_delete {
        <AlarmButtons entry={@entry} on.correct={@is_correcting = true}/>
      } else if @entry.case.report.label is not :unlabelled {
        <p class="muted">"Only {@entry.case.logged_by}, who logged this alarm, can relabel it."</p>
      }
    </div>
  }
}

fn source_of(case: Case) -> Text {
  if case.report.label is :unlabelled { return "imported by {case.logged_by}" }
  if case.is_imported {
    "imported, and logged by {case.logged_by}"
  } else {
    "logged by {case.logged_by}"
  }
}

view AlarmFacts(entry: Entry) {
  report = entry.case.report

  <dl class="facts">
    <dt>"Highest reading"</dt>
    <dd>{written(report.peak, entry.unit)}</dd>
    <dt>"Label"</dt>
    <dd><LabelBadge case={entry.case}/></dd>
    <dt>"Woke someone up"</dt>
    <dd>
      if report.woke_someone { "Yes" } else { "No" }
    </dd>
    if not report.note.is_blank() {
      <dt>"What happened"</dt>
      <dd class="note">{report.note}</dd>
    }
  </dl>
}

view AlarmButtons(entry: Entry, on.correct) {
  live decision = calls.deciding_on(entry.case)
  live other_label: Answer = if entry.case.report.label is :real { :needless } else { :real }

  <div class="row">
    if entry.may_change {
      <button on.click={await Server.alarms.relabel(@decision.seen, @other_label)}>
        "Relabel as a {@other_label.title.lower_ascii()}"
      </button>
      <button class="ghost" on.click={on.correct()}>"Correct"</button>
    }
    <button
      class="ghost end"
      on.click={
        detail = deletion_detail(entry.was_ever_real)
        if await dialog.confirm(
          "Delete this alarm?",
          detail,
          accept: "Delete it",
          is_destructive: true,
        ) {
          await Server.alarms.delete(@decision.seen)
          router.replace("/alarms")
        }
      }
    >
      "Delete"
    </button>
  </div>
}

table deletion_detail(was_ever_real: Bool) -> Str {
  true  => "It has been recorded as a real problem, so proposals will still show it if they would have missed it. It won't count in their scores."
  false => "Replays will go on as if it had never fired."
}
