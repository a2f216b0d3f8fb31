// Logging an alarm, and correcting one.
import editing { Draft }
import router
import widgets/toasts
import ../../share/cases { Case, Label, Report, answers }
import ../../share/readings { written }
import ../../src/alarms
import ../../src/alerts { Alert }
import ./kept_time { opening_time }
import ./layout { Field, LongField, Shell }
import ./nearby_questions { NearbyOffer, NearbyQuestion, alarm_sender }

// `alert` is the id of the alert to start with.
view LogAlarmScreen(alert: Text = "") at "/log" in Shell {
  live all_alerts = await Server.alerts.list()
  live choices = @all_alerts.filter(it => not it.is_retired)

  // The top bar's link takes `alert` out of the address, which mustn't start the form over.
  var first_choice = alert

  <title>"Log an alarm"</title>
  <hgroup>
    <h1>"Log an alarm"</h1>
    <p>"Every alarm that you log, needed or not, makes the next replay more honest."</p>
  </hgroup>
  if @choices.is_empty() {
    <div class="empty">
      <p>"An alarm belongs to an alert, and there are none yet."</p>
      <a class="button primary" href="/new-alert">"Add an alert"</a>
    </div>
  } else {
    <LogAlarmForm choices={@choices} first_choice={@first_choice}/>
  }
}

view LogAlarmForm(choices: List<Alert>, first_choice: Text) {
  live opened = opening_time(first_choice)
  live sender = alarm_sender(on.logged: finish("The alarm is logged."))
  var draft = Draft<Report>.blank().preset((edit new) => new.fired_at.set(@opened.at))
  var alert_id = first_choice

  fn finish(news: Str) {
    @opened.forget()
    toasts.show(news, kind: :success)
    router.push("/alarms")
  }

  <form
    class="card form-card"
    edits={edit @draft}
    key={@opened.form_key}
    on.input={@opened.keep()}
    on.submit={await @sender.send(@alert_id, @sender.take_answer(), form)}
  >
    <AlertField choices={choices} alert_id={edit @alert_id}/>
    <ReportFields report={edit @draft}/>
    <footer><button class="primary">"Log alarm"</button></footer>
    <NearbyQuestion sender={@sender} on.click={form.submit()}/>
  </form>
  <NearbyOffer sender={@sender} on.labelled={finish("The alarm is labelled.")}/>
}

view AlertField(choices: List<Alert>, edit alert_id: Text) {
  <div>
    <label>
      "Which alert fired?"
      <select value={edit @alert_id} required>
        <option value="">"Choose an alert"</option>
        for choice in choices { <option value={choice.id}>{choice.details.name}</option> }
      </select>
    </label>
    if choices.first_where(it => it.id == @alert_id) is some(alert) {
      <small class="muted">"It fires at {written(alert.threshold, alert.details.unit)}."</small>
    }
  </div>
}

pub view CorrectionForm(case: Case, on.close) {
  var draft = Draft.of(case.report)

  <form
    class="card form-card"
    edits={edit @draft}
    key={case.id}
    on.submit={
      await Server.alarms.correct(case.id, form)
      on.close()
    }
  >
    <ReportFields report={edit @draft}/>
    <footer>
      <button type="button" on.click={on.close()}>"Cancel"</button>
      <button class="primary">"Save"</button>
    </footer>
  </form>
}

view ReportFields(edit report: Draft<Report>) {
  <div class="pair">
    <Field label="When it fired" type="datetime-local" value={edit @report.fired_at} required/>
    <Field label="Highest reading" value={edit @report.peak} required/>
  </div>
  <fieldset class="pair choices">
    <legend>"Did anything really need doing?"</legend>
    for label in answers {
      <label>
        <input type="radio" value={label} checked={edit @report.label}/>
        {answer_for(label)}
      </label>
    }
  </fieldset>
  <label><input type="checkbox" checked={edit @report.woke_someone}/>"It woke someone up"</label>
  <LongField label="What happened" value={edit @report.note}/>
}

fn answer_for(label: Label) -> Str {
  if label is :real { "Yes, a real problem" } else { "No, a false alarm" }
}
