// Logging an alarm, and correcting one.
import calls
import editing { Draft }
import locale
import router
import widgets/toasts
import ../../share/cases { Case, Label, Report, answers }
import ../../share/readings { written }
import ../../src/alarms
import ../../src/alerts { Alert }
import ../../src/logbook { Entry }
import ./kept_time
import ./label_offer { LabelOffer }
import ./layout { Field, LongField, Shell }
import ./question { Question }

// `alert` is the id of the alert to start with.
view LogAlarmScreen(alert: Text = "") at "/log" in Shell {
  live all_alerts = await Server.alerts.list()
  live choices = @all_alerts.filter(it => not it.is_retired)

  // The top bar's link takes `alert` out of the address, which mustn't start the form over.
  var first_choice = alert

  <title>"Log an alarm"</title>
  <hgroup>
    <h1>"Log an alarm"</h1>
    <p>"Every alarm that you log, needed or not, makes the next replay more honest."</p>
  </hgroup>
  if @choices.is_empty() {
    <div class="empty">
      <p>"An alarm belongs to an alert, and there are none yet."</p>
      <a class="button primary" href="/new-alert">"Add an alert"</a>
    </div>
  } else {
    <LogAlarmForm choices={@choices} first_choice={@first_choice}/>
  }
}

view LogAlarmForm(choices: List<Alert>, first_choice: Text) {
  // This is in the form's key, so the page puts entries back only beside the time that they had.
  var opened_at = kept_time.get(first_choice) else this_minute()
  var has_entries = false
  var draft = Draft<Report>.blank().preset((edit new) => new.fired_at.set(@opened_at))
  var alert_id = first_choice
  live chosen = choices.first_where(it => it.id == @alert_id)

  // The alarm that they're being asked about with what they sent, and then the one that they've
  // said theirs isn't.
  var nearby: (Entry, Report)? = none
  var answered: Text? = none

  // The page enters whatever it has kept just after the first draw. If there's none, the form is
  // fresh.
  task start_at_present {
    await sleep(0ms)
    if not @has_entries { @opened_at = this_minute() }
  }

  fn finish(news: Str) {
    kept_time.forget(first_choice)
    toasts.show(news, kind: :success)
    router.push("/alarms")
  }

  // The server says when to ask, since a nearer alarm can arrive while a question is up.
  fn log(to_alert: Text, different_from: Text?, report: Report) {
    _ = await Server.alarms.log(to_alert, report, different_from) catch e {
      if e.code != "nearby" and e.code != "unlabelled" { fail e }
      other = await Server.logbook.nearby(to_alert, report.fired_at) else fail has_just_changed()
      if e.code == "unlabelled" and other.case.report.label is not :unlabelled {
        fail has_just_changed()
      }

      @nearby = (other, report)
      return
    }

    finish("The alarm is logged.")
  }

  <form
    class="card form-card"
    edits={edit @draft}
    key="{first_choice} {@opened_at}"
    on.input={
      @has_entries = true
      kept_time.set(first_choice, @opened_at)
    }
    on.submit={await log(@alert_id, @answered.take(), form)}
  >
    <div>
      <label>
        "Which alert fired?"
        <select value={edit @alert_id} required>
          <option value="">"Choose an alert"</option>
          for choice in choices { <option value={choice.id}>{choice.details.name}</option> }
        </select>
      </label>
      if @chosen is some(alert) {
        <small class="muted">"It fires at {written(alert.threshold, alert.details.unit)}."</small>
      }
    </div>
    <ReportFields report={edit @draft}/>
    <footer><button class="primary">"Log alarm"</button></footer>
    if @nearby is some((other, _)) and other.case.report.label is not :unlabelled {
      <Question
        title="Is this a different alarm?"
        detail={already_logged(other)}
        accept="Yes, log it"
        decline="No, it's the same"
        on.decline={@nearby = none}
        on.click={
          (@nearby, @answered) = (none, other.case.id)
          form.submit()
        }
      />
    }
  </form>
  if @nearby is some((other, typed)) and other.case.report.label is :unlabelled {
    <LabelOffer
      other={other}
      typed={typed}
      on.labelled={finish("The alarm is labelled.")}
      on.different={await log(other.alert_id, other.case.id, typed)}
      on.close={@nearby = none}
    />
  }
}

// Trying again unasked would be a second save in one press, which question.stet warns of.
fn has_just_changed() -> calls.CallError {
  calls.invalid("An alarm near that time has just changed, so yours wasn't logged. Try again.")
}

fn already_logged(other: Entry) -> Text {
  Case { report, logged_by, .. } = other.case
  (time, reading) = (locale.date_time(report.fired_at), written(report.peak, other.unit))
  "{logged_by} has already logged one for {time}, at {reading}."
}

// The field for a time has no seconds.
fn this_minute() -> Moment {
  now = Clock.now()
  Moment.checked_from_ms(now.ms() - now.ms().floor_mod(60_000)) else now
}

pub view CorrectionForm(case: Case, on.close) {
  var draft = Draft.of(case.report)

  <form
    class="card form-card"
    edits={edit @draft}
    key={case.id}
    on.submit={
      await Server.alarms.correct(case.id, form)
      on.close()
    }
  >
    <ReportFields report={edit @draft}/>
    <footer>
      <button type="button" on.click={on.close()}>"Cancel"</button>
      <button class="primary">"Save"</button>
    </footer>
  </form>
}

view ReportFields(edit report: Draft<Report>) {
  <div class="pair">
    <Field label="When it fired" type="datetime-local" value={edit @report.fired_at} required/>
    <Field label="Highest reading" value={edit @report.peak} required/>
  </div>
  <fieldset class="pair choices">
    <legend>"Did anything really need doing?"</legend>
    for label in answers {
      <label>
        <input type="radio" value={label} checked={edit @report.label}/>
        {answer_for(label)}
      </label>
    }
  </fieldset>
  <label><input type="checkbox" checked={edit @report.woke_someone}/>"It woke someone up"</label>
  <LongField label="What happened" value={edit @report.note}/>
}

fn answer_for(label: Label) -> Str {
  if label is :real { "Yes, a real problem" } else { "No, a false alarm" }
}
