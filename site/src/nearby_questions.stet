// Sending a new alarm, and asking about another that's near it. One that has a label gets a plain
// question, and one that has none is offered for labelling.
import calls
import locale
import ../../share/cases { Case, Report }
import ../../share/readings { written }
import ../../src/alarms
import ../../src/logbook { Entry }
import ./label_offer { LabelOffer }
import ./question { Question }

// `other` is the nearby alarm, and `typed` is what they sent.
type Asking = nothing | question(other: Entry) | offer(other: Entry, typed: Report)

pub helper alarm_sender(on.logged) {
  pub var asking = Asking.nothing

  // The id of the alarm that they've just said theirs isn't.
  var answer: Text? = none

  // The server says when to ask, since a nearer alarm can arrive while a question is up.
  pub fn send(alert_id: Text, different_from: Text?, report: Report) {
    _ = await Server.alarms.log(alert_id, report, different_from) catch e {
      if e.code != "nearby" and e.code != "unlabelled" { fail e }
      other = await Server.logbook.nearby(alert_id, report.fired_at) else fail has_just_changed()
      is_unlabelled = other.case.report.label is :unlabelled
      if e.code == "unlabelled" and not is_unlabelled { fail has_just_changed() }
      @asking = if is_unlabelled { :offer(other, report) } else { :question(other) }
      return
    }

    await on.logged()
  }

  pub fn stop_asking() { @asking = :nothing }

  pub fn say_different_from(id: Text) { (@asking, @answer) = (:nothing, id) }

  // A yes is only good for the sending that follows it.
  pub fn take_answer() -> Text? { @answer.take() }
}

// Trying again unasked would be a second save in one press, which question.stet warns of.
fn has_just_changed() -> calls.CallError {
  calls.invalid("An alarm near that time has just changed, so yours wasn't logged. Try again.")
}

// Draw this inside the form, and have its `on.click` send that again, as question.stet explains.
// That's the yes, and runs once the answer has been noted.
pub view NearbyQuestion(sender: alarm_sender, ...Question) {
  if sender.asking is :question(other) {
    <Question
      title="Is this a different alarm?"
      detail={already_logged(other)}
      accept="Yes, log it"
      decline="No, it's the same"
      on.decline={sender.stop_asking()}
      on.click={sender.say_different_from(other.case.id)}
      ...
    />
  }
}

fn already_logged(other: Entry) -> Text {
  Case { report, logged_by, .. } = other.case
  (time, reading) = (locale.date_time(report.fired_at), written(report.peak, other.unit))
  "{logged_by} has already logged one for {time}, at {reading}."
}

// Draw this outside the form, since it has a form of its own for the label, and forms can't nest.
// So its yes can't send the form again, as the question's does. It sends what the form last sent,
// and not the note in its own box.
pub view NearbyOffer(sender: alarm_sender, on.labelled) {
  if sender.asking is :offer(other, typed) {
    <LabelOffer
      other={other}
      typed={typed}
      on.labelled={await on.labelled()}
      on.different={await sender.send(other.alert_id, other.case.id, typed)}
      on.close={sender.stop_asking()}
    />
  }
}
