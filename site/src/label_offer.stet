// Offers an engineer an unlabelled alarm to label, in place of the one that they were logging.
import locale
import widgets/dialog
import ../../share/cases { Report }
import ../../share/readings { written }
import ../../src/logbook { Entry }
import ./label_form { LabelForm }

// `typed` is what they were logging. They can log it anyway, unless the times are the same.
pub view LabelOffer(other: Entry, typed: Report, on.labelled, on.different, on.close) {
  found = other.case.report
  is_same_time = found.fired_at == typed.fired_at
  title = if is_same_time {
    "There's already an alarm at that time"
  } else {
    "Is this a different alarm?"
  }

  start = Report {
    ..found,
    woke_someone: typed.woke_someone or found.woke_someone,
    note: if typed.note.is_blank() { found.note } else { typed.note },
  }

  <dialog.Dialog aria-label={title} on.close={on.close()}>
    <div class="stack">
      <h2>{title}</h2>
      <p>
        "{other.case.logged_by} imported one for {locale.date_time(found.fired_at)}, at {written(found.peak, other.unit)}, and it has no label yet. If it's the same, you can label it instead."
      </p>
      if not found.note.is_blank() and start.note != found.note {
        <small class="note muted">"Your note would replace this one: {found.note}"</small>
      }
      <div class="card">
        <LabelForm
          key={other.case.id}
          id={other.case.id}
          alarm="that alarm"
          start={start}
          on.labelled={await on.labelled()}
        />
      </div>
      <div class="row">
        <button class="end" autofocus on.click={on.close()}>"Cancel"</button>
        if not is_same_time {
          <button class="primary" on.click={await on.different()}>"Yes, log it"</button>
        }
      </div>
    </div>
  </dialog.Dialog>
}
