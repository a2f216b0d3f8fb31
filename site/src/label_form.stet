// Gives an unlabelled alarm its first label, in one press.
import widgets/toasts
import ../../share/cases { Answer, Note, Report, answers }
import ../../src/alarms

// `start` has the note, and whether it woke someone, to begin with. `alarm` tells its controls from
// those of other alarms.
pub view LabelForm(id: Text, alarm: Str, start: Report, on.labelled) {
  fn save(label: Answer, woke_someone: Bool, note: Note) {
    await Server.alarms.label(id, label, woke_someone, note) catch e {
      if e.code != "labelled" and e.kind is not :not_found { fail e }

      // The form goes once the page hears that it was labelled or deleted, and would take a message
      // with it.
      return toasts.show(e.message, kind: :error)
    }

    await on.labelled()
  }

  // Enter in a field presses a form's first submit button, so neither label's button is one.
  // allow(unchecked-edit): An unlabelled alarm never changes, and a second label is refused.
  <form class="labelling" aria-label="Label {alarm}" on.submit={}>
    <textarea
      name="note"
      rows="1"
      aria-label="What happened: {alarm}"
      placeholder="What happened"
      value={start.note}
    ></textarea>
    <label>
      <input type="checkbox" name="woke_someone" checked={start.woke_someone}/>"Woke someone"
    </label>
    <div class="row">
      for label in answers {
        <button
          type="button"
          class="small"
          aria-label="{label.title}: {alarm}"
          on.click={await save(label, form)}
        >
          {label.title}
        </button>
      }
    </div>
  </form>
}
