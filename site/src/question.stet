// A question that the server has asked by refusing a form.
import widgets/dialog

// Draw it inside the form, and have its `on.click`, which is the yes, send the form again. The page
// judges what was typed by the first save of each press, so a handler that went on to save after a
// `dialog.confirm` would be followed by a notice that the text may not have been saved.
pub view Question(title: Str, detail: Str, accept: Str, decline: Str, on.decline, ...button) {
  <dialog.AlertDialog class="confirm" aria-label={title} on.close={on.decline()}>
    <h2>{title}</h2>
    <p>{detail}</p>
    <div class="confirm-buttons">
      <button type="button" autofocus on.click={on.decline()}>{decline}</button>
      <button type="button" class="primary" ...>{accept}</button>
    </div>
  </dialog.AlertDialog>
}
