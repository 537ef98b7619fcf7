// The frame of every dialog that adds or edits something.
import widgets/dialog

// Any other attributes are the form's, such as `edits` and `on.submit`. With `needs_answer`, a
// click outside doesn't close it.
pub view FormDialog(
  title: Str,
  save_label: Str = "Save",
  needs_answer: Bool = false,
  on.close,
  children: view(),
  ...form,
) {
  <Modal title={title} needs_answer={needs_answer} on.close={on.close()}>
    <form ...>
      <h2>{title}</h2>
      children()
      <footer>
        <button type="button" on.click={on.close()}>"Cancel"</button>
        <button class="primary">{save_label}</button>
      </footer>
    </form>
  </Modal>
}

view Modal(title: Str, needs_answer: Bool, on.close, children: view()) {
  if needs_answer {
    <dialog.AlertDialog aria-label={title} on.close={on.close()}>children()</dialog.AlertDialog>
  } else {
    <dialog.Dialog aria-label={title} on.close={on.close()}>children()</dialog.Dialog>
  }
}
