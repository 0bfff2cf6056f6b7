// The parts that forms are made of.
import widgets/dialog

// An input and its label. If what's typed is refused, Stet puts the reason after the label, inside
// the div.
pub view Field(label: Str, ...input) {<div><label>{label} <input .../></label></div>}

pub view NotesField(label: Str, ...textarea) {
  <div><label>{label} <textarea rows="3" ...></textarea></label></div>
}

pub view FormDialog(title: Str, children: view(), on.close) {
  <dialog.AlertDialog aria-label={title} class="form-dialog" on.close={on.close()}>
    <h2>{title}</h2>
    children()
  </dialog.AlertDialog>
}

pub view FormButtons(submit: Str, on.cancel) {
  <footer>
    <button type="button" on.click={on.cancel()}>"Cancel"</button>
    <button class="primary">{submit}</button>
  </footer>
}

// If a field's lock comes after something was typed in it, it stays open until that's put back,
// since the form couldn't be saved otherwise.
pub fn is_read_only(is_locked: Bool, typed: Str, saved: Str) -> Bool {
  is_locked and typed == saved
}
