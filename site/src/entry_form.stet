// The dialog around an entry's fields.
import widgets/dialog
import ./entry_draft { dialog_draft }
import ./layout { FormButtons }

// A screen reader calls the dialog `label`.
pub view EntryForm(draft: dialog_draft, label: Str, title: Str, children: view(), ...form) {
  <dialog.AlertDialog aria-label={label} on.close={draft.close()}>
    <form ...>
      <hgroup>
        <h2>{title}</h2><p>"{draft.details.property}, on hook {draft.details.hook}"</p>
      </hgroup>
      children()
      <FormButtons submit="Continue" on.cancel={draft.close()}/>
    </form>
  </dialog.AlertDialog>
}
