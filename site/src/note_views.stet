// The notes on an entry, and the forms that add one.
import locale
import widgets/dialog
import ../../src/entries { Verdict }
import ../../src/history { ShownNote }
import ../../src/notes
import ./layout { FormButtons }

pub table verdict_label(verdict: Verdict) -> Str {
  :forgotten => "The office opened it and made no entry"
  :mistyped  => "A number was mistyped"
  :mishap    => "The pouch was damaged or mislaid"
  :breach    => "Treated as a breach"
}

pub view NoteList(list: List<ShownNote>) {
  for i, note in list key i {
    <blockquote class="note">
      <p>
        if note.verdict is some(verdict) { <strong>"{verdict_label(verdict)}. "</strong> }
        {note.text}
      </p>
      <small class="muted">"{note.author} · {locale.date_time(note.at)}"</small>
    </blockquote>
  }
}

pub view AddNote(pouch_id: Text, number: Int) {
  var is_open = false

  <button
    class="link add-note screen-only"
    aria-label="Add a note to entry {number}"
    on.click={@is_open = true}
  >
    "Add a note"
  </button>
  if @is_open {
    <dialog.AlertDialog aria-label="New note" on.close={@is_open = false}>
      <form
        on.submit={
          await Server.notes.add(pouch_id, number, form)
          @is_open = false
        }
      >
        <h2>"A note on entry {number}"</h2>
        <NoteText label="Note"/>
        <FormButtons submit="Add note" on.cancel={@is_open = false}/>
      </form>
    </dialog.AlertDialog>
  }
}

pub view Explain(pouch_id: Text, number: Int, is_explained: Bool) {
  var is_open = false

  <button class="small explain screen-only" on.click={@is_open = true}>
    if is_explained { "Explain again" } else { "Explain" }
  </button>
  if @is_open {
    <dialog.AlertDialog aria-label="Explanation" on.close={@is_open = false}>
      <form
        on.submit={
          await Server.notes.explain(pouch_id, number, form)
          @is_open = false
        }
      >
        <h2>"Explain this mismatch"</h2>
        <fieldset name="verdict" class="verdicts">
          <legend>"What happened?"</legend>
          for verdict in Verdict.all {
            <label>
              <input type="radio" name="verdict" value={verdict.name} required/> {verdict_label(
                verdict
              )}
            </label>
          }
        </fieldset>
        <NoteText label="What you found, and what's been done"/>
        <FormButtons submit="Save explanation" on.cancel={@is_open = false}/>
      </form>
    </dialog.AlertDialog>
  }
}

view NoteText(label: Str) {
  <div>
    <label>
      {label}
      <textarea name="text" aria-label={label} required></textarea>
      <small>"The client can read this, and nobody can change it afterward."</small>
    </label>
  </div>
}
