// Keeping an entry from being saved unawares once someone else's entry or correction has overtaken
// it. Each is sent with a position of its pouch's log, and the server refuses one that's out of
// date. The helpers here choose that position.
//
// There are two, since a dialog has a moment at which its entry began, and reasons that are worth
// keeping. A row of the round is there all day, and has only a number, which has to be read afresh.
//
// calls.deciding_on would do neither job alone, since it forgets an old change, and misses one
// that's made while the person is signed out.
import calls { CallError, Seen }
import ../../src/cabinet { Summary }
import ../../src/logbook { LogPosition }
import ./entry_wording { read_back }

fn position_of(pouch: Summary) -> LogPosition {
  Summary { id, entry_count, details, correction_count, .. } = pouch
  LogPosition { pouch_id: id, entry_count, details, correction_count }
}

// A dialog holds the position from when it opened, until a refusal has told its author of a change.
pub helper dialog_draft(pouch: Summary, on.close) {
  pub live details = pouch.details
  var position = position_of(pouch)
  var was_told = false

  // This is a task because `send` only sees the pouch as it was at the press.
  task catch_up {
    run while @was_told

    @position = position_of(pouch)
    @was_told = false
  }

  // Reads the entry back, saves it if its author agrees, and then closes the dialog.
  pub fn send(question: Str, save: fn(Seen<LogPosition>) fails CallError) {
    if not await read_back(question) { return }

    // allow(unchecked-edit): The position only moves once a refusal has told of the change.
    await save(Seen.of(@position)) catch e {
      @was_told = e.code == "changed_elsewhere"
      fail e
    }

    await on.close()
  }

  pub fn close() { on.close() }
}

// A row of the round follows the log. What stops a reading depends on when the change came.
pub helper round_draft(pouch: Summary) {
  // While her number was in the field: the field is keyed by this, so the change empties it, and
  // Stet doesn't put the number back when she returns to the round.
  pub live position = position_of(pouch)

  // Just before she began: she may have read the seal already, so this stops her once.
  live decision = calls.deciding_on(@position)

  // This stops nothing. It lets the row say why its field is empty, in place of stopping her again.
  var first_typed_at: LogPosition? = none
  pub live was_emptied = @first_typed_at is some(typed_at) and typed_at != @position

  pub fn note_typing() {
    if @first_typed_at is none { @first_typed_at = @position }
  }

  // After her press: an action keeps the pouch as it was then, even through a question, so this is
  // out of date and the server refuses it.
  // allow(unchecked-edit): The row has told her of the change, and she has had to type afresh.
  pub live seen = if @was_emptied { Seen.of(@position) } else { @decision.seen }
}
