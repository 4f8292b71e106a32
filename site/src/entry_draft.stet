// A dialog's entry is sent with the position that its pouch's log had when the dialog opened, so
// that the server can refuse one that has been overtaken. calls.deciding_on isn't enough for that,
// since it forgets an old change, and misses one that's made while the person is signed out.
import calls { CallError, Seen }
import ../../src/cabinet { Summary }
import ../../src/logbook { LogPosition }
import ./entry_wording { read_back }

pub fn position_of(pouch: Summary) -> LogPosition {
  Summary { id, entry_count, details, correction_count, .. } = pouch
  LogPosition { pouch_id: id, entry_count, details, correction_count }
}

pub helper dialog_draft(pouch: Summary, on.close) {
  pub live details = pouch.details
  var position = position_of(pouch)
  var was_told = false

  // This is a task because `send` only sees the pouch as it was at the press.
  task catch_up {
    run while @was_told

    @position = position_of(pouch)
    @was_told = false
  }

  // Reads the entry back, saves it if its author agrees, and then closes the dialog.
  pub fn send(question: Str, save: fn(Seen<LogPosition>) fails CallError) {
    if not await read_back(question) { return }

    // allow(unchecked-edit): The position only moves once a refusal has told of the change.
    await save(Seen.of(@position)) catch e {
      @was_told = e.code == "changed_elsewhere"
      fail e
    }

    await on.close()
  }

  pub fn close() { on.close() }
}
