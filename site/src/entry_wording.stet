// What an entry's author is asked before it's saved, and told afterward.
import widgets/dialog
import widgets/toasts
import ../../share/seals { Reading }
import ../../src/entries { Period }
import ./periods

pub fn read_back(question: Str) -> Bool {
  detail = "The client can read this entry, and nobody can change it afterward."
  await dialog.confirm(question, detail: detail, accept: "Record it", decline: "Go back")
}

// What they did to the pouch, to follow "You" in a question.
pub fn deed(found: Reading) -> Text {
  if found is :intact(seal) { "broke seal {seal}" } else { "found no intact seal" }
}

pub const log_is_closed = "The log is closed."

pub fn announce(outcome: Str) { toasts.show("Recorded. {outcome}", kind: :success) }

pub fn announce_reading(unrecorded: Period?) {
  period = unrecorded else return announce("The seal matched the log.")
  toasts.show(
    "Recorded, with a mismatch {periods.describe(period, ending: ".")}",
    kind: :warning,
    duration: 15s,
  )
}
