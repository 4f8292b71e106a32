// An entry can't be changed, so a correction or an explanation is a note that's added beside it.
import calls
import server/backend { Tx, User }
import server/private_rows { Private }
import ./access
import ./account
import ./entries { Note, Remark, Verdict }
import ./state { EntryKey, State }

export mutation add(
  user: User,
  edit db: State,
  edit tx: Tx,
  pouch_id: Text,
  number: Int,
  text: Remark,
) {
  access.permit_change(tx, :add_notes)
  attach(edit db, edit tx, user, (pouch_id, number), text)
}

export mutation explain(
  user: User,
  edit db: State,
  edit tx: Tx,
  pouch_id: Text,
  number: Int,
  verdict: Verdict,
  text: Remark,
) {
  access.permit_change(tx, :explain_mismatches)
  if access.entry(db, user, (pouch_id, number)).mismatch is none {
    fail calls.invalid("That entry isn't a mismatch, so there's nothing to explain.")
  }

  attach(edit db, edit tx, user, (pouch_id, number), text, verdict)
}

pub fn attach(
  edit db: State,
  edit tx: Tx,
  user: User,
  key: EntryKey,
  text: Remark,
  verdict: Verdict? = none,
) {
  (pouch_id, number) = key
  client_id = access.pouch(db, user, pouch_id).client_id
  if not db.entries.has(key) { fail calls.not_found("There's no such entry.") }

  note = Note { text, verdict, signature: account.signature(db, tx) }
  db.notes.insert((pouch_id, number, tx.new_id()), Private(client_id, note))
}
