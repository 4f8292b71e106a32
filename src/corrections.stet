// Correcting a pouch's details. The log says which key it's about by those, so each change leaves a
// note on the entry that lodged it.
import calls { Edit }
import server/backend { Tx, User }
import server/private_rows { Private }
import ./access
import ./cabinet { Details }
import ./entries { Remark }
import ./notes
import ./state { State }

export mutation save(
  user: User,
  edit db: State,
  edit tx: Tx,
  id: Text,
  change: Edit<Details>,
) -> Details {
  access.permit_change(tx, :handle_keys)
  pouch = access.pouch(db, user, id)
  if access.last_entry(db, user, id).1.event.closes_log() {
    fail calls.invalid(
      "This key has been handed back or written off, so its details can't be changed."
    )
  }

  before = Details.of(pouch.details)
  after = change.over(before)
  cabinet.check_hook_is_free(db, user, after.hook, id)
  db.pouches.put(id, Private(pouch.client_id, after.to_save()))
  if after != before { db.correction_counts.put(id, db.correction_count(id) + 1) }
  note(edit db, edit tx, user, id, describe("property", before.property, after.property))
  note(edit db, edit tx, user, id, describe("contents", before.contents, after.contents))
  note(edit db, edit tx, user, id, describe("hook", before.hook, after.hook))
  after
}

fn note(edit db: State, edit tx: Tx, user: User, pouch_id: Str, change: Remark?) {
  if change is some(remark) { notes.attach(edit db, edit tx, user, (pouch_id, 1), remark) }
}

fn describe(detail: Str, before: Str, after: Str) -> Remark? {
  if before == after { return none }
  Remark.of("Changed the {detail} from “{before}” to “{after}”.")
    else panic("two of any detail fit in a remark")
}
