// Correcting a pouch's details. The log says which key it's about by those, so each change leaves a
// note on the entry that lodged it.
import calls { Edit }
import server/backend { Tx, User }
import server/private_rows { Private }
import ./access
import ./cabinet { Details }
import ./entries { Remark }
import ./notes
import ./state { State }

export mutation save(
  user: User,
  edit db: State,
  edit tx: Tx,
  id: Text,
  change: Edit<Details>,
) -> Details {
  access.permit_change(tx, :handle_keys)
  pouch = access.pouch(db, user, id)
  if access.last_entry(db, user, id).1.event is :handed_back(_) {
    fail calls.invalid(
      "This key has been handed back or written off, so its details can't be changed."
    )
  }

  before = Details.of(pouch.details)
  after = change.over(before)
  cabinet.check_hook_is_free(db, user, after.hook, id)
  db.pouches.put(id, Private(pouch.client_id, after.to_save()))
  for remark in describe_changes(before, after) {
    notes.attach(edit db, edit tx, user, (id, 1), remark)
  }

  after
}

fn describe_changes(before: Details, after: Details) -> List<Remark> {
  remarks = [
    describe("property", before.property, after.property),
    describe("contents", before.contents, after.contents),
    describe("hook", before.hook, after.hook),
  ]

  remarks.filter_map(remark => remark)
}

fn describe(detail: Str, before: Str, after: Str) -> Remark? {
  if before == after { return none }
  Remark.of("Changed the {detail} from “{before}” to “{after}”.")
    else panic("two of any detail fit in a remark")
}
