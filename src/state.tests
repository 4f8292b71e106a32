// These tests break each rule in `State.rules` on purpose. The mutations never do, so nothing else
// would notice if a rule were weakened or removed.

const elm_street = Pouch { property: "1 Elm Street", hook: "A1", contents: "" }

// Returns the name of the first rule that this edit breaks, if Sam makes it in that role. It starts
// from a State in which Ann has one pouch.
fn broken_by(role: Role, make_edit: fn(edit State)) -> Text? {
  var before = State {}
  before.pouches.insert("elm", Private("ann", elm_street))
  var after = copy before, tx = saved_state.fake_tx("sam", Moment.epoch(), role.rank())
  make_edit(edit after)
  saved_state.run_rules(before, after, edit tx)
  tx.broken_rule.map(rule => "{rule.text()}")
}

test "a pouch is never removed or moved to another client" {
  rule = "a pouch is never removed or moved to another client"
  expect broken_by(:manager, db => db.pouches.remove("elm")) == rule
  expect broken_by(:manager, db => db.pouches.put("elm", Private("bo", elm_street))) == rule
}

test "only staff and managers add or correct a pouch" {
  moved = Private("ann", Pouch { ..elm_street, hook: "B2" })
  expect broken_by(each(:staff, :manager), db => db.pouches.put("elm", moved)) is none
  expect broken_by(each(:client, :checker), db => db.pouches.put("elm", moved))
    == "only staff and managers add or correct a pouch"
}
