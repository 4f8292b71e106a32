import server/scenarios
import ./history
import ./office { in_office }

with scenarios

test "a pouch needs attention until a manager has explained each of its mismatches" {
  in_office(office => {
    id = office.lodge("A1", "100")
    office.check_seal(id, :intact("10"))
    office.check_seal(id, :intact("100"))
    office.chris.send(Server.notes.add(id, 3, "I left off a zero."))
    office.manager.send(Server.notes.explain(id, 2, :breach, "Nobody knows."))
    office.manager.send(Server.notes.explain(id, 2, :mistyped, "Chris left off a zero."))
    expect office.summary(id).standing is :unexplained

    office.manager.send(Server.notes.explain(id, 3, :mistyped, "The same slip."))
    expect office.summary(id).standing is :sealed

    // The mismatch is still reported, with the latest verdict and all that was said.
    second = copy office.ann.send(Server.history.of_pouch(id)).entries[1]
    expect second.mismatch?.verdict == :mistyped
    expect second.notes.map(note => note.text) == ["Nobody knows.", "Chris left off a zero."]

    third = copy office.ann.send(Server.history.of_pouch(id)).entries[2]
    expect third.notes.map(note => note.author) == ["chris", "Office manager"]
  })
}

test "only a manager explains, and a client can't add a note" {
  in_office(office => {
    id = office.lodge("A1", "100")
    office.check_seal(id, :unsealed)
    expect office.ann.send(Server.notes.add(id, 2, "Hm.")) fails e and e.kind is :forbidden
    for person in [office.ann, office.sam, office.chris] {
      expect person.send(Server.notes.explain(id, 2, :mishap, "Hm.")) fails e
        and e.kind is :forbidden
    }
  })
}

test "a mismatch can't be explained before it has happened" {
  in_office(office => {
    id = office.lodge("A1", "100")
    expect office.manager.send(Server.notes.explain(id, 1, :mishap, "Hm.")) fails e
      and e.kind is :invalid
    expect office.manager.send(Server.notes.explain(id, 2, :mishap, "Hm.")) fails e
      and e.kind is :not_found
    expect office.sam.send(Server.notes.add(id, 2, "Hm.")) fails e and e.kind is :not_found
  })
}
