import test_tabs { css }
import server/scenarios
import ./office { in_office }
import ./history

test "a correction is noted in the history" with scenarios, test_tabs {
  in_office(office => {
    (id, _) = (office.lodge("A1", "100", "1 Elm Stret"), office.lodge("A2", "200"))
    tab = office.sam.open_tab("/pouches/{id}")
    tab.click("Edit")
    tab.type("Property", "1 Elm Street")
    tab.click("Save")
    tab.click("Edit")
    tab.type("Hook", "A2")
    tab.click("Save")
    expect tab.is_visible("Another pouch is on hook A2.")
    tab.type("Hook", "A3")
    tab.click("Save")

    expect tab.texts(css("h1")) == ["1 Elm Street"] and tab.texts(css(".hook")) == ["A3"]
    expect tab.texts(css(".note p")) == [
      "Changed the property from “1 Elm Stret” to “1 Elm Street”.",
      "Changed the hook from “A1” to “A3”.",
    ]
  })
}

test "the client reads a note for each detail that changed, and for no other" with scenarios {
  in_office(office => {
    id = office.lodge("A1", "100", "Ash")
    (first, second) =
      (office.summary(id).details, Details { property: "Beech", hook: "B2", contents: "A fob" })
    _ = office.sam.send(Server.corrections.save(id, Edit.of(first, first)))
    _ = office.sam.send(Server.corrections.save(id, Edit.of(first, second)))

    log = office.ann.send(Server.history.of_pouch(id))
    expect log.pouch.details == second and log.pouch.correction_count == 1
    expect log.entries[0].notes.map(it => it.text) == [
      "Changed the property from “Ash” to “Beech”.",
      "Changed the contents from “” to “A fob”.",
      "Changed the hook from “A1” to “B2”.",
    ]
  })
}

test "a correction is refused from the wrong person, an old screen or a closed log" with scenarios {
  in_office(office => {
    id = office.lodge("A1", "100")
    first = office.summary(id).details
    (second, third) = (Details { ..first, hook: "B2" }, Details { ..first, hook: "C3" })
    for person in [office.ann, office.chris] {
      expect person.send(Server.corrections.save(id, Edit.of(first, second))) fails e
        and e.kind is :forbidden
    }

    _ = office.manager.send(Server.corrections.save(id, Edit.of(first, second)))
    expect office.sam.send(Server.corrections.save(id, Edit.of(first, third))) fails e
      and e.code == "changed_elsewhere"
    office.hand_back(id, "100")
    expect office.sam.send(Server.corrections.save(id, Edit.of(second, third))) fails e
      and e.message.contains("handed back")
  })
}

test "the longest details fit in their notes" {
  before = Details { property: "é".repeat(120), hook: "é".repeat(8), contents: "é".repeat(200) }
  after = Details { property: "ü".repeat(120), hook: "ü".repeat(8), contents: "ü".repeat(200) }
  expect describe("property", before.property, after.property) is not none
  expect describe("contents", before.contents, after.contents) is not none
  expect describe("hook", before.hook, after.hook) is not none
}
