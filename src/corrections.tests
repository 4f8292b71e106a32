import test_tabs { css }
import server/scenarios
import ./office { in_office }

test "a correction is noted in the history" with scenarios, test_tabs {
  in_office(office => {
    (id, _) = (office.lodge("A1", "100", "1 Elm Stret"), office.lodge("A2", "200"))
    tab = office.sam.open_tab("/pouches/{id}")
    tab.click("Edit")
    tab.type("Property", "1 Elm Street")
    tab.click("Save")
    tab.click("Edit")
    tab.type("Hook", "A2")
    tab.click("Save")
    expect tab.is_visible("Another pouch is on hook A2.")
    tab.type("Hook", "A3")
    tab.click("Save")

    expect tab.texts(css("h1")) == ["1 Elm Street"] and tab.texts(css(".hook")) == ["A3"]
    expect tab.texts(css(".note p")) == [
      "Changed the property from “1 Elm Stret” to “1 Elm Street”.",
      "Changed the hook from “A1” to “A3”.",
    ]
  })
}

test "a correction is refused from the wrong person, an old screen or a closed log" with scenarios {
  in_office(office => {
    id = office.lodge("A1", "100")
    first = office.summary(id).details
    (second, third) = (Details { ..first, hook: "B2" }, Details { ..first, hook: "C3" })
    for person in [office.ann, office.chris] {
      expect person.send(Server.corrections.save(id, Edit.of(first, second))) fails e
        and e.kind is :forbidden
    }

    _ = office.manager.send(Server.corrections.save(id, Edit.of(first, second)))
    expect office.sam.send(Server.corrections.save(id, Edit.of(first, third))) fails e
      and e.code == "changed_elsewhere"
    office.hand_back(id, "100")
    expect office.sam.send(Server.corrections.save(id, Edit.of(second, third))) fails e
      and e.message.contains("handed back")
  })
}

test "the longest details fit in their notes" {
  before = Details { property: "é".repeat(120), hook: "é".repeat(8), contents: "é".repeat(200) }
  after = Details { property: "ü".repeat(120), hook: "ü".repeat(8), contents: "ü".repeat(200) }
  expect describe_changes(before, after).size == 3
}
