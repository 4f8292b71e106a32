// Adding notes and explaining mismatches, through the page.
import test_tabs { css }
import server/scenarios { becomes_true }
import ../notes
import ../office { in_office }

with scenarios, test_tabs

test "a note corrects an entry, and leaves it as it was" {
  in_office(office => {
    id = office.lodge("A1", "100")
    office.open(id, "100", "101", "A viewing")
    tab = office.sam.open_tab("/pouches/{id}")
    tab.click("Add a note to entry 2")
    tab.type("Note", " ")
    tab.click("Add note")
    expect tab.is_visible("Write a few words, up to 500 characters.")
    tab.type("Note", "It was an inspection.")
    tab.click("Add note")
    expect tab.texts(css(".timeline > li:first-child .what p"))
      == ["A viewing", "It was an inspection."]
  })
}

test "a client sees a manager's explanation arrive, and the mismatch stays" {
  in_office(office => {
    id = office.lodge("A1", "100")
    office.check_seal(id, :intact("777"))
    expect not office.sam.open_tab("/pouches/{id}").is_visible("Explain")
    (client, manager) =
      (office.ann.open_tab("/pouches/{id}"), office.manager.open_tab("/pouches/{id}"))
    expect not client.is_visible("Explain") and not client.is_visible("Add a note to entry 1")

    manager.click("Explain")
    manager.click("Treated as a breach")
    manager.type("What you found, and what's been done", "We changed the lock.")
    manager.click("Save explanation")
    expect becomes_true(20s, () => client.is_visible("Explained"))
    expect client.texts(css(".note p")) == ["Treated as a breach. We changed the lock."]
    expect client.is_visible("Opened without a record")
  })
}

test "a mistyped number is no longer called an opening" {
  in_office(office => {
    id = office.lodge("A1", "100")
    office.check_seal(id, :intact("10"))
    office.manager.send(Server.notes.explain(id, 2, :mistyped, "Chris left off a zero."))
    expect office.ann.open_tab("/pouches/{id}").texts(css(".mismatch h3"))
      == ["The numbers didn't match"]
  })
}

test "a pouch that went missing isn't said to have had the wrong number" {
  in_office(office => {
    id = office.lodge("A1", "100")
    office.check_seal(id, :missing)
    office.manager.send(Server.notes.explain(id, 2, :mistyped, "Just a slip."))
    expect office.ann.open_tab("/pouches/{id}").texts(css(".mismatch h3")) == ["Went missing"]
  })
}

test "explaining a mismatch again changes its heading back, and keeps both explanations" {
  in_office(office => {
    id = office.lodge("A1", "100")
    office.check_seal(id, :intact("107"))
    tab = office.manager.open_tab("/pouches/{id}")
    tab.click("Explain")
    tab.click("A number was mistyped")
    tab.type("What you found, and what's been done", "Chris misread it.")
    tab.click("Save explanation")
    expect tab.texts(css(".mismatch h3")) == ["The numbers didn't match"]

    tab.click("Explain again")
    tab.click("Treated as a breach")
    tab.type("What you found, and what's been done", "She was right.")
    tab.click("Save explanation")
    client = office.ann.open_tab("/pouches/{id}")
    expect client.texts(css(".mismatch h3")) == ["Opened without a record"]
    expect client.is_visible("Explained")
    expect client.texts(css(".note p"))
      == ["A number was mistyped. Chris misread it.", "Treated as a breach. She was right."]
  })
}
