// A pouch that's found under a seal which the office didn't last fit on it.
import test_tabs { css }
import server/scenarios { kill, start }
import ../mismatches
import ../office { Office, in_office }
import ../page_steps { counts }

with scenarios, test_tabs

// The office and the client have to agree.
fn statuses(office: Office) -> List<Text> {
  shown = office.sam.open_tab("/").texts(css("td .badge"))
  expect office.ann.open_tab("/").texts(css(".key-cards .badge")) == shown
  shown
}

test "a pouch under its neighbor's number needs a new seal until it's opened" {
  in_office(office => {
    (id, _) = (office.lodge("A1", "1100"), office.lodge("A2", "1200"))
    for _ in 0..2 { office.check_seal(id, :intact("1200")) }
    reports = office.manager.send(Server.mismatches.list())
    expect reports.map(it => (it.earlier.number, it.later.number)) == [(1, 2)]
    expect statuses(office) == ["Unexplained mismatch", "Sealed"]

    office.explain(id, 2)
    expect statuses(office) == ["Needs a new seal", "Sealed"]
    expect counts(office.sam.open_tab("/")).need_attention == 1
    round = office.chris.open_tab("/check")
    expect round.texts(css(".outcome")) == ["Needs a new seal"] and round.is_visible("1 mismatch")

    cabinet = office.sam.open_tab("/")
    cabinet.click("Filter by Status")
    cabinet.click(css("label", showing: "Needs a new seal"))
    expect cabinet.texts(css("td .hook")) == ["A1"]

    expect office.open(id, "1200", "1101") is none
    expect statuses(office) == ["Sealed", "Sealed"]
    expect counts(office.sam.open_tab("/")).need_attention == 0
  })
}

test "so does one under its own broken seal or an unknown one, even after a restart" {
  in_office(office => {
    id = office.lodge("A1", "1300")
    office.open(id, "1300", "1301")
    office.check_seal(id, :intact(each("1300", "777777")))
    office.explain(id, 3)
    expect statuses(office) == ["Needs a new seal"]
    kill()
    start([])
    expect statuses(office) == ["Needs a new seal"]
  })
}

test "a mistyped number is put right by another check, with no opening" {
  in_office(office => {
    id = office.lodge("A1", "500")
    office.check_seal(id, :intact("5000"))
    office.explain(id, 2, :mistyped)
    expect statuses(office) == ["Needs a new seal"]

    round = office.chris.open_tab("/check")
    expect round.has_text(css(".outcome"), "Mismatch between") and round.is_visible("1 mismatch")
    round.click("Check A1 again")
    round.type("Seal on A1", "0-500")
    round.click("Record A1")
    expect statuses(office) == ["Unexplained mismatch"]
    office.explain(id, 3, :mistyped)
    expect statuses(office) == ["Sealed"]
  })
}

test "a pouch that needs a new seal can still go missing, or be handed back" {
  in_office(office => {
    id = office.lodge("A1", "100")
    office.check_seal(id, :intact("777"))
    office.explain(id, 2)
    if each(true, false) {
      office.check_seal(id, :missing)
      expect statuses(office) == ["Missing"]
    } else {
      office.hand_back(id, "777")
      expect statuses(office) == ["Handed back"]
    }
  })
}

test "its page tells the office what to do, even before the mismatch is explained" {
  in_office(office => {
    id = office.lodge("A1", "100")
    advice = "If the number was mistyped, check it again. Otherwise, open it and fit a new seal."
    office.check_seal(id, :intact("777"))
    if each(false, true) { office.explain(id, 2) }
    for person in [office.sam, office.chris, office.manager] {
      expect person.open_tab("/pouches/{id}").has_text(css("main"), advice)
    }

    expect not office.ann.open_tab("/pouches/{id}").has_text(css("main"), advice)
    office.open(id, "777", "101")
    expect not office.sam.open_tab("/pouches/{id}").has_text(css("main"), advice)
  })
}
