// A pouch that's found under a seal which the office didn't last fit on it.
import test_tabs { css }
import server/scenarios { kill, start }
import ../entries { Verdict }
import ../mismatches
import ../notes
import ../office { Office, in_office }

with scenarios, test_tabs

fn explain(office: Office, id: Str, number: Int, verdict: Verdict = :breach) {
  office.manager.send(Server.notes.explain(id, number, verdict, "We've looked into it."))
}

// The office and the client have to agree.
fn statuses(office: Office) -> List<Text> {
  shown = office.sam.open_tab("/").texts(css("td .badge"))
  expect office.ann.open_tab("/").texts(css(".key-cards .badge")) == shown
  shown
}

fn need_attention(office: Office) -> Text {
  copy office.sam.open_tab("/").texts(css(".stats dd"))[1]
}

test "a pouch under its neighbor's number needs a new seal until it's opened" {
  in_office(office => {
    (id, _) = (office.lodge("A1", "1100"), office.lodge("A2", "1200"))
    for _ in 0..2 { office.check_seal(id, :intact("1200")) }
    reports = office.manager.send(Server.mismatches.list())
    expect reports.map(it => (it.earlier.number, it.later.number)) == [(1, 2)]
    expect statuses(office) == ["Unexplained mismatch", "Sealed"]

    explain(office, id, 2)
    expect statuses(office) == ["Needs a new seal", "Sealed"]
    expect need_attention(office) == "1"
    round = office.chris.open_tab("/check")
    expect round.texts(css(".outcome")) == ["Needs a new seal"] and round.is_visible("1 mismatch")

    expect office.open(id, "1200", "1101") is none
    expect statuses(office) == ["Sealed", "Sealed"]
    expect need_attention(office) == "0"
  })
}

test "so does one under its own broken seal or an unknown one, even after a restart" {
  in_office(office => {
    id = office.lodge("A1", "1300")
    office.open(id, "1300", "1301")
    office.check_seal(id, :intact(each("1300", "777777")))
    explain(office, id, 3)
    expect statuses(office) == ["Needs a new seal"]
    kill()
    start([])
    expect statuses(office) == ["Needs a new seal"]
  })
}
