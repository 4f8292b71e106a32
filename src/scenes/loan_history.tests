// What the office and the client read about a loan.
import test_tabs { BrowserTab, css }
import server/scenarios { wait }
import ../notes
import ../office { Office, with_anns_pouch }
import ../page_steps { Counts, counts }
import ../people { invited }

with scenarios, test_tabs

// What each stretch of the strip is called, oldest first.
fn strip(tab: BrowserTab) -> List<Text> {
  List.filled_by(tab.count(css(".strip > *")), i => {
    tip = tab.attribute(css(".strip > :nth-child({i + 1})"), "data-tip") else panic("no tip")
    Text(tip.cut(':').0)
  })
}

// The office and the client have to agree, and to be told of the loan whatever the status.
fn expect_out(office: Office, id: Str, status: Str, need_attention: Int) {
  (cabinet, keys) = (office.sam.open_tab("/"), office.ann.open_tab("/"))
  expect cabinet.texts(css("td .badge")) == [status]
    and keys.texts(css(".key-cards .badge")) == [status]
  expect counts(cabinet) == Counts { held: 1, need_attention, due: 0, out: 1 }
  expect keys.is_visible("With Pat Plumbing, due back Mar 5, 2027, 5:00 PM")
  for person in [office.ann, office.chris] {
    expect person.open_tab("/pouches/{id}").texts(css(".facts dd"))[..3]
      == [status, "Pat Plumbing", "Mar 5, 2027, 5:00 PM"]
  }
}

test "a key is out until its due time, and then overdue, which comes before a mismatch" {
  with_anns_pouch((office, id) => {
    is_mistyped = each(false, true)
    office.sign_key_out(id, broke: if is_mistyped { "999" } else { "100" })
    expect_out(
      office.at("03-05T16:59"),
      id,
      if is_mistyped { "Unexplained mismatch" } else { "Out" },
      Int(is_mistyped),
    )
    later = office.at("03-05T17:00")
    expect_out(later, id, "Overdue", 1)

    expect later.ann.open_tab("/pouches/{id}").count(css(".mismatch")) == Int(is_mistyped)
    expect later.sam.open_tab("/mismatches").is_visible("Unexplained ({Int(is_mistyped)})")
    expect not invited("bo").0.open_tab("/").screen().contains("Pat")
  })
}

test "a page that's left open shows the key becoming overdue" {
  with_anns_pouch((office, id) => {
    office.sign_key_out(id, due: "03-02T09:02")
    tab = office.ann.open_tab("/")
    expect tab.is_visible("Out")
    wait(130s)
    expect tab.is_visible("Overdue")
  })
}

test "the cabinet can be filtered by the keys that are out, or overdue" {
  with_anns_pouch((office, id) => {
    office.sign_key_out(id)
    office.sign_key_out(office.lodge("A2", "200"), "200", due: "03-03T09:00")
    _ = office.lodge("A3", "300")
    (status, hook) = each(("Out", "A1"), ("Overdue", "A2"))
    tab = office.at("03-04T09:00").sam.open_tab("/")
    tab.click("Filter by Status")
    tab.click(css("label", showing: status))
    expect tab.texts(css("td .hook")) == [hook]
  })
}

test "the history has each of a loan's entries in full, and marks those that were late" {
  with_anns_pouch((office, id) => {
    office.sign_key_out(id)
    expect strip(office.ann.open_tab("/pouches/{id}")) == ["Seal unbroken", "Signed out"]
    office.at("03-06T09:00").extend(id, "03-08T12:00")
    office.at("03-08T11:59").sign_key_in(id, "101")

    tab = office.at("03-09T09:00").ann.open_tab("/pouches/{id}")
    expect tab.texts(css(".timeline h3"))
      == ["Signed in by sam", "Extended by sam", "Signed out by sam", "Lodged by sam"]
    expect tab.texts(css(".what > p")) == [
      "Now due back Mar 8, 2027, 12:00 PM",
      "More work",
      "To Pat Plumbing, due back Mar 5, 2027, 5:00 PM",
      "A leak",
    ]
    expect tab.texts(css(".seals")).filter(it => it != "")
      == ["Fitted 101", "Broke 100", "Fitted 100"]
    expect tab.texts(css(".timeline .badge")) == ["Late"]
      and tab.has_text(css(".timeline > :nth-child(2)"), "Late")
    expect strip(tab) == ["Seal unbroken", "Signed out", "Signed out", "Since the last entry"]
  })
}

test "a seal that turns up during a loan is headed as that, whatever its explanation" {
  with_anns_pouch((office, id) => {
    office.sign_key_out(id, broke: "999")
    office.at("03-03T09:00").extend(id, "03-07T17:00")
    later = office.at("03-08T09:00")
    later.check_seal(id, :intact("100"))
    later.manager.send(Server.notes.explain(id, 4, :mistyped, "It was the wrong row."))

    tab = later.sam.open_tab("/pouches/{id}")
    expect tab.texts(css(".mismatch h3")) == ["Sealed without a record", "Opened without a record"]
    expect tab.texts(css(".period"))[0]
      .starts_with("Between Mar 3, 2027, 9:00 AM and Mar 8, 2027, 9:00 AM")
    expect tab.has_text(css(".timeline > :first-child"), "Late")
    expect strip(tab)
      == ["Not accounted for", "Signed out", "Not accounted for", "Since the last entry"]

    // Checking it again wouldn't help.
    expect tab.has_text(css(".alert"), "Open it, see that the key is there")
      and not tab.has_text(css(".alert"), "check it again")

    list = later.sam.open_tab("/mismatches?show=explained")
    expect list.texts(css(".mismatch h3")) == ["Sealed without a record"]
    expect list.texts(css(".bounds"))
      == ["After entry 3 (extended by sam), and before entry 4 (checked by chris)."]
  })
}
