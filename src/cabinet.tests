import test_tabs { css, role }
import server/scenarios { day, move_clock }
import ./office { in_office }
import ./page_steps { Counts, counts }
import ./people { invited }

with scenarios, test_tabs

test "an empty cabinet says so" {
  in_office(office => {
    for person in [office.ann, office.sam] {
      expect person.open_tab("/").is_visible("No keys have been lodged yet.")
    }
  })
}

test "the cabinet shows how each pouch stands, in the order of their hooks" {
  in_office(office => {
    office.check_seal(office.lodge("A10", "100", "Ash"), :intact("100"))
    office.check_seal(office.lodge("A2", "200", "Beech"), :intact("201"))
    office.hand_back(office.lodge("A1", "300", "Cedar"), "300")
    office.check_seal(office.lodge("B1", "400", "Damson"), :missing)
    office.check_seal(office.lodge("B2", "500", "Elm"), :unsealed)

    tab = office.chris.open_tab("/")
    expect tab.texts(css(".row-link")) == ["Beech", "Ash", "Damson", "Elm", "Cedar"]
    expect tab.texts(css("td .hook")) == ["A2", "A10", "B1", "B2"]
    expect tab.texts(css("td .badge"))
      == ["Unexplained mismatch", "Sealed", "Missing", "Unsealed", "Handed back"]
    expect counts(tab) == Counts { held: 4, need_attention: 3, due: 0, out: 0 }
    expect not tab.is_visible("Lodge a key")

    tab.type("Search", "dams")
    expect tab.texts(css(".row-link")) == ["Damson"]
  })
}

test "a pouch is due 30 days after it was lodged or last checked, even if it's been opened" {
  in_office(office => {
    (ash, beech) = (office.lodge("A1", "100"), office.lodge("A2", "200"))
    office.hand_back(office.lodge("A3", "300"), "300")
    office.check_seal(ash, :intact("100"))
    later = office.after(day * 29)
    later.check_seal(ash, :intact("100"))
    later.open(beech, "200", "201")
    expect not later.summary(beech).is_due

    tab = later.after(day).sam.open_tab("/")
    expect tab.texts(css(".last-checked")) == ["1 day ago", "never Due", "never"]
    expect counts(tab) == Counts { held: 2, need_attention: 0, due: 1, out: 0 }
  })
}

test "a client's first screen has their own keys and nobody else's" {
  in_office(office => {
    (bo, bo_id) = invited("bo")
    _ = office.lodge("A1", "100", "Ash")
    _ = office.lodge("A2", "200", "Beech", client_id: bo_id)

    expect office.ann.open_tab("/").texts(css(".key-cards h2")) == ["Ash"]
    expect bo.open_tab("/").texts(css(".key-cards h2")) == ["Beech"]
  })
}

test "the office has a count and a list of keys out, earliest due first, to search by holder" {
  in_office(office => {
    expect office.sam.open_tab("/out").is_visible("Nobody has a key on loan.")
    (elm, patch) = (office.lodge("A1", "100"), office.lodge("A2", "200", "Patch Farm"))
    (back, _) = (office.lodge("A3", "300"), office.lodge("A4", "400"))
    office.sign_key_out(back, "300")
    office.sign_key_in(back, "301")
    office.at("03-20T09:00").sign_key_out(elm, due: "04-10T09:00")
    office.at("03-21T09:00").sign_key_out(patch, "200", holder: "Lee", due: "04-08T09:00")

    later = office.at("04-09T09:00")
    tab = later.chris.open_tab("/")
    expect counts(tab) == Counts { held: 4, need_attention: 1, due: 2, out: 2 }
    tab.click(css("nav a", text: "Keys out"))
    expect tab.texts(css("tbody td")) == [
      "A2", "Patch Farm", "Lee", "sam", "Apr 8, 2027, 9:00 AM Overdue",
      "A1", "1 Elm Street", "Pat Plumbing", "sam", "Apr 10, 2027, 9:00 AM",
    ]
    tab.type("Search by holder", "pat")
    expect tab.texts(css("td .hook")) == ["A1"]

    later.extend(patch, "04-11T09:00")
    expect later.sam.open_tab("/out").texts(css("td .hook")) == ["A1", "A2"]
    expect later.ann.open_tab("/out").is_visible("That's only for people who work in the office.")
  })
}

test "a long list of keys out is printed whole" {
  set_time_limit(2m)
  in_office(office => {
    for number in 1..=60 {
      seal = Seal.of("{number}") else panic("not a seal")
      office.sign_key_out(office.lodge(Hook.of("A{number}") else panic("not a hook"), seal), seal)
    }

    tab = office.sam.open_tab("/out")
    tab.set_printing(true)
    expect tab.count(css("td .hook")) == 60 and not tab.is_visible("Search by holder")
  })
}

test "a reply says whether a pouch's log is open under the name that it always had" {
  in_office(office => {
    office.sign_key_out(office.lodge("A1", "100"))
    expect office.ann.post_call(Server.cabinet.list()).contains(`"is_in_cabinet":true`)
  })
}
