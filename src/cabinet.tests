import test_tabs { css, role }
import server/scenarios { day, move_clock }
import ./office { in_office }
import ./people { invited }

with scenarios, test_tabs

test "an empty cabinet says so" {
  in_office(office => {
    for person in [office.ann, office.sam] {
      expect person.open_tab("/").is_visible("No keys have been lodged yet.")
    }
  })
}

test "the cabinet shows how each pouch stands, in the order of their hooks" {
  in_office(office => {
    office.check_seal(office.lodge("A10", "100", "Ash"), :intact("100"))
    office.check_seal(office.lodge("A2", "200", "Beech"), :intact("201"))
    office.hand_back(office.lodge("A1", "300", "Cedar"), "300")
    office.check_seal(office.lodge("B1", "400", "Damson"), :missing)
    office.check_seal(office.lodge("B2", "500", "Elm"), :unsealed)

    tab = office.chris.open_tab("/")
    expect tab.texts(css(".row-link")) == ["Beech", "Ash", "Damson", "Elm", "Cedar"]
    expect tab.texts(css("td .hook")) == ["A2", "A10", "B1", "B2"]
    expect tab.texts(css("td .badge"))
      == ["Unexplained mismatch", "Sealed", "Missing", "Unsealed", "Handed back"]
    expect tab.texts(css(".stats dd")) == ["4", "3", "0"]
    expect not tab.is_visible("Lodge a key")

    tab.type("Search", "dams")
    expect tab.texts(css(".row-link")) == ["Damson"]
  })
}

test "a pouch is due 30 days after it was lodged or last checked, even if it's been opened" {
  in_office(office => {
    (ash, beech) = (office.lodge("A1", "100"), office.lodge("A2", "200"))
    office.hand_back(office.lodge("A3", "300"), "300")
    office.check_seal(ash, :intact("100"))
    later = office.after(day * 29)
    later.check_seal(ash, :intact("100"))
    later.open(beech, "200", "201")
    expect not later.summary(beech).is_due

    tab = later.after(day).sam.open_tab("/")
    expect tab.texts(css(".last-checked")) == ["1 day ago", "never Due", "never"]
    expect tab.texts(css(".stats dd")) == ["2", "0", "1"]
  })
}

test "a client's first screen has their own keys and nobody else's" {
  in_office(office => {
    (bo, bo_id) = invited("bo")
    _ = office.lodge("A1", "100", "Ash")
    _ = office.lodge("A2", "200", "Beech", client_id: bo_id)

    expect office.ann.open_tab("/").texts(css(".key-cards h2")) == ["Ash"]
    expect bo.open_tab("/").texts(css(".key-cards h2")) == ["Beech"]
  })
}
