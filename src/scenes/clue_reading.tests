// Reading a mismatch's clue in a pouch's history.
import test_tabs { BrowserTab, css }
import server/scenarios { becomes_true }
import ../notes
import ../office { Office, in_office }
import ../page_steps { counts }
import ../people { invited }
import ../state { Property }

with scenarios, test_tabs

const never_fitted = "Nobody recorded fitting the seal that was found."
const found_again = "Entry 3 found the expected seal after all, so this may be a misreading."
const here_before = "The seal that was found had been on this pouch before, in entry 1."

// Returns the ids of Ann's two pouches.
fn lodge_both(office: Office) -> (Text, Text) {
  (office.lodge("A1", "100", "14 Elm Street"), office.lodge("A2", "200", "9 Mill Lane"))
}

// The clue in each entry's mismatch, oldest entry first. It's "" where there's none.
fn clues_in(tab: BrowserTab) -> List<Text> {
  List.filled_by(tab.count(css(".timeline > li")), index => {
    tab.texts(css(".timeline > li:nth-last-child({index + 1}) .mismatch .clue")).join("|")
  })
}

test "a manager and the client read the clue, and staff and the checker only the mismatch" {
  in_office(office => {
    (elm, _) = lodge_both(office)
    office.check_seal(elm, :intact("107"))
    for (person, clue) in [
      (office.ann, never_fitted),
      (office.manager, never_fitted),
      (office.sam, ""),
      (office.chris, ""),
    ] {
      tab = person.open_tab("/pouches/{elm}")
      expect tab.texts(css(".mismatch h3")) == ["Opened without a record"]
      expect clues_in(tab) == ["", clue]
    }

    expect not office.ann.open_tab("/").screen().contains(never_fitted)
  })
}

test "a later entry changes a clue, and leaves its mismatch as it was" {
  in_office(office => {
    (elm, _) = lodge_both(office)
    office.check_seal(elm, :intact("107"))
    tab = each(office.ann, office.manager).open_tab("/pouches/{elm}")
    period = tab.texts(css(".period")).join("|")
    office.check_seal(elm, :intact("100"))

    expect becomes_true(20s, () => clues_in(tab) == ["", found_again, here_before])
    expect tab.texts(css(".mismatch h3")) == ["Opened without a record", "Opened without a record"]
    expect tab.texts(css(".period"))[1] == period
    expect not tab.is_visible("Explained") and tab.count(css(".note")) == 0

    list = office.manager.open_tab("/mismatches")
    expect list.is_visible("Unexplained (2)")
    expect list.texts(css(".clue")) == [here_before, found_again]
  })
}

// The client and a manager read these in the history, and the manager in the list of mismatches.
fn expect_clues(office: Office, id: Str, clues: [Text]) {
  for person in [office.ann, office.manager] {
    expect clues_in(person.open_tab("/pouches/{id}")) == clues
  }

  expect office.manager.open_tab("/mismatches").texts(css(".clue")).reversed()
    == clues.filter(it => it != "")
}

test "a pouch that was unsealed or missing isn't called a misreading when its seal turns up" {
  in_office(office => {
    (elm, _) = lodge_both(office)
    if each(true, false) {
      office.check_seal(elm, :unsealed)
      office.open(elm, "100", "101")
    } else {
      office.check_seal(elm, :missing)
      office.check_seal(elm, :intact("100"))
    }

    expect_clues(office, elm, ["", "", here_before])
  })
}

test "a number that two people read isn't called a misreading" {
  in_office(office => {
    (elm, _) = lodge_both(office)
    office.check_seal(elm, :intact("107"))
    office.open(elm, "107", "101")
    office.check_seal(elm, :intact("100"))
    expect_clues(office, elm, ["", never_fitted, "", here_before])
  })
}

test "a check that the next opening contradicts may be a misreading" {
  in_office(office => {
    (_, mill) = lodge_both(office)
    office.check_seal(mill, :intact("207"))
    office.open(mill, "200", "201")
    expect_clues(office, mill, ["", found_again, here_before])
  })
}

test "a clue links to the pouch that the seal came from, by the name that it has now" {
  in_office(office => {
    (elm, mill) = lodge_both(office)
    office.check_seal(elm, :intact("200"))
    tab = each(office.ann, office.manager).open_tab("/pouches/{elm}")
    expect clues_in(tab) == ["", "The seal that was found was first logged on 9 Mill Lane."]
    tab.click("9 Mill Lane")
    expect tab.address() == "/pouches/{mill}" and tab.texts(css("h1")) == ["9 Mill Lane"]
    expect clues_in(tab) == [""]

    office.correct(mill, details => { details.property = "9 Mill Road" })
    tab.visit("/pouches/{elm}")
    expect clues_in(tab) == ["", "The seal that was found was first logged on 9 Mill Road."]
  })
}

test "a client still reads a mismatch whose seal came from someone else's pouch" {
  in_office(office => {
    (elm, _) = lodge_both(office)
    _ = office.lodge("B1", "300", "2 Beech Close", client_id: invited("bo").1)
    office.check_seal(elm, :intact("300"))
    tab = office.ann.open_tab("/pouches/{elm}")
    expect tab.texts(css(".mismatch h3")) == ["Opened without a record"]
    expect clues_in(tab) == ["", ""]
    expect clues_in(office.manager.open_tab("/pouches/{elm}"))
      == ["", "The seal that was found was first logged on 2 Beech Close."]
  })
}

test "a pouch that's missing has no clue" {
  in_office(office => {
    (elm, _) = lodge_both(office)
    office.check_seal(elm, :missing)
    for person in [office.ann, office.manager, office.sam, office.chris] {
      tab = person.open_tab("/pouches/{elm}")
      expect tab.texts(css(".mismatch h3")) == ["Went missing"] and clues_in(tab) == ["", ""]
    }
  })
}

test "a key that's out is still held, and a seal that turns up on its pouch has a clue" {
  in_office(office => {
    (elm, _) = lodge_both(office)
    office.sign_key_out(elm, "100")
    home = counts(office.sam.open_tab("/"))
    expect home.held == 2 and home.out == 1

    office.check_seal(elm, :intact("100"))
    tab = office.ann.open_tab("/pouches/{elm}")
    expect tab.texts(css(".mismatch h3")) == ["Sealed without a record"]
    expect clues_in(tab) == ["", "", here_before]
  })
}

test "a clue stays once its mismatch is explained and the log is closed, and is printed" {
  in_office(office => {
    (elm, _) = lodge_both(office)
    office.check_seal(elm, :intact("107"))
    office.manager.send(Server.notes.explain(elm, 2, :forgotten, "Sam resealed it."))
    office.hand_back(elm, "107")

    tab = office.ann.open_tab("/pouches/{elm}")
    for is_printing in [false, true] {
      tab.set_printing(is_printing)
      expect clues_in(tab) == ["", never_fitted, ""] and tab.is_visible(never_fitted)
      expect tab.count(css(".mismatch")) == 1 and tab.is_visible("Explained")
      expect tab.has_text(css(".mismatch .note"), "Sam resealed it.")
    }
  })
}

test "a clue with the longest name fits a phone's screen" {
  in_office(office => {
    elm = office.lodge("A1", "100")
    _ = office.lodge("A2", "200", Property.of("W".repeat(120)) else panic("too long"))
    office.check_seal(elm, :intact("200"))
    tab = office.ann.open_tab("/pouches/{elm}")
    tab.resize(320, 700)
    (link, card) = (tab.bounding_box(css(".clue a")), tab.bounding_box(css(".mismatch")))
    expect link.x + link.width <= card.x + card.width <= 320.0
  })
}
