import test_tabs { css }
import server/scenarios { day }
import ./notes
import ./office { in_office }

with scenarios, test_tabs

test "each mismatch is listed with its two entries and a clue, newest first" {
  in_office(office => {
    (ash, beech) = (office.lodge("A1", "100", "Ash"), office.lodge("A2", "200", "Beech"))
    office.after(day).check_seal(ash, :intact("10"))
    office.after(day).check_seal(beech, :intact("100"))
    office.after(day).open(ash, "100", "101")
    office.after(day).hand_back(beech, "777")

    tab = office.manager.open_tab("/mismatches")
    expect tab.texts(css("article h2")) == ["Beech", "Ash", "Beech", "Ash"]
    expect tab.texts(css(".period"))[1]
      == "Between Mar 2, 2027, 9:00 AM and Mar 4, 2027, 9:00 AM (2d)"
    expect tab.texts(css(".bounds"))[1]
      == "After entry 2 (checked by chris), and before entry 3 (opened by sam)."
    expect tab.texts(css(".clue")) == [
      "Nobody recorded fitting the seal that was found.",
      "The seal that was found had been on this pouch before, in entry 1.",
      "The seal that was found was first logged on Ash.",
      "Entry 3 found the expected seal after all, so this may be a misreading.",
    ]

    expect office.chris.send(Server.mismatches.list()).count(report => report.clue is none) == 4
    expect office.ann.send(Server.mismatches.list()) fails e and e.kind is :forbidden
  })
}

test "a clue names the next entry if that found the expected seal, and never an earlier one" {
  in_office(office => {
    id = office.lodge("A1", "100")
    readings: List<Seal> = ["100", "7", "100", "100", "8"]
    for seal in readings { office.check_seal(id, :intact(seal)) }
    expect office.manager.send(Server.mismatches.list()).filter_map(report => report.clue)
      == [:never_fitted, :here_before(1), :expected_found_again(4)]
  })
}

test "an explained mismatch moves to the other tab, and leaves the count" {
  in_office(office => {
    expect office.sam.open_tab("/mismatches")
      .is_visible("No mismatch is waiting for an explanation.")
    (ash, beech) = (office.lodge("A1", "100", "Ash"), office.lodge("A2", "200", "Beech"))
    for id in [ash, ash, beech] { office.check_seal(id, :missing) }
    office.manager.send(Server.notes.explain(beech, 2, :mishap, "It fell behind the cabinet."))

    tab = office.chris.open_tab("/mismatches")
    expect tab.texts(css("nav .badge")) == ["2"] and tab.is_visible("Unexplained (2)")
    expect tab.texts(css("article h2")) == ["Ash", "Ash"]
    tab.click("Explained (1)")
    expect tab.texts(css("article h2")) == ["Beech"]
  })
}
