// The checker's round. A scene starts on March 1, 2027, at 9:00.
import test_tabs { css, open_blank_tab }
import server/scenarios { day, wait }
import ../account { sign_in_by_form }
import ../notes
import ../office { in_office }
import ../page_steps { counts, enter }

with scenarios, test_tabs

test "the checker goes along the hooks, and is told what each reading shows" {
  in_office(office => {
    office.check_seal(office.lodge("A1", "100"), :intact("100"))
    office.hand_back(office.lodge("A2", "200"), "200")
    _ = (office.lodge("A3", "300"), office.lodge("A10", "400"), office.lodge("B1", "500"))
    tab = office.after(day * 2).chris.open_tab("/")
    tab.click("Check")
    expect tab.is_visible("0 of 4 checked today")

    enter(tab, "A1", "0100")
    expect tab.is_focused("Seal on A3")
    enter(tab, "A3", "301")
    expect tab.is_focused("Seal on A10")
    tab.click("Report a problem with A10")
    tab.click("The pouch is missing")
    tab.click("Record it")

    mismatch = "Mismatch between Mar 1, 2027, 9:00 AM and Mar 3, 2027, 9:00 AM"
    expect tab.texts(css(".outcome")) == ["Matches", mismatch, mismatch]
    expect tab.is_visible("3 of 4 checked today") and tab.is_visible("2 mismatches")
    tab.click("Cabinet")
    expect tab.is_visible("Missing")
  })
}

test "a pouch can be checked twice in a day" {
  in_office(office => {
    id = office.lodge("A1", "100")
    tab = office.chris.open_tab("/check")
    enter(tab, "A1", "100")
    tab.click("Check A1 again")
    expect tab.value("Seal on A1") == ""
    tab.click("Report a problem with A1")
    tab.click("Its seal is broken or gone")
    tab.click("Record it")
    expect tab.is_visible("1 mismatch") and office.summary(id).standing is :unsealed
  })
}

test "reading an unexpected seal a second time doesn't clear its mismatch" {
  in_office(office => {
    _ = office.lodge("A1", "100")
    tab = office.chris.open_tab("/check")
    enter(tab, "A1", "777")
    tab.click("Check A1 again")
    enter(tab, "A1", "777")
    expect tab.is_visible("1 mismatch") and not tab.is_visible("Matches")
  })
}

test "the round only gives the all-clear to a pouch that the cabinet shows as sealed" {
  in_office(office => {
    id = office.lodge("A1", "100")
    tab = office.chris.open_tab("/check")
    enter(tab, "A1", "100")
    cause = each("another seal", "an opening", "missing")
    match cause {
      "another seal" => office.check_seal(id, :intact("101"))
      "an opening" => office.open(id, "777", "101")
      else => {
        office.check_seal(id, :missing)
        office.check_seal(id, :intact("101"))
        office.manager.send(Server.notes.explain(id, 4, :mishap, "It turned up."))
      }
    }

    tab.reload()
    expect tab.is_visible("1 mismatch") and not tab.is_visible("Matches")
    tab.click("Check A1 again")
    enter(tab, "A1", "101")
    expect tab.is_visible("1 mismatch") and not tab.is_visible("Matches")

    office.manager.send(Server.notes.explain(id, 3, :forgotten, "Sam forgot."))
    if cause != "an opening" {
      tab.reload()
      expect tab.texts(css(".outcome")) == ["Needs a new seal"] and tab.is_visible("1 mismatch")
      office.open(id, "101", "102")
    }

    tab.reload()
    expect tab.texts(css(".outcome")) == ["Matches"] and not tab.is_visible("1 mismatch")
  })
}

test "a round starts afresh at the checker's own midnight" {
  in_office(office => {
    office.check_seal(office.lodge("A1", "100"), :intact("100"))
    tab = office.after(7h).chris.open_tab("/check")
    expect tab.is_visible("1 of 1 checked today")

    in_tokyo = open_blank_tab("phone")
    in_tokyo.set_time_zone("Asia/Tokyo")
    in_tokyo.visit("/check")
    sign_in_by_form(in_tokyo, "chris", "a-password")
    expect in_tokyo.is_visible("0 of 1 checked today")
  })
}

test "the round can be narrowed to what's due, or by a search" {
  in_office(office => {
    _ = (office.lodge("A1", "100", "Ash"), office.lodge("A2", "200", "Beech"))
    later = office.after(day * 31)
    _ = later.lodge("A3", "300", "Cedar")
    tab = later.chris.open_tab("/check")
    tab.click("Only those due")
    enter(tab, "A1", "100")
    expect tab.texts(css(".round .hook")) == ["A1", "A2"]
    tab.type("Search", "bee")
    expect tab.texts(css(".round .hook")) == ["A2"]
  })
}

test "the round shows a key that's out, skips it, and leaves it out of its counts" {
  in_office(office => {
    (_, lent, _) = (office.lodge("A1", "100"), office.lodge("A2", "200"), office.lodge("A3", "300"))
    is_mismatch = each(false, true)
    office.check_seal(lent, :intact(if is_mismatch { "777" } else { "200" }))
    office.sign_key_out(lent, "200")
    tab = office.chris.open_tab("/check")
    expect tab.texts(css(".outcome"))
      == [if is_mismatch { "Out Unexplained mismatch" } else { "Out" }]
    expect tab.texts(css("[role=status].row")) == ["0 of 2 checked today"]
    expect not tab.is_visible("Seal on A2") and not tab.is_visible("Report a problem with A2")

    enter(tab, "A1", "100")
    expect tab.is_focused("Seal on A3") and tab.is_visible("1 of 2 checked today")
  })
}

test "the checker can report a seal on a pouch whose key is out, and nothing else" {
  in_office(office => {
    (id, _) = (office.lodge("A1", "100"), office.lodge("A2", "200"))
    office.at("03-02T09:00").sign_key_out(id)
    tab = office.at("03-06T09:00").chris.open_tab("/check")
    expect tab.is_visible("0 of 1 checked today") and tab.texts(css(".outcome")) == ["Out Overdue"]
    tab.click("Report a seal on A1")
    expect tab.is_focused("Seal on A1") and not tab.is_visible("Report a problem with A1")
    enter(tab, "A1", "100")
    expect tab.is_visible("The pouch on A1 is under seal 100, though its key is signed out?")
    tab.click("Record it")

    expect tab.texts(css(".outcome"))
      == ["Mismatch between Mar 2, 2027, 9:00 AM and Mar 6, 2027, 9:00 AM"]
    expect tab.is_visible("1 of 2 checked today") and tab.is_visible("1 mismatch")
  })
}

test "a pouch that she's checking again shows as out once its key has gone" {
  in_office(office => {
    id = office.lodge("A1", "100")
    tab = office.chris.open_tab("/check")
    enter(tab, "A1", "100")
    tab.click("Check A1 again")
    office.sign_key_out(id)
    wait(5s)
    expect tab.texts(css(".outcome")) == ["Out"] and not tab.is_visible("Seal on A1")
    tab.click("Report a seal on A1")
    expect tab.is_focused("Seal on A1")
  })
}

// She presses the row's button, or staff sign the key out or in, whichever they can.
type RowStep = press | move_key

test "a key that's out shows as out, until she asks to report a seal during that loan" {
  steps = List.filled_by(5, _ => each(RowStep.press, RowStep.move_key))
  in_office(office => {
    id = office.lodge("A1", "100")
    if each(false, true) { office.check_seal(id, :intact("100")) }
    tab = office.chris.open_tab("/check")
    var seal = 100, is_out = false, is_reporting = false
    for step in steps {
      if step is :move_key {
        if is_out { seal += 1 }
        if is_out { office.sign_key_in(id, "{seal}") } else { office.sign_key_out(id, "{seal}") }
        (is_out, is_reporting) = (not is_out, false)
        wait(5s)
      } else if not tab.is_visible("Seal on A1") {
        tab.click(if is_out { "Report a seal on A1" } else { "Check A1 again" })
        is_reporting = is_out
        expect tab.is_visible("Seal on A1")
      }

      shows_out = is_out and not is_reporting
      expect tab.is_visible("Out") == shows_out
      expect tab.is_visible("Report a seal on A1") == shows_out
      if is_out { expect tab.is_visible("Seal on A1") == is_reporting }
    }
  })
}

test "a pouch isn't due a check while its key is out, and the 30 days don't start again" {
  in_office(office => {
    id = office.lodge("A1", "100")
    office.at("03-20T09:00").sign_key_out(id, due: "04-10T09:00")
    later = office.at("04-05T09:00")
    expect later.chris.open_tab("/check?only_due=true").count(css(".round .hook")) == 0
    expect counts(later.sam.open_tab("/")).due == 0
    later.sign_key_in(id, "101")
    expect later.chris.open_tab("/check?only_due=true").texts(css(".round .hook")) == ["A1"]
    expect counts(later.sam.open_tab("/")).due == 1
  })
}

test "the round's count of mismatches leaves out a pouch that wasn't checked today" {
  in_office(office => {
    office.check_seal(office.lodge("A1", "100"), :intact("777"))
    tab = office.after(day).chris.open_tab("/check")
    expect tab.texts(css("[role=status].row")) == ["0 of 1 checked today"]
  })
}

test "staff and clients can't open the round" {
  in_office(office => {
    for person in [office.sam, office.ann] {
      expect person.open_tab("/check").is_visible("Only a checker or a manager can record a check.")
    }
  })
}
