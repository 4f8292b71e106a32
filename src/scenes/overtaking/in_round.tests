// Readings in the round that someone else's entry or correction overtakes before they're saved.
import test_tabs { css }
import server/scenarios { checkpoint, day, move_clock, wait }
import ../../account { sign_in_by_form }
import ../../mismatches
import ../../notes
import ../../office { in_office }
import ../../page_steps { enter }

with scenarios, test_tabs

test "a reading that an opening overtakes doesn't become a false mismatch" {
  in_office(office => {
    id = office.lodge("A1", "100")
    tab = office.chris.open_tab("/check")
    tab.set_network(:late_request(5s))
    enter(tab, "A1", "100")
    office.open(id, "100", "101")
    wait(20s)
    expect tab.has_text(css("body"), "Someone has just made an entry for this pouch.")
    expect office.summary(id).standing is :sealed and tab.is_visible("0 of 1 checked today")
  })
}

test "a reading that a sign-out overtakes doesn't end the loan" {
  in_office(office => {
    id = office.lodge("A1", "100")
    tab = office.chris.open_tab("/check")
    tab.set_network(:late_request(5s))
    enter(tab, "A1", "100")
    office.sign_key_out(id)
    wait(20s)
    expect office.summary(id).standing is :out and tab.texts(css(".outcome")) == ["Out"]
  })
}

test "on a slow network she types on, and a late refusal doesn't interrupt her" {
  in_office(office => {
    (first, _, _) =
      (office.lodge("A1", "100"), office.lodge("A2", "200"), office.lodge("A3", "300"))
    tab = office.chris.open_tab("/check")
    tab.set_network(:late_request(5s))
    enter(tab, "A1", "100")
    expect tab.is_focused("Seal on A2")
    enter(tab, "A2", "200")
    tab.type("Seal on A3", "30")
    office.open(first, "100", "101")
    wait(40s)
    expect tab.is_focused("Seal on A3") and tab.value("Seal on A3") == "30"
    expect tab.texts(css(".outcome")) == ["Matches"] and tab.is_visible("1 of 3 checked today")
  })
}

test "a pouch that has just moved to another hook isn't recorded as missing" {
  in_office(office => {
    id = office.lodge("A1", "100")
    tab = office.chris.open_tab("/check")
    tab.click("Report a problem with A1")
    tab.click("The pouch is missing")
    office.correct(id, details => { details.hook = "B2" })
    wait(each(0s, 20s))
    tab.click("Record it")
    expect office.summary(id).standing is :sealed and tab.is_visible("Seal on B2")

    enter(tab, "B2", "100")
    expect tab.texts(css(".outcome")) == ["Matches"]
  })
}

test "a reading that was overtaken isn't saved after a long wait and another row" {
  in_office(office => {
    (id, _) = (office.lodge("A1", "100"), office.lodge("A2", "200"))
    (tab, since) = (office.chris.open_tab("/check"), checkpoint())
    tab.type("Seal on A1", "100")
    office.open(id, "100", "101")
    wait(11m)
    tab.type("Seal on A2", "200")
    tab.click("Record A2")
    tab.click("Record A1")
    wait(20s)
    expect office.summary(id).entry_count == 2 and since.outgoing_calls("MAIL").is_empty()
    expect tab.texts(css(".outcome")) == ["Matches"]

    tab.type("Seal on A1", "101")
    tab.click("Record A1")
    expect tab.texts(css(".outcome")) == ["Matches", "Matches"]
  })
}

test "a reading that failed offline isn't saved once it has been overtaken" {
  in_office(office => {
    (first, second) = (office.lodge("A1", "100"), office.lodge("A2", "200"))
    tab = office.chris.open_tab("/check")
    tab.set_network(:offline)
    for (hook, seal) in [("A1", "100"), ("A2", "200")] {
      tab.type("Seal on {hook}", seal)
      tab.click("Record {hook}")
    }

    wait(1m)
    expect tab.count(css(".form-error"), showing: "can't be reached") == 2
    office.open(second, "200", "201")
    tab.set_network(:ok)
    wait(12m)
    tab.click("Record A1")
    tab.click("Record A2")
    wait(20s)
    expect office.summary(first).entry_count == 2 and office.summary(second).entry_count == 2
    expect office.sam.send(Server.mismatches.unexplained_count()) == 0
  })
}

test "a reading that's left for another screen is only saved if nothing has overtaken it" {
  in_office(office => {
    id = office.lodge("A1", "100")
    tab = office.chris.open_tab("/check")
    tab.type("Seal on A1", "100")
    tab.click("Cabinet")
    is_overtaken = each(true, false)
    if is_overtaken { office.open(id, "100", "101") }
    if each(true, false) { tab.back() } else { tab.click("Check") }
    wait(3s)
    tab.click("Record A1")
    wait(20s)
    expect office.summary(id).entry_count == 2 and office.summary(id).standing is :sealed
    expect tab.is_visible("Matches") == not is_overtaken
  })
}

test "a question that was overtaken while its author was signed out saves nothing" {
  in_office(office => {
    id = office.lodge("A1", "100")
    move_clock(day * 30 - 1m)
    is_out = each(false, true)
    if is_out { office.sign_key_out(id, due: "04-05T17:00") }
    tab = office.chris.open_tab("/check")
    if is_out {
      tab.click("Report a seal on A1")
      tab.type("Seal on A1", "100")
      tab.click("Record A1")
    } else {
      tab.click("Report a problem with A1")
      tab.click("The pouch is missing")
    }

    wait(2m)
    later = office.after(1m)
    if is_out { later.sign_key_in(id, "101") } else { later.open(id, "100", "101") }
    sign_in_by_form(tab, "chris", "a-password")
    wait(5s)
    tab.click("Record it")
    expect later.summary(id).standing is :sealed and tab.has_text(css("body"), "changed since")
  })
}

test "a change empties that pouch's field alone, and its row says why" {
  in_office(office => {
    (first, second) = (office.lodge("A1", "100"), office.lodge("A2", "200"))
    tab = office.chris.open_tab("/check")
    tab.type("Seal on A2", "200")
    tab.type("Seal on A1", "10")
    office.open(first, "100", "101")
    office.sam.send(Server.notes.add(second, 1, "There's a fob too."))
    wait(1s)
    expect tab.value("Seal on A1") == "" and tab.value("Seal on A2") == "200"
    expect tab.texts(css(".round [role=alert]"))
      == ["This pouch has changed since you began typing, so read its seal again."]

    // The rest of the number mustn't be taken for a whole one.
    tab.press("0")
    tab.press("enter")
    expect office.summary(first).entry_count == 2
  })
}

test "a number that's typed just after a change is stopped once" {
  in_office(office => {
    id = office.lodge("A1", "100")
    tab = office.chris.open_tab("/check")
    office.open(id, "100", "101")
    wait(5s)
    tab.type("Seal on A1", "100")
    tab.click("Record A1")
    expect office.summary(id).entry_count == 2 and tab.has_text(css(".round"), "changed since")
    tab.type("Seal on A1", "101")
    tab.click("Record A1")
    expect tab.texts(css(".outcome")) == ["Matches"]
  })
}

test "a pouch that was moved away and back isn't recorded as missing" {
  in_office(office => {
    id = office.lodge("A1", "100")
    tab = office.chris.open_tab("/check")
    tab.click("Report a problem with A1")
    tab.click("The pouch is missing")
    tab.hide()
    office.correct(id, details => { details.hook = "B2" })
    office.correct(id, details => { details.hook = "A1" })
    tab.show()
    wait(5s)
    tab.click("Record it")
    expect office.summary(id).standing is :sealed and tab.has_text(css("#notices"), "changed since")
  })
}

test "a number that was overtaken doesn't come back, wherever she goes before or after" {
  moves = List.filled_by(3, _ => each("Cabinet", "Check", "Back"))
  overtaken_after = each(0..=3)
  in_office(office => {
    id = office.lodge("A1", "100")
    tab = office.chris.open_tab("/out")
    for link in ["Mismatches", "Cabinet", "Check"] { tab.click(link) }
    tab.type("Seal on A1", "100")
    for done in 0..=3 {
      if done == overtaken_after { office.open(id, "100", "101") }
      wait(3s)
      move = moves.get(done) else "Check"
      if move == "Back" { tab.back() } else { tab.click(move) }
    }

    wait(3s)
    tab.click("Record A1")
    expect office.summary(id).entry_count == 2
  })
}

test "a question that's overtaken is refused, though an earlier change has emptied her field" {
  in_office(office => {
    id = office.lodge("A1", "100")
    tab = office.chris.open_tab("/check")
    tab.type("Seal on A1", "10")
    office.open(id, "100", "101")
    wait(5s)
    expect tab.value("Seal on A1") == ""

    tab.click("Report a problem with A1")
    tab.click("The pouch is missing")
    office.open(id, "101", "102")
    wait(5s)
    tab.click("Record it")
    expect tab.has_text(css("#notices"), "It has changed since you began")
    expect office.summary(id).entry_count == 3 and office.summary(id).standing is :sealed
  })
}
