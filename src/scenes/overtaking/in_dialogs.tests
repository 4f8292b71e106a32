// Entries in a pouch's dialogs that someone else's entry overtakes before they're sent.
import test_tabs { css }
import server/scenarios { day, move_clock, wait }
import ../../account { sign_in_by_form }
import ../../logbook
import ../../office { in_office, opening, with_anns_pouch }
import ../../page_steps { fill_in_opening, send }

with scenarios, test_tabs

test "an opening is stopped once if someone made an entry while it was being typed" {
  in_office(office => {
    id = office.lodge("A1", "100")
    tab = office.sam.open_tab("/pouches/{id}")
    fill_in_opening(tab, "100", "101")
    office.check_seal(id, :intact("100"))
    wait(20s)
    send(tab)
    expect tab.has_text(css("dialog"), "changed since") and office.summary(id).entry_count == 2
    send(tab)
    expect office.summary(id).entry_count == 3
  })
}

test "a form that has told of one change is stopped again by the next" {
  in_office(office => {
    id = office.lodge("A1", "100")
    tab = office.sam.open_tab("/pouches/{id}")
    tab.click("Hand back")
    tab.type("Seal you broke", "100")
    tab.type("Who took it, and why", "Ann, who has sold the house")
    for _ in 0..2 {
      office.check_seal(id, :intact("100"))
      wait(5s)
      send(tab)
      expect office.summary(id).is_log_open
    }

    send(tab)
    expect office.summary(id).standing is :handed_back
  })
}

test "a handover that was overtaken while its author was signed out doesn't close the log" {
  in_office(office => {
    id = office.lodge("A1", "100")
    move_clock(day * 30 - 1m)
    tab = office.sam.open_tab("/pouches/{id}")
    tab.click("Hand back")
    tab.type("Seal you broke", "100")
    tab.type("Who took it, and why", "Ann, who has sold the house")
    wait(2m)
    expect tab.is_visible("Your session has ended.")

    later = office.after(1m)
    _ = later.manager.send(Server.logbook.open(later.position(id), opening("100", "101")))
    sign_in_by_form(tab, "sam", "a-password")
    wait(5s)
    send(tab)
    expect later.summary(id).entry_count == 2 and later.summary(id).is_log_open
    expect tab.has_text(css("dialog"), "changed since")
  })
}

test "a sign-in is stopped if a check has ended the loan while it was being typed" {
  with_anns_pouch((office, id) => {
    office.sign_key_out(id)
    tab = office.sam.open_tab("/pouches/{id}")
    tab.click("Sign key in")
    tab.type("New seal", "101")
    office.check_seal(id, :intact("100"))
    wait(20s)
    send(tab)
    expect tab.has_text(css("dialog"), "changed since")
    send(tab)
    expect tab.is_visible("This key isn't signed out.") and office.summary(id).entry_count == 3
  })
}

test "a write-off that was begun during a loan isn't taken for a missing pouch's" {
  in_office(office => {
    id = office.lodge("A1", "100")
    office.sign_key_out(id)
    tab = office.manager.open_tab("/pouches/{id}")
    tab.click("Write off")
    tab.type("What's been done about it", "We changed the lock.")
    office.sign_key_in(id, "101")
    office.check_seal(id, :missing)
    wait(5s)
    send(tab)
    expect tab.has_text(css("dialog"), "changed since")
    send(tab)
    expect tab.is_visible("This key isn't signed out.") and office.summary(id).entry_count == 4
  })
}
