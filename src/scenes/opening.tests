// Opening a pouch and handing its key back, through the page.
import test_tabs { css }
import server/scenarios { day, wait }
import ../notes
import ../office { in_office }
import ../page_steps { fill_in_opening, send }

with scenarios, test_tabs

test "an opening is read back, and is recorded once whatever the network does" {
  in_office(office => {
    tab = office.manager.open_tab("/pouches/{office.lodge("A1", "100")}")
    fill_in_opening(tab, "0100", "10-1")
    tab.click("Continue")
    expect tab.is_visible("You broke seal 100 and fitted 101?")
    tab.set_network(each(:ok, :lost_request(1), :lost_reply(1), :repeat(5s)))
    tab.click("Record it")
    wait(45s)
    expect tab.texts(css(".seals")) == ["Broke 100 Fitted 101", "Fitted 100"]
    expect tab.count(css("dialog")) == 0 and tab.count(css(".mismatch")) == 0
  })
}

test "whoever breaks an unexpected seal is told the period" {
  in_office(office => {
    id = office.lodge("A1", "100")
    tab = office.after(day * 2).sam.open_tab("/pouches/{id}")
    if each(true, false) {
      fill_in_opening(tab, "777", "101")
    } else {
      tab.click("Hand back")
      tab.type("Seal you broke", "777")
      tab.type("Who took it, and why", "Ann, who has sold the house")
    }

    send(tab)
    expect tab.is_visible(
      "Recorded, with a mismatch between Mar 1, 2027, 9:00 AM and Mar 3, 2027, 9:00 AM."
    )
  })
}

test "a used seal is refused, and the form stays open for another" {
  in_office(office => {
    tab = office.sam.open_tab("/pouches/{office.lodge("A1", "100")}")
    fill_in_opening(tab, "100", "100")
    send(tab)
    expect tab.is_visible("Seal 100 has been used before. Fit a new one.")
    tab.type("New seal", "101")
    send(tab)
    expect tab.is_visible("Recorded. The seal matched the log.")
  })
}

test "an unsealed pouch is sealed again by recording an opening" {
  in_office(office => {
    tab = office.manager.open_tab("/pouches/{office.lodge("A1", "100")}")
    fill_in_opening(tab, "", "101")
    tab.click("There was no intact seal")
    send(tab)
    expect tab.texts(css(".seals")) == ["Found no intact seal Fitted 101", "Fitted 100"]
    expect tab.is_visible("Opened without a record")
  })
}

test "only staff are offered the forms, and only until the key is handed back" {
  in_office(office => {
    address = "/pouches/{office.lodge("A1", "100")}"
    for person in [office.ann, office.chris] {
      expect not person.open_tab(address).is_visible("Record opening")
    }

    tab = office.sam.open_tab(address)
    tab.click("Hand back")
    tab.type("Seal you broke", "100")
    tab.type("Who took it, and why", "Ann, who has sold the house")
    send(tab)
    expect tab.texts(css(".facts dd")) == ["Handed back"]
    expect tab.is_visible("Ann, who has sold the house") and not tab.is_visible("Record opening")
  })
}

test "a lost key is written off, and isn't said to have been handed back" {
  in_office(office => {
    id = office.lodge("A1", "100")
    office.check_seal(id, :missing)
    tab = office.sam.open_tab("/pouches/{id}")
    tab.click("Write off")
    tab.type("What's been done about it", "We changed the lock.")
    send(tab)
    expect tab.is_visible("Written off by sam")

    for number in [2, 3] {
      office.manager.send(Server.notes.explain(id, number, :breach, "It's lost."))
    }

    expect office.ann.open_tab("/").texts(css(".key-cards .badge")) == ["Written off"]
  })
}

test "writing off a missing key is read back, and reports the time since it was missed" {
  in_office(office => {
    id = office.lodge("A1", "100")
    office.at("03-02T09:00").check_seal(id, :missing)
    tab = office.at("03-03T09:00").sam.open_tab("/pouches/{id}")
    tab.click("Write off")
    expect tab.name_of(css("dialog")) == "Lost key" and tab.is_visible("Write the key off as lost")
    tab.type("What's been done about it", "We changed the lock.")
    tab.click("Continue")
    expect tab.is_visible("This key is lost for good?")
    tab.click("Record it")
    expect tab.is_visible(
      "Recorded, with a mismatch between Mar 2, 2027, 9:00 AM and Mar 3, 2027, 9:00 AM."
    )
    expect tab.count(css(".timeline > li")) == 3 and tab.count(css(".mismatch")) == 2
  })
}

test "going back from a handover's question saves nothing, and leaves the form as it was" {
  in_office(office => {
    id = office.lodge("A1", "100")
    tab = office.sam.open_tab("/pouches/{id}")
    tab.click("Hand back")
    tab.click("There was no intact seal")
    tab.type("Who took it, and why", "Ann")
    tab.click("Continue")
    expect tab.is_visible("You found no intact seal and handed the key back?")
    tab.click("Go back")
    expect tab.is_checked("There was no intact seal") and tab.value("Who took it, and why") == "Ann"
    expect office.summary(id).entry_count == 1

    send(tab)
    expect tab.texts(css(".seals")) == ["Found no intact seal", "Fitted ••••••"]
    expect tab.texts(css(".mismatch h3")) == ["Opened without a record"]
  })
}
