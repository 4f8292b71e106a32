// Signing a key out and back in, through the page.
import test_tabs { BrowserTab, css, open_blank_tab }
import server/scenarios { wait }
import ../account { sign_in_by_form }
import ../office { on, with_anns_pouch }
import ../page_steps { send }

with scenarios, test_tabs

fn fill_in_sign_out(tab: BrowserTab, broke: Str = "100", due: Str = "2027-03-05T17:00") {
  tab.click("Sign key out")
  tab.type("Seal you broke", broke)
  tab.type("Who's taking it", "Pat Plumbing")
  tab.type("Reason", "A leak")
  tab.type("Due back", due)
}

fn buttons(tab: BrowserTab) -> List<Text> { tab.texts(css("main > header button")) }

test "staff sign a key out, extend its loan and sign it in, whatever the network does" {
  with_anns_pouch((office, id) => {
    tab = office.sam.open_tab("/pouches/{id}")
    fill_in_sign_out(tab, broke: "0100")
    tab.click("Continue")
    expect tab.is_visible(
      "You broke seal 100 and lent the key to Pat Plumbing until Mar 5, 2027, 5:00 PM?"
    )
    tab.set_network(each(:ok, :lost_reply(1), :repeat(5s)))
    tab.click("Record it")
    wait(45s)
    tab.set_network(:ok)
    expect tab.texts(css(".facts dd"))
      == ["Out", "Pat Plumbing", "Mar 5, 2027, 5:00 PM", "A1", "never"]

    tab.click("Extend")
    tab.type("Reason", "A part is on order")
    tab.type("New due time", "2027-03-04T17:00")
    send(tab)
    expect tab.is_visible("The new due time has to be later than the current one.")
    tab.type("New due time", "2027-03-08T12:00")
    send(tab)
    expect tab.texts(css(".facts dd"))[2] == "Mar 8, 2027, 12:00 PM"

    tab.click("Sign key in")
    tab.type("New seal", "100")
    send(tab)
    expect tab.is_visible("Seal 100 has been used before. Fit a new one.")
    tab.type("New seal", "101")
    send(tab)
    expect tab.texts(css(".facts dd")) == ["Sealed", "••••••", "A1", "never"]
    expect office.summary(id).entry_count == 4
  })
}

test "a sign-out's form says what's wrong, and then reports a mismatch as an opening's does" {
  with_anns_pouch((office, id) => {
    tab = office.sam.open_tab("/pouches/{id}")
    fill_in_sign_out(tab, broke: "999", due: "2027-04-02T09:00")
    if each(false, true) { tab.click("There was no intact seal") }
    tab.type("Who's taking it", " ")
    tab.click("Continue")
    expect tab.is_visible("Enter a name of up to 100 characters.")
    tab.type("Who's taking it", "Lee")
    send(tab)
    expect tab.is_visible("The due time can be at most 30 days ahead.")
    tab.type("Due back", "2027-03-31T09:00")
    send(tab)
    expect tab.is_visible(
      "Recorded, with a mismatch between Mar 1, 2027, 9:00 AM and Mar 2, 2027, 9:00 AM."
    )
    expect tab.texts(css(".facts dd"))[..3]
      == ["Unexplained mismatch", "Lee", "Mar 31, 2027, 9:00 AM"]
  })
}

test "a due time is typed in the reader's own time zone" {
  with_anns_pouch((office, id) => {
    tab = open_blank_tab("phone")
    tab.set_time_zone("Asia/Tokyo")
    tab.visit("/pouches/{id}")
    sign_in_by_form(tab, "sam", "a-password")
    fill_in_sign_out(tab)
    send(tab)
    expect office.summary(id).loan?.due == on("03-05T08:00")
  })
}

test "while a key is out, each person is offered just the entries that they can make" {
  with_anns_pouch((office, id) => {
    address = "/pouches/{id}"
    expect buttons(office.sam.open_tab(address))
      == ["Print", "Edit", "Hand back", "Sign key out", "Record opening"]
    office.sign_key_out(id)
    expect buttons(office.sam.open_tab(address))
      == ["Print", "Edit", "Hand back", "Extend", "Sign key in"]
    expect buttons(office.manager.open_tab(address))
      == ["Print", "Edit", "Write off", "Hand back", "Extend", "Sign key in"]
    for person in [office.chris, office.ann] {
      expect buttons(person.open_tab(address)) == ["Print"]
    }
  })
}

test "a key that's out is handed back or written off with only a reason" {
  with_anns_pouch((office, id) => {
    office.sign_key_out(id)
    (job, field, status) = each(
      ("Hand back", "Who's keeping it, and why", "Handed back"),
      ("Write off", "What's been done about it", "Written off"),
    )
    tab = office.manager.open_tab("/pouches/{id}")
    tab.click(job)
    tab.type(field, "We've told Ann.")
    send(tab)
    expect tab.texts(css(".facts dd")) == [status] and buttons(tab) == ["Print"]
    expect tab.is_visible("{status} by Office manager") and tab.is_visible("We've told Ann.")
  })
}

test "writing off a key that's out is read back, and makes no mismatch" {
  with_anns_pouch((office, id) => {
    office.sign_key_out(id)
    tab = office.manager.open_tab("/pouches/{id}")
    tab.click("Write off")
    expect tab.name_of(css("dialog")) == "Write the key off as lost"
    tab.type("What's been done about it", "We changed the lock.")
    tab.click("Continue")
    expect tab.is_visible("This key is lost for good?")
    tab.click("Record it")
    expect tab.is_visible("Recorded. The log is closed.")
    expect tab.texts(css(".facts dd")) == ["Written off"] and tab.count(css(".mismatch")) == 0
  })
}

test "an extension and a sign-in are each read back, and then acknowledged" {
  with_anns_pouch((office, id) => {
    office.sign_key_out(id)
    tab = office.sam.open_tab("/pouches/{id}")
    tab.click("Extend")
    expect tab.is_visible("It's with Pat Plumbing, and due back Mar 5, 2027, 5:00 PM.")
    tab.type("Reason", "A part is on order")
    tab.type("New due time", "2027-03-08T12:00")
    tab.click("Continue")
    expect tab.is_visible("The key can stay out until Mar 8, 2027, 12:00 PM?")
    tab.click("Record it")
    expect tab.is_visible("Recorded. The loan is extended.")

    tab.click("Sign key in")
    tab.type("New seal", "0-101")
    tab.click("Continue")
    expect tab.is_visible("The key is back, and you fitted 101?")
    tab.click("Record it")
    expect tab.is_visible("Recorded. The key is signed in.")
  })
}
