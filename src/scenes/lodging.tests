// Lodging a key through the page.
import test_tabs { BrowserTab, css }
import server/scenarios { wait }
import ../cabinet
import ../office { in_office }
import ../page_steps { counts }
import ../people { invited }

with scenarios, test_tabs

fn fill_in(tab: BrowserTab, hook: Str, seal: Str, client: Str = "ann") {
  tab.type("Client", "{client} ({client}@example.com)")
  tab.type("Property", "2 Oak Road")
  tab.type("Hook", hook)
  tab.type("Seal", seal)
  tab.click("Lodge key")
}

test "a key is lodged once, whatever the network does" {
  in_office(office => {
    tab = office.sam.open_tab("/")
    tab.click("Lodge a key")
    fill_in(tab, "A1", "00 41-7a")
    expect tab.is_visible("Lodge this key under seal 417A?")
    tab.set_network(each(:ok, :lost_request(1), :lost_reply(1)))
    tab.click("Lodge it")
    wait(45s)
    expect tab.texts(css(".row-link")) == ["2 Oak Road"]
    expect office.ann.open_tab("/", browser: "phone").is_visible("2 Oak Road")
  })
}

test "a key goes to the client who was chosen, and to no other" {
  in_office(office => {
    clients = [("ann", office.ann), ("bo", invited("bo").0), ("cy", invited("cy").0)]
    tab = office.sam.open_tab("/lodge")
    fill_in(tab, "A1", "100", client: "bo")
    tab.click("Lodge it")
    for (name, client) in clients {
      expect client.send(Server.cabinet.list()).size == Int(name == "bo")
    }
  })
}

test "each mistake is explained, and what was typed stays" {
  in_office(office => {
    _ = office.lodge("A1", "100")
    tab = office.sam.open_tab("/lodge")
    fill_in(tab, "A2", "none")
    expect tab.is_visible("Type the seal's number, with up to 20 letters and digits.")
    fill_in(tab, "A1", "101")
    tab.click("Lodge it")
    expect tab.is_visible("Another pouch is on hook A1.")
    fill_in(tab, "A2", "0-100")
    tab.click("Lodge it")
    expect tab.is_visible("Seal 100 has been used before. Fit a new one.")
    expect tab.value("Property") == "2 Oak Road"
  })
}

test "going back from the question saves nothing" {
  in_office(office => {
    tab = office.sam.open_tab("/lodge")
    fill_in(tab, "A1", "100")
    tab.click("Go back")
    tab.click("Cancel")
    expect tab.is_visible("No keys have been lodged yet.")
  })
}

test "only current clients are offered" {
  in_office(office => {
    office.manager.send(Server.people.set_disabled(invited("bo").1, true))
    tab = office.sam.open_tab("/lodge")
    tab.type("Client", "example")
    expect tab.texts(css("[role=option]")) == ["ann (ann@example.com)"]
  })
}

test "a hook's case doesn't count, but its zeros and spaces do" {
  in_office(office => {
    _ = (office.lodge("A1", "100"), office.lodge("A2", "200"))
    _ = (office.lodge("A02", "300"), office.lodge("A 2", "400"))
    tab = office.sam.open_tab("/lodge")
    fill_in(tab, "a2", "500")
    tab.click("Lodge it")
    expect tab.is_visible("Another pouch is on hook a2.")

    tab.type("Hook", "A3")
    tab.click("Lodge key")
    tab.click("Lodge it")
    expect counts(tab).held == 5
  })
}
