import test_tabs { css }
import server/scenarios { TestClient, anonymous, checkpoint, wait }
import ./account { mailed_code, signed_in }
import ./main { play }
import ./office { in_office }
import ./people
import ./reset
import ./roles { Role }

// Returns someone whom the manager has invited, and their account's id.
pub fn invited(name: Str, role: Role = :client) -> (TestClient, Text) {
  (manager, since) = (signed_in("admin"), checkpoint())
  manager.send(Server.people.invite(name, "{name}@example.com", role))
  anonymous().send(Server.reset.set_password(mailed_code(name, since), "a-password"))
  (signed_in(name), id_of(manager, name))
}

// Invites a client who doesn't accept, and returns their account's id.
fn pending(staff: TestClient, name: Str) -> Text {
  staff.send(Server.people.invite(name, "{name}@example.com", :client))
  id_of(staff, name)
}

fn id_of(staff: TestClient, name: Str) -> Text {
  everyone = staff.send(Server.people.list())
  copy (everyone.first_where(it => it.email == "{name}@example.com") else panic("not listed")).id
}

test "a manager invites someone as staff, demotes them, and disables them"
    with scenarios, test_tabs {
  play(() => {
    (tab, since) = (signed_in("admin").open_tab("/account"), checkpoint())
    tab.click("People")
    tab.click("Invite someone")
    tab.type("Their name", "ann")
    tab.type("Their email", "ann@example.com")
    tab.type("Their role", "staff")
    tab.click("Invite")
    anonymous().send(Server.reset.set_password(mailed_code("ann", since), "a-password"))

    ann = signed_in("ann")
    expect ann.send(Server.people.list()).size == 2
    tab.click("Change ann@example.com")
    tab.click("Make client")
    tab.click("Change role")
    expect ann.send(Server.people.list()) fails e and e.kind is :forbidden
    tab.click("Change ann@example.com")
    tab.click("Disable")
    expect ann.send(Server.people.list()) fails e and e.kind is :signed_out
  })
}

test "staff can't give a role, or change their equals or a manager" with scenarios {
  play(() => {
    ((ann, _), _) = (invited("ann", :staff), invited("bo", :staff))
    inviting = Server.people.invite("cy", "cy@example.com", :staff)
    expect ann.send(inviting) fails e and e.kind is :forbidden
    for person in ann.send(Server.people.list()) {
      expect ann.send(Server.people.set_disabled(person.id, true)) fails e and e.kind is :forbidden
    }
  })
}

test "a manager can disable another, even the first, but not themselves" with scenarios {
  play(() => {
    ((ann, ann_id), first) = (invited("ann", :manager), signed_in("admin"))
    ann.send(Server.people.set_disabled(id_of(ann, "admin"), true))
    expect first.send(Server.people.list()) fails e and e.kind is :signed_out
    expect ann.send(Server.people.set_disabled(ann_id, true)) fails e and e.kind is :forbidden
  })
}

test "staff and a checker can't lock each other out" with scenarios {
  play(() => {
    ((sam, sam_id), (chris, chris_id)) = (invited("sam", :staff), invited("chris", :checker))
    expect sam.send(Server.people.set_disabled(chris_id, true)) fails e and e.kind is :forbidden
    expect chris.send(Server.people.set_disabled(sam_id, true)) fails e and e.kind is :forbidden
  })
}

test "only a manager corrects a name, and earlier entries keep the old one"
    with scenarios, test_tabs {
  in_office(office => {
    id = office.lodge("A1", "100")
    posing = Server.people.rename(id_of(office.sam, "sam"), Edit.of("sam", "chris"))
    expect office.sam.send(posing) fails e and e.kind is :forbidden

    tab = office.manager.open_tab("/people")
    tab.click("Change sam@example.com")
    tab.click("Correct name")
    tab.type("Their name", "Sam Okafor")
    tab.click("Save")
    office.open(id, "100", "101")
    tab.visit("/pouches/{id}")
    expect tab.texts(css(".timeline h3")) == ["Opened by Sam Okafor", "Lodged by sam"]
  })
}

test "staff can invite someone again, but can't change their name that way" with scenarios {
  in_office(office => {
    office.sam.send(Server.people.invite("bo", "bo@example.com", :client))
    id = office.lodge("A1", "100", client_id: id_of(office.sam, "bo"))
    office.sam.send(Server.people.invite("bo", "bo@example.com", :client))

    renaming = Server.people.invite("cy", "bo@example.com", :client)
    expect office.sam.send(renaming) fails e and e.field == "name"
    expect office.summary(id).client == "bo"
    office.manager.send(renaming)
    expect office.summary(id).client == "cy"
  })
}

test "an invitation can't be withdrawn once a key is lodged for them" with scenarios {
  in_office(office => {
    (bo_id, cy_id) = (pending(office.sam, "bo"), pending(office.sam, "cy"))
    _ = office.lodge("A1", "100", client_id: bo_id)
    expect office.sam.send(Server.people.withdraw(bo_id)) fails e
      and e.message
        == "A key has been lodged for them, so ask a manager to disable their account instead."
    expect office.manager.send(Server.people.withdraw(bo_id)) fails e
      and e.message == "A key has been lodged for them, so disable their account instead."
    office.sam.send(Server.people.withdraw(cy_id))
  })
}

test "only a manager disables or enables a client" with scenarios {
  in_office(office => {
    disabling = Server.people.set_disabled(office.ann_id, true)
    enabling = Server.people.set_disabled(office.ann_id, false)
    expect office.sam.send(disabling) fails e and e.message == "Only a manager can do that."
    expect office.ann.send(Server.account.me()).name == "ann"

    office.manager.send(disabling)
    expect office.sam.send(enabling) fails e and e.message == "Only a manager can do that."
    expect anonymous().send(Server.account.sign_in("ann@example.com", "a-password")) fails e
      and e.kind is :forbidden
    office.manager.send(enabling)
    expect signed_in("ann").send(Server.account.me()).name == "ann"
  })
}

test "staff can't withdraw a disabled invitation, or send it again" with scenarios {
  in_office(office => {
    (bo_id, cy_id) = (pending(office.sam, "bo"), pending(office.sam, "cy"))
    office.manager.send(Server.people.set_disabled(bo_id, true))
    expect office.sam.send(Server.people.withdraw(bo_id)) fails e and e.kind is :forbidden
    for email in ["bo@example.com", "BO@Example.com"] {
      expect office.sam.send(Server.people.invite("bo", email, :client)) fails e
        and e.message.contains("already has an account")
    }

    office.sam.send(Server.people.withdraw(cy_id))
    invitations = office.sam.send(Server.people.list()).filter(it => it.is_invited)
    expect invitations.map(it => (it.id, it.is_disabled)) == [(bo_id, true)]
    office.manager.send(Server.people.withdraw(bo_id))
  })
}

test "staff are only offered to withdraw an invitation that isn't disabled"
    with scenarios, test_tabs {
  in_office(office => {
    (bo_id, _) = (pending(office.sam, "bo"), pending(office.sam, "cy"))
    office.manager.send(Server.people.set_disabled(bo_id, true))
    if each(false, true) {
      office.manager.send(Server.people.set_disabled(office.ann_id, true))
    }

    tab = office.sam.open_tab("/people")
    expect tab.count(css("td button[aria-label^=Change]")) == 1
    tab.click("Change cy@example.com")
    expect tab.texts(css("[role=menuitem]")) == ["Withdraw invitation"]
    tab.click("Withdraw invitation")
    expect not tab.is_visible("cy@example.com")

    managers = office.manager.open_tab("/people")
    managers.click("Change bo@example.com")
    expect managers.is_visible("Withdraw invitation")
    managers.click("Enable")
    tab.reload()
    expect tab.is_visible("Change bo@example.com")
  })
}

test "a withdrawal that's on its way doesn't undo a manager's disabling" with scenarios, test_tabs {
  in_office(office => {
    (id, tab) = (pending(office.sam, "bo"), office.sam.open_tab("/people"))
    tab.click("Change bo@example.com")
    tab.set_network(:late_request(5s))
    tab.click("Withdraw invitation")
    office.manager.send(Server.people.set_disabled(id, true))
    wait(10s)
    expect tab.has_text(
      css("body"),
      "Only a manager can withdraw an invitation that's been disabled.",
    )
    expect office.manager.send(Server.people.list()).any(it => it.id == id and it.is_disabled)
  })
}
