// These call the server directly, as anyone could.
import server/scenarios { anonymous, day, wait }
import ./office { in_office, opening }
import ./people { invited }

with scenarios

const oak_road = Details { property: "2 Oak Road", hook: "B1", contents: "" }

test "a mismatch lies between its entry and the one before, and the log goes on from there" {
  in_office(office => {
    id = office.lodge("A1", "100")
    wait(5h)
    expect office.open(id, "100", "101") is none
    wait(3h)
    expect office.check_seal(id, :intact("101")) is none
    last_seen_intact = office.summary(id).last_checked
    wait(2h)

    period = office.check_seal(id, :intact("777")) else panic("no mismatch")
    expect period.from == last_seen_intact and period.until == office.summary(id).last_checked
    expect office.open(id, "777", "102") is none
    expect office.hand_back(id, "778") is not none
  })
}

test "a seal that has been fitted or found anywhere can't be fitted" {
  in_office(office => {
    (elm, gone) = (office.lodge("A1", "100"), office.lodge("A2", "200"))
    office.open(elm, "100", "101")
    office.hand_back(gone, "201")
    used: List<Seal> = ["100", "101", "200", "201"]
    for seal in used {
      refusal = "Seal {seal} has been used before. Fit a new one."
      expect office.open(elm, "101", seal) fails e and e.message == refusal
      expect office.lodge("A3", seal) fails e and e.message == refusal
    }

    expect office.open(elm, "300", "300") fails e and e.field == "fitted"
    expect office.summary(elm).entry_count == 2
    expect office.open(elm, "101", "300") is none  // The refused entry didn't use it up.
  })
}

test "a zero before a letter makes neither a new seal nor a mismatch" {
  spellings: (Seal, Seal) = each(("K100", "0K100"), ("0K100", "K100"))
  (logged, sent) = spellings
  in_office(office => {
    id = office.lodge("A1", logged)
    expect office.lodge("A2", sent) fails e and e.field == "fitted"
    expect office.check_seal(id, :intact(sent)) is none
    if each(true, false) {
      expect office.open(id, sent, "101") is none
    } else {
      expect office.hand_back(id, sent) is none
    }
  })
}

test "a reading from before someone else's opening isn't saved" {
  in_office(office => {
    id = office.lodge("A1", "100")
    late_check = Server.logbook.check_seal(office.position(id), :intact("100"))
    office.open(id, "100", "101")
    expect office.chris.send(late_check) fails e and e.message == log_has_moved_on
    expect office.summary(id).standing is :sealed
  })
}

test "no entry is saved if the details that the pouch was picked by have changed since" {
  in_office(office => {
    id = office.lodge("A1", "100")
    seen = office.position(id)
    corrected = each("hook", "property", "contents")
    office.correct(id, details => match corrected {
      "hook" => details.hook = "B2"
      "property" => details.property = "2 Oak Road"
      else => details.contents = "A fob"
    })

    late_entry = each(
      Server.logbook.check_seal(seen, :intact("200")),
      Server.logbook.open(seen, opening("200", "201")),
      Server.logbook.hand_back(seen, Handover { found: :intact("200"), reason: "Sold" }),
    )
    expect office.manager.send(late_entry) fails e and e.code == "changed_elsewhere"
    expect office.summary(id).entry_count == 1
    expect office.check_seal(id, :intact("100")) is none
  })
}

test "handing a key back closes its log and frees its hook" {
  in_office(office => {
    id = office.lodge("A1", "100")
    expect office.lodge(" a1", "200") fails e and e.field == "hook"
    expect office.hand_back(id, "100") is none
    expect office.open(id, "100", "101") fails e and e.message.contains("its log is closed")
    expect office.check_seal(id, :missing) fails e and e.message.contains("its log is closed")
    _ = office.lodge("A1", "200")
  })
}

test "staff can't declare a pouch missing without a check" {
  in_office(office => {
    seen = office.position(office.lodge("A1", "100"))
    opening_it = Server.logbook.open(seen, Opening { ..opening("100", "101"), found: :missing })
    expect office.sam.send(opening_it) fails e and e.message.contains("can't be opened")
    writing_it_off = Server.logbook.hand_back(seen, Handover { found: :missing, reason: "Lost" })
    expect office.sam.send(writing_it_off) fails e and e.message.contains("after a check")
  })
}

test "a key is only lodged for a current client" {
  in_office(office => {
    (colleague, former) = (invited("di", :staff).1, invited("bo").1)
    office.manager.send(Server.people.set_disabled(former, true))
    for id in [colleague, former, "nobody"] {
      expect office.sam.send(Server.logbook.lodge(id, oak_road, "100")) fails e
        and e.field == "client_id"
    }
  })
}

test "staff can't check, a checker can't handle keys, and a client can do neither" {
  in_office(office => {
    seen = office.position(office.lodge("A1", "100"))
    checking = Server.logbook.check_seal(seen, :intact("100"))
    expect anonymous().send(checking) fails e and e.kind is :signed_out
    for person in [office.sam, office.ann] {
      expect person.send(checking) fails e and e.kind is :forbidden
    }

    handover = Handover { found: :intact("100"), reason: "Sold" }
    for person in [office.chris, office.ann] {
      expect person.send(Server.logbook.open(seen, opening("100", "101"))) fails e
        and e.kind is :forbidden
      expect person.send(Server.logbook.hand_back(seen, handover)) fails e and e.kind is :forbidden
      expect person.send(Server.logbook.lodge(office.ann_id, oak_road, "200")) fails e
        and e.kind is :forbidden
    }
  })
}

test "an entry for a pouch that doesn't exist is refused" {
  in_office(office => {
    seen = Seen.of(LogPosition { pouch_id: "no-such-pouch", entry_count: 1, details: oak_road })
    (found, refusal) = each(
      (Reading.intact("100"), "There's no such entry."),
      (Reading.unsealed, "There's no such pouch."),
    )
    expect office.chris.send(Server.logbook.check_seal(seen, found)) fails e
      and e.kind is :not_found
      and e.message == refusal
  })
}
