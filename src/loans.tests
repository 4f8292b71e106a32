// These call the server directly, as anyone could. scenes/lending.tests goes through the page.
import server/scenarios { checkpoint, wait }
import ./cabinet { Loan }
import ./entries { Handover, Holder }
import ./history
import ./mismatches
import ./notes
import ./office { Office, in_office, on, opening, plumbers_loan, with_anns_pouch }
import ./people { invited }

with scenarios

// The entries that each mismatch lies between, oldest first.
fn mismatches_in(office: Office) -> List<(Int, Int)> {
  office.manager.send(Server.mismatches.list())
    .map(it => (it.earlier.number, it.later.number))
    .sorted()
}

test "a key is signed out and back in under a new seal, with no mismatch and no mail" {
  with_anns_pouch((office, id) => {
    since = checkpoint()
    expect office.sign_key_out(id) is none
    for person in [office.ann, office.sam, office.chris] {
      pouch = person.send(Server.cabinet.list())[0]
      expect pouch.standing is :out
      expect pouch.loan
        == Loan { holder: "Pat Plumbing", signed_out_by: "sam", due: on("03-05T17:00") }
    }

    // The sign-out broke this seal, so it's no secret any more.
    expect office.sam.send(Server.history.of_pouch(id)).entries[1].found == :number("100")

    later = office.at("03-04T09:00")
    expect later.sign_key_in(id, "100") fails e and e.field == "fitted"
    later.sign_key_in(id, "101")
    log = later.sam.send(Server.history.of_pouch(id))
    expect log.pouch.standing is :sealed and log.pouch.loan is none
    expect log.entries.map(it => it.kind) == [:lodged, :signed_out, :signed_in]
    expect log.entries.all(it => it.mismatch is none and not it.is_late)
    expect log.seal == :concealed and log.entries[2].fitted == :concealed

    expect later.check_seal(id, :intact("101")) is none
    expect later.lodge("A2", "101") fails e and e.field == "fitted"
    _ = later.at("03-06T09:00")
    wait(1m)
    expect since.outgoing_calls("MAIL").is_empty()
  })
}

test "a sign-out that breaks the wrong seal is a mismatch, and the key is out all the same" {
  with_anns_pouch((office, id) => {
    since = checkpoint()
    expect office.sign_key_out(id, broke: "999") is not none
    wait(1m)
    expect mismatches_in(office) == [(1, 2)]
      and since.outgoing_calls("MAIL admin@example.com").size == 1
    expect office.summary(id).standing is :unexplained and office.summary(id).loan is not none
    expect office.sam.send(Server.history.of_pouch(id)).entries[0].fitted == :concealed

    office.explain(id, 2, :mistyped)
    expect office.summary(id).standing is :out
    expect office.sign_key_in(id, "999") fails e and e.field == "fitted"
    office.sign_key_in(id, "101")
    expect mismatches_in(office) == [(1, 2)]
  })
}

test "a sign-out needs a holder, a due time in the next 30 days, and someone who handles keys" {
  with_anns_pouch((office, id) => {
    for due in ["03-02T08:59", "03-02T09:00", "04-01T09:01", "04-02T09:00"] {
      expect office.sign_key_out(id, due: due) fails e and e.field == "due"
    }

    seen = office.position(id)
    for person in [office.chris, office.ann] {
      expect person.send(Server.loans.sign_out(seen, plumbers_loan())) fails e
        and e.kind is :forbidden
    }

    missing = Server.loans.sign_out(seen, SignOut { ..plumbers_loan(), found: :missing })
    expect office.sam.send(missing) fails e and e.message.contains("missing")
    expect office.sign_key_in(id, "101") fails e and e.message == "This key isn't signed out."

    // No Holder can be blank, so these are sent as text.
    call = office.sam.new_call(Server.loans.sign_out(seen, plumbers_loan()))
    for holder in ["", "  ", "é".repeat(101)] {
      body = call.body.replace("Pat Plumbing", holder)
      expect office.sam.post(call.path, body).contains("Enter a name of up to 100 characters.")
    }

    expect office.summary(id).entry_count == 1
    longest = Holder.of("é".repeat(100)) else panic("too long")
    expect office.sign_key_out(
      id,
      holder: longest,
      due: each("03-02T09:01", "03-31T09:00", "04-01T09:00"),
    ) is none
  })
}

test "while a key is out, nothing else can be done to its pouch or put on its hook" {
  with_anns_pouch((office, id) => {
    office.sign_key_out(id, due: "03-31T09:00")
    seen = office.position(id)
    for refused in [
      Server.logbook.open(seen, opening("100", "101")),
      Server.logbook.hand_back(seen, Handover { found: :intact("100"), reason: "Sold" }),
      Server.loans.sign_out(seen, plumbers_loan()),
      Server.logbook.check_seal(seen, :missing),
      Server.logbook.check_seal(seen, :unsealed),
    ] {
      expect office.manager.send(refused) fails e
        and e.message.starts_with("This key is signed out")
    }

    for due in ["03-30T09:00", "03-31T09:00", "04-01T09:01"] {
      expect office.extend(id, due) fails e and e.field == "due"
    }

    expect office.lodge("A1", "200") fails e and e.field == "hook"
    office.correct(id, details => { details.hook = "B2" })
    office.chris.send(Server.notes.add(id, 2, "Pat has the fob too."))
    expect office.summary(id).entry_count == 2 and office.summary(id).standing is :out

    bo = invited("bo").0
    expect bo.send(Server.cabinet.list()).is_empty()
    expect bo.send(Server.history.of_pouch(id)) fails e and e.kind is :not_found
  })
}

test "a seal that's found while the key is out is a mismatch, and has to be replaced" {
  with_anns_pouch((office, id) => {
    office.sign_key_out(id)
    office.at("03-03T09:00").extend(id, "03-07T17:00")
    seal: Seal = each("100", "777")
    expect office.at("03-04T09:00").check_seal(id, :intact(seal)) is not none
    expect office.summary(id).loan is none
    expect office.sign_key_in(id, "101") fails e and e.message == "This key isn't signed out."
    expect office.sam.send(Server.history.of_pouch(id)).seal == :concealed

    office.explain(id, 4, :mistyped)
    expect office.summary(id).standing is :needs_new_seal
    expect office.check_seal(id, :intact(seal)) is none
    expect office.summary(id).standing is :needs_new_seal
    expect office.open(id, seal, "101") is none
    expect office.check_seal(id, :intact("101")) is none
    expect office.summary(id).standing is :sealed and mismatches_in(office) == [(3, 4)]
  })
}

test "a loan doesn't account for the time that the pouch was missing before it" {
  in_office(office => {
    id = office.lodge("A1", "100")
    office.at("03-01T12:00").check_seal(id, :missing)
    later = office.at("03-02T09:00")
    later.sign_key_out(id)
    expect mismatches_in(later) == [(1, 2), (2, 3)]
    later.sign_key_in(id, "101")
    expect mismatches_in(later) == [(1, 2), (2, 3)]
  })
}

test "an entry that was begun before a sign-out or a sign-in isn't saved" {
  with_anns_pouch((office, id) => {
    for is_out in [false, true] {
      late_check = Server.logbook.check_seal(office.position(id), :intact("100"))
      if is_out { office.sign_key_in(id, "101") } else { office.sign_key_out(id) }
      expect office.chris.send(late_check) fails e and e.code == "changed_elsewhere"
    }

    expect office.summary(id).standing is :sealed
  })
}

test "a key that's out is handed back by staff, or written off by a manager, with no reading" {
  with_anns_pouch((office, id) => {
    office.sign_key_out(id)
    later = office.at("03-03T09:00")
    write_off = Server.loans.write_off(later.position(id), "Pat has lost it")
    hand_back = Server.loans.hand_back(later.position(id), "Ann is keeping it")
    expect later.sam.send(write_off) fails e and e.kind is :forbidden
    expect later.chris.send(hand_back) fails e and e.kind is :forbidden

    is_lost = each(true, false)
    if is_lost { later.manager.send(write_off) } else { later.sam.send(hand_back) }
    pouch = later.summary(id)
    expect pouch.standing == if is_lost { :written_off } else { :handed_back }
    expect pouch.loan is none and not pouch.is_log_open and mismatches_in(later).is_empty()
    expect later.sign_key_in(id, "101") fails e and e.message.contains("its log is closed")
    expect later.check_seal(id, :intact("100")) fails e and e.message.contains("its log is closed")
    expect later.correct(id, details => { details.hook = "B2" }) fails e
      and e.message.contains("can't be changed")
    _ = later.lodge("A1", "200")
  })
}

test "a key that isn't out can't be extended, or closed without a reading" {
  with_anns_pouch((office, id) => {
    if each(false, true) { office.check_seal(id, :missing) }
    seen = office.position(id)
    for refused in [
      Server.loans.extend(seen, Extension { reason: "More work", due: on("03-07T17:00") }),
      Server.loans.hand_back(seen, "Ann is keeping it"),
      Server.loans.write_off(seen, "It's lost"),
    ] {
      expect office.manager.send(refused) fails e and e.message == "This key isn't signed out."
    }
  })
}

test "an overdue key can only be extended into the future, and keeps its holder" {
  with_anns_pouch((office, id) => {
    office.sign_key_out(id, holder: "Lee")
    office.sign_key_in(id, "101")
    office.sign_key_out(id, broke: "101")
    later = office.at("03-20T09:00")
    expect later.extend(id, "03-20T08:59") fails e and e.field == "due"
    later.manager.send(Server.loans.extend(later.position(id), Extension {
      reason: "More work",
      due: on("04-19T09:00"),
    }))

    expect later.summary(id).loan
      == Loan { holder: "Pat Plumbing", signed_out_by: "sam", due: on("04-19T09:00") }
  })
}
