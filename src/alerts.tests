import server/saved_state
import server/scenarios {
  Checkpoint, checkpoint, day, kill, last_as_reply, move_clock, set_peer, start, wait,
}
import ./history
import ./loans
import ./office { Office, in_office, plumbers_loan, with_anns_pouch }
import ./people { invited }

with scenarios

test "each current manager is mailed about a mismatch, and about nothing else" {
  in_office(office => {
    (_, (_, former_id)) = (invited("di", :manager), invited("ed", :manager))
    office.manager.send(Server.people.set_disabled(former_id, true))
    (id, since) = (office.lodge("A1", "100"), checkpoint())
    office.check_seal(id, :intact("100"))
    office.open(id, "777", "101")
    wait(1m)

    expect since.outgoing_calls("MAIL").size == 2
    for name in ["admin", "di"] {
      mailed = last_as_reply(since.outgoing_calls("MAIL {name}@example.com"))
      expect mailed.body.lines()[0] == "https://app.example/pouches/{id}"
    }
  })
}

test "the mail goes out after an outage and a crash" {
  in_office(office => {
    (id, since) = (office.lodge("A1", "100"), checkpoint())
    set_peer("smtp", :down)
    office.check_seal(id, :missing)
    wait(10s)
    kill()
    set_peer("smtp", :ok)
    start([])
    wait(15m)
    expect since.outgoing_calls("MAIL admin@example.com").size == 1
  })
}

test "the mail goes out however long the relay was down" {
  in_office(office => {
    (id, since) = (office.lodge("A1", "100"), checkpoint())
    set_peer("smtp", :down)
    office.check_seal(id, :missing)
    wait(1m)
    move_clock(day * each(4, 60))
    wait(15m)
    set_peer("smtp", :ok)
    wait(15m)
    expect since.outgoing_calls("MAIL admin@example.com").size == 1
  })
}

test "a mail that the relay refuses is sent again" {
  in_office(office => {
    id = office.lodge("A1", "100")
    set_peer("smtp", :status(550))
    office.check_seal(id, :missing)
    wait(1m)
    set_peer("smtp", :ok)
    since = checkpoint()
    wait(15m)
    expect since.outgoing_calls("MAIL admin@example.com").size == 1
  })
}

test "a mail that's waiting isn't sent to someone who is no longer a manager" {
  in_office(office => {
    (id, (_, di_id)) = (office.lodge("A1", "100"), invited("di", :manager))
    since = checkpoint()
    set_peer("smtp", :down)
    office.check_seal(id, :missing)
    office.manager.send(
      each(Server.people.set_role(di_id, :client), Server.people.set_disabled(di_id, true))
    )
    set_peer("smtp", :ok)
    wait(15m)
    expect since.outgoing_calls("MAIL").size == 1
    expect since.outgoing_calls("MAIL admin@example.com").size == 1
  })
}

// How many mails each of two managers has had about an overdue key. Nobody else may have had one.
fn overdue_mails(since: Checkpoint, id: Str) -> Int {
  wait(20s)
  mails = since.outgoing_calls("MAIL").filter(mail => mail.contains("wasn't back by its due time"))
  expect mails.all(
    mail => mail.contains("https://app.example/pouches/{id}") and not mail.contains("Pat")
  )
  to_di = since.outgoing_calls("MAIL di@example.com").count(mail => mails.has(mail))
  expect mails.size == 2 * to_di
  to_di
}

test "each manager is mailed once for each due time that's missed, even while the server is stopped" {
  with_anns_pouch((office, id) => {
    _ = invited("di", :manager)
    since = checkpoint()
    office.sign_key_out(id)
    expect office.at("03-05T16:59").summary(id).standing is :out and overdue_mails(since, id) == 0
    expect office.at("03-05T17:00").summary(id).standing is :overdue
      and overdue_mails(since, id) == 1
    kill()
    start([])
    expect overdue_mails(since, id) == 1

    office.at("03-06T09:00").extend(id, "03-08T12:00")
    expect office.at("03-07T09:00").summary(id).standing is :out and overdue_mails(since, id) == 1
    kill()
    wait(day * 2)
    start([])
    later = office.at("03-09T10:00")
    expect later.summary(id).standing is :overdue and overdue_mails(since, id) == 2

    later.sign_key_in(id, "101")
    entries = later.ann.send(Server.history.of_pouch(id)).entries
    expect entries.map(it => it.is_late) == [false, false, true, true]
    expect entries.all(it => it.mismatch is none)
    expect overdue_mails(since, id) == 2 and since.outgoing_calls("MAIL").size == 4
  })
}

fn end_or_extend_loan(office: Office, id: Str) {
  match each("sign in", "extend", "hand back", "write off", "check") {
    "sign in" => office.sign_key_in(id, "101")
    "extend" => office.extend(id, "03-20T09:00")
    "hand back" => office.sam.send(Server.loans.hand_back(office.position(id), "Ann has it"))
    "write off" => office.manager.send(Server.loans.write_off(office.position(id), "It's lost"))
    else => office.check_seal(id, :intact("100"))
  }
}

test "nothing is sent for a due time if the loan is ended or extended just before it" {
  with_anns_pouch((office, id) => {
    _ = invited("di", :manager)
    since = checkpoint()
    office.sign_key_out(id)
    end_or_extend_loan(office.at("03-05T16:59"), id)
    _ = office.at("03-06T09:00")
    expect overdue_mails(since, id) == 0
  })
}

test "a due time is mailed about once if the loan is ended or extended just after it" {
  with_anns_pouch((office, id) => {
    _ = invited("di", :manager)
    since = checkpoint()
    office.sign_key_out(id, due: "03-02T10:00")
    move_clock(1h)
    end_or_extend_loan(office, id)
    expect overdue_mails(since, id) == 1
  })
}

// In a scene the server always notices first.
test "a late entry leaves its due time to be reported, and the report can't come early" {
  var db = State {}
  due = plumbers_loan().due
  update_due_times(edit db, ("elm", 2), :signed_out(plumbers_loan()), due - 1h)
  var tx = saved_state.fake_tx("", due - 1ms, 0)
  report_missed(edit db, edit tx, ("elm", 2))
  expect db.due_times.has(("elm", 2))

  at = each(due - 1ms, due)
  update_due_times(edit db, ("elm", 3), :signed_in("101"), at)
  expect db.due_times.has(("elm", 2)) == (at == due)
}
