import server/scenarios { checkpoint, day, kill, last_as_reply, move_clock, set_peer, start, wait }
import ./office { in_office }
import ./people { invited }

with scenarios

test "each current manager is mailed about a mismatch, and about nothing else" {
  in_office(office => {
    (_, (_, former_id)) = (invited("di", :manager), invited("ed", :manager))
    office.manager.send(Server.people.set_disabled(former_id, true))
    (id, since) = (office.lodge("A1", "100"), checkpoint())
    office.check_seal(id, :intact("100"))
    office.open(id, "777", "101")
    wait(1m)

    expect since.outgoing_calls("MAIL").size == 2
    for name in ["admin", "di"] {
      mailed = last_as_reply(since.outgoing_calls("MAIL {name}@example.com"))
      expect mailed.body.lines()[0] == "https://app.example/pouches/{id}"
    }
  })
}

test "the mail goes out after an outage and a crash" {
  in_office(office => {
    (id, since) = (office.lodge("A1", "100"), checkpoint())
    set_peer("smtp", :down)
    office.check_seal(id, :missing)
    wait(10s)
    kill()
    set_peer("smtp", :ok)
    start([])
    wait(15m)
    expect since.outgoing_calls("MAIL admin@example.com").size == 1
  })
}

test "the mail goes out however long the relay was down" {
  in_office(office => {
    (id, since) = (office.lodge("A1", "100"), checkpoint())
    set_peer("smtp", :down)
    office.check_seal(id, :missing)
    wait(1m)
    move_clock(day * each(4, 60))
    wait(15m)
    set_peer("smtp", :ok)
    wait(15m)
    expect since.outgoing_calls("MAIL admin@example.com").size == 1
  })
}

test "a mail that the relay refuses is sent again" {
  in_office(office => {
    id = office.lodge("A1", "100")
    set_peer("smtp", :status(550))
    office.check_seal(id, :missing)
    wait(1m)
    set_peer("smtp", :ok)
    since = checkpoint()
    wait(15m)
    expect since.outgoing_calls("MAIL admin@example.com").size == 1
  })
}

test "a mail that's waiting isn't sent to someone who is no longer a manager" {
  in_office(office => {
    (id, (_, di_id)) = (office.lodge("A1", "100"), invited("di", :manager))
    since = checkpoint()
    set_peer("smtp", :down)
    office.check_seal(id, :missing)
    office.manager.send(
      each(Server.people.set_role(di_id, :client), Server.people.set_disabled(di_id, true))
    )
    set_peer("smtp", :ok)
    wait(15m)
    expect since.outgoing_calls("MAIL").size == 1
    expect since.outgoing_calls("MAIL admin@example.com").size == 1
  })
}
