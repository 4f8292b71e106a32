// Several people at once, and a server that fails.
import tasks
import server/scenarios { checkpoint, day, move_clock, wait }
import ../cabinet { Details }
import ../entries { Extension, SignOut }
import ../loans
import ../logbook
import ../office { in_office, on, opening, plumbers_loan }

with scenarios

test "of two people who fit the same seal at once, just one succeeds" {
  in_office(office => {
    people = [office.sam, office.manager]
    openings = [
      Server.logbook.open(office.position(office.lodge("A1", "100")), opening("100", "300")),
      Server.logbook.open(office.position(office.lodge("A2", "200")), opening("200", "300")),
    ]
    replies = simulate(only: [], () => tasks.map_index(2, i => people[i].post_call(openings[i])))
    expect replies.count(reply => reply.status() == 200) == 1
    expect replies.count(reply => reply.contains("Seal 300 has been used before.")) == 1
  })
}

test "an opening and a check that race make one entry, and no mismatch" {
  in_office(office => {
    id = office.lodge("A1", "100")
    people = [office.sam, office.chris]
    entries = [
      Server.logbook.open(office.position(id), opening("100", "101")),
      Server.logbook.check_seal(office.position(id), :intact("100")),
    ]
    replies = simulate(only: [], () => tasks.map_index(2, i => people[i].post_call(entries[i])))
    expect replies.count(reply => reply.contains("Someone has just made an entry")) == 1
    expect office.summary(id).entry_count == 2 and office.summary(id).standing is :sealed
  })
}

test "of two people who lodge keys on the same hook at once, just one succeeds" {
  in_office(office => {
    people = [office.sam, office.manager]
    ash = Details { property: "Ash", hook: "A1", contents: "" }
    lodgings = [
      Server.logbook.lodge(office.ann_id, ash, "100"),
      Server.logbook.lodge(office.ann_id, Details { ..ash, hook: "a1" }, "200"),
    ]
    replies = simulate(only: [], () => tasks.map_index(2, i => people[i].post_call(lodgings[i])))
    expect replies.count(reply => reply.contains("Another pouch is on hook")) == 1
    expect office.ann.send(Server.cabinet.list()).size == 1
  })
}

test "of two people who sign the same key out at once, just one succeeds" {
  in_office(office => {
    id = office.lodge("A1", "100")
    (people, loans) = (
      [office.sam, office.manager],
      [plumbers_loan(), SignOut { ..plumbers_loan(), holder: "Lee" }],
    )
    seen = office.position(id)
    replies = simulate(
      only: [],
      () => tasks.map_index(2, i => people[i].post_call(Server.loans.sign_out(seen, loans[i]))),
    )
    expect replies.count(reply => reply.contains("Someone has just made an entry")) == 1
    winner = replies.find_where(reply => reply.status() == 200) else panic("both were refused")
    expect office.summary(id).loan?.holder == loans[winner].holder
      and office.summary(id).entry_count == 2
  })
}

test "a sign-in and an extension that race make one entry, and only a missed due time is mailed" {
  in_office(office => {
    id = office.lodge("A1", "100")
    office.sign_key_out(id)
    (people, seen) = ([office.sam, office.manager], office.position(id))
    entries = [
      Server.loans.sign_in(seen, "101"),
      Server.loans.extend(seen, Extension { reason: "More work", due: on("03-07T17:00") }),
    ]
    since = checkpoint()
    replies = simulate(only: [], () => tasks.map_index(2, i => people[i].post_call(entries[i])))
    expect replies.count(reply => reply.status() == 200) == 1
      and office.summary(id).entry_count == 3
    move_clock(day * 10)
    wait(20s)
    expect since.outgoing_calls("MAIL").size == Int(replies[1].status() == 200)
  })
}

test "a sign-out's due time is mailed about once, even if the server crashes as it's saved" {
  set_time_limit(5m)
  in_office(office => {
    id = office.lodge("A1", "100")
    sam = office.sam.with_header("idempotency-key", "first-loan")
    call = Server.loans.sign_out(office.position(id), plumbers_loan())
    _ = simulate(() => sam.post_call(call))
    expect sam.send(call) is none
    since = checkpoint()
    move_clock(day * 5)
    wait(20s)
    expect since.outgoing_calls("MAIL").size == 1
  })
}

test "an opening is saved once, even if the server crashes or its disk fails" {
  set_time_limit(5m)
  in_office(office => {
    id = office.lodge("A1", "100")
    sam = office.sam.with_header("idempotency-key", "first-opening")
    call = Server.logbook.open(office.position(id), opening("100", "101"))
    _ = simulate(() => sam.post_call(call))
    expect sam.send(call) is none
    expect office.summary(id).entry_count == 2
  })
}
