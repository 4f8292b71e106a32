import server/scenarios { anonymous, kill, start }
import server/two_worlds
import ./loans
import ./logbook
import ./main { play }
import ./mismatches
import ./office { in_office, plumbers_loan, staff_the_office }
import ./people { invited }

with scenarios

test "only managers and its client are told the seal that a pouch is under" {
  in_office(office => {
    id = office.lodge("A1", "K100")
    office.open(id, "K100", "K101")
    office.check_seal(id, :intact("K110"))
    office.check_seal(id, :intact("K101"))
    if each(false, true) { office.check_seal(id, :missing) }

    reading = Server.history.of_pouch(id)
    for person in [office.manager, office.ann] { expect person.post_call(reading).contains("K101") }
    for person in [office.sam, office.chris] {
      reply = person.post_call(reading)
      expect reply.contains("K100") and not reply.contains("K101")
    }
  })
}

test "a wrong reading doesn't show staff or checkers the seal that was expected" {
  in_office(office => {
    id = office.lodge("A1", "K100")
    office.check_seal(id, :intact("K7"))
    person = each(office.sam, office.chris)
    expect not person.post_call(Server.history.of_pouch(id)).contains("K100")
    expect not person.post_call(Server.mismatches.list()).contains("K100")
  })
}

test "nor does typing a pouch's seal in its neighbor's row, even once that log is closed" {
  in_office(office => {
    (_, neighbor) = (office.lodge("A1", "K100"), office.lodge("A2", "K200"))
    office.check_seal(neighbor, :intact("K100"))
    office.check_seal(neighbor, :intact("K200"))
    if each(false, true) { office.hand_back(neighbor, "K200") }
    expect not office.sam.post_call(Server.history.of_pouch(neighbor)).contains("K100")
    expect not office.sam.post_call(Server.mismatches.list()).contains("K100")
  })
}

// This runs once for each of two seals, and fails if any reply to Sam or Chris differs. An entry
// that's saved is meant to tell, so the scene sends those routes only guesses that are refused.
test "nothing tells staff or checkers which seal a pouch is under, until they make an entry" {
  set_time_limit(5m)
  is_missing = each(false, true)
  entry_routes: [Str] = [
    "POST /_calls/logbook/lodge",
    "POST /_calls/logbook/open",
    "POST /_calls/logbook/check_seal",
    "POST /_calls/logbook/hand_back",
    "POST /_calls/loans/sign_out",
  ]

  two_worlds.run(play, worlds => {
    office = staff_the_office()
    id = office.lodge("A1", "K100")
    stale = office.position(id)
    opening = Opening { found: :intact("K777"), reason: "A viewing", fitted: "K101" }
    _ = worlds.secretly_either(
      owner: office.manager,
      outsiders: [office.sam, office.chris],
      () => office.manager.post_call(Server.logbook.open(stale, opening)),
      () => office.manager.post_call(Server.logbook.open(stale, Opening {
        ..opening,
        fitted: "A20202",
      })),
    )

    if is_missing { office.check_seal(id, :missing) }
    guess = Opening { ..opening, found: :intact("K101"), fitted: "K100" }
    expect office.sam.send(Server.logbook.open(office.position(id), guess)) fails e
      and e.message == "Seal K100 has been used before. Fit a new one."
    expect office.chris.send(Server.logbook.check_seal(stale, guess.found)) fails e
      and e.message.starts_with("Someone has just made an entry")
    loan = SignOut { ..plumbers_loan(), found: guess.found }
    expect office.sam.send(Server.loans.sign_out(stale, loan)) fails e
      and e.message.starts_with("Someone has just made an entry")
  }, except: entry_routes)
}

test "a client is refused someone else's pouch as if it didn't exist" {
  in_office(office => {
    (bo, _) = invited("bo")
    for id in [office.lodge("A1", "100"), "no-such-pouch"] {
      expect bo.send(Server.history.of_pouch(id)) fails e
        and e.kind is :not_found
        and e.message == "There's no such pouch."
    }
  })
}

// This runs once with Ann's pouch and once without, and fails if any reply to Bo differs.
test "nothing tells a client that someone else has a pouch" {
  set_time_limit(5m)
  two_worlds.run(play, worlds => {
    (office, (bo, bo_id)) = (staff_the_office(), invited("bo"))
    _ = office.lodge("B1", "200", "Beech", client_id: bo_id)
    _ = worlds.secretly(owner: office.ann, outsiders: [bo, anonymous()], () => {
      seen = office.position(office.lodge("A1", "100"))
      office.chris.post_call(Server.logbook.check_seal(seen, :intact("200")))
    })
  })
}

test "the log and its used seals outlast a crash" {
  in_office(office => {
    id = office.lodge("A1", "100")
    office.open(id, "777", "101")
    before = office.ann.send(Server.history.of_pouch(id)).entries
    kill()
    start([])
    expect office.ann.send(Server.history.of_pouch(id)).entries == before
    expect office.open(id, "101", "100") fails e and e.field == "fitted"
    expect office.open(id, "101", "102") is none
  })
}
