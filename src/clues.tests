import server/scenarios { TestClient }
import server/two_worlds
import ../share/seals { Seal }
import ./entries { Extension, Handover }
import ./loans
import ./logbook
import ./main { play }
import ./office { in_office, on, staff_the_office }
import ./people { invited }

with scenarios

fn read_by(person: TestClient, id: Str) -> List<(Int, Clue)> {
  person.send(Server.history.of_pouch(id)).clues.map((number, clue) => (number, copy clue))
}

test "a history has its clues for managers and its client, and none for staff or checkers" {
  in_office(office => {
    (id, mill) = (office.lodge("A1", "100"), office.lodge("A2", "200", "Mill"))
    readings: List<Seal> = ["100", "7", "100", "200", "8"]
    for seal in readings { office.check_seal(id, :intact(seal)) }
    office.check_seal(id, :missing)

    for person in [office.manager, office.ann] {
      expect read_by(person, id) == [
        (3, :expected_found_again(4)),
        (4, :here_before(1)),
        (5, :from_other_pouch(mill, "Mill")),
        (6, :never_fitted),
      ]
      expect read_by(person, mill) == []
    }

    for person in [office.sam, office.chris] { expect read_by(person, id) == [] }
  })
}

test "a client gets no clue that names someone else's pouch, and still gets the others" {
  in_office(office => {
    id = office.lodge("A1", "100")
    beech = office.lodge("B1", "200", "Beech", client_id: invited("bo").1)
    office.check_seal(id, :intact("200"))
    expect read_by(office.manager, id) == [(2, :from_other_pouch(beech, "Beech"))]
    expect read_by(office.ann, id) == []
    reply = office.ann.post_call(Server.history.of_pouch(id))
    expect not reply.contains("Beech") and not reply.contains(beech)

    office.check_seal(id, :intact("100"))
    for person in [office.manager, office.ann] {
      expect read_by(person, id) == [(2, :expected_found_again(3)), (3, :here_before(1))]
    }
  })
}

// This runs once for each of two pouches, and fails if any reply to Ann differs.
test "nothing tells a client which other pouch a seal that was found on theirs came from" {
  set_time_limit(5m)
  two_worlds.run(play, worlds => {
    (office, (_, bo_id), (_, cy_id)) = (staff_the_office(), invited("bo"), invited("cy"))
    id = office.lodge("A1", "100")
    beech = office.position(office.lodge("B1", "200", "Beech", client_id: bo_id))
    cedar = office.position(office.lodge("C1", "300", "Cedar", client_id: cy_id))
    _ = worlds.secretly_either(
      owner: office.manager,
      outsiders: [office.ann],
      () => office.manager.post_call(Server.logbook.check_seal(beech, :intact("777"))),
      () => office.manager.post_call(Server.logbook.check_seal(cedar, :intact("777"))),
    )

    office.check_seal(id, :intact("777"))
    expect read_by(office.ann, id) == []

    // two_worlds can't make up the arguments for these.
    handover = Handover { found: :intact("777"), reason: "Sold" }
    extension = Extension { reason: "More work", due: on("03-05T17:00") }
    expect office.ann.send(Server.logbook.hand_back(beech, handover)) fails e
      and e.kind is :forbidden
    expect office.ann.send(Server.loans.sign_in(beech, "777")) fails e and e.kind is :forbidden
    expect office.ann.send(Server.loans.extend(beech, extension)) fails e and e.kind is :forbidden
    expect office.ann.send(Server.loans.hand_back(beech, "Sold")) fails e and e.kind is :forbidden
    expect office.ann.send(Server.loans.write_off(beech, "Lost")) fails e and e.kind is :forbidden
  })
}
