fn signed_on(day: Int) -> Signature {
  Signature { user_id: "sam", name: "Sam", at: Moment.epoch() + 24h * day }
}

// The earlier entry is made on day 1, and the later on day 2.
fn mismatch_between(earlier: Event, later: Event) -> Mismatch? {
  Entry { event: earlier, signature: signed_on(1) }.followed_by(later, signed_on(2)).mismatch
}

fn opened(broke: Seal, fitted: Seal) -> Event {
  :opened(Opening { found: :intact(broke), reason: "A viewing", fitted })
}

fn handed_back(broke: Seal) -> Event {
  :handed_back(Handover { found: :intact(broke), reason: "Sold" })
}

test "an entry that finds the seal which was left isn't a mismatch" {
  earlier = each(Event.lodged("2"), opened("1", "2"), Event.checked(:intact("2")))
  later = each(Event.checked(:intact("2")), opened("2", "3"), handed_back("2"))
  expect mismatch_between(earlier, later) is none
}

test "any other reading is a mismatch since the entry before" {
  later = each(
    Event.checked(:intact("1")),
    Event.checked(:unsealed),
    Event.checked(:missing),
    opened("9", "2"),
    handed_back("9"),
  )
  expect mismatch_between(opened("1", "2"), later)
    == Mismatch { since: signed_on(1).at, expected: "2" }
}

test "nothing accounts for the time that a pouch lay unsealed or missing" {
  earlier = Event.checked(each(:unsealed, :missing))
  later = Event.checked(each(:unsealed, :missing, :intact("1")))
  expect mismatch_between(earlier, later) == Mismatch { since: signed_on(1).at, expected: none }
}
