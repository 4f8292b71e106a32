// These tests break each rule in rules.stet on purpose. The mutations never do, so nothing else
// would notice if a rule were weakened or removed.
import server/password_reset
import ../share/seals { Seal }
import ./entries { Extension, Handover, Mismatch, Opening, SignOut }

const elm_street = Pouch { property: "1 Elm Street", hook: "A1", contents: "" }
const rehung = Pouch { ..elm_street, hook: "B2" }
const yesterday = Signature { user_id: "sam", name: "Sam", at: Moment.epoch() }
const today = Signature { ..yesterday, at: Moment.epoch() + 24h }
const lodging = Entry { event: :lodged("100"), signature: yesterday }
const ash_lodging = Entry { ..lodging, event: :lodged("400") }
const ash_missing = ash_lodging.followed_by(:checked(:missing), yesterday)
const loan = SignOut { found: :intact("500"), holder: "Pat", reason: "A leak", due: today.at + 48h }
const yew_lodging = Entry { ..lodging, event: :lodged("500") }
const yew_out = yew_lodging.followed_by(:signed_out(loan), yesterday)
const remark = Note { text: "A spare fob too", verdict: none, signature: today }

// Ann's pouch "elm" is under seal 100. Her pouch "oak" had seal 200, and has been handed back. A
// check has found "ash" missing, and the key in "yew" is signed out.
fn sample_state() -> State {
  var db = State {}
  db.names.put("sam", "Sam")
  for id in ["elm", "oak", "ash", "yew"] { db.pouches.put(id, Private("ann", elm_street)) }
  force(edit db, ("elm", 1), lodging)
  force(edit db, ("oak", 1), Entry { ..lodging, event: :lodged("200") })
  handover = Handover { found: :intact("200"), reason: "Sold" }
  force(edit db, ("oak", 2), Entry { ..lodging, event: :handed_back(handover) })
  force(edit db, ("ash", 1), ash_lodging)
  force(edit db, ("ash", 2), ash_missing)
  force(edit db, ("yew", 1), yew_lodging)
  force(edit db, ("yew", 2), yew_out)
  db.notes.put(("elm", 1, "first"), Private("ann", remark))
  db.correction_counts.put("ash", 2)
  db
}

// Saves an entry, its due time and any seals that are new, without checking anything.
fn force(edit db: State, key: EntryKey, entry: Entry, owner: Str = "ann") {
  db.entries.put(key, Private(owner, entry))
  for named in [entry.event.found()?.seal(), entry.event.fitted()] {
    if named is some(seal) and not db.seals.has(seal) { db.seals.put(seal, key) }
  }

  db.due_times.remove((key.0, key.1 - 1))
  if entry.event.due() is some(due) { db.due_times.put(key, due) }
}

// Returns the name of the first rule that this edit breaks, if Sam makes it today.
fn broken_by(role: Role = :manager, make_edit: fn(edit State)) -> Text? {
  broken_at(today.at, role, make_edit)
}

fn broken_at(now: Moment, role: Role, make_edit: fn(edit State)) -> Text? {
  before = sample_state()
  var after = copy before, tx = saved_state.fake_tx("sam", now, role.rank())
  make_edit(edit after)
  saved_state.run_rules(before, after, edit tx)
  tx.broken_rule.map(rule => "{rule.text()}")
}

fn broken_by_adding(entry: Entry, role: Role = :manager) -> Text? {
  broken_by(role, db => force(edit db, ("elm", 2), entry))
}

fn broken_in_loan(event: Event, role: Role = :manager) -> Text? {
  broken_by(role, db => force(edit db, ("yew", 3), yew_out.followed_by(event, today)))
}

fn broken_by_noting(note: Note, role: Role = :manager, owner: Str = "ann") -> Text? {
  broken_by(role, db => db.notes.put(("ash", 2, "first"), Private(owner, note)))
}

// Changes a pouch's details, and adds that many notes to the entry `noted`.
fn correct(edit db: State, id: Str, details: Pouch, noted: EntryKey, note_count: Int) {
  db.pouches.put(id, Private("ann", details))
  db.correction_counts.put(id, db.correction_count(id) + 1)
  for i in 0..note_count {
    db.notes.put((noted.0, noted.1, "{i}"), Private("ann", remark))
  }
}

fn extension(due: Moment) -> Event { :extended(Extension { reason: "More work", due }) }

fn check_finding(seal: Seal) -> Entry { lodging.followed_by(:checked(:intact(seal)), today) }

fn opening(broke: Seal, fitted: Seal) -> Entry {
  lodging.followed_by(:opened(Opening { found: :intact(broke), reason: "A leak", fitted }), today)
}

test "a pouch is never removed or moved to another client" {
  rule = "a pouch is never removed or moved to another client"
  expect broken_by(db => db.pouches.remove("elm")) == rule
  expect broken_by(db => db.pouches.put("elm", Private("bo", elm_street))) == rule
}

test "nothing in the log is edited or removed" {
  rule = "nothing in the log is edited or removed"
  reworded = Private("ann", Note { ..remark, text: "No fob" })
  expect broken_by(db => db.notes.put(("elm", 1, "first"), reworded)) == rule
  expect broken_by(db => db.notes.remove(("elm", 1, "first"))) == rule
  expect broken_by(db => db.entries.remove(("elm", 1))) == rule
  expect broken_by(db => force(edit db, ("elm", 1), Entry { ..lodging, signature: today })) == rule
}

test "a pouch's log belongs to its client" {
  expect broken_by_noting(remark, owner: "bo") == "a pouch's log belongs to its client"
  expect broken_by(db => force(edit db, ("elm", 2), check_finding("100"), owner: "bo"))
    == "a pouch's log belongs to its client"
}

test "a mismatch can't be left out, made up or moved" {
  forged = each(
    Entry { ..check_finding("101"), mismatch: none },
    Entry { ..check_finding("100"), mismatch: check_finding("101").mismatch },
    Entry { ..check_finding("101"), mismatch: Mismatch { since: today.at, expected: "100" } },
  )
  expect broken_by_adding(forged) == "each entry is compared with the one before it"
}

test "a log has one beginning, no gaps, and nothing after its end" {
  rule = "each entry is compared with the one before it"
  key: EntryKey = each(("elm", 0), ("elm", 3), ("oak", 3))
  expect broken_by(db => force(edit db, key, check_finding("100"))) == rule
  expect broken_by_adding(Entry { event: :lodged("101"), signature: today }) == rule

  unaccounted = Mismatch { since: yesterday.at, expected: none }
  after_the_end = Entry { ..check_finding("200"), mismatch: unaccounted }
  expect broken_by(db => force(edit db, ("oak", 3), after_the_end)) == rule
}

test "no seal is fitted twice" {
  rule = "no seal is fitted twice"
  expect broken_by_adding(opening("100", "101")) is none
  expect broken_by_adding(opening("300", each("100", "200", "300"))) == rule
  expect broken_by_adding(each(opening("K1", "0K1"), opening("0K1", "K1"))) == rule
  expect broken_by(db => db.seals.remove("200")) == rule

  unregistered = Private("ann", each(opening("100", "101"), check_finding("101")))
  expect broken_by(db => db.entries.put(("elm", 2), unregistered)) == rule
}

test "the log says who wrote in it, and when" {
  signature =
    each(yesterday, Signature { ..today, user_id: "bo" }, Signature { ..today, name: "Bo" })
  expect broken_by_adding(Entry { ..check_finding("100"), signature })
    == "the log says who wrote in it, and when"
  expect broken_by_noting(Note { ..remark, signature }) == "the log says who wrote in it, and when"
}

test "everyone keeps to their role" {
  role = each(Role.client, :staff, :checker, :manager)
  expect (broken_by(role, db => correct(edit db, "elm", rehung, ("elm", 1), 1)) is none)
    == (role is :staff | :manager)
  expect (broken_by_adding(opening("100", "101"), role) is none) == (role is :staff | :manager)
  expect (broken_by_adding(check_finding("100"), role) is none) == (role is :checker | :manager)
  for event in [Event.signed_in("501"), extension(loan.due + 1h), Event.kept("Sold")] {
    expect (broken_in_loan(event, role) is none) == (role is :staff | :manager)
  }

  expect (broken_by_adding(lodging.followed_by(:signed_out(loan), today), role) is none)
    == (role is :staff | :manager)
  expect (broken_in_loan(:lost("Lost"), role) is none) == (role is :manager)
  expect (broken_by_noting(remark, role) is none) == (role is not :client)
  expect (broken_by_noting(Note { ..remark, verdict: :mishap }, role) is none) == (role is :manager)
}

test "a closed pouch's details stay as they are" {
  expect broken_by(db => correct(edit db, "oak", rehung, ("oak", 1), 1))
    == "a closed pouch's details stay as they are"
}

test "each corrected detail leaves a note" {
  rule = "each corrected detail leaves a note"
  (details, changed) = each(
    (rehung, 1),
    (Pouch { ..elm_street, property: "2 Elm Street" }, 1),
    (Pouch { ..elm_street, contents: "A fob" }, 1),
    (Pouch { property: "2 Elm Street", hook: "B2", contents: "A fob" }, 3),
  )
  expect broken_by(db => correct(edit db, "elm", details, ("elm", 1), changed)) is none
  expect broken_by(db => correct(edit db, "elm", details, ("elm", 1), changed - 1)) == rule
  expect broken_by(db => correct(edit db, "elm", details, ("oak", 1), changed)) == rule
}

test "each correction is counted for good" {
  rule = "each correction is counted for good"
  expect broken_by(db => db.correction_counts.put("ash", 1)) == rule
  expect broken_by(db => db.correction_counts.remove("ash")) == rule
  expect broken_by(db => {
    correct(edit db, "elm", rehung, ("elm", 1), 1)
    db.correction_counts.remove("elm")
  }) == rule
}

test "only a check can declare a pouch missing" {
  rule = "only a check can declare a pouch missing"
  write_off = Event.handed_back(Handover { found: :missing, reason: "Lost" })
  expect broken_by(db => force(edit db, ("ash", 3), ash_missing.followed_by(write_off, today)))
    is none
  expect broken_by_adding(lodging.followed_by(write_off, today)) == rule

  opened = Event.opened(Opening { found: :missing, reason: "A leak", fitted: "401" })
  expect broken_by(db => force(edit db, ("ash", 3), ash_missing.followed_by(opened, today))) == rule
  expect broken_by_adding(
    lodging.followed_by(:signed_out(SignOut { ..loan, found: :missing }), today)
  ) == rule
}

test "a key is out with one holder until an entry ends the loan" {
  rule = "a key is out with one holder until an entry ends the loan"
  expect broken_in_loan(:checked(:intact("500"))) is none

  loan_entries: List<Event> = [
    :signed_in("501"),
    extension(loan.due + 1ms),
    :kept("Sold"),
    :lost("Lost"),
  ]
  for event in loan_entries {
    expect broken_in_loan(event) is none
    expect broken_by_adding(lodging.followed_by(event, today)) == rule
  }

  others: List<Event> = [
    :signed_out(loan),
    opening("500", "501").event,
    :checked(:missing),
    :checked(:unsealed),
    :handed_back(Handover { found: :intact("500"), reason: "Sold" }),
  ]
  for event in others { expect broken_in_loan(event) == rule }
}

test "a key is due back within the next 30 days" {
  (length, is_allowed) = each((0s, false), (1ms, true), (720h, true), (720h + 1ms, false))
  sign_out = Event.signed_out(SignOut { ..loan, due: today.at + length })
  expect broken_by_adding(lodging.followed_by(sign_out, today))
    == if is_allowed { none } else { some("a key is due back within the next 30 days") }
}

test "an extension puts the due time later, and within the same 30 days" {
  expect broken_in_loan(extension(loan.due)) == "an extension puts the due time later"
  expect broken_in_loan(extension(today.at + 721h)) == "a key is due back within the next 30 days"
}

test "a due time is watched until it's met or missed" {
  rule = "a due time is watched until it's met or missed"
  expect broken_by(db => db.due_times.remove(("yew", 2))) == rule
  expect broken_at(loan.due, :client, db => db.due_times.remove(("yew", 2))) is none
  expect broken_by(db => db.due_times.put(("yew", 2), loan.due + 1h)) == rule
  expect broken_by(db => db.due_times.put(("elm", 1), loan.due)) == rule
  expect broken_by(db => {
    force(edit db, ("elm", 2), lodging.followed_by(:signed_out(loan), today))
    db.due_times.remove(("elm", 2))
  }) == rule

  (is_late, is_left) = (each(false, true), each(false, true))
  at = if is_late { loan.due } else { loan.due - 1ms }
  expect broken_at(at, :staff, db => {
    force(edit db, ("yew", 3), yew_out.followed_by(:signed_in("501"), Signature { ..today, at }))
    if is_left { db.due_times.put(("yew", 2), loan.due) }
  }) == if is_late == is_left { none } else { some(rule) }
}

test "a note is about an entry, and an explanation about a mismatch" {
  rule = "a note is about an entry, and an explanation about a mismatch"
  explanation = Private("ann", Note { ..remark, verdict: :mishap })
  expect broken_by(db => db.notes.put(("elm", 2, "early"), Private("ann", remark))) == rule
  expect broken_by(db => db.notes.put(("elm", 1, "needless"), explanation)) == rule
}

test "only a manager changes a name, though staff add and remove them" {
  role = each(Role.client, :staff, :checker, :manager)
  expect (broken_by(role, db => db.names.put("sam", "Chris")) is none) == (role is :manager)
  expect (broken_by(role, db => db.names.put("bo", "Bo")) is none) == (role is :staff | :manager)
  expect (broken_by(role, db => db.names.remove("sam")) is none) == (role is :staff | :manager)
}

test "a name is only removed with its account" {
  var before = State {}, tx = saved_state.fake_tx("sam", today.at, Role.manager.rank())
  member = password_reset.invite(edit tx, "bo@example.com", members.allowed_by_app(), database)
  before.names.put(member.id, "Bo")
  var after = copy before
  after.names.remove(member.id)
  saved_state.run_rules(before, after, edit tx)
  expect tx.broken_rule is some(rule)
    and "{rule.text()}" == "a name is only removed with its account"
}

// Whether a new release would start on the sample's rows, after this damage.
fn starts_after(damage: fn(edit State)) -> Bool {
  var db = sample_state()
  damage(edit db)
  db.has_valid_rows()
}

test "a release doesn't start on logs that aren't whole" {
  expect starts_after(_ => {})
  expect not starts_after(db => db.pouches.put("fir", Private("ann", elm_street)))
  expect not starts_after(db => db.pouches.put("elm", Private("bo", elm_street)))
  expect not starts_after(db => force(edit db, ("elm", 3), check_finding("100")))
  expect not starts_after(db => force(edit db, ("elm", 2), opening("100", "200")))
  expect not starts_after(db => force(edit db, ("ash", 2), Entry { ..ash_missing, mismatch: none }))
}

test "every row is tested when there were no pouches before, as at a start" {
  var db = State {}, tx = saved_state.fake_tx("sam", today.at, Role.manager.rank())
  force(edit db, ("elm", 1), lodging)
  saved_state.run_rules(db, db, edit tx)
  expect tx.broken_rule is some(rule) and "{rule.text()}" == "the saved logs are whole"
}
