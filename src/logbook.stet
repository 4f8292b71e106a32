// Making entries in a pouch's log.
import calls { Seen }
import server/backend { Tx, User }
import server/private_rows { Private }
import ../share/seals { Reading, Seal }
import ./access { ClientPouch }
import ./account
import ./alerts
import ./cabinet { Details }
import ./entries { Entry, Event, Handover, Opening, Period }
import ./roles
import ./spellings
import ./state { State }

// How far a log had got when someone looked at the pouch, and the details that they picked it by.
// If either has changed since, saving what they read could report an opening that never happened.
pub data LogPosition {
  pouch_id: Text,
  entry_count: Int,
  details: Details,
  correction_count: Int? = none,  // The page gives this. Without it, only the details are compared.
}

// Starts a log, and returns the new pouch's id.
export mutation lodge(
  user: User,
  edit db: State,
  edit tx: Tx,
  client_id: Text,
  details: Details,
  fitted: Seal,
) -> Text {
  access.permit_change(tx, :handle_keys)
  check_is_client(tx, client_id)
  id = tx.new_id()
  cabinet.check_hook_is_free(db, user, details.hook, id)
  spellings.check_is_unused(db, fitted)

  entry = Entry { event: :lodged(fitted), signature: account.signature(db, tx) }
  db.pouches.insert(id, Private(client_id, details.to_save()))
  db.entries.insert((id, 1), Private(client_id, entry))
  db.seals.insert(fitted, (id, 1))
  id
}

// This and the next two return the period that no seal accounts for, if its entry reveals one.
export mutation open(
  user: User,
  edit db: State,
  edit tx: Tx,
  seen: Seen<LogPosition>,
  opening: Opening,
) -> Period? {
  claim if succeeds {
    (result is none) == is_as_left(old db, seen.value.pouch_id, opening.found)
  }

  access.permit_change(tx, :handle_keys)
  if opening.found is :missing {
    fail calls.invalid("A pouch that's missing can't be opened.")
  }

  append(edit db, edit tx, user, seen, :opened(opening))
}

export mutation check_seal(
  user: User,
  edit db: State,
  edit tx: Tx,
  seen: Seen<LogPosition>,
  found: Reading,
) -> Period? {
  claim if succeeds {
    (result is none) == is_as_left(old db, seen.value.pouch_id, found)
  }

  access.permit_change(tx, :check_seals)
  append(edit db, edit tx, user, seen, :checked(found))
}

// Closes the log of a key that isn't out, by handing it back or by writing it off. It keeps its
// name because that's the address that pages call.
export mutation hand_back(
  user: User,
  edit db: State,
  edit tx: Tx,
  seen: Seen<LogPosition>,
  handover: Handover,
) -> Period? {
  claim if succeeds {
    (result is none) == is_as_left(old db, seen.value.pouch_id, handover.found)
  }

  access.permit_change(tx, :handle_keys)
  if handover.is_write_off() { check_was_found_missing(db, user, seen.value.pouch_id) }
  append(edit db, edit tx, user, seen, :handed_back(handover))
}

// Whether this is the seal that the pouch's last entry left, however either of them is spelled.
pub spec fn is_as_left(db: State, pouch_id: Str, found: Reading) -> Bool {
  left = seal_left(db, pouch_id) else return false
  found is :intact(seal) and seals.number_in(seal) == seals.number_in(left)
}

pub spec fn seal_left(db: State, pouch_id: Str) -> Seal? {
  db.saved_entry((pouch_id, db.entries.count_under(pouch_id)))?.event.left()
}

// Whether the pouch has had no entry or correction since its log stood at `position`.
spec fn is_up_to_date(db: State, position: LogPosition) -> Bool {
  LogPosition { pouch_id, entry_count, details, correction_count } = position
  entry_count == db.entries.count_under(pouch_id)
    and db.saved_details(pouch_id) == details.to_save()
    and (correction_count is none or correction_count == db.correction_count(pouch_id))
}

const log_has_moved_on =
  "Someone has just made an entry for this pouch. It has changed since you began, so look again."

const details_have_changed =
  "This pouch's hook or details have changed since you began, so look at it again."

// No refusal here depends on whether the reading matches, so nobody can try one without saving it.
pub fn append(
  edit db: State,
  edit tx: Tx,
  user: User,
  seen: Seen<LogPosition>,
  typed: Event,
) -> Period? {
  claim if succeeds { is_up_to_date(old db, seen.value) }

  event = spellings.as_logged(db, user, seen.value.pouch_id, typed)
  pouch = access.pouch(db, user, seen.value.pouch_id)
  (entry_count, previous) = access.last_entry(db, user, pouch.id)
  if previous.event.closes_log() {
    fail calls.invalid("This key has been handed back or written off, so its log is closed.")
  }

  check_is_up_to_date(db, pouch, seen)
  check_suits_loan(previous.event, event)
  key = (pouch.id, entry_count + 1)

  // The seal that was found is used up first, so that it can't also be the new one.
  if event.found()?.seal() is some(found) and not db.seals.has(found) {
    db.seals.insert(found, key)
  }

  if event.fitted() is some(fitted) {
    spellings.check_is_unused(db, fitted)
    db.seals.insert(fitted, key)
  }

  entry = previous.followed_by(event, account.signature(db, tx))
  db.entries.insert(key, Private(pouch.client_id, entry))
  alerts.update_due_times(edit db, key, event, tx.now)
  if entry.mismatch is not none { alerts.tell_managers(edit tx, pouch.id, :mismatch) }
  entry.unrecorded_period()
}

// This stands apart to keep the proofs of the store's rules within the prover's reach. With its
// body in `append`, six of them aren't found.
fn check_is_up_to_date(db: State, pouch: ClientPouch, seen: Seen<LogPosition>) {
  entry_count = db.entries.count_under(pouch.id)
  details = Details.of(pouch.details)
  correction_count = seen.value.correction_count.map(_ => db.correction_count(pouch.id))
  seen.check_unchanged(
    LogPosition { pouch_id: pouch.id, entry_count, details, correction_count },
    if entry_count == seen.value.entry_count { details_have_changed } else { log_has_moved_on },
  )
}

fn check_suits_loan(last: Event, next: Event) {
  due = last.due() else {
    if next.needs_loan() { fail calls.invalid("This key isn't signed out.") }
    return
  }

  if not next.needs_loan() and next is not :checked(:intact(_)) {
    fail calls.invalid("This key is signed out, so that can't be recorded until it's back.")
  }

  if next is :extended(extension) and extension.due <= due {
    fail calls.invalid("The new due time has to be later than the current one.", field: "due")
  }
}

fn check_was_found_missing(db: State, user: User, pouch_id: Str) {
  (_, last) = access.last_entry(db, user, pouch_id)
  if last.event is not :checked(:missing) {
    fail calls.invalid("A key can only be written off after a check has found it missing.")
  }
}

fn check_is_client(tx: Tx, id: Str) {
  member = tx.members.get(id)
  if member is some(client) and roles.with_rank(client.role) is :client and not client.disabled {
    return
  }

  fail calls.invalid("That isn't one of the office's clients.", field: "client_id")
}
