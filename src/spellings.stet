// The first release kept a zero before a letter, and its entries can't be edited. So a log may have
// the seal K100 as 0K100, or have both. Compare seals through this file, which takes them for one.
//
// Two places don't. rules.stet looks for both spellings by itself, so that one slip can't loosen it
// along with the mutations. clues.stet counts them as different seals.
import calls
import server/backend { User }
import ../share/seals { Reading, Seal, has_spare_zero, number_in }
import ./access
import ./entries { Event, Handover, Opening, SignOut }
import ./logbook { is_as_left, seal_left }
import ./state { State }

// Turns K100 into 0K100, and 0K100 into K100.
pub fn other_spelling(seal: Seal) -> Seal? {
  if has_spare_zero(seal) { Seal.of(try seal.strip_prefix("0")) } else { Seal.of("0{seal}") }
}

// Of all the values that the server accepts as seals, at most two are the same number, and the rule
// on fitting a seal looks for both.
pub proof fn there_is_no_third_spelling(first: Seal, second: Seal) {
  claim (number_in(first) == number_in(second))
    == (first == second or other_spelling(first) == second)

  seals.reads_as_itself(first)
  seals.reads_as_itself(second)
}

pub fn are_one_seal(first: Seal, second: Seal) -> Bool {
  claim result == (number_in(first) == number_in(second))

  proof there_is_no_third_spelling(first, second)
  first == second or other_spelling(first) == second
}

// Refuses to fit a seal that has ever been fitted or found.
pub fn check_is_unused(db: State, seal: Seal) {
  if db.seals.has(seal) or (other_spelling(seal) is some(other) and db.seals.has(other)) {
    fail calls.invalid("Seal {seal} has been used before. Fit a new one.", field: "fitted")
  }
}

// The same event, with any seal that it found spelled as the log has it.
pub fn as_logged(db: State, user: User, pouch_id: Str, event: Event) -> Event {
  match event {
    :opened(opening) =>
      :opened(Opening { ..opening, found: respelled(db, user, pouch_id, opening.found) })
    :checked(found) => :checked(respelled(db, user, pouch_id, found))
    :handed_back(handover) =>
      :handed_back(Handover { ..handover, found: respelled(db, user, pouch_id, handover.found) })
    :signed_out(sign_out) =>
      :signed_out(SignOut { ..sign_out, found: respelled(db, user, pouch_id, sign_out.found) })
    :lodged(_) | :signed_in(_) | :extended(_) | :kept(_) | :lost(_) => event
  }
}

// Spells a seal as the pouch's last entry did, or it wouldn't match. Any other seal keeps the
// spelling that it's known by. With `are_one_seal` in here, the store's rules aren't proved.
fn respelled(db: State, user: User, pouch_id: Str, found: Reading) -> Reading {
  claim if succeeds {
    (result is :intact(seal) and seal == seal_left(db, pouch_id)) == is_as_left(db, pouch_id, found)
  }

  :intact(seal) = found else return found
  left = access.last_entry(db, user, pouch_id).1.event.left()
  if left is some(expected) {
    proof there_is_no_third_spelling(seal, expected)
  }

  if left == seal { return found }

  other = other_spelling(seal) else return found
  is_known_as_other = db.seals.has(other) and not db.seals.has(seal)
  if left == other or is_known_as_other { :intact(other) } else { found }
}
