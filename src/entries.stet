// An entry in a pouch's log, and how it follows from the one before it.
import ../share/seals { Reading, Seal }

pub type Remark = Text
  where not it.is_blank() and it.char_count() <= 500, "Write a few words, up to 500 characters."

pub data Opening { found: Reading, reason: Remark, fitted: Seal }

// This closes the log of a key that isn't out. Despite its name, which is saved, it may be a
// write-off.
pub data Handover { found: Reading, reason: Remark }

pub fn Handover.is_write_off(self) -> Bool { @found is :missing }

pub type Holder = Text
  where not it.is_blank() and it.char_count() <= 100, "Enter a name of up to 100 characters."

// This begins a loan. The key leaves its pouch, so no seal is fitted.
pub data SignOut { found: Reading, holder: Holder, reason: Remark, due: Moment }

pub data Extension { reason: Remark, due: Moment }

// The last two close the log of a key that's out, since its client has kept it or it's lost.
pub type Event =
  | lodged(Seal)
  | opened(Opening)
  | checked(Reading)
  | handed_back(Handover)
  | signed_out(SignOut)
  | signed_in(Seal)
  | extended(Extension)
  | kept(Remark)
  | lost(Remark)

// What was on the pouch when the person picked it up. A pouch that's being lodged is new, and one
// whose key is out has no seal to read.
pub fn Event.found(self) -> Reading? {
  match self {
    :lodged(_) | :signed_in(_) | :extended(_) | :kept(_) | :lost(_) => none
    :opened(opening) => opening.found
    :checked(found) => found
    :handed_back(handover) => handover.found
    :signed_out(sign_out) => sign_out.found
  }
}

pub fn Event.fitted(self) -> Seal? {
  // The rules and the mutations both call this, so only this claim would notice a slip in it.
  claim if self is :lodged(seal) | :opened(Opening { fitted: seal, .. }) | :signed_in(seal) {
    result == seal
  } else {
    result is none
  }

  match self {
    :lodged(seal) | :signed_in(seal) => seal
    :opened(opening) => opening.fitted
    :checked(_) | :handed_back(_) | :signed_out(_) | :extended(_) | :kept(_) | :lost(_) => none
  }
}

// The seal that was on the pouch when the person put it down.
pub fn Event.left(self) -> Seal? {
  if self is :checked(found) { found.seal() } else { @fitted() }
}

// When the key is due back, if this leaves it out.
pub fn Event.due(self) -> Moment? {
  match self {
    :signed_out(sign_out) => sign_out.due
    :extended(extension) => extension.due
    else => none
  }
}

pub fn Event.leaves_key_out(self) -> Bool { @due() is not none }

// Whether the key is overdue at `time`, if nothing has been recorded since this.
pub fn Event.is_overdue_at(self, time: Moment) -> Bool { @due() is some(due) and time >= due }

// Whether this can only be recorded while the key is out.
pub fn Event.needs_loan(self) -> Bool { self is :signed_in(_) | :extended(_) | :kept(_) | :lost(_) }

pub fn Event.closes_log(self) -> Bool { self is :handed_back(_) | :kept(_) | :lost(_) }

// Whether this closes the log because the key is lost, and not because it's handed back.
pub fn Event.writes_key_off(self) -> Bool {
  self is :lost(_) or (self is :handed_back(handover) and handover.is_write_off())
}

// The name is a copy, so that correcting someone's name doesn't change what they've signed.
pub data Signature { user_id: Text, name: Text, at: Moment }

// A period that no seal accounts for. It ends at the entry that holds it.
pub data Mismatch { since: Moment, expected: Seal? }

pub data Entry { event: Event, signature: Signature, mismatch: Mismatch? = none }

pub data Period { from: Moment, until: Moment }

pub fn Entry.unrecorded_period(self) -> Period? {
  Period { from: (try @mismatch).since, until: @signature.at }
}

// Returns the entry that records `event` next after this one.
pub fn Entry.followed_by(self, event: Event, signature: Signature) -> Entry {
  claim result.event == event and result.signature == signature
  claim (result.mismatch is none) == is_accounted_for(@event, event)
  claim if not is_accounted_for(@event, event) {
    result.unrecorded_period() == Period { from: @signature.at, until: signature.at }
  }

  if @event.leaves_key_out() and event.needs_loan() { return Entry { event, signature } }

  expected = @event.left()
  if expected is not none and event.found()?.seal() == expected {
    return Entry { event, signature }
  }

  Entry { event, signature, mismatch: Mismatch { since: @signature.at, expected } }
}

// The period that has to be reported between two entries, if there is one.
pub spec fn period_between(earlier: Entry, later: Entry) -> Period? {
  if is_accounted_for(earlier.event, later.event) { return none }
  Period { from: earlier.signature.at, until: later.signature.at }
}

// Whether `later` found intact the very seal that `earlier` left, or follows on in a loan. This
// spells out the cases, so that a slip in `found` or `left` can't change the claim along with the
// code.
spec fn is_accounted_for(earlier: Event, later: Event) -> Bool {
  left = match earlier {
    :lodged(seal) | :opened(Opening { fitted: seal, .. }) | :checked(:intact(seal)) => seal
    :signed_in(seal) => seal
    :signed_out(_) | :extended(_) =>
      return later is :signed_in(_) | :extended(_) | :kept(_) | :lost(_)
    else => return false
  }

  match later {
    :opened(Opening { found, .. }) | :checked(found) | :handed_back(Handover { found, .. }) =>
      found == :intact(left)
    :signed_out(SignOut { found, .. }) => found == :intact(left)
    :lodged(_) | :signed_in(_) | :extended(_) | :kept(_) | :lost(_) => false
  }
}

// Nobody can use a loan to hide or shorten a mismatch, since a check would have reported the same.
pub proof fn a_sign_out_hides_nothing(last: Entry, sign_out: SignOut, signature: Signature) {
  claim last.followed_by(:signed_out(sign_out), signature).mismatch
    == last.followed_by(:checked(sign_out.found), signature).mismatch
}

// What a manager has concluded about a mismatch.
pub type Verdict = forgotten | mistyped | mishap | breach

pub data Note { text: Remark, verdict: Verdict?, signature: Signature }
