// An entry in a pouch's log, and how it follows from the one before it.
import ../share/seals { Reading, Seal }

pub type Remark = Text
  where not it.is_blank() and it.char_count() <= 500, "Write a few words, up to 500 characters."

pub data Opening { found: Reading, reason: Remark, fitted: Seal }

// This ends a log. If the pouch is missing, its key is written off as lost.
pub data Handover { found: Reading, reason: Remark }

pub type Event = lodged(Seal) | opened(Opening) | checked(Reading) | handed_back(Handover)

// What was on the pouch when the person picked it up. A pouch that's being lodged is new.
pub fn Event.found(self) -> Reading? {
  match self {
    :lodged(_) => none
    :opened(opening) => opening.found
    :checked(found) => found
    :handed_back(handover) => handover.found
  }
}

pub fn Event.fitted(self) -> Seal? {
  // The rules and the mutations both call this, so only this claim would notice a slip in it.
  claim if self is :lodged(seal) | :opened(Opening { fitted: seal, .. }) { result == seal }
  claim if self is :checked(_) | :handed_back(_) { result is none }

  match self {
    :lodged(seal) => seal
    :opened(opening) => opening.fitted
    :checked(_) | :handed_back(_) => none
  }
}

// The seal that was on the pouch when the person put it down.
pub fn Event.left(self) -> Seal? {
  if self is :checked(found) { found.seal() } else { @fitted() }
}

// The name is a copy, so that correcting someone's name doesn't change what they've signed.
pub data Signature { user_id: Text, name: Text, at: Moment }

// A period that no seal accounts for. It ends at the entry that holds it.
pub data Mismatch { since: Moment, expected: Seal? }

pub data Entry { event: Event, signature: Signature, mismatch: Mismatch? = none }

pub data Period { from: Moment, until: Moment }

pub fn Entry.unrecorded_period(self) -> Period? {
  Period { from: (try @mismatch).since, until: @signature.at }
}

// Returns the entry that records `event` next after this one.
pub fn Entry.followed_by(self, event: Event, signature: Signature) -> Entry {
  claim result.event == event and result.signature == signature
  claim (result.mismatch is none) == is_same_seal(@event, event)
  claim if not is_same_seal(@event, event) {
    result.unrecorded_period() == Period { from: @signature.at, until: signature.at }
  }

  expected = @event.left()
  if expected is not none and event.found()?.seal() == expected {
    return Entry { event, signature }
  }

  Entry { event, signature, mismatch: Mismatch { since: @signature.at, expected } }
}

// The period that has to be reported between two entries, if there is one.
pub spec fn period_between(earlier: Entry, later: Entry) -> Period? {
  if is_same_seal(earlier.event, later.event) { return none }
  Period { from: earlier.signature.at, until: later.signature.at }
}

// Whether `later` found intact the very seal that `earlier` left. This spells out the cases, so
// that a slip in `found` or `left` can't change the claim along with the code.
spec fn is_same_seal(earlier: Event, later: Event) -> Bool {
  left = match earlier {
    :lodged(seal) | :opened(Opening { fitted: seal, .. }) | :checked(:intact(seal)) => seal
    else => return false
  }

  match later {
    :opened(Opening { found, .. }) | :checked(found) | :handed_back(Handover { found, .. }) =>
      found == :intact(left)
    :lodged(_) => false
  }
}

// What a manager has concluded about a mismatch.
pub type Verdict = forgotten | mistyped | mishap | breach

pub data Note { text: Remark, verdict: Verdict?, signature: Signature }
