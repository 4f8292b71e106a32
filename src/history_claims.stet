// What the claims on a history mean. These spell out the cases, so that one slip can't change both
// them and the code. They share a `Sight` with it, which the claim on `sight_of` pins down.
part of history

// Whether `shown` has each of the pouch's saved entries, in order, and nothing else. It gives just
// the numbers that are in `sight`.
pub spec fn tells_whole_log(db: State, pouch_id: Str, shown: [ShownEntry], sight: Sight) -> Bool {
  db.has_entries(pouch_id, shown.size) and every index, entry in shown {
    db.saved_entry((pouch_id, index + 1)) is some(saved) and tells(entry, index + 1, saved, sight)
  }
}

pub spec fn tells(shown: ShownEntry, number: Int, saved: Entry, sight: Sight) -> Bool {
  shown.number == number
    and shown.author == saved.signature.name
    and shown.at == saved.signature.at
    and shown.mismatch?.period == saved.unrecorded_period()
    and tells_event(shown, saved.event, sight)
    and if saved.mismatch?.expected is some(seal) {
      tells_reading(shown.mismatch?.expected, :intact(seal), sight)
    } else {
      shown.mismatch?.expected is none
    }
}

spec fn tells_event(shown: ShownEntry, event: Event, sight: Sight) -> Bool {
  opaque

  ShownEntry { kind, reason, found, fitted, holder, due, .. } = shown
  if event is not :signed_out(_) and holder is not none { return false }
  if event is not :signed_out(_) | :extended(_) and due is not none { return false }

  match event {
    :lodged(seal) => kind is :lodged
      and reason is none
      and found is none
      and tells_reading(fitted, :intact(seal), sight)
    :opened(opening) => kind is :opened
      and reason == opening.reason
      and tells_reading(found, opening.found, sight)
      and tells_reading(fitted, :intact(opening.fitted), sight)
    :checked(reading) => kind is :checked
      and reason is none
      and tells_reading(found, reading, sight)
      and fitted is none
    :handed_back(handover) => kind
        == (if handover.found is :missing { :written_off } else { :handed_back })
      and reason == handover.reason
      and tells_reading(found, handover.found, sight)
      and fitted is none
    :signed_out(sign_out) => kind is :signed_out
      and reason == sign_out.reason
      and tells_reading(found, sign_out.found, sight)
      and fitted is none
      and holder == sign_out.holder
      and due == sign_out.due
    :signed_in(seal) => kind is :signed_in
      and reason is none
      and found is none
      and tells_reading(fitted, :intact(seal), sight)
    :extended(extension) => kind is :extended
      and reason == extension.reason
      and found is none
      and fitted is none
      and due == extension.due
    :kept(why) => kind is :handed_back and reason == why and found is none and fitted is none
    :lost(why) => kind is :written_off and reason == why and found is none and fitted is none
  }
}

// `was_due` is when the key was due back as this entry was made, if it was out.
spec fn ShownEntry.tells_lateness(self, was_due: Moment?) -> Bool {
  match was_due {
    some(due) => @was_out and @is_late == not (@at < due)
    none => not @was_out and not @is_late
  }
}

spec fn tells_reading(shown: ShownSeal?, reading: Reading, sight: Sight) -> Bool {
  match reading {
    :intact(seal) => if sight.has(seal) { shown == :number(seal) } else { shown == :concealed }
    :unsealed => shown == :unsealed
    :missing => shown == :missing
  }
}

// Whether this user has to read the seal from a pouch, since it may still be on one.
pub spec fn is_kept_from(user: User, log: [Entry], seal: Seal) -> Bool {
  if roles.with_rank(user.role) is :client | :manager { return false }
  is_closed = log.last()?.event is some(:handed_back(_) | :kept(_) | :lost(_))
  if not is_closed and latest_seal(log) == seal { return true }
  not is_spent(log, seal)
}

spec fn is_spent(log: [Entry], seal: Seal) -> Bool {
  log.any(it => fits(it.event, seal)) and log.any(it => breaks(it.event, seal))
}

spec fn fits(event: Event, seal: Seal) -> Bool {
  event is :lodged(fitted) | :opened(Opening { fitted, .. }) | :signed_in(fitted) and fitted == seal
}

spec fn breaks(event: Event, seal: Seal) -> Bool {
  event is :opened(Opening { found, .. })
      | :handed_back(Handover { found, .. })
      | :signed_out(SignOut { found, .. })
    and found == :intact(seal)
}

spec fn latest_seal(log: [Entry]) -> Seal? {
  match (try log.last()).event {
    :lodged(seal) | :opened(Opening { fitted: seal, .. }) | :checked(:intact(seal)) => seal
    :signed_in(seal) => seal
    :signed_out(SignOut { found: :intact(_), .. }) => none
    else => latest_seal(log[..log.size - 1])
  }
}

// Whether an entry gives this seal's number, other than in what people wrote. A new field won't
// compile until it's listed here.
pub spec fn ShownEntry.gives_away(self, seal: Seal) -> Bool {
  ShownEntry {
    found,
    fitted,
    mismatch,
    number: _,
    kind: _,
    author: _,
    at: _,
    reason: _,
    holder: _,
    due: _,
    was_out: _,
    is_late: _,
    notes: _,
  } = self

  found == :number(seal)
    or fitted == :number(seal)
    or (mismatch is some(ShownMismatch { expected, period: _, verdict: _ })
      and expected == :number(seal))
}

// Any clue counts, since it says which entries or pouches have had the same seal.
spec fn History.gives_away(self, seal: Seal) -> Bool {
  History { seal: current, entries: shown, clues: hints, pouch: _, as_of: _ } = self
  current == :number(seal) or hints.size > 0 or any entry in shown { entry.gives_away(seal) }
}
