// What the claims on a history mean. These spell out the cases and use none of history.stet's
// functions, so that one slip can't change both.
part of history

// Whether `shown` has each of the pouch's saved entries, in order, and nothing else.
pub spec fn tells_whole_log(db: State, pouch_id: Str, shown: [ShownEntry]) -> Bool {
  db.has_entries(pouch_id, shown.size) and every index, entry in shown {
    db.saved_entry((pouch_id, index + 1)) is some(saved) and tells(entry, index + 1, saved)
  }
}

pub spec fn tells(shown: ShownEntry, number: Int, saved: Entry) -> Bool {
  shown.number == number
    and shown.author == saved.signature.name
    and shown.at == saved.signature.at
    and shown.mismatch?.period == saved.unrecorded_period()
    and tells_event(shown, saved.event)
}

spec fn tells_event(shown: ShownEntry, event: Event) -> Bool {
  opaque

  ShownEntry { kind, reason, found, fitted, .. } = shown
  match event {
    :lodged(seal) =>
      kind is :lodged and reason is none and found is none and tells_reading(fitted, :intact(seal))
    :opened(opening) => kind is :opened
      and reason == opening.reason
      and tells_reading(found, opening.found)
      and tells_reading(fitted, :intact(opening.fitted))
    :checked(reading) =>
      kind is :checked and reason is none and tells_reading(found, reading) and fitted is none
    :handed_back(handover) => kind
        == (if handover.found is :missing { :written_off } else { :handed_back })
      and reason == handover.reason
      and tells_reading(found, handover.found)
      and fitted is none
  }
}

spec fn tells_reading(shown: ShownSeal?, reading: Reading) -> Bool {
  match reading {
    :intact(seal) => shown == :number(seal) or shown == :concealed
    :unsealed => shown == :unsealed
    :missing => shown == :missing
  }
}
