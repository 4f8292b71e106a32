// What the claims on a pouch's status mean. These go by the saved entries alone, and spell out the
// cases, so that one slip can't change both them and the code.
part of cabinet

// "Sealed" tells people that the seal last known to be on the pouch is the last that the office
// fitted there.
pub spec fn Summary.gives_no_false_comfort(self, db: State) -> Bool {
  if @standing is not :sealed { return true }

  last = last_event(db, @id) else return false
  match last {
    :lodged(seal) | :opened(Opening { fitted: seal, .. }) | :checked(:intact(seal)) =>
      was_fitted_last(db, @id, seal)
    else => false
  }
}

spec fn last_event(db: State, pouch_id: Str) -> Event? {
  db.saved_entry((pouch_id, db.entries.count_under(pouch_id)))?.event
}

// Whether this is the seal that was most recently fitted on the pouch, however either is spelled.
spec fn was_fitted_last(db: State, pouch_id: Str, seal: Seal) -> Bool {
  any number: Int {
    fitted_in(db, pouch_id, number) is some(fitted)
      and seals.number_in(fitted) == seals.number_in(seal)
      and every later: Int { later <= number or fitted_in(db, pouch_id, later) is none }
  }
}

spec fn fitted_in(db: State, pouch_id: Str, number: Int) -> Seal? {
  match (try db.saved_entry((pouch_id, number))).event {
    :lodged(seal) | :opened(Opening { fitted: seal, .. }) => seal
    :checked(_) | :handed_back(_) => none
  }
}
