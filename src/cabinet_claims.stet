// What the claims on a pouch's status mean. These go by the saved entries, and not by the index
// that the code reads.
part of cabinet

pub spec fn Summary.has_true_status(self, db: State) -> Bool {
  @is_sealed_only_by_the_office(db) and @flags_any_other_seal(db)
}

// "Sealed" tells people that the seal last known to be on the pouch is the last that the office
// fitted there.
spec fn Summary.is_sealed_only_by_the_office(self, db: State) -> Bool {
  if @standing is not :sealed { return true }

  last = last_event(db, @id) else return false
  match last {
    :lodged(_) | :opened(_) => true  // The last entry fitted the seal itself.
    :checked(:intact(seal)) => was_fitted_last(db, @id, seal)
    else => false
  }
}

spec fn Summary.flags_any_other_seal(self, db: State) -> Bool {
  has_another_seal =
    last_event(db, @id) is some(:checked(:intact(seal))) and not was_fitted_last(db, @id, seal)
  if has_another_seal {
    @needs_new_seal and @standing is :needs_new_seal | :unexplained
  } else {
    not @needs_new_seal and @standing is not :needs_new_seal
  }
}

spec fn last_event(db: State, pouch_id: Str) -> Event? {
  db.saved_entry((pouch_id, db.entries.count_under(pouch_id)))?.event
}

// Whether this is the seal that was most recently fitted on the pouch, however either is spelled.
spec fn was_fitted_last(db: State, pouch_id: Str, seal: Seal) -> Bool {
  any number: Int {
    db.is_last_fitting((pouch_id, number))
      and db.fitted_by((pouch_id, number)) is some(fitted)
      and seals.number_in(fitted) == seals.number_in(seal)
  }
}
