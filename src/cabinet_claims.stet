// What the claims on a pouch's status mean. These go by the saved entries, and not by the index
// that the code reads.
part of cabinet

pub spec fn Summary.has_true_status(self, db: State, now: Moment) -> Bool {
  @is_sealed_only_by_the_office(db) and @flags_any_other_seal(db) and @tells_loan(db, now)
}

// "Sealed" tells people that the seal last known to be on the pouch is the last that the office
// fitted there, and that its key hasn't been out since.
spec fn Summary.is_sealed_only_by_the_office(self, db: State) -> Bool {
  if @standing is not :sealed { return true }

  last = last_event(db, @id) else return false
  match last {
    :lodged(_) | :opened(_) | :signed_in(_) => true  // The last entry fitted the seal itself.
    :checked(:intact(seal)) => is_the_offices_seal(db, @id, seal)
    else => false
  }
}

spec fn Summary.flags_any_other_seal(self, db: State) -> Bool {
  has_another_seal =
    last_event(db, @id) is some(:checked(:intact(seal))) and not is_the_offices_seal(db, @id, seal)
  if has_another_seal {
    @needs_new_seal and @standing is :needs_new_seal | :unexplained
  } else {
    not @needs_new_seal and @standing is not :needs_new_seal
  }
}

// A key that's out is given with its holder and its latest due time, and no other has a loan.
spec fn Summary.tells_loan(self, db: State, now: Moment) -> Bool {
  due = db.due_after((@id, db.entries.count_under(@id)))
    else return @loan is none and @standing is not :out | :overdue

  @loan is some(loan)
    and loan.due == due
    and loan.names_last_sign_out(db, @id)
    and not @is_due
    and if now >= due { @standing is :overdue } else { @standing is :out | :unexplained }
}

spec fn Loan.names_last_sign_out(self, db: State, pouch_id: Str) -> Bool {
  any number: Int {
    db.is_last_seal_change((pouch_id, number))
      and db.saved_entry((pouch_id, number)) is some(entry)
      and entry.event is :signed_out(sign_out)
      and @holder == sign_out.holder
      and @signed_out_by == entry.signature.name
  }
}

spec fn last_event(db: State, pouch_id: Str) -> Event? {
  db.saved_entry((pouch_id, db.entries.count_under(pouch_id)))?.event
}

// Whether this is the seal that was most recently fitted on the pouch, however either is spelled,
// and the key hasn't been signed out since.
spec fn is_the_offices_seal(db: State, pouch_id: Str, seal: Seal) -> Bool {
  any number: Int {
    db.is_last_seal_change((pouch_id, number))
      and db.fitted_by((pouch_id, number)) is some(fitted)
      and seals.number_in(fitted) == seals.number_in(seal)
  }
}
