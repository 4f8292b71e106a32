// What's true of all the saved rows. The claims about what people are sent rest on this.
part of state

// This is true of a new State, and `invariants` shows that every change and start keeps it true.
pub spec fn State.is_valid(self) -> Bool {
  pouches_have_logs = every id: Text {
    @pouches.row(id) is none or @entries.row((id, 1)) is not none
  }

  pouches_have_logs and every key: EntryKey { @entries.row(key) is none or @is_valid_at(key) }
}

// An entry belongs to its pouch's client, `seals` knows what it fitted, and it's either the first
// or has been compared with the one before it.
pub spec fn State.is_valid_at(self, key: EntryKey) -> Bool {
  (pouch_id, number) = key
  entry = @saved_entry(key) else return true
  if @pouches.row(pouch_id)?.owner != @entries.row(key)?.owner { return false }
  if entry.event.fitted() is some(seal) and @seals.row(seal) != key { return false }
  if number <= 1 { return number == 1 and entry.mismatch is none }

  previous = @saved_entry((pouch_id, number - 1)) else return false
  entry.unrecorded_period() == entries.period_between(previous, entry)
}

pub proof fn a_new_state_is_valid() { claim State {}.is_valid() }

pub spec fn State.saved_entry(self, key: EntryKey) -> Entry? { contents(try @entries.row(key)) }

spec fn State.fitted_by(self, key: EntryKey) -> Seal? { @saved_entry(key)?.event.fitted() }

// So no two entries ever fit the same seal, however far apart they are.
pub proof fn no_two_entries_fit_one_seal(db: State, first: EntryKey, second: EntryKey) {
  claim if db.is_valid() and first != second and db.fitted_by(first) is some(seal) {
    db.fitted_by(second) != seal
  }
}

fn State.has_valid_rows(self) -> Bool {
  claim if result { @is_valid() }

  @pouches.keys_in(:all).all(id => @entries.has((id, 1)))
    and @entries.keys_in(:all).all(key => @has_valid_entry(key))
}

fn State.has_valid_entry(self, key: EntryKey) -> Bool {
  claim if result { @is_valid_at(key) }

  (pouch_id, number) = key
  stored = @entries.get(key) else return true
  entry = contents(stored)
  if @pouches.get(pouch_id)?.owner != stored.owner { return false }
  if entry.event.fitted() is some(seal) and @seals.get(seal) != key { return false }
  if number <= 1 { return number == 1 and entry.mismatch is none }

  previous = contents(@entries.get((pouch_id, number - 1)) else return false)
  entry == previous.followed_by(entry.event, entry.signature)
}
