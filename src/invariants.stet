// What's true of all the saved rows. The claims about what people are sent rest on this.
part of state

// This is true of a new State, and `invariants` shows that every change and start keeps it true.
pub spec fn State.is_valid(self) -> Bool {
  pouches_have_logs = every id: Text {
    @pouches.row(id) is none or @entries.row((id, 1)) is not none
  }

  pouches_have_logs and every key: EntryKey { @entries.row(key) is none or @is_valid_at(key) }
}

// An entry belongs to its pouch's client, `seals` knows what it fitted, and it's either the first
// or has been compared with the one before it.
pub spec fn State.is_valid_at(self, key: EntryKey) -> Bool {
  (pouch_id, number) = key
  entry = @saved_entry(key) else return true
  if @pouches.row(pouch_id)?.owner != @entries.row(key)?.owner { return false }
  if entry.event.fitted() is some(seal) and @seals.row(seal) != key { return false }
  if number <= 1 { return number == 1 and entry.mismatch is none }

  previous = @saved_entry((pouch_id, number - 1)) else return false
  entry.unrecorded_period() == entries.period_between(previous, entry)
}

pub proof fn a_new_state_is_valid() { claim State {}.is_valid() }

pub spec fn State.saved_entry(self, key: EntryKey) -> Entry? { contents(try @entries.row(key)) }

pub spec fn State.saved_details(self, id: Str) -> Pouch? { contents(try @pouches.row(id)) }

// The period that has to be reported between this entry and the one before it. This goes by their
// seals, and not by the mismatch that was saved.
pub spec fn State.period_before(self, key: EntryKey) -> Period? {
  if key.1 <= 1 { return none }
  entries.period_between(try @saved_entry((key.0, key.1 - 1)), try @saved_entry(key))
}

pub proof fn saved_mismatches_are_right(db: State) {
  claim if db.is_valid() {
    every key: EntryKey {
      db.saved_entry(key)?.unrecorded_period() == db.period_before(key)
    }
  }
}

pub spec fn State.fitted_by(self, key: EntryKey) -> Seal? { @saved_entry(key)?.event.fitted() }

// Whether this entry fitted a seal or signed the key out, and no later one has done either.
pub spec fn State.is_last_seal_change(self, key: EntryKey) -> Bool {
  @is_seal_change(key)
    and every later: Int { later <= key.1 or not @is_seal_change((key.0, later)) }
}

pub spec fn State.is_seal_change(self, key: EntryKey) -> Bool {
  @fitted_by(key) is not none or @saved_entry(key)?.event is some(:signed_out(_))
}

// When the key was due back, if this entry left it out.
pub spec fn State.due_after(self, key: EntryKey) -> Moment? {
  match (try @saved_entry(key)).event {
    :signed_out(sign_out) => sign_out.due
    :extended(extension) => extension.due
    else => none
  }
}

// So no two entries ever fit the same seal, however far apart they are.
pub proof fn no_two_entries_fit_one_seal(db: State, first: EntryKey, second: EntryKey) {
  claim if db.is_valid() and first != second and db.fitted_by(first) is some(seal) {
    db.fitted_by(second) != seal
  }
}

// Whether `log` has each of the pouch's saved entries, in order, and nothing else.
pub spec fn State.has_log(self, pouch_id: Str, log: [Entry]) -> Bool {
  @has_entries(pouch_id, log.size)
    and every index, entry in log { @saved_entry((pouch_id, index + 1)) == entry }
}

// Whether the pouch's entries are just those that are numbered from 1 to `count`.
pub spec fn State.has_entries(self, pouch_id: Str, count: Int) -> Bool {
  every number: Int {
    (@entries.row((pouch_id, number)) is not none) == (1 <= number <= count)
  }
}

// A log has no gaps, so an entry's place in it is its number.
pub proof fn logs_count_from_one(db: State, pouch_id: Str, keys: [EntryKey]) {
  require every key in keys { key.0 == pouch_id and db.entries.row(key) is not none }
  require every number: Int {
    db.entries.row((pouch_id, number)) is none or keys.has((pouch_id, number))
  }

  require every i in 1..keys.size { keys[i - 1].1 < keys[i].1 }
  claim if db.is_valid() {
    every index, key in keys { key.1 == index + 1 }
  }

  claim if db.is_valid() { db.has_entries(pouch_id, keys.size) }

  if db.is_valid() { rise_by_one(keys, pouch_id) }
}

proof fn rise_by_one(keys: [EntryKey], pouch_id: Str) {
  require every key in keys { key.0 == pouch_id and key.1 >= 1 }
  require every key in keys { key.1 == 1 or keys.has((pouch_id, key.1 - 1)) }
  require every i in 1..keys.size { keys[i - 1].1 < keys[i].1 }
  claim every i in 0..keys.size { keys[i].1 == i + 1 }
}

fn State.has_valid_rows(self) -> Bool {
  claim if result { @is_valid() }

  @pouches.keys_in(:all).all(id => @entries.has((id, 1)))
    and @entries.keys_in(:all).all(key => @has_valid_entry(key))
}

fn State.has_valid_entry(self, key: EntryKey) -> Bool {
  claim if result { @is_valid_at(key) }

  (pouch_id, number) = key
  stored = @entries.get(key) else return true
  entry = contents(stored)
  if @pouches.get(pouch_id)?.owner != stored.owner { return false }
  if entry.event.fitted() is some(seal) and @seals.get(seal) != key { return false }
  if number <= 1 { return number == 1 and entry.mismatch is none }

  previous = contents(@entries.get((pouch_id, number - 1)) else return false)
  entry == previous.followed_by(entry.event, entry.signature)
}
