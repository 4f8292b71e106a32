// What the claims on the list of mismatches mean.
part of mismatches

spec fn times_reported(reports: [Report], key: EntryKey) -> Int {
  reports.count(report => report.pouch.id == key.0 and report.later.number == key.1)
}

// Whether it has two saved entries, one straight after the other, and the period between them.
spec fn Report.is_true(self, db: State, user: User) -> Bool {
  opaque

  sight = history.sight_of(user, access.log(db, user, @pouch.id) catch _ { return false })
  number = @later.number
  number > 1
    and db.saved_entry((@pouch.id, number - 1)) is some(first)
    and db.saved_entry((@pouch.id, number)) is some(second)
    and history.tells(@earlier, number - 1, first, sight)
    and history.tells(@later, number, second, sight)
    and @later.mismatch?.period == Period { from: @earlier.at, until: @later.at }
}

// Whether its clue, or its lack of one, is what this user would get in the pouch's history.
spec fn Report.has_historys_clue(self, db: State, user: User, now: Now) -> Bool {
  log = history.of_pouch(user, now, db, @pouch.id) catch _ { return false }
  @clue == log.clues.get(@later.number)
}

// Whether it leaves staff and checkers to read any seal that may be on a pouch. A new field won't
// compile until it's listed here.
spec fn Report.is_discreet(self, db: State, user: User) -> Bool {
  opaque

  Report { pouch, earlier, later, clue } = self
  if clue is not none and gets_no_clues(user) { return false }

  log = access.log(db, user, pouch.id) catch _ { return false }
  every seal: Seal {
    if history.is_kept_from(user, log, seal) {
      not earlier.gives_away(seal) and not later.gives_away(seal)
    }
  }
}

spec fn has_mismatch(log: History, number: Int) -> Bool {
  2 <= number <= log.entries.size and log.entries[number - 1].mismatch is not none
}

spec fn Report.is_from(self, log: History) -> Bool {
  number = @later.number
  @pouch.id == log.pouch.id
    and has_mismatch(log, number)
    and identical(@earlier, log.entries[number - 2])
    and identical(@later, log.entries[number - 1])
    and @clue == log.clues.get(number)
}
