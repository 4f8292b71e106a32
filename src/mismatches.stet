// Every mismatch in the cabinet, for the office to look into.
part mismatch_claims

import server/backend { Now, User }
import ../share/seals { Seal }
import ./access { ClientPouch }
import ./cabinet { Summary }
import ./clues { Clue, gets_no_clues }
import ./entries { Period }
import ./history { History, ShownEntry }
import ./state { EntryKey, State }
import ./roles

// The mismatch lies between `earlier` and `later`.
pub data Report { pouch: Summary, earlier: ShownEntry, later: ShownEntry, clue: Clue? }

// The newest is first.
export query list(user: User, now: Now, db: State) -> List<Report> {
  claim if roles.with_rank(user.role) is :client { fails }

  // So no refusal can tell them a seal.
  claim if db.is_valid() and gets_no_clues(user) { succeeds }

  // Wherever a seal doesn't follow from the entry before, there's one report, and nowhere else.
  claim if db.is_valid() and succeeds {
    every key: EntryKey {
      times_reported(result, key) == Int(db.period_before(key) is not none)
    }
  }

  claim if db.is_valid() and succeeds {
    every report in result { report.is_true(db, user) }
  }

  claim if db.is_valid() and succeeds {
    every report in result { report.is_discreet(db, user) }
  }

  claim if db.is_valid() and succeeds {
    every report in result { report.has_historys_clue(db, user, now) }
  }

  access.permit(user, :see_cabinet)
  pouches = access.pouches(db, user)
  var reports = List<Report>()
  for done, pouch in pouches {
    invariant if db.is_valid() {
      every key: EntryKey {
        times_reported(reports, key)
          == if db.period_before(key) is none {
            0
          } else {
            pouches[..done].count(it => it.id == key.0)
          }
      }
    }

    invariant if db.is_valid() {
      every report in reports { report.is_true(db, user) and report.is_discreet(db, user) }
    }

    invariant if db.is_valid() {
      every report in reports { report.has_historys_clue(db, user, now) }
    }

    reports.append(reports_on(db, user, pouch, now))
  }

  newest_first(reports)
}

export query unexplained_count(user: User, db: State) -> Int {
  access.permit(user, :see_cabinet)
  access.pouches(db, user).sum(pouch => access.unexplained(db, pouch).size)
}

fn newest_first(reports: [Report]) -> List<Report> {
  claim is_permutation(result, reports)
  claim every key: EntryKey { times_reported(result, key) == times_reported(reports, key) }

  reports.sorted_by(report => report.later.at).reversed()
}

fn reports_on(db: State, user: User, pouch: ClientPouch, now: Now) -> List<Report> {
  spec is_readable = db.is_valid() and access.may_read(db, user, pouch.id)
  claim if is_readable and gets_no_clues(user) { succeeds }
  claim if is_readable and succeeds {
    every key: EntryKey {
      times_reported(result, key) == Int(key.0 == pouch.id and db.period_before(key) is not none)
    }
  }

  claim if is_readable and succeeds {
    every report in result { report.is_true(db, user) and report.is_discreet(db, user) }
  }

  claim if is_readable and pouch.is_saved_in(db) and succeeds {
    every report in result { report.has_historys_clue(db, user, now) }
  }

  proof state.saved_mismatches_are_right(db)
  if access.mismatches(db, pouch).is_empty() { return [] }
  log = history.load(db, user, pouch, now)
  prove if is_readable {
    every number: Int {
      has_mismatch(log, number) == (db.period_before((pouch.id, number)) is not none)
    }
  }

  reports_in(log)
}

fn reports_in(log: History) -> List<Report> {
  spec is_numbered = every index, entry in log.entries { entry.number == index + 1 }
  claim if is_numbered {
    every key: EntryKey {
      times_reported(result, key) == Int(key.0 == log.pouch.id and has_mismatch(log, key.1))
    }
  }

  claim if is_numbered {
    every report in result { report.is_from(log) }
  }

  var reports = List<Report>()
  for index in 1..log.entries.size {
    invariant if is_numbered {
      every key: EntryKey {
        times_reported(reports, key)
          == Int(key.0 == log.pouch.id and key.1 <= index and has_mismatch(log, key.1))
      }
    }

    later = log.entries[index]
    if later.mismatch is none { continue }

    clue = log.clues.get(later.number)
    reports.push(Report { pouch: log.pouch, earlier: log.entries[index - 1], later, clue })
  }

  reports
}
