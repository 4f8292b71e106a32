// Every mismatch in the cabinet, for the office to look into.
import server/backend { Now, User }
import ./access
import ./cabinet { Summary }
import ./history { History, ShownEntry }
import ./state { State }

// What the rest of the log says about a mismatch's seals. Each number is an entry's. That two seals
// differ by a digit is no clue, since so does the next one in the box.
pub type Clue =
  | expected_found_again(Int)
  | here_before(Int)
  | from_other_pouch(id: Text, property: Text)
  | never_fitted

// The mismatch lies between `earlier` and `later`.
pub data Report { pouch: Summary, earlier: ShownEntry, later: ShownEntry, clue: Clue? }

// The newest is first.
export query list(user: User, now: Now, db: State) -> List<Report> {
  access.permit(user, :see_cabinet)
  var reports = List<Report>()
  for pouch in access.pouches(db, user) {
    if access.mismatches(db, pouch).is_empty() { continue }
    reports.append(reports_in(db, user, history.load(db, user, pouch, now)))
  }

  reports.sorted_by(report => report.later.at).reversed()
}

export query unexplained_count(user: User, db: State) -> Int {
  access.permit(user, :see_cabinet)
  access.pouches(db, user).sum(pouch => access.unexplained(db, pouch).size)
}

fn reports_in(db: State, user: User, log: History) -> List<Report> {
  var reports = List<Report>()
  for index in 1..log.entries.size {
    later = log.entries[index]
    if later.mismatch is none { continue }

    // A clue could give away the seal that a pouch is under.
    clue = if access.may(user, :see_current_seal) { find_clue(db, user, log, later) } else { none }
    reports.push(Report { pouch: log.pouch, earlier: log.entries[index - 1], later, clue })
  }

  reports
}

fn find_clue(db: State, user: User, log: History, entry: ShownEntry) -> Clue? {
  if entry.mismatch?.expected is some(expected) {
    found_again = log.entries.first_where(it => it.number > entry.number and it.found == expected)
    if found_again is some(later) { return :expected_found_again(later.number) }
  }

  :number(found) = try entry.found else return none
  (pouch_id, number) = db.seals.get(found) else panic("every seal that's found is saved")
  if pouch_id != log.pouch.id {
    return :from_other_pouch(pouch_id, access.pouch(db, user, pouch_id).details.property)
  }

  if number == entry.number { :never_fitted } else { :here_before(number) }
}
