// What the rest of the log says about a mismatch's seals. A clue is worked out each time that it's
// read, and is never saved.
import server/backend { User }
import ./access
import ./history { ShownEntry }
import ./roles
import ./state { State }

// Each number is an entry's. That two seals differ by a digit is no clue, since so does the next
// one in the box.
pub type Clue =
  | expected_found_again(Int)
  | here_before(Int)
  | from_other_pouch(id: Text, property: Text)
  | never_fitted

pub spec fn gets_no_clues(user: User) -> Bool { roles.with_rank(user.role) is :staff | :checker }

// Whether this user may read a clue. One that names a pouch has to name one that they may see, by
// the property that it has now. A new kind of clue won't compile until it's listed here.
pub spec fn Clue.is_fit_for(self, db: State, user: User) -> Bool {
  not gets_no_clues(user) and match self {
    :from_other_pouch(id, property) =>
      access.may_read(db, user, id) and db.saved_details(id)?.property == property
    :expected_found_again(_) | :here_before(_) | :never_fitted => true
  }
}

// Whether `clues` calls a mismatch a possible misreading just where a check found a number and the
// very next entry found the expected seal, and names that entry.
pub spec fn tell_misreadings(clues: Map<Int, Clue>, log: [ShownEntry]) -> Bool {
  every index in 0..log.size { tells_misreading(clues.get(index + 1), log, index) }
}

spec fn tells_misreading(clue: Clue?, log: [ShownEntry], index: Int) -> Bool {
  is_contradicted = log.get(index) is some(entry)
    and entry.kind is :checked
    and entry.found is some(:number(_))
    and entry.mismatch?.expected is some(:number(expected))
    and log.get(index + 1)?.found == :number(expected)
  if clue is some(:expected_found_again(named)) {
    is_contradicted and named == index + 2
  } else {
    not is_contradicted
  }
}

// Returns the clues that this user may read, by the number of the entry that has the mismatch.
pub fn in_log(db: State, user: User, pouch_id: Str, log: [ShownEntry]) -> Map<Int, Clue> {
  claim if gets_no_clues(user) { result.size == 0 }
  claim every _, clue in result { clue.is_fit_for(db, user) }
  spec is_numbered = every index, entry in log { entry.number == index + 1 }
  claim if is_numbered and not gets_no_clues(user) { tell_misreadings(result, log) }

  var found = Map<Int, Clue>()

  // A clue could give away the seal that a pouch is under.
  if not access.may(user, :see_current_seal) { return found }

  for index, entry in log {
    invariant if is_numbered {
      every number, _ in found { number <= index }
    }

    invariant if is_numbered {
      every done in 0..index { tells_misreading(found.get(done + 1), log, done) }
    }

    if entry.mismatch is not none
        and find_clue(db, user, pouch_id, entry, log.get(index + 1)) is some(clue) {
      found[entry.number] = clue
    }
  }

  found
}

// This goes by the seals as they're spelled, unlike spellings.stet. So where the first release
// saved a mismatch between K100 and 0K100, its clue also takes them for two seals.
fn find_clue(
  db: State,
  user: User,
  this_pouch: Str,
  entry: ShownEntry,
  next: ShownEntry?,
) -> Clue? {
  :number(found) = try entry.found else return none
  if entry.kind is :checked
      and next is some(later)
      and later.found is some(:number(_))
      and later.found == entry.mismatch?.expected {
    return :expected_found_again(later.number)
  }

  (pouch_id, number) = db.seals.get(found) else panic("every seal that's found is saved")
  if pouch_id != this_pouch {
    // If that pouch is someone else's, a client gets no clue, since those below could be untrue.
    other = try access.find_pouch(db, user, pouch_id)
    return :from_other_pouch(other.id, other.details.property)
  }

  if number == entry.number { :never_fitted } else { :here_before(number) }
}
