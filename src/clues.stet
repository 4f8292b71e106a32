// What the rest of the log says about a mismatch's seals. A clue is worked out each time that it's
// read, and is never saved.
import server/backend { User }
import ./access
import ./history { ShownEntry }
import ./roles
import ./state { State }

// Each number is an entry's. That two seals differ by a digit is no clue, since so does the next
// one in the box.
pub type Clue =
  | expected_found_again(Int)
  | here_before(Int)
  | from_other_pouch(id: Text, property: Text)
  | never_fitted

pub spec fn gets_no_clues(user: User) -> Bool { roles.with_rank(user.role) is :staff | :checker }

// Whether this user may read a clue. One that names a pouch has to name one that they may see, by
// the property that it has now. A new kind of clue won't compile until it's listed here.
pub spec fn Clue.is_fit_for(self, db: State, user: User) -> Bool {
  not gets_no_clues(user) and match self {
    :from_other_pouch(id, property) =>
      access.may_read(db, user, id) and db.saved_details(id)?.property == property
    :expected_found_again(_) | :here_before(_) | :never_fitted => true
  }
}

// Whether `clues` calls a mismatch a possible misreading just where a check found a number and the
// very next entry found the expected seal, and names that entry.
pub spec fn tell_misreadings(clues: Map<Int, Clue>, log: [ShownEntry]) -> Bool {
  every index, entry in log {
    is_contradicted = entry.kind is :checked
      and entry.found is some(:number(_))
      and entry.mismatch?.expected is some(:number(expected))
      and log.get(index + 1)?.found == :number(expected)
    if is_contradicted {
      clues.get(index + 1) == :expected_found_again(index + 2)
    } else {
      clues.get(index + 1) is not some(:expected_found_again(_))
    }
  }
}

// Returns the clues that this user may read, by the number of the entry that has the mismatch.
pub fn in_log(db: State, user: User, pouch_id: Str, log: [ShownEntry]) -> Map<Int, Clue> {
  claim if gets_no_clues(user) { result.size == 0 }
  claim every _, clue in result { clue.is_fit_for(db, user) }
  spec is_numbered = every index, entry in log { entry.number == index + 1 }
  claim if is_numbered and not gets_no_clues(user) { tell_misreadings(result, log) }

  var found = Map<Int, Clue>()

  // A clue could give away the seal that a pouch is under.
  if not access.may(user, :see_current_seal) { return found }

  sightings = sightings_in(log)
  for entry in log {
    if entry.mismatch is not none
        and find_clue(db, user, pouch_id, sightings, entry) is some(clue) {
      found[entry.number] = clue
    }
  }

  found
}

// For each seal, the numbers of the entries that found it, in order.
type Sightings = Map<Text, List<Int>>

fn sightings_in(log: [ShownEntry]) -> Sightings {
  var sightings: Sightings = Map()
  for entry in log {
    if entry.found is some(:number(seal)) { sightings.get_or_insert(seal, []).push(entry.number) }
  }

  sightings
}

fn find_clue(
  db: State,
  user: User,
  this_pouch: Str,
  sightings: Sightings,
  entry: ShownEntry,
) -> Clue? {
  if entry.mismatch?.expected is some(:number(expected))
      and sightings.get(expected) is some(numbers) {
    next = numbers.partition_point(number => number <= entry.number)
    if numbers.get(next) is some(later) { return :expected_found_again(later) }
  }

  :number(found) = try entry.found else return none
  (pouch_id, number) = db.seals.get(found) else panic("every seal that's found is saved")
  if pouch_id != this_pouch {
    // If that pouch is someone else's, a client gets no clue, since those below could be untrue.
    other = try access.find_pouch(db, user, pouch_id)
    return :from_other_pouch(other.id, other.details.property)
  }

  if number == entry.number { :never_fitted } else { :here_before(number) }
}
