// Who may see and do what. Queries and mutations get their rows from these functions, and don't
// test the user themselves.
import calls
import server/backend { Tx, User }
import server/private_rows { Private }
import ./entries { Entry, Note }
import ./roles { Role }
import ./state { EntryKey, Pouch, State }

pub type Action =
  | see_cabinet
  | see_current_seal
  | handle_keys  // To lodge, lend or hand back a key, open its pouch, or correct its details.
  | write_off_loans
  | check_seals
  | add_notes
  | explain_mismatches
  | manage_clients  // To invite one, or withdraw an invitation that isn't disabled.
  | manage_office   // To do anything else to an account, such as disable it.

// The first row that matches wins.
table role_may(role: Role, action: Action) -> Bool {
  :manager           | _                               => true
  :client            | :see_current_seal               => true
  :staff or :checker | :see_cabinet or :add_notes      => true
  :staff             | :handle_keys or :manage_clients => true
  :checker           | :check_seals                    => true
  _                  | _                               => false
}

table refusal(action: Action) -> Str {
  :see_cabinet or :add_notes            => "That's only for people who work in the office."
  :see_current_seal                     => "Read the number from the pouch."
  :handle_keys                          => "Only staff and managers can handle keys."
  :check_seals                          => "Only a checker or a manager can record a check."
  :manage_clients                       => "Only staff and managers can look after accounts."
  :write_off_loans                      => "Only a manager can write off a key that's out."
  :manage_office or :explain_mismatches => "Only a manager can do that."
}

pub fn may(user: User, action: Action) -> Bool { role_may(roles.with_rank(user.role), action) }

pub fn permit(user: User, action: Action) {
  if not may(user, action) { fail calls.forbidden(refusal(action)) }
}

// These two are the same for a change to a table. The rules' proofs go by `tx`, and can't tell that
// it's the user's.
pub fn may_change(tx: Tx, action: Action) -> Bool { role_may(roles.with_rank(tx.role), action) }

pub fn permit_change(tx: Tx, action: Action) {
  if not may_change(tx, action) { fail calls.forbidden(refusal(action)) }
}

// This is the only way for an export to look inside a private row, as main.stet claims.
fn visible<T>(user: User, stored: Private<T>) -> read T? {
  from stored

  claim (result is not none)
    == (stored.owner == user.id or roles.with_rank(user.role) is not :client)

  owner = if may(user, :see_cabinet) { stored.owner } else { user.id }
  stored.read(private_rows.read_as(owner))
}

// Whether there's such a pouch, and the user is its client or works in the office.
pub spec fn may_read(db: State, user: User, pouch_id: Str) -> Bool {
  stored = db.pouches.row(pouch_id) else return false
  stored.owner == user.id or roles.with_rank(user.role) is not :client
}

pub data ClientPouch { id: Text, client_id: Text, details: Pouch }

pub spec fn ClientPouch.is_saved_in(self, db: State) -> Bool {
  db.pouches.row(@id)?.owner == @client_id and db.saved_details(@id) == @details
}

// Someone else's pouch is refused just as one that doesn't exist is.
pub fn pouch(db: State, user: User, id: Str) -> ClientPouch {
  find_pouch(db, user, id) else fail calls.not_found("There's no such pouch.")
}

// Returns none where `pouch` would refuse.
pub fn find_pouch(db: State, user: User, id: Str) -> ClientPouch? {
  stored = try db.pouches.get(id)
  ClientPouch { id, client_id: stored.owner, details: try visible(user, stored) }
}

// The office gets every pouch, and a client gets their own.
pub fn pouches(db: State, user: User) -> List<ClientPouch> {
  claim succeeds and every id: Text {
    result.count(it => it.id == id) == Int(may_read(db, user, id))
  }

  claim succeeds and every it in result { may_read(db, user, it.id) and it.is_saved_in(db) }

  ids = if may(user, :see_cabinet) {
    db.pouches.all().keys()
  } else {
    db.pouches.all_with_key(it => it.client, user.id).keys()
  }

  prove every id: Text { ids.has(id) == may_read(db, user, id) }
  prove ids.all_distinct(id => id)
  ids.map(id => pouch(db, user, id))
}

pub fn entry(db: State, user: User, key: EntryKey) -> Entry {
  if db.entries.get(key) is some(stored) and visible(user, stored) is some(found) { return found }
  fail calls.not_found("There's no such entry.")
}

// The oldest entry is first.
pub fn log(db: State, user: User, pouch_id: Str) -> List<Entry> {
  claim if db.is_valid() and may_read(db, user, pouch_id) {
    succeeds and db.has_log(pouch_id, result) and result.size == db.entries.count_under(pouch_id)
  }

  keys = db.entries.keys_in(:under(pouch_id))
  proof state.logs_count_from_one(db, pouch_id, keys)
  keys.map(key => entry(db, user, key))
}

// Returns its number too.
pub fn last_entry(db: State, user: User, pouch_id: Str) -> (Int, Entry) {
  number = db.entries.count_under(pouch_id)
  (number, entry(db, user, (pouch_id, number)))
}

pub fn last_check(db: State, user: User, pouch_id: Str) -> Entry? {
  newest = db.entries.all_with_key(it => it.checks, pouch_id).reversed().limit(1).keys()
  entry(db, user, try newest.first())
}

// The entry that most recently fitted a seal on the pouch, or signed its key out.
pub fn last_seal_change(db: State, pouch_id: Str) -> EntryKey {
  claim result.0 == pouch_id and db.is_last_seal_change(result)

  newest = db.entries.all_with_key(it => it.seal_changes, pouch_id).reversed().limit(1).keys()
  copy (newest.first() else panic("every log begins by fitting a seal"))
}

// The oldest note is first.
pub fn notes_on(db: State, user: User, key: EntryKey) -> List<Note> {
  db.notes.all().under(key).values().filter_map(stored => copy (try visible(user, stored)))
}

pub fn mismatches(db: State, pouch: ClientPouch) -> List<EntryKey> {
  claim every number: Int {
    result.has((pouch.id, number)) == (db.saved_entry((pouch.id, number))?.mismatch is not none)
  }

  db.entries.all_with_key(it => it.mismatches, pouch.id).keys()
}

// The mismatches that no manager has explained.
pub fn unexplained(db: State, pouch: ClientPouch) -> List<EntryKey> {
  mismatches(db, pouch).filter(key => db.notes.count_by(it => it.verdicts, key) == 0)
}
