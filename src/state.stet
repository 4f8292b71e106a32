// What the server saves. rules.stet says how it may change.
part invariants
part rules

import unicode
import server/members
import server/private_rows { Private }
import server/saved_state { Tx }
import server/store
import ../share/seals { Seal }
import ./entries { Entry, Note, Event, Period, Signature }
import ./roles { Role }
import ./spellings

// A form shows the message that follows each `where`.
pub type UserName = Text
  where not it.is_blank() and it.char_count() <= 100, "Enter a name of up to 100 characters."

pub type Property = Text
  where not it.is_blank() and it.char_count() <= 120, "Enter an address of up to 120 characters."

pub type Hook = Text
  where not it.is_blank() and it.char_count() <= 8, "Enter a hook of up to 8 characters."

pub type Contents = Text where it.char_count() <= 200, "Keep this to 200 characters."

// A pouch's owner is the client whose key is in it.
pub data Pouch { property: Property, hook: Hook, contents: Contents }

pub data PouchIndexes { client: store.Index<Text>, hook: store.Index<Text> }

pub PouchIndexes is store.Indexes<Text, Private<Pouch>> {
  fn add_keys(edit self, _id: Text, stored: Private<Pouch>) {
    @client.add(stored.owner)
    @hook.add(unicode.name_key(stored.read_for_index(@hook).hook))
  }
}

// A pouch's id, and the entry's number in that pouch's log, which counts from 1.
pub type EntryKey = (Text, Int)

// `checks`, `seal_changes` and `mismatches` go by the pouch's id. An entry is a seal change if it
// fits one, or signs the key out.
pub data EntryIndexes {
  checks: store.Index<Text>,
  seal_changes: store.Index<Text>,
  mismatches: store.Index<Text>,
  fitted: store.Index<Text>,
}

pub EntryIndexes is store.Indexes<EntryKey, Private<Entry>> {
  fn add_keys(edit self, key: EntryKey, stored: Private<Entry>) {
    entry = stored.read_for_index(@checks)
    if entry.event is :checked(_) { @checks.add(key.0) }
    if entry.event.fitted() is not none or entry.event is :signed_out(_) {
      @seal_changes.add(key.0)
    }

    if entry.mismatch is not none { @mismatches.add(key.0) }

    // With this the store itself refuses a second fitting, whatever `State.seals` says.
    if entry.event.fitted() is some(seal) { @fitted.add_unique(seal) }
  }
}

// The entry's key, and then an id that sorts after those of its earlier notes.
pub type NoteKey = (Text, Int, Text)

pub data NoteIndexes { verdicts: store.Index<EntryKey> }

pub NoteIndexes is store.Indexes<NoteKey, Private<Note>> {
  fn add_keys(edit self, key: NoteKey, stored: Private<Note>) {
    if stored.read_for_index(@verdicts).verdict is not none { @verdicts.add((key.0, key.1)) }
  }
}

pub data DueTimeIndexes { due: store.Due }

pub DueTimeIndexes is store.Indexes<EntryKey, Moment> {
  fn add_keys(edit self, _key: EntryKey, due: Moment) { @due.add(due) }
}

pub type State {
  // By user id. Show these to others, and not email addresses.
  pub names: store.Table<Text, UserName> = store.Table(),
  pub pouches: store.Table<Text, Private<Pouch>, store.InMemory, PouchIndexes> = store.Table(),
  pub entries: store.Table<EntryKey, Private<Entry>, store.InMemory, EntryIndexes> = store.Table(),
  pub notes: store.Table<NoteKey, Private<Note>, store.InMemory, NoteIndexes> = store.Table(),

  // Every seal that has been fitted or found, with the entry that first named it.
  pub seals: store.Table<Text, EntryKey> = store.Table(),

  // Each due time that may yet have to be mailed about, by the entry that set it.
  pub due_times: store.Table<EntryKey, Moment, store.InMemory, DueTimeIndexes> = store.Table(),

  // How often each pouch's details have been corrected, so that a change which was undone still
  // stops an entry that it overtook. Earlier releases' corrections aren't counted.
  pub correction_counts: store.Table<Text, Int> = store.Table(),
}

pub State is store.Tables

pub fn State.correction_count(self, pouch_id: Str) -> Int {
  @correction_counts.get(pouch_id) else 0
}

pub const database = saved_state.Database<State>.new()

// Users sign in with an email address that they've shown is theirs. Their session is in a cookie.
pub const store_options: saved_state.Options = saved_state.Options {
  members: members.Options {
    token_transport: :cookie,
    names: :confirmed_emails,
    // This lets one manager remove another who has left.
    top_role: Role.manager.rank(),
  },
}
