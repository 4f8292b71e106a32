// What the server saves, and the rules that every change has to follow.
import server/members
import server/private_rows { Private }
import server/saved_state
import server/store
import ./roles { Role }

// A form shows the message that follows each `where`.
pub type UserName = Text
  where not it.is_blank() and it.char_count() <= 100, "Enter a name of up to 100 characters."

pub type Property = Text
  where not it.is_blank() and it.char_count() <= 120, "Enter an address of up to 120 characters."

pub type Hook = Text
  where not it.is_blank() and it.char_count() <= 8, "Enter a hook of up to 8 characters."

pub type Contents = Text where it.char_count() <= 200, "Keep this to 200 characters."

// A pouch's owner is the client whose key is in it.
pub data Pouch { property: Property, hook: Hook, contents: Contents }

pub data PouchIndexes { client: store.Index<Text> }

pub PouchIndexes is store.Indexes<Text, Private<Pouch>> {
  fn add_keys(edit self, _id: Text, stored: Private<Pouch>) { @client.add(stored.owner) }
}

pub type State {
  // By user id. Show these to others, and not email addresses.
  pub names: store.Table<Text, UserName> = store.Table(),
  pub pouches: store.Table<Text, Private<Pouch>, store.InMemory, PouchIndexes> = store.Table(),
}

pub State is store.Tables

pub const database = saved_state.Database<State>.new()

// Users sign in with an email address that they've shown is theirs. Their session is in a cookie.
pub const store_options: saved_state.Options = saved_state.Options {
  members: members.Options {
    token_transport: :cookie,
    names: :confirmed_emails,
    // This lets one manager remove another who has left.
    top_role: Role.manager.rank(),
  },
}

pub State is saved_state.Stored {
  keeps_members = true
  keeps_jobs = true
  staff_role = Role.staff.rank()  // An export that takes `Staff` is for everyone in the office.

  // This runs after every change, whichever mutation or job made it. If a rule is broken, nothing
  // is saved. state.tests breaks each of them on purpose.
  fn rules(before: State, after: State, edit tx: saved_state.Tx) {
    State { names: _, pouches } = after
    role = roles.with_rank(tx.role)

    stays_with_client = pouches.all_changes(before.pouches, (_, old_pouch, new_pouch) => {
      old_pouch is none or old_pouch?.owner == new_pouch?.owner
    })

    tx.guard_rule("a pouch is never removed or moved to another client", stays_with_client)

    by_key_handler = pouches.all_changes(before.pouches, (_, _, _) => role is :staff | :manager)
    tx.guard_rule("only staff and managers add or correct a pouch", by_key_handler)
  }
}
