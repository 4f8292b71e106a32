// The rules that every change has to follow, whichever mutation or job makes it. Each `keeps_rule`
// is proved for all of them, and is checked again as they run. state.tests breaks each one on
// purpose.
part of state

pub State is saved_state.Stored {
  keeps_members = true
  keeps_jobs = true
  staff_role = Role.staff.rank()  // An export that takes `Staff` is for everyone in the office.

  fn rules(before: State, after: State, edit tx: Tx) {
    // A new table won't compile until it's listed here, as a reminder to give it rules.
    State {
      names: _,
      pouches: _,
      entries: _,
      notes: _,
      seals: _,
      due_times: _,
      correction_counts: _,
    } = after

    kept_clients = tx.keeps_rule(
      "a pouch is never removed or moved to another client",
      pouches_keep_their_clients(before, after),
    )
    proved require kept_clients

    kept_log =
      tx.keeps_rule("nothing in the log is edited or removed", log_only_grows(before, after))
    proved require kept_log

    kept_owners =
      tx.keeps_rule("a pouch's log belongs to its client", log_is_the_clients(before, after))
    proved require kept_owners

    kept_chain = tx.keeps_rule(
      "each entry is compared with the one before it",
      entries_follow_on(before, after),
    )
    proved require kept_chain

    kept_seals = tx.keeps_rule("no seal is fitted twice", seals_are_fitted_once(before, after))
    proved require kept_seals

    kept_signatures =
      tx.keeps_rule("the log says who wrote in it, and when", log_is_signed(before, after, tx))
    proved require kept_signatures

    kept_roles = tx.keeps_rule(
      "everyone keeps to their role",
      is_within_role(before, after, roles.with_rank(tx.role)),
    )
    proved require kept_roles

    kept_closed = tx.keeps_rule(
      "a closed pouch's details stay as they are",
      closed_pouches_are_fixed(before, after),
    )
    proved require kept_closed

    kept_corrections =
      tx.keeps_rule("each corrected detail leaves a note", corrections_are_noted(before, after))
    proved require kept_corrections

    kept_counts =
      tx.keeps_rule("each correction is counted for good", corrections_are_counted(before, after))
    proved require kept_counts

    kept_missing = tx.keeps_rule(
      "only a check can declare a pouch missing",
      checks_declare_missing(before, after),
    )
    proved require kept_missing

    kept_loans = tx.keeps_rule(
      "a key is out with one holder until an entry ends the loan",
      loans_keep_their_order(before, after),
    )
    proved require kept_loans

    kept_due_times = tx.keeps_rule(
      "a key is due back within the next 30 days",
      due_times_are_in_range(before, after),
    )
    proved require kept_due_times

    kept_extensions =
      tx.keeps_rule("an extension puts the due time later", extensions_are_later(before, after))
    proved require kept_extensions

    kept_watch = tx.keeps_rule(
      "a due time is watched until it's met or missed",
      due_times_are_watched(before, after, tx.now),
    )
    proved require kept_watch

    kept_subjects = tx.keeps_rule(
      "a note is about an entry, and an explanation about a mismatch",
      notes_have_subjects(before, after),
    )
    proved require kept_subjects

    kept_names = tx.keeps_rule(
      "only a manager changes a name",
      names_are_within_role(before, after, roles.with_rank(tx.role)),
    )
    proved require kept_names

    // This one is only checked, since a proof doesn't know what Stet does to its accounts.
    tx.guard_rule("a name is only removed with its account", accounts_keep_names(before, after, tx))
  }

  // Every change is proved to keep the rows valid. A new release tests the ones that it starts
  // with, and `before` is empty then.
  fn invariants(before: State, after: State, edit checks: saved_state.Checks) {
    are_whole = before.pouches.size() > 0 or after.has_valid_rows()
    checks.guard_rule("the saved logs are whole", are_whole)
    proved require if before.is_valid() and are_whole and checks.have_passed() { after.is_valid() }
  }
}

fn pouches_keep_their_clients(before: State, after: State) -> Bool {
  after.pouches.all_changes(before.pouches, (_, old_pouch, new_pouch) => {
    old_pouch is none or old_pouch?.owner == new_pouch?.owner
  })
}

fn log_only_grows(before: State, after: State) -> Bool {
  after.entries.all_old_rows(before.entries, _ => false)
    and after.notes.all_old_rows(before.notes, _ => false)
}

fn log_is_the_clients(before: State, after: State) -> Bool {
  owns_entries = after.entries.all_changes(before.entries, (key, _, entry) => {
    entry?.owner == after.pouches.get(key.0)?.owner
  })

  owns_notes = after.notes.all_changes(before.notes, (key, _, note) => {
    note?.owner == after.pouches.get(key.0)?.owner
  })

  owns_entries and owns_notes
}

// A log begins with a lodging, has no gaps, and ends when the key is handed back or written off.
fn entries_follow_on(before: State, after: State) -> Bool {
  all_new_entries(before, after, (key, entry) => {
    (pouch_id, number) = key
    if entry.event is :lodged(_) { return number == 1 and entry.mismatch is none }
    if number <= 1 { return false }

    previous = contents(before.entries.get((pouch_id, number - 1)) else return false)
    previous.event is not :handed_back(_) | :kept(_) | :lost(_)
      and entry == previous.followed_by(entry.event, entry.signature)
  })
}

// `seals` learns of every number that an entry names and never forgets one, and an entry can only
// fit a number that wasn't there in either spelling.
fn seals_are_fitted_once(before: State, after: State) -> Bool {
  after.seals.all_old_rows(before.seals, _ => false)
    and all_new_entries(before, after, (key, entry) => {
      found = entry.event.found()?.seal()
      if found is some(seal) and not after.seals.has(seal) { return false }

      fitted = entry.event.fitted() else return true
      if spellings.other_spelling(fitted) is some(other) and after.seals.has(other) { return false }
      found != fitted and not before.seals.has(fitted) and after.seals.get(fitted) == key
    })
}

fn log_is_signed(before: State, after: State, tx: Tx) -> Bool {
  all_new_entries(before, after, (_, entry) => is_genuine(entry.signature, before, tx))
    and all_new_notes(before, after, note => is_genuine(note.signature, before, tx))
}

fn is_genuine(signature: Signature, before: State, tx: Tx) -> Bool {
  signature.user_id == tx.user_id
    and before.names.get(tx.user_id) is some(name)
    and name == signature.name
    and signature.at == tx.now
}

// This is kept apart from the table in access.stet, so that one slip can't loosen both.
fn is_within_role(before: State, after: State, role: Role) -> Bool {
  (handles_keys, checks_seals) = (role is :staff | :manager, role is :checker | :manager)
  after.pouches.all_changes(before.pouches, (_, _, _) => handles_keys)
    and all_new_entries(before, after, (_, entry) => match entry.event {
      :checked(_) => checks_seals
      :lost(_) => role is :manager
      else => handles_keys
    })
    and all_new_notes(before, after, note => {
      if note.verdict is none { role is not :client } else { role is :manager }
    })
}

fn closed_pouches_are_fixed(before: State, after: State) -> Bool {
  after.pouches.all_changes(before.pouches, (id, old_pouch, _) => {
    if old_pouch is none { return true }
    last = before.entries.get((id, before.entries.count_under(id))) else return true
    contents(last).event is not :handed_back(_) | :kept(_) | :lost(_)
  })
}

// The pouch's first entry gains a note for each detail that changes.
fn corrections_are_noted(before: State, after: State) -> Bool {
  after.pouches.all_changes(before.pouches, (id, old_pouch, new_pouch) => {
    was = contents(old_pouch else return true)

    // A new detail won't compile until it's listed here.
    Pouch { property, hook, contents: held } = contents(new_pouch else return true)
    changed = Int(property != was.property) + Int(hook != was.hook) + Int(held != was.contents)
    after.notes.count_under((id, 1)) - before.notes.count_under((id, 1)) >= changed
  })
}

fn corrections_are_counted(before: State, after: State) -> Bool {
  counts_rise = after.correction_counts.all_changes(before.correction_counts, (id, _, _) => {
    after.correction_count(id) >= before.correction_count(id)
  })

  counts_rise and after.pouches.all_changes(before.pouches, (id, old_pouch, new_pouch) => {
    contents(old_pouch else return true) == contents(new_pouch else return true)
      or after.correction_count(id) > before.correction_count(id)
  })
}

// A key that isn't out is written off only straight after a check has found it missing, and a
// missing pouch isn't opened or signed out.
fn checks_declare_missing(before: State, after: State) -> Bool {
  all_new_entries(before, after, (key, entry) => match entry.event {
    :opened(opening) => opening.found is not :missing
    :signed_out(sign_out) => sign_out.found is not :missing
    :handed_back(handover) if handover.found is :missing => before.entries.get((key.0, key.1 - 1))
        is some(previous)
      and contents(previous).event is :checked(:missing)
    else => true
  })
}

// This spells out the cases, so that one slip can't change both it and the mutations.
fn loans_keep_their_order(before: State, after: State) -> Bool {
  all_new_entries(before, after, (key, entry) => {
    was_out = event_before(before, key) is some(:signed_out(_) | :extended(_))
    match entry.event {
      :signed_in(_) | :extended(_) | :kept(_) | :lost(_) => was_out
      :checked(:intact(_)) => true
      :lodged(_) | :opened(_) | :checked(_) | :handed_back(_) | :signed_out(_) => not was_out
    }
  })
}

fn due_times_are_in_range(before: State, after: State) -> Bool {
  all_new_entries(before, after, (_, entry) => {
    due = match entry.event {
      :signed_out(sign_out) => sign_out.due
      :extended(extension) => extension.due
      else => return true
    }

    entry.signature.at < due and due - entry.signature.at <= 720h
  })
}

fn extensions_are_later(before: State, after: State) -> Bool {
  all_new_entries(before, after, (key, entry) => {
    :extended(extension) = entry.event else return true
    event_before(before, key)?.due() is some(was_due) and was_due < extension.due
  })
}

// A due time is added along with its entry. An entry that follows in time removes it, and one
// that's late leaves it to be mailed about.
fn due_times_are_watched(before: State, after: State, now: Moment) -> Bool {
  follow_entries = all_new_entries(before, after, (key, entry) => {
    if entry.event.due() is some(due) and after.due_times.get(key) != due { return false }
    if key.1 <= 1 { return true }

    previous = (key.0, key.1 - 1)
    was_due = before.due_times.get(previous) else return true
    after.due_times.has(previous) == (was_due <= now)
  })

  follow_entries and after.due_times.all_changes(before.due_times, (key, old_due, new_due) => {
    due = old_due else {
      stored = after.entries.get(key) else return false
      return not before.entries.has(key) and contents(stored).event.due() == new_due
    }

    new_due is none and (due <= now or after.entries.has((key.0, key.1 + 1)))
  })
}

fn event_before(before: State, key: EntryKey) -> Event? {
  if key.1 <= 1 { return none }
  contents(try before.entries.get((key.0, key.1 - 1))).event
}

// Otherwise a mismatch could arrive already explained.
fn notes_have_subjects(before: State, after: State) -> Bool {
  after.notes.all_changes(before.notes, (key, _, stored) => {
    note = contents(stored else return true)
    entry = contents(after.entries.get((key.0, key.1)) else return false)
    note.verdict is none or entry.mismatch is not none
  })
}

// Staff add a name when they invite someone, and remove it when they withdraw the invitation.
fn names_are_within_role(before: State, after: State, role: Role) -> Bool {
  after.names.all_changes(before.names, (_, old_name, new_name) => {
    role is :manager or (role is :staff and (old_name is none or new_name is none))
  })
}

// Otherwise staff could sign as someone else, by removing their own name and then adding another.
fn accounts_keep_names(before: State, after: State, tx: Tx) -> Bool {
  after.names.all_changes(before.names, (id, _, name) => {
    name is not none or tx.members.get(id) is none
  })
}

fn all_new_entries(before: State, after: State, rule: fn(EntryKey, Entry) -> Bool) -> Bool {
  after.entries.all_changes(before.entries, (key, _, stored) => {
    rule(key, contents(stored else return true))
  })
}

fn all_new_notes(before: State, after: State, rule: fn(Note) -> Bool) -> Bool {
  after.notes.all_changes(before.notes, (_, _, stored) => rule(contents(stored else return true)))
}

// Only the rules and the invariants may call this, as main.stet claims.
fn contents<T: Copy>(stored: Private<T>) -> T {
  stored.read(private_rows.read_as(stored.owner)) else never
}
