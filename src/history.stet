// One pouch's log, as a user may read it.
part history_claims

import server/backend { Now, User }
import ../share/seals { Reading, Seal }
import ./access { ClientPouch }
import ./cabinet { Summary }
import ./clues { Clue }
import ./entries { Entry, Event, Handover, Note, Opening, Period, SignOut, Verdict }
import ./roles { Role }
import ./state { State }

// Staff and checkers aren't told a number that may still be on a pouch, or they could copy it from
// the screen without looking at the seal.
pub type ShownSeal = number(Text) | concealed | unsealed | missing

// The seals in one log whose numbers a user is told.
pub type Sight = every_seal | only(Set<Text>)

fn Sight.has(self, seal: Seal) -> Bool {
  match self {
    :every_seal => true
    :only(numbers) => numbers.has(seal)
  }
}

pub type Kind =
  | lodged
  | opened
  | checked
  | handed_back
  | written_off
  | signed_out
  | signed_in
  | extended

// `expected` is none if the entry before left no seal.
pub data ShownMismatch { period: Period, expected: ShownSeal?, verdict: Verdict? }

pub data ShownNote { author: Text, at: Moment, text: Text, verdict: Verdict? }

pub data ShownEntry {
  key number: Int,
  kind: Kind,
  author: Text,
  at: Moment,
  reason: Text?,
  found: ShownSeal?,
  fitted: ShownSeal?,
  holder: Text?,
  due: Moment?,
  was_out: Bool,  // Whether the key was out when this was made.
  is_late: Bool,  // Whether it was overdue then.
  mismatch: ShownMismatch?,
  notes: List<ShownNote>,
}

// The oldest entry is first. `seal` is none if the pouch has none, or has been handed back.
pub data History {
  pouch: Summary,
  seal: ShownSeal?,
  entries: List<ShownEntry>,
  clues: Map<Int, Clue>,  // By the number of the entry that has the mismatch.
  as_of: Moment,
}

export query of_pouch(user: User, now: Now, db: State, id: Text) -> History {
  claim if succeeds and user.role == Role.client.rank() { db.pouches.row(id)?.owner == user.id }
  claim if db.is_valid() { succeeds == access.may_read(db, user, id) }
  claim if db.is_valid() and succeeds {
    tells_whole_log(db, id, result.entries, sight_of(user, access.log(db, user, id)))
  }

  // Wherever a seal doesn't follow from the entry before, the period is shown, and nowhere else.
  claim if db.is_valid() and succeeds {
    every entry in result.entries {
      entry.mismatch?.period == db.period_before((id, entry.number))
    }
  }

  claim if db.is_valid() and succeeds {
    every entry in result.entries { entry.tells_lateness(db.due_after((id, entry.number - 1))) }
  }

  // Staff and checkers can't copy a number that may still be on a pouch.
  claim if db.is_valid() and succeeds {
    every seal: Seal {
      if is_kept_from(user, access.log(db, user, id), seal) { not result.gives_away(seal) }
    }
  }

  claim if db.is_valid() and succeeds { result.pouch.has_true_status(db, now) }

  // Staff and checkers get no clue, and a client gets none that names someone else's pouch.
  claim if succeeds {
    every _, clue in result.clues { clue.is_fit_for(db, user) }
  }

  claim if db.is_valid() and succeeds and not clues.gets_no_clues(user) {
    clues.tell_misreadings(result.clues, result.entries)
  }

  load(db, user, access.pouch(db, user, id), now)
}

pub fn load(db: State, user: User, saved: ClientPouch, now: Moment) -> History {
  claim if db.is_valid() and access.may_read(db, user, saved.id) {
    succeeds
      and result.pouch.id == saved.id
      and tells_whole_log(
        db,
        saved.id,
        result.entries,
        sight_of(user, access.log(db, user, saved.id)),
      )
  }

  claim if db.is_valid() and access.may_read(db, user, saved.id) and succeeds {
    every seal: Seal {
      if is_kept_from(user, access.log(db, user, saved.id), seal) { not result.gives_away(seal) }
    }
  }

  claim if db.is_valid() and access.may_read(db, user, saved.id) and succeeds {
    every index, entry in result.entries { entry.tells_lateness(db.due_after((saved.id, index))) }
  }

  claim if db.is_valid() and succeeds { result.pouch.has_true_status(db, now) }

  claim if succeeds {
    every _, clue in result.clues { clue.is_fit_for(db, user) }
  }

  claim if succeeds and not clues.gets_no_clues(user) {
    clues.tell_misreadings(result.clues, result.entries)
  }

  log = access.log(db, user, saved.id)
  pouch = cabinet.summary(db, user, saved, now)
  sight = sight_of(user, log)
  var shown = List<ShownEntry>()
  for index, entry in log {
    invariant shown.size == index
    invariant every i in 0..index { tells(shown[i], i + 1, log[i], sight) }
    invariant every i in 0..index {
      shown[i].tells_lateness(if i > 0 { log[i - 1].event.due() } else { none })
    }

    number = index + 1
    was_due = if index > 0 { log[index - 1].event.due() } else { none }
    notes = access.notes_on(db, user, (pouch.id, number))
    shown.push(show_entry(number, entry, was_due, notes, sight))
  }

  found_clues = clues.in_log(db, user, pouch.id, shown)
  History {
    pouch,
    seal: log.last()?.event.left().map(seal => show_seal(seal, sight)),
    entries: shown,
    clues: found_clues,
    as_of: now,
  }
}

// Any reading may be a slip or another pouch's number, so what was last typed doesn't say which
// seals are out of use. Those that this log has both fitted and broken are.
pub fn sight_of(user: User, log: [Entry]) -> Sight {
  claim every seal: Seal { result.has(seal) != is_kept_from(user, log, seal) }

  if access.may(user, :see_current_seal) { return :every_seal }

  var spent = spent_seals(log)
  if log.last()?.event.closes_log() != true and last_known_seal(log) is some(seal) {
    spent.swap_remove(seal)
  }

  :only(spent)
}

fn spent_seals(log: [Entry]) -> Set<Text> {
  claim every seal: Seal { result.has(seal) == is_spent(log, seal) }

  var fitted = Set<Text>(), broken = Set<Text>()
  for done, entry in log {
    invariant every seal: Seal {
      fitted.has(seal) == log[..done].any(it => fits(it.event, seal))
    }

    invariant every seal: Seal {
      broken.has(seal) == log[..done].any(it => breaks(it.event, seal))
    }

    event = entry.event
    if event.fitted() is some(seal) { fitted.add(seal) }
    if event is not :checked(_) and event.found()?.seal() is some(seal) { broken.add(seal) }
  }

  fitted.intersection(broken)
}

// A pouch that has gone missing may turn up with this seal still on it. There's none once a
// sign-out has broken what was there.
fn last_known_seal(log: [Entry]) -> Seal? {
  claim result == latest_seal(log)

  latest = try log.last_where(entry => {
    entry.event.left() is not none or entry.event is :signed_out(SignOut { found: :intact(_), .. })
  })

  latest.event.left()
}

fn show_entry(
  number: Int,
  entry: Entry,
  was_due: Moment?,
  notes: [Note],
  sight: Sight,
) -> ShownEntry {
  claim tells(result, number, entry, sight) and result.tells_lateness(was_due)
  claim every seal: Seal { sight.has(seal) or not result.gives_away(seal) }

  ShownEntry {
    number,
    kind: kind_of(entry.event),
    author: entry.signature.name,
    at: entry.signature.at,
    reason: reason_for(entry.event),
    found: entry.event.found().map(found => show_reading(found, sight)),
    fitted: entry.event.fitted().map(seal => show_seal(seal, sight)),
    holder: if entry.event is :signed_out(sign_out) { sign_out.holder } else { none },
    due: entry.event.due(),
    was_out: was_due is not none,
    is_late: was_due is some(due) and entry.signature.at >= due,
    mismatch: show_mismatch(entry, notes, sight),
    notes: notes.map(show_note),
  }
}

fn show_note(note: Note) -> ShownNote {
  Note { text, verdict, signature } = note
  ShownNote { author: signature.name, at: signature.at, text, verdict }
}

fn show_mismatch(entry: Entry, notes: [Note], sight: Sight) -> ShownMismatch? {
  ShownMismatch {
    period: try entry.unrecorded_period(),
    expected: (try entry.mismatch).expected.map(seal => show_seal(seal, sight)),
    verdict: notes.last_where(note => note.verdict is not none)?.verdict,
  }
}

fn show_reading(found: Reading, sight: Sight) -> ShownSeal {
  match found {
    :intact(seal) => show_seal(seal, sight)
    :unsealed => :unsealed
    :missing => :missing
  }
}

fn show_seal(seal: Seal, sight: Sight) -> ShownSeal {
  if sight.has(seal) { :number(seal) } else { :concealed }
}

fn kind_of(event: Event) -> Kind {
  match event {
    :lodged(_) => :lodged
    :opened(_) => :opened
    :checked(_) => :checked
    :signed_out(_) => :signed_out
    :signed_in(_) => :signed_in
    :extended(_) => :extended
    :handed_back(_) | :kept(_) | :lost(_) => if event.writes_key_off() {
      :written_off
    } else {
      :handed_back
    }
  }
}

fn reason_for(event: Event) -> Text? {
  match event {
    :opened(opening) => opening.reason
    :handed_back(handover) => handover.reason
    :signed_out(sign_out) => sign_out.reason
    :extended(extension) => extension.reason
    :kept(reason) | :lost(reason) => reason
    :lodged(_) | :checked(_) | :signed_in(_) => none
  }
}
