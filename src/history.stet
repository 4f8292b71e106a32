// One pouch's log, as a user may read it.
part history_claims

import server/backend { Now, User }
import ../share/seals { Reading, Seal }
import ./access { ClientPouch }
import ./cabinet { Summary }
import ./entries { Entry, Event, Handover, Note, Opening, Period, Verdict }
import ./roles { Role }
import ./state { State }

// Staff and checkers aren't told the number that a pouch is under, or they could copy it from the
// screen without looking at the seal.
pub type ShownSeal = number(Text) | concealed | unsealed | missing

pub type Kind = lodged | opened | checked | handed_back | written_off

// `expected` is none if the entry before left no seal.
pub data ShownMismatch { period: Period, expected: ShownSeal?, verdict: Verdict? }

pub data ShownNote { author: Text, at: Moment, text: Text, verdict: Verdict? }

pub data ShownEntry {
  key number: Int,
  kind: Kind,
  author: Text,
  at: Moment,
  reason: Text?,
  found: ShownSeal?,
  fitted: ShownSeal?,
  mismatch: ShownMismatch?,
  notes: List<ShownNote>,
}

// The oldest entry is first. `seal` is none if the pouch has none, or has been handed back.
pub data History { pouch: Summary, seal: ShownSeal?, entries: List<ShownEntry>, as_of: Moment }

export query of_pouch(user: User, now: Now, db: State, id: Text) -> History {
  claim if succeeds and user.role == Role.client.rank() { db.pouches.row(id)?.owner == user.id }
  claim if db.is_valid() { succeeds == access.may_read(db, user, id) }
  claim if db.is_valid() and succeeds {
    tells_whole_log(db, id, result.entries, kept_from(user, access.log(db, user, id)))
  }

  // Wherever a seal doesn't follow from the entry before, the period is shown, and nowhere else.
  claim if db.is_valid() and succeeds {
    every entry in result.entries {
      entry.mismatch?.period == db.period_before((id, entry.number))
    }
  }

  // Staff and checkers can't copy the number that the pouch is under.
  claim if db.is_valid() and succeeds and kept_from(user, access.log(db, user, id)) is some(seal) {
    not result.gives_away(seal)
  }

  claim if db.is_valid() and succeeds {
    every seal: Seal {
      if is_kept_from(user, access.log(db, user, id), seal) { not result.gives_away(seal) }
    }
  }

  load(db, user, access.pouch(db, user, id), now)
}

pub fn load(db: State, user: User, saved: ClientPouch, now: Moment) -> History {
  claim if db.is_valid() and access.may_read(db, user, saved.id) {
    succeeds
      and result.pouch.id == saved.id
      and tells_whole_log(
        db,
        saved.id,
        result.entries,
        kept_from(user, access.log(db, user, saved.id)),
      )
  }

  claim if db.is_valid()
      and access.may_read(db, user, saved.id)
      and succeeds
      and kept_from(user, access.log(db, user, saved.id)) is some(seal) {
    not result.gives_away(seal)
  }

  log = access.log(db, user, saved.id)
  pouch = cabinet.summary(db, user, saved, now)
  secret = if access.may(user, :see_current_seal) or not pouch.is_in_cabinet {
    none
  } else {
    last_known_seal(log)
  }

  prove if db.is_valid() and access.may_read(db, user, saved.id) { secret == kept_from(user, log) }
  var shown = List<ShownEntry>()
  for index, entry in log {
    invariant shown.size == index
    invariant every i in 0..index { tells(shown[i], i + 1, log[i], secret) }

    number = index + 1
    shown.push(show_entry(number, entry, access.notes_on(db, user, (pouch.id, number)), secret))
  }

  History {
    pouch,
    seal: log.last()?.event.left().map(seal => show_seal(seal, secret)),
    entries: shown,
    as_of: now,
  }
}

// A pouch that has gone missing may turn up with this seal still on it.
fn last_known_seal(log: [Entry]) -> Seal? {
  claim result == latest_seal(log)

  log.last_where(entry => entry.event.left() is not none)?.event.left()
}

fn show_entry(number: Int, entry: Entry, notes: [Note], secret: Seal?) -> ShownEntry {
  claim tells(result, number, entry, secret)
  claim if secret is some(seal) { not result.gives_away(seal) }

  ShownEntry {
    number,
    kind: kind_of(entry.event),
    author: entry.signature.name,
    at: entry.signature.at,
    reason: reason_for(entry.event),
    found: entry.event.found().map(found => show_reading(found, secret)),
    fitted: entry.event.fitted().map(seal => show_seal(seal, secret)),
    mismatch: show_mismatch(entry, notes, secret),
    notes: notes.map(show_note),
  }
}

fn show_note(note: Note) -> ShownNote {
  Note { text, verdict, signature } = note
  ShownNote { author: signature.name, at: signature.at, text, verdict }
}

fn show_mismatch(entry: Entry, notes: [Note], secret: Seal?) -> ShownMismatch? {
  ShownMismatch {
    period: try entry.unrecorded_period(),
    expected: (try entry.mismatch).expected.map(seal => show_seal(seal, secret)),
    verdict: notes.last_where(note => note.verdict is not none)?.verdict,
  }
}

fn show_reading(found: Reading, secret: Seal?) -> ShownSeal {
  match found {
    :intact(seal) => show_seal(seal, secret)
    :unsealed => :unsealed
    :missing => :missing
  }
}

fn show_seal(seal: Seal, secret: Seal?) -> ShownSeal {
  if seal == secret { :concealed } else { :number(seal) }
}

table kind_of(event: Event) -> Kind {
  :lodged(_)                                     => :lodged
  :opened(_)                                     => :opened
  :checked(_)                                    => :checked
  :handed_back(Handover { found: :missing, .. }) => :written_off
  :handed_back(_)                                => :handed_back
}

fn reason_for(event: Event) -> Text? {
  match event {
    :opened(opening) => opening.reason
    :handed_back(handover) => handover.reason
    :lodged(_) | :checked(_) => none
  }
}
