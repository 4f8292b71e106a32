// The pouches that a user may see, and how each of them stands.
part cabinet_claims

import calls
import fields
import json { Json }
import unicode
import extra/text_order
import server/backend { Now, User }
import ../share/seals { Seal }
import ./access { ClientPouch }
import ./account
import ./entries { Event, Period }
import ./roles
import ./spellings
import ./state { Contents, Hook, Pouch, Property, State }

const check_interval = 24h * 30

pub data Details { property: Property, hook: Hook, contents: Contents }

pub fn Details.to_save(self) -> Pouch {
  Pouch { property: @property, hook: @hook, contents: @contents }
}

pub fn Details.of(saved: Pouch) -> Details {
  Details { property: saved.property, hook: saved.hook, contents: saved.contents }
}

pub type Standing =
  | missing
  | unsealed
  | overdue
  | unexplained
  | out
  | needs_new_seal
  | sealed
  | handed_back
  | written_off

// The first that applies wins.
fn standing_after(last: Event, has_unexplained: Bool, needs_new_seal: Bool) -> Standing {
  if last is :checked(:missing) { return :missing }
  if last is :checked(:unsealed) { return :unsealed }
  if has_unexplained { return :unexplained }
  if last.leaves_key_out() { return :out }
  if last.writes_key_off() { return :written_off }
  if last.closes_log() { return :handed_back }
  if needs_new_seal { :needs_new_seal } else { :sealed }
}

pub data Loan { holder: Text, signed_out_by: Text, due: Moment }

// This has no seal numbers, so it can go to anyone who may see the pouch.
pub data Summary {
  key id: Text,
  details: Details,
  client: Text,
  standing: Standing,
  needs_new_seal: Bool,  // This may be true while `standing` is still :unexplained.
  // Until it's closed, the key counts as held and keeps its hook, even while out.
  is_log_open: Bool,
  loan: Loan?,
  entry_count: Int,
  correction_count: Int,
  last_checked: Moment?,
  revealed_by_last_check: Period?,
  is_due: Bool,
}

pub Summary is fields.Fields

// Pages that are already open, and other callers, know the field by its first name.
pub Summary is Json { is_log_open as "is_in_cabinet" }

export query list(user: User, now: Now, db: State) -> List<Summary> {
  // A client gets each of their own pouches once, and no other. The office gets each pouch once.
  claim if succeeds { has_each_pouch_once(db, user, result) }
  claim if db.is_valid() and succeeds {
    every it in result { it.has_true_status(db, now) }
  }

  in_hook_order(db, user, now)
}

spec fn has_each_pouch_once(db: State, user: User, listed: [Summary]) -> Bool {
  are_as_saved = every it in listed { db.saved_details(it.id) == it.details.to_save() }
  are_as_saved and every id: Text {
    listed.count(it => it.id == id) == Int(access.may_read(db, user, id))
  }
}

// The pouches that have a hook, including those whose keys are out.
pub data Round { pouches: List<Summary>, as_of: Moment }

export query round(user: User, now: Now, db: State) -> Round {
  claim if db.is_valid() and succeeds {
    every it in result.pouches { it.has_true_status(db, now) }
  }

  access.permit(user, :check_seals)
  Round { pouches: in_hook_order(db, user, now).filter(it => it.is_log_open), as_of: now }
}

// The pouches whose keys are out. The earliest due is first.
export query keys_out(user: User, now: Now, db: State) -> List<Summary> {
  claim if roles.with_rank(user.role) is :client { fails }
  claim if db.is_valid() and succeeds {
    every it in result { it.loan is not none and it.has_true_status(db, now) }
  }

  claim if db.is_valid() and succeeds {
    every id: Text {
      result.count(it => it.id == id)
        == Int(db.due_after((id, db.entries.count_under(id))) is not none)
    }
  }

  access.permit(user, :see_cabinet)
  in_hook_order(db, user, now)
    .filter(it => it.loan is not none)
    .sorted_by(it => it.loan?.due else never)
}

fn in_hook_order(db: State, user: User, now: Moment) -> List<Summary> {
  claim if succeeds { has_each_pouch_once(db, user, result) }
  claim if db.is_valid() and succeeds {
    every it in result { it.has_true_status(db, now) }
  }

  pouches = access.pouches(db, user)
  var summaries = pouches.map(pouch => summary(db, user, pouch, now))
  prove summaries.map(it => it.id) == pouches.map(it => it.id)
  prove every id: Text {
    summaries.count(it => it.id == id) == pouches.count(it => it.id == id)
  }

  prove every it in summaries { db.saved_details(it.id) == it.details.to_save() }
  sort_by_hook(edit summaries)
  summaries
}

// A2 comes before A10.
fn sort_by_hook(edit summaries: List<Summary>) {
  claim is_permutation(summaries, old summaries)
  claim every id: Text {
    summaries.count(it => it.id == id) == (old summaries).count(it => it.id == id)
  }

  text_order.sort_by(edit summaries, it => it.details.hook)
}

pub fn summary(db: State, user: User, pouch: ClientPouch, now: Moment) -> Summary {
  spec newest = db.saved_entry((pouch.id, db.entries.count_under(pouch.id)))
  claim if db.is_valid() and access.may_read(db, user, pouch.id) and newest is not none { succeeds }
  claim if succeeds {
    result.id == pouch.id
      and result.details.to_save() == pouch.details
      and result.is_log_open == (newest?.event is not some(:handed_back(_) | :kept(_) | :lost(_)))
  }

  claim if db.is_valid() and succeeds { result.has_true_status(db, now) }

  (entry_count, last) = access.last_entry(db, user, pouch.id)
  is_log_open = not last.event.closes_log()
  last_check = access.last_check(db, user, pouch.id)
  last_checked = last_check?.signature.at
  unchecked_since = last_checked else access.entry(db, user, (pouch.id, 1)).signature.at
  needs_new_seal = found_another_seal(db, user, pouch.id, last.event)
  loan = current_loan(db, user, pouch.id, last.event)
  standing: Standing = if last.event.is_overdue_at(now) {
    :overdue
  } else {
    standing_after(last.event, not access.unexplained(db, pouch).is_empty(), needs_new_seal)
  }

  Summary {
    id: pouch.id,
    details: Details.of(pouch.details),
    client: account.name_of(db, pouch.client_id),
    standing,
    needs_new_seal,
    is_log_open,
    loan,
    entry_count,
    correction_count: db.correction_count(pouch.id),
    last_checked,
    revealed_by_last_check: last_check?.unrecorded_period(),
    is_due: is_log_open and loan is none and now - unchecked_since >= check_interval,
  }
}

fn current_loan(db: State, user: User, pouch_id: Str, last: Event) -> Loan? {
  claim if db.is_valid() and access.may_read(db, user, pouch_id) { succeeds }
  claim if succeeds { result?.due == last.due() }
  claim if succeeds and result is some(loan) { loan.names_last_sign_out(db, pouch_id) }

  due = try last.due()
  start = access.entry(db, user, access.last_seal_change(db, pouch_id))
  :signed_out(sign_out) = start.event else panic("every loan begins with a sign-out")
  Loan { holder: sign_out.holder, signed_out_by: start.signature.name, due }
}

// Whether this is a check that found an intact seal, other than the last one fitted on the pouch.
// Once the key has been signed out, that one is no better than any other.
fn found_another_seal(db: State, user: User, pouch_id: Str, event: Event) -> Bool {
  claim if db.is_valid() and access.may_read(db, user, pouch_id) { succeeds }
  claim if succeeds {
    result == (event is :checked(:intact(seal)) and not is_the_offices_seal(db, pouch_id, seal))
  }

  :checked(:intact(found)) = event else return false
  change = access.entry(db, user, access.last_seal_change(db, pouch_id))
  fitted = change.event.fitted() else return true
  not spellings.are_one_seal(found, fitted)
}

// Refuses a hook that's taken by any pouch but `pouch_id`.
pub fn check_hook_is_free(db: State, user: User, hook: Str, pouch_id: Str) {
  for id in db.pouches.all_with_key(it => it.hook, unicode.name_key(hook)).keys() {
    if id != pouch_id and not access.last_entry(db, user, id).1.event.closes_log() {
      fail calls.invalid("Another pouch is on hook {hook}.", field: "hook")
    }
  }
}
