// The pouches that a user may see, and how each of them stands.
part cabinet_claims

import calls
import fields
import unicode
import extra/text_order
import server/backend { Now, User }
import ../share/seals { Seal }
import ./access { ClientPouch }
import ./account
import ./entries { Event, Handover, Period }
import ./state { Contents, Hook, Pouch, Property, State }

const check_interval = 24h * 30

pub data Details { property: Property, hook: Hook, contents: Contents }

pub fn Details.to_save(self) -> Pouch {
  Pouch { property: @property, hook: @hook, contents: @contents }
}

pub fn Details.of(saved: Pouch) -> Details {
  Details { property: saved.property, hook: saved.hook, contents: saved.contents }
}

pub type Standing =
  | missing
  | unsealed
  | unexplained
  | needs_new_seal
  | sealed
  | handed_back
  | written_off

table standing_after(last: Event, has_unexplained: Bool, needs_new_seal: Bool) -> Standing {
  :checked(:missing)  | _                            | _    => :missing
  :checked(:unsealed) | _                            | _    => :unsealed
  _                   | true                         | _    => :unexplained
  :handed_back(Handover { found: :missing, .. }) | _ | _    => :written_off
  :handed_back(_)     | _                            | _    => :handed_back
  _                   | _                            | true => :needs_new_seal
  _                   | _                            | _    => :sealed
}

// This has no seal numbers, so it can go to anyone who may see the pouch.
pub data Summary {
  key id: Text,
  details: Details,
  client: Text,
  standing: Standing,
  needs_new_seal: Bool,  // This may be true while `standing` is still :unexplained.
  is_in_cabinet: Bool,
  entry_count: Int,
  last_checked: Moment?,
  revealed_by_last_check: Period?,
  is_due: Bool,
}

pub Summary is fields.Fields

export query list(user: User, now: Now, db: State) -> List<Summary> {
  // A client gets each of their own pouches once, and no other. The office gets each pouch once.
  claim if succeeds { has_each_pouch_once(db, user, result) }
  claim if db.is_valid() and succeeds {
    every it in result { it.has_true_status(db) }
  }

  in_hook_order(db, user, now)
}

spec fn has_each_pouch_once(db: State, user: User, listed: [Summary]) -> Bool {
  are_as_saved = every it in listed { db.saved_details(it.id) == it.details.to_save() }
  are_as_saved and every id: Text {
    listed.count(it => it.id == id) == Int(access.may_read(db, user, id))
  }
}

// The pouches that a checker should find in the cabinet.
pub data Round { pouches: List<Summary>, as_of: Moment }

export query round(user: User, now: Now, db: State) -> Round {
  claim if db.is_valid() and succeeds {
    every it in result.pouches { it.has_true_status(db) }
  }

  access.permit(user, :check_seals)
  Round { pouches: in_hook_order(db, user, now).filter(it => it.is_in_cabinet), as_of: now }
}

fn in_hook_order(db: State, user: User, now: Moment) -> List<Summary> {
  claim if succeeds { has_each_pouch_once(db, user, result) }
  claim if db.is_valid() and succeeds {
    every it in result { it.has_true_status(db) }
  }

  pouches = access.pouches(db, user)
  var summaries = pouches.map(pouch => summary(db, user, pouch, now))
  prove summaries.map(it => it.id) == pouches.map(it => it.id)
  prove every id: Text {
    summaries.count(it => it.id == id) == pouches.count(it => it.id == id)
  }

  prove every it in summaries { db.saved_details(it.id) == it.details.to_save() }
  sort_by_hook(edit summaries)
  summaries
}

// A2 comes before A10.
fn sort_by_hook(edit summaries: List<Summary>) {
  claim is_permutation(summaries, old summaries)
  claim every id: Text {
    summaries.count(it => it.id == id) == (old summaries).count(it => it.id == id)
  }

  text_order.sort_by(edit summaries, it => it.details.hook)
}

pub fn summary(db: State, user: User, pouch: ClientPouch, now: Moment) -> Summary {
  spec newest = db.saved_entry((pouch.id, db.entries.count_under(pouch.id)))
  claim if db.is_valid() and access.may_read(db, user, pouch.id) and newest is not none { succeeds }
  claim if succeeds {
    result.id == pouch.id
      and result.details.to_save() == pouch.details
      and result.is_in_cabinet == (newest?.event is not some(:handed_back(_)))
  }

  claim if db.is_valid() and succeeds { result.has_true_status(db) }

  (entry_count, last) = access.last_entry(db, user, pouch.id)
  is_in_cabinet = last.event is not :handed_back(_)
  last_check = access.last_check(db, user, pouch.id)
  last_checked = last_check?.signature.at
  unchecked_since = last_checked else access.entry(db, user, (pouch.id, 1)).signature.at
  needs_new_seal = found_another_seal(db, user, pouch.id, last.event)
  Summary {
    id: pouch.id,
    details: Details.of(pouch.details),
    client: account.name_of(db, pouch.client_id),
    standing: standing_after(
      last.event,
      not access.unexplained(db, pouch).is_empty(),
      needs_new_seal,
    ),
    needs_new_seal,
    is_in_cabinet,
    entry_count,
    last_checked,
    revealed_by_last_check: last_check?.unrecorded_period(),
    is_due: is_in_cabinet and now - unchecked_since >= check_interval,
  }
}

// Whether this is a check that found an intact seal, other than the last one fitted on the pouch.
fn found_another_seal(db: State, user: User, pouch_id: Str, event: Event) -> Bool {
  claim if db.is_valid() and access.may_read(db, user, pouch_id) { succeeds }
  claim if succeeds {
    result == (event is :checked(:intact(seal)) and not was_fitted_last(db, pouch_id, seal))
  }

  :checked(:intact(found)) = event else return false
  fitted = access.entry(db, user, access.last_fitting(db, pouch_id)).event.fitted() else never
  proof seals.there_is_no_third_spelling(found, fitted)
  found != fitted and seals.other_spelling(found) != fitted
}

// Refuses a hook that's taken by any pouch but `pouch_id`.
pub fn check_hook_is_free(db: State, user: User, hook: Str, pouch_id: Str) {
  for id in db.pouches.all_with_key(it => it.hook, unicode.name_key(hook)).keys() {
    if id != pouch_id and access.last_entry(db, user, id).1.event is not :handed_back(_) {
      fail calls.invalid("Another pouch is on hook {hook}.", field: "hook")
    }
  }
}
