// Lending a key. Its pouch has no seal until the key is signed in again.
//
// `sign_out` and `sign_in` here are routes, and the events that they make are saved, so those keep
// their names. Other names say "sign key in", and leave a bare "sign in" to people.
import calls { Seen }
import server/backend { Tx, User }
import ../share/seals { Seal }
import ./access
import ./entries { Extension, Period, Remark, SignOut }
import ./logbook { LogPosition }
import ./state { State }

const longest_loan = 24h * 30

// Returns the period that no seal accounts for, if the reading reveals one. The key is out either
// way.
export mutation sign_out(
  user: User,
  edit db: State,
  edit tx: Tx,
  seen: Seen<LogPosition>,
  loan: SignOut,
) -> Period? {
  claim if succeeds {
    (result is none) == logbook.is_as_left(old db, seen.value.pouch_id, loan.found)
  }

  access.permit_change(tx, :handle_keys)
  if loan.found is :missing {
    fail calls.invalid("A key that's missing can't be signed out.")
  }

  check_due_time(loan.due, tx.now)
  logbook.append(edit db, edit tx, user, seen, :signed_out(loan))
}

export mutation sign_in(
  user: User,
  edit db: State,
  edit tx: Tx,
  seen: Seen<LogPosition>,
  fitted: Seal,
) {
  access.permit_change(tx, :handle_keys)
  _ = logbook.append(edit db, edit tx, user, seen, :signed_in(fitted))
}

export mutation extend(
  user: User,
  edit db: State,
  edit tx: Tx,
  seen: Seen<LogPosition>,
  extension: Extension,
) {
  access.permit_change(tx, :handle_keys)
  check_due_time(extension.due, tx.now)
  _ = logbook.append(edit db, edit tx, user, seen, :extended(extension))
}

// The client keeps a key that's out.
export mutation hand_back(
  user: User,
  edit db: State,
  edit tx: Tx,
  seen: Seen<LogPosition>,
  reason: Remark,
) {
  access.permit_change(tx, :handle_keys)
  _ = logbook.append(edit db, edit tx, user, seen, :kept(reason))
}

export mutation write_off(
  user: User,
  edit db: State,
  edit tx: Tx,
  seen: Seen<LogPosition>,
  reason: Remark,
) {
  access.permit_change(tx, :write_off_loans)
  _ = logbook.append(edit db, edit tx, user, seen, :lost(reason))
}

fn check_due_time(due: Moment, now: Moment) {
  if due <= now {
    fail calls.invalid("The due time has to be in the future.", field: "due")
  }

  if due - now > longest_loan {
    fail calls.invalid("The due time can be at most 30 days ahead.", field: "due")
  }
}
