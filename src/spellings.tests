// The first release took K100 and 0K100 for two seals, so a log that it saved may have both. No
// scene can get there, so these tests call the mutations on rows that they've made.
import calls { Seen }
import server/backend { fake_user }
import server/private_rows { Private }
import server/saved_state
import ../share/seals { Reading, Seal }
import ./access
import ./cabinet { Details }
import ./entries { Entry, Handover, Opening, SignOut, Signature }
import ./history
import ./loans
import ./logbook { LogPosition }
import ./roles { Role }
import ./state { State }

const details = Details { property: "Elm", hook: "A1", contents: "" }
const signature = Signature { user_id: "sam", name: "Sam", at: Moment.epoch() }

// The pouch "elm" is lodged under the first seal, and checks find the others. It's Sam's own, since
// a fake user has no role.
fn old_log(numbers: [Seal]) -> State {
  var db = State {}, entry = Entry { event: :lodged(numbers[0]), signature }
  db.names.put("sam", "Sam")
  db.pouches.put("elm", Private("sam", details.to_save()))
  for index, seal in numbers {
    if index > 0 {
      entry = entry.followed_by(:checked(:intact(seal)), signature)
    }

    db.entries.put(("elm", index + 1), Private("sam", entry))
    if not db.seals.has(seal) { db.seals.put(seal, ("elm", index + 1)) }
  }

  db
}

fn position(db: State) -> Seen<LogPosition> {
  Seen.of(LogPosition { pouch_id: "elm", entry_count: db.entries.size(), details })
}

test "a pouch under 0K100 still matches, though K100 was once typed for it" {
  var db = old_log(["0K100", "K100", "0K100"])
  var tx = saved_state.fake_tx("sam", signature.at, Role.manager.rank())
  seen = position(db)
  typed = seals.parse("0K100") else panic("not a seal")
  expect logbook.check_seal(fake_user("sam"), edit db, edit tx, seen, :intact(typed)) is none
}

test "every kind of entry goes by the number, whichever spellings the log has" {
  (first, second, left, sent) = (
    each("K100", "0K100"),
    each("K100", "0K100", "K2"),
    each("K100", "0K100", "K2"),
    each("K100", "0K100", "K2"),
  )
  var db = old_log([first, second, left])
  var tx = saved_state.fake_tx("sam", signature.at, Role.manager.rank())
  (user, seen, found) = (fake_user("sam"), position(db), Reading.intact(sent))
  (opening, handover) =
    (Opening { found, reason: "A leak", fitted: "K3" }, Handover { found, reason: "Sold" })

  period = match each("check", "open", "sign out", "hand back") {
    "check" => logbook.check_seal(user, edit db, edit tx, seen, found)
    "open" => logbook.open(user, edit db, edit tx, seen, opening)
    "sign out" => loans.sign_out(user, edit db, edit tx, seen, SignOut {
      found,
      holder: "Pat",
      reason: "A leak",
      due: signature.at + 1h,
    })
    else => logbook.hand_back(user, edit db, edit tx, seen, handover)
  }

  expect (period is none) == ((left == "K2") == (sent == "K2"))
}

test "a pouch needs a new seal just when the numbers differ, whichever spellings the log has" {
  (fitted, found) = (each("K100", "0K100", "K2"), each("K100", "0K100", "K2"))
  (db, user) = (old_log([fitted, "K3", found]), fake_user("sam"))
  summary = cabinet.summary(db, user, access.pouch(db, user, "elm"), signature.at)
  expect summary.needs_new_seal == ((fitted == "K2") != (found == "K2"))
}

test "a clue counts two spellings in a first release's log as different seals" {
  (db, user) = (old_log(["0K100", "K100"]), fake_user("sam"))
  log = history.load(db, user, access.pouch(db, user, "elm"), signature.at)
  expect log.clues.get(2) == :never_fitted
}
