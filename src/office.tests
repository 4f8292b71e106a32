// The people that most scenes need, and their calls to the server. page_steps.tests has the steps
// that go through the page.
import calls { Edit, Seen }
import time
import server/scenarios { TestClient, checkpoint, move_clock }
import ../share/seals { Reading, Seal }
import ./account { signed_in }
import ./cabinet { Details, Summary }
import ./corrections
import ./entries { Extension, Handover, Holder, Opening, Period, Remark, SignOut, Verdict }
import ./loans
import ./logbook { LogPosition }
import ./main { play }
import ./notes
import ./people { invited }
import ./state { Hook, Property }

// Sam is staff, Chris is the checker, and Ann is a client.
pub data Office {
  manager: TestClient,
  sam: TestClient,
  chris: TestClient,
  ann: TestClient,
  ann_id: Text,
}

pub fn in_office(scene: fn(Office)) { play(() => scene(staff_the_office())) }

// Ann's pouch is lodged on A1 under 100 on March 1, and the scene goes on from March 2 at 9:00.
pub fn with_anns_pouch(scene: fn(Office, Text)) {
  in_office(office => {
    id = office.lodge("A1", "100")
    scene(office.at("03-02T09:00"), id)
  })
}

pub fn staff_the_office() -> Office {
  (ann, ann_id) = invited("ann")
  (sam, chris) = (invited("sam", :staff).0, invited("chris", :checker).0)
  Office { manager: signed_in("admin"), sam, chris, ann, ann_id }
}

// Moves the clock on. Sessions don't last for ever, so everyone then signs in again.
pub fn Office.after(self, time: Duration) -> Office {
  move_clock(time)
  Office {
    ..self,
    manager: signed_in("admin"),
    sam: signed_in("sam"),
    chris: signed_in("chris"),
    ann: signed_in("ann"),
  }
}

// A time in 2027, such as "03-05T17:00". A scene starts on March 1, just after 9:00.
pub fn on(day_and_time: Str) -> Moment {
  time.parse("2027-{day_and_time}:00Z") else panic("not a time")
}

pub fn Office.at(self, day_and_time: Str) -> Office {
  @after(on(day_and_time) - Moment.epoch() - Duration.from_ms(checkpoint().at))
}

// Returns the new pouch's id. The key is Ann's, unless another client is named.
pub fn Office.lodge(
  self,
  hook: Hook,
  seal: Seal,
  property: Property = "1 Elm Street",
  client_id: Text? = none,
) -> Text {
  @sam.send(
    Server.logbook.lodge(client_id else @ann_id, Details { property, hook, contents: "" }, seal)
  )
}

pub fn opening(broke: Seal, fitted: Seal) -> Opening {
  Opening { found: :intact(broke), reason: "A viewing", fitted }
}

pub fn Office.open(
  self,
  id: Str,
  broke: Seal,
  fitted: Seal,
  reason: Remark = "A viewing",
) -> ignorable Period? {
  @sam.send(Server.logbook.open(@position(id), Opening { ..opening(broke, fitted), reason }))
}

pub fn Office.check_seal(self, id: Str, found: Reading) -> ignorable Period? {
  @chris.send(Server.logbook.check_seal(@position(id), found))
}

pub fn Office.hand_back(self, id: Str, broke: Seal) -> ignorable Period? {
  @sam.send(Server.logbook.hand_back(@position(id), Handover {
    found: :intact(broke),
    reason: "Sold",
  }))
}

pub fn plumbers_loan() -> SignOut {
  SignOut {
    found: :intact("100"),
    holder: "Pat Plumbing",
    reason: "A leak",
    due: on("03-05T17:00"),
  }
}

pub fn Office.sign_key_out(
  self,
  id: Str,
  broke: Seal = "100",
  holder: Holder = "Pat Plumbing",
  due: Str = "03-05T17:00",
) -> ignorable Period? {
  loan = SignOut { found: :intact(broke), holder, reason: "A leak", due: on(due) }
  @sam.send(Server.loans.sign_out(@position(id), loan))
}

pub fn Office.sign_key_in(self, id: Str, fitted: Seal) {
  @sam.send(Server.loans.sign_in(@position(id), fitted))
}

pub fn Office.extend(self, id: Str, due: Str) {
  @sam.send(Server.loans.extend(@position(id), Extension { reason: "More work", due: on(due) }))
}

pub fn Office.correct(self, id: Str, change: fn(edit Details)) {
  before = @summary(id).details
  var after = copy before
  change(edit after)
  _ = @sam.send(Server.corrections.save(id, Edit.of(before, after)))
}

pub fn Office.explain(self, id: Str, number: Int, verdict: Verdict = :breach) {
  @manager.send(Server.notes.explain(id, number, verdict, "We've looked into it."))
}

pub fn Office.summary(self, id: Str) -> Summary {
  copy (@manager.send(Server.cabinet.list()).first_where(it => it.id == id)
    else panic("not listed"))
}

pub fn Office.position(self, id: Str) -> Seen<LogPosition> {
  Summary { entry_count, details, correction_count, .. } = @summary(id)
  Seen.of(LogPosition { pouch_id: id, entry_count, details, correction_count })
}
