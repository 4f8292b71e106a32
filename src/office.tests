// The people and the steps that most scenes need.
import calls { Edit, Seen }
import server/scenarios { TestClient, move_clock }
import ../share/seals { Reading, Seal }
import ./account { signed_in }
import ./cabinet { Details, Summary }
import ./corrections
import ./entries { Handover, Opening, Period, Remark }
import ./logbook { LogPosition }
import ./main { play }
import ./people { invited }
import ./state { Hook, Property }

// Sam is staff, Chris is the checker, and Ann is a client.
pub data Office {
  manager: TestClient,
  sam: TestClient,
  chris: TestClient,
  ann: TestClient,
  ann_id: Text,
}

pub fn in_office(scene: fn(Office)) { play(() => scene(staff_the_office())) }

pub fn staff_the_office() -> Office {
  (ann, ann_id) = invited("ann")
  (sam, chris) = (invited("sam", :staff).0, invited("chris", :checker).0)
  Office { manager: signed_in("admin"), sam, chris, ann, ann_id }
}

// Moves the clock on. Sessions don't last for ever, so everyone then signs in again.
pub fn Office.after(self, time: Duration) -> Office {
  move_clock(time)
  Office {
    ..self,
    manager: signed_in("admin"),
    sam: signed_in("sam"),
    chris: signed_in("chris"),
    ann: signed_in("ann"),
  }
}

// Returns the new pouch's id. The key is Ann's, unless another client is named.
pub fn Office.lodge(
  self,
  hook: Hook,
  seal: Seal,
  property: Property = "1 Elm Street",
  client_id: Text? = none,
) -> Text {
  @sam.send(
    Server.logbook.lodge(client_id else @ann_id, Details { property, hook, contents: "" }, seal)
  )
}

pub fn Office.open(
  self,
  id: Str,
  broke: Seal,
  fitted: Seal,
  reason: Remark = "A viewing",
) -> ignorable Period? {
  @sam.send(Server.logbook.open(@position(id), Opening { found: :intact(broke), reason, fitted }))
}

pub fn Office.check_seal(self, id: Str, found: Reading) -> ignorable Period? {
  @chris.send(Server.logbook.check_seal(@position(id), found))
}

pub fn Office.hand_back(self, id: Str, broke: Seal) -> ignorable Period? {
  @sam.send(Server.logbook.hand_back(@position(id), Handover {
    found: :intact(broke),
    reason: "Sold",
  }))
}

pub fn Office.correct(self, id: Str, change: fn(edit Details)) {
  before = @summary(id).details
  var after = copy before
  change(edit after)
  _ = @sam.send(Server.corrections.save(id, Edit.of(before, after)))
}

pub fn Office.summary(self, id: Str) -> Summary {
  copy (@manager.send(Server.cabinet.list()).first_where(it => it.id == id)
    else panic("not listed"))
}

pub fn Office.position(self, id: Str) -> Seen<LogPosition> {
  Summary { entry_count, details, .. } = @summary(id)
  Seen.of(LogPosition { pouch_id: id, entry_count, details })
}
