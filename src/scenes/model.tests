// Compares the server with a plain model of NOTES.md, over every kind of entry. The proofs would
// pass a server that refused too much, and this wouldn't.
import server/scenarios
import ../../share/seals { Reading, Seal }
import ../cabinet { Standing }
import ../entries { Handover, Opening }
import ../history { ShownEntry, ShownSeal }
import ../logbook
import ../mismatches
import ../notes
import ../office { Office, in_office }

with scenarios

// There are so few seals that they often clash.
type SealNumber = Int where 1 <= it <= 9

// `as_left` is the seal that the pouch was last known to have.
type Finding = as_left | seal(SealNumber) | unsealed | missing
type Deed = inspect(Finding) | open(Finding, SealNumber) | hand_back(Finding) | explain_last
data Step { is_first_pouch: Bool, deed: Deed }

data ModelPouch {
  id: Text,
  last_known: Seal,
  left: Reading,
  fitted: List<Seal>,
  broken: List<Seal> = [],
  entry_count: Int = 1,
  is_closed: Bool = false,
  mismatches: List<Int> = [],
  explained: Set<Int> = Set(),
}

fn ModelPouch.reading(self, finding: Finding) -> Reading {
  match finding {
    :as_left => :intact(@last_known)
    :seal(number) => :intact("{number}")
    :unsealed => :unsealed
    :missing => :missing
  }
}

// Returns false if the server has to refuse.
fn ModelPouch.apply(edit self, deed: Deed, edit used: Set<Text>) -> Bool {
  found = match deed {
    :inspect(finding) | :open(finding, _) | :hand_back(finding) => @reading(finding)
    :explain_last => {
      if not @mismatches.has(@entry_count) { return false }
      @explained.add(@entry_count)
      return true
    }
  }

  if @is_closed { return false }
  if deed is :hand_back(_) and found is :missing and @left is not :missing { return false }
  if deed is :open(_, fitted) {
    if found is :missing or found == :intact("{fitted}") or used.has("{fitted}") { return false }
    used.add("{fitted}")
    @fitted.push("{fitted}")
  }

  if found is :intact(seal) { used.add(seal) }
  if found is :intact(seal) and deed is not :inspect(_) { @broken.push(seal) }
  @entry_count += 1
  if found is not :intact(_) or found != @left { @mismatches.push(@entry_count) }
  @left = if deed is :open(_, fitted) { :intact("{fitted}") } else { found }
  if @left is :intact(seal) { @last_known = seal }
  @is_closed = deed is :hand_back(_)
  true
}

fn ModelPouch.needs_new_seal(self) -> Bool {
  not @is_closed and @left is :intact(seal) and @fitted.last() != seal
}

fn ModelPouch.standing(self) -> Standing {
  if not @is_closed and @left is :missing { return :missing }
  if not @is_closed and @left is :unsealed { return :unsealed }
  if @explained.size < @mismatches.size { return :unexplained }
  if @is_closed {
    return if @left is :missing { :written_off } else { :handed_back }
  }

  if @needs_new_seal() { :needs_new_seal } else { :sealed }
}

fn send(office: Office, pouch: ModelPouch, deed: Deed) {
  seen = office.position(pouch.id)
  match deed {
    :inspect(finding) => office.check_seal(pouch.id, pouch.reading(finding))
    :open(finding, fitted) => {
      opening = Opening { found: pouch.reading(finding), reason: "A viewing", fitted: "{fitted}" }
      _ = office.sam.send(Server.logbook.open(seen, opening))
    }
    :hand_back(finding) => {
      handover = Handover { found: pouch.reading(finding), reason: "Sold" }
      _ = office.sam.send(Server.logbook.hand_back(seen, handover))
    }
    :explain_last =>
      office.manager.send(Server.notes.explain(pouch.id, pouch.entry_count, :mishap, "It tore."))
  }
}

fn expect_agreement(office: Office, pouches: [ModelPouch]) {
  unexplained = pouches.sum(it => it.mismatches.size - it.explained.size)
  expect office.sam.send(Server.mismatches.unexplained_count()) == unexplained
  expect office.chris.send(Server.cabinet.round()).pouches.map(it => it.id)
    == pouches.filter(it => not it.is_closed).map(it => it.id)

  reports = office.manager.send(Server.mismatches.list())
  for pouch in pouches {
    listed = reports.filter(it => it.pouch.id == pouch.id)
    expect listed.map(it => (it.earlier.number, it.later.number))
      == pouch.mismatches.reversed().map(number => (number - 1, number))

    summary = office.summary(pouch.id)
    expect (summary.standing, summary.needs_new_seal) == (pouch.standing(), pouch.needs_new_seal())

    seal = if pouch.is_closed { none } else { pouch.left.seal() }
    expect office.ann.send(Server.history.of_pouch(pouch.id)).seal
      == seal.map(it => ShownSeal.number(it))
    expect office.chris.send(Server.history.of_pouch(pouch.id)).seal
      == seal.map(_ => ShownSeal.concealed)
  }
}

fn numbers_in(shown: [ShownEntry]) -> Set<Text> {
  var numbers = Set<Text>()
  for entry in shown {
    for seal in [entry.found, entry.fitted, entry.mismatch?.expected] {
      if seal is some(:number(number)) { numbers.add(number) }
    }
  }

  numbers
}

// Staff and checkers are shown the seals that are in the bin, and none that may be on a pouch.
fn expect_discretion(office: Office, pouches: [ModelPouch]) {
  reports = office.sam.send(Server.mismatches.list())
  for pouch in pouches {
    var binned = Set<Text>()
    for seal in pouch.fitted {
      if pouch.broken.has(seal) and (pouch.is_closed or seal != pouch.last_known) {
        binned.add(seal)
      }
    }

    expect numbers_in(office.chris.send(Server.history.of_pouch(pouch.id)).entries) == binned
    for report in reports.filter(it => it.pouch.id == pouch.id) {
      expect binned.has_all(numbers_in([report.earlier, report.later]))
    }
  }
}

fn compare(steps: [Step]) {
  in_office(office => {
    var used = Set<Text>.of(["1", "2"])
    var pouches = [
      ModelPouch {
        id: office.lodge("A1", "1"),
        last_known: "1",
        left: :intact("1"),
        fitted: ["1"],
      },
      ModelPouch {
        id: office.lodge("A2", "2"),
        last_known: "2",
        left: :intact("2"),
        fitted: ["2"],
      },
    ]

    for step in steps {
      edit pouch = pouches[if step.is_first_pouch { 0 } else { 1 }]
      before = copy pouch
      if pouch.apply(step.deed, edit used) {
        send(office, before, step.deed)
      } else {
        expect send(office, before, step.deed) fails e and e.kind is :invalid
      }

      expect_agreement(office, pouches)
      expect_discretion(office, pouches)
    }
  })
}

test "the server accepts and reports just what the model does" (steps: [Step; 10]) {
  set_time_limit(5m)
  compare(steps)
}

test "they agree on a pouch that goes missing, turns up, and is lost for good" {
  deeds: List<Deed> = [
    :inspect(:missing), :inspect(:as_left), :hand_back(:missing), :inspect(:missing),
    :open(:missing, 3), :hand_back(:missing), :explain_last, :inspect(:as_left),
  ]
  compare(deeds.map(deed => Step { is_first_pouch: true, deed }))
}
