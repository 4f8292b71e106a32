// Compares the server with a plain model of NOTES.md, over every kind of entry. The proofs would
// pass a server that refused too much, and this wouldn't.
import server/scenarios { TestClient, checkpoint, day, move_clock, wait }
import ../../share/seals { Reading, Seal }
import ../cabinet { Standing }
import ../clues { Clue }
import ../entries { Extension, Handover, Opening, Period, SignOut }
import ../history { ShownEntry, ShownSeal }
import ../loans
import ../logbook
import ../mismatches
import ../notes
import ../office { Office, in_office, on }
import ../people { invited }

with scenarios

// There are so few seals that they often clash.
type SealNumber = Int where 1 <= it <= 9

// `as_left` is the seal that the pouch was last known to have.
type Finding = as_left | seal(SealNumber) | unsealed | missing

// How far ahead a due time is put.
table Term | days: Int {
  today    | 0
  tomorrow | 1
  soon     | 2
  longest  | 30
  too_long | 31
}

type Deed =
  | inspect(Finding)
  | open(Finding, SealNumber)
  | hand_back(Finding)
  | explain_last
  | sign_key_out(Finding, Term)
  | sign_key_in(SealNumber)
  | extend(Term)
  | let_keep
  | write_off
  | wait_a_day

data Step { is_first_pouch: Bool, deed: Deed }

// Days are counted from the start of the scene.
data ModelLoan { holder: Text, due_day: Int }

fn moment_of(day_count: Int) -> Moment { on("03-01T09:00") + day * day_count }

// An entry that read a seal, and what the entry before it had left.
data ModelReading { number: Int, is_check: Bool, expected: Reading, found: Reading }

// An entry that fitted or found a seal.
data Mention { seal: Seal, pouch_id: Text, number: Int }

data ModelPouch {
  id: Text,
  property: Text,
  client: TestClient,
  client_id: Text,
  last_known: Seal,
  left: Reading,
  fitted: List<Seal>,
  broken: List<Seal> = [],
  entry_count: Int = 1,
  is_closed: Bool = false,
  mismatches: List<Int> = [],
  readings: List<ModelReading> = [],
  explained: Set<Int> = Set(),
  today: Int = 0,
  loan: ModelLoan? = none,
  was_lent_since_fitting: Bool = false,
  is_lost: Bool = false,
  late: List<Int> = [],
  missed_due_times: Int = 0,
  may_be_on_pouch: Seal?,
}

fn ModelPouch.reading(self, finding: Finding) -> Reading {
  match finding {
    :as_left => :intact(@last_known)
    :seal(number) => :intact("{number}")
    :unsealed => :unsealed
    :missing => :missing
  }
}

// What the server has to say to a deed.
type Answer = accepted | refused | seal_is_used

fn ModelPouch.apply(edit self, deed: Deed, edit used: Set<Text>) -> Answer {
  found = match deed {
    :inspect(finding) | :open(finding, _) | :hand_back(finding) | :sign_key_out(finding, _) =>
      @reading(finding)
    :sign_key_in(_) | :extend(_) | :let_keep | :write_off => return @apply_to_loan(deed, edit used)
    :wait_a_day => return :accepted
    :explain_last => {
      if not @mismatches.has(@entry_count) { return :refused }
      @explained.add(@entry_count)
      return :accepted
    }
  }

  if @is_closed { return :refused }
  if @loan is not none and not (deed is :inspect(_) and found is :intact(_)) { return :refused }
  if deed is :sign_key_out(_, term) and (found is :missing or not 0 < term.days <= 30) {
    return :refused
  }

  if deed is :hand_back(_) and found is :missing and @left is not :missing { return :refused }
  if deed is :open(_, fitted) {
    if found is :missing { return :refused }
    if found == :intact("{fitted}") or used.has("{fitted}") { return :seal_is_used }
    used.add("{fitted}")
    @fitted.push("{fitted}")
    @was_lent_since_fitting = false
  }

  if found is :intact(seal) { used.add(seal) }
  if found is :intact(seal) and deed is not :inspect(_) { @broken.push(seal) }
  @add_entry()
  @readings.push(ModelReading {
    number: @entry_count,
    is_check: deed is :inspect(_),
    expected: @left,
    found,
  })

  if found is not :intact(_) or found != @left { @mismatches.push(@entry_count) }
  @left = if deed is :open(_, fitted) { :intact("{fitted}") } else { found }
  @loan = none
  if deed is :sign_key_out(_, term) {
    @loan = ModelLoan { holder: "Holder {@entry_count}", due_day: @today + term.days }
    @was_lent_since_fitting = true
    @left = :unsealed
    if found is :intact(_) { @may_be_on_pouch = none }
  }

  if @left is :intact(seal) { (@last_known, @may_be_on_pouch) = (seal, seal) }
  @is_closed = deed is :hand_back(_)
  @is_lost = @is_closed and found is :missing
  :accepted
}

// These deeds read no seal.
fn ModelPouch.apply_to_loan(edit self, deed: Deed, edit used: Set<Text>) -> Answer {
  loan = @loan else return :refused
  if deed is :sign_key_in(fitted) and used.has("{fitted}") { return :seal_is_used }
  if deed is :extend(term) and not (0 < term.days <= 30 and @today + term.days > loan.due_day) {
    return :refused
  }

  @add_entry()
  @loan = none
  match deed {
    :sign_key_in(number) => {
      seal: Seal = "{number}"
      used.add(seal)
      @fitted.push(seal)
      (@left, @last_known, @may_be_on_pouch) = (:intact(seal), seal, seal)
      @was_lent_since_fitting = false
    }
    :extend(term) => @loan = ModelLoan { ..loan, due_day: @today + term.days }
    else => (@is_closed, @is_lost) = (true, deed is :write_off)
  }

  :accepted
}

fn ModelPouch.add_entry(edit self) {
  @entry_count += 1
  if @is_overdue() { @late.push(@entry_count) }
}

fn ModelPouch.pass_a_day(edit self) {
  @today += 1
  if @loan?.due_day == @today { @missed_due_times += 1 }
}

fn ModelPouch.is_overdue(self) -> Bool { @loan is some(loan) and loan.due_day <= @today }

fn ModelPouch.needs_new_seal(self) -> Bool {
  not @is_closed and @left is :intact(seal) and (@was_lent_since_fitting or @fitted.last() != seal)
}

fn ModelPouch.standing(self) -> Standing {
  if @is_overdue() { return :overdue }
  if @loan is not none {
    return if @explained.size < @mismatches.size { :unexplained } else { :out }
  }

  if not @is_closed and @left is :missing { return :missing }
  if not @is_closed and @left is :unsealed { return :unsealed }
  if @explained.size < @mismatches.size { return :unexplained }
  if @is_closed {
    return if @is_lost { :written_off } else { :handed_back }
  }

  if @needs_new_seal() { :needs_new_seal } else { :sealed }
}

// The seals that the last entry fitted or found.
fn ModelPouch.newest_mentions(self) -> List<Mention> {
  var named = List<Seal>()
  if @readings.last() is some(last)
      and last.number == @entry_count
      and last.found is :intact(seal) {
    named.push(seal)
  }

  if @left is :intact(seal) { named.push(seal) }
  named.map(seal => Mention { seal, pouch_id: @id, number: @entry_count })
}

// `mentions` has the whole office's, oldest first.
fn ModelPouch.clue(self, number: Int, pouches: [ModelPouch], mentions: [Mention]) -> Clue? {
  if not @mismatches.has(number) { return none }
  reading = @readings.first_where(it => it.number == number) else panic("no reading")
  :intact(seal) = reading.found else return none
  next = @readings.first_where(it => it.number == number + 1)
  if reading.is_check and reading.expected is :intact(_) and next?.found == reading.expected {
    return :expected_found_again(number + 1)
  }

  first = mentions.first_where(it => it.seal == seal) else panic("not mentioned")
  for other in pouches {
    if other.id != @id and other.id == first.pouch_id {
      return :from_other_pouch(other.id, other.property)
    }
  }

  if first.number < number { :here_before(first.number) } else { :never_fitted }
}

// Returns the period that the server reports to the deed's author.
fn perform(office: Office, pouch: ModelPouch, deed: Deed) -> Period? {
  seen = office.position(pouch.id)
  match deed {
    :inspect(finding) => return office.check_seal(pouch.id, pouch.reading(finding))
    :open(finding, fitted) => {
      opening = Opening { found: pouch.reading(finding), reason: "A viewing", fitted: "{fitted}" }
      return office.sam.send(Server.logbook.open(seen, opening))
    }
    :hand_back(finding) => {
      handover = Handover { found: pouch.reading(finding), reason: "Sold" }
      return office.sam.send(Server.logbook.hand_back(seen, handover))
    }
    :sign_key_out(finding, term) => {
      loan = SignOut {
        found: pouch.reading(finding),
        holder: "Holder {pouch.entry_count + 1}",
        reason: "A leak",
        due: moment_of(pouch.today + term.days),
      }

      return office.sam.send(Server.loans.sign_out(seen, loan))
    }
    :sign_key_in(fitted) => office.sign_key_in(pouch.id, "{fitted}")
    :extend(term) => {
      extension = Extension { reason: "More work", due: moment_of(pouch.today + term.days) }
      office.sam.send(Server.loans.extend(seen, extension))
    }
    :let_keep => office.sam.send(Server.loans.hand_back(seen, "Sold"))
    :write_off => office.manager.send(Server.loans.write_off(seen, "Lost"))
    :wait_a_day => move_clock(day)
    :explain_last =>
      office.manager.send(Server.notes.explain(pouch.id, pouch.entry_count, :mishap, "It tore."))
  }

  none
}

// If the newest entry is a mismatch, its author and the history both give the time since the last.
fn expect_newest_period(pouch: ModelPouch, reported: Period?) {
  newest = pouch.client.send(Server.history.of_pouch(pouch.id)).entries.reversed()
  between = Period { from: newest[1].at, until: newest[0].at }
  expect reported == if pouch.mismatches.has(pouch.entry_count) { some(between) } else { none }
  expect newest[0].mismatch?.period == reported
}

fn expect_agreement(office: Office, pouches: [ModelPouch]) {
  unexplained = pouches.sum(it => it.mismatches.size - it.explained.size)
  expect office.sam.send(Server.mismatches.unexplained_count()) == unexplained
  expect office.chris.send(Server.cabinet.round()).pouches.map(it => it.id)
    == pouches.filter(it => not it.is_closed).map(it => it.id)

  expect office.sam.send(Server.cabinet.keys_out())
      .map(it => (it.id, it.loan?.holder, it.loan?.due))
    == pouches
      .filter(it => it.loan is not none)
      .sorted_by(it => it.loan?.due_day else never)
      .map(it => (it.id, it.loan?.holder, it.loan.map(loan => moment_of(loan.due_day))))

  reports = office.manager.send(Server.mismatches.list())
  for pouch in pouches {
    listed = reports.filter(it => it.pouch.id == pouch.id)
    expect listed.map(it => (it.earlier.number, it.later.number))
      == pouch.mismatches.reversed().map(number => (number - 1, number))

    summary = office.summary(pouch.id)
    expect (summary.standing, summary.needs_new_seal) == (pouch.standing(), pouch.needs_new_seal())

    seal = if pouch.is_closed { none } else { pouch.left.seal() }
    log = pouch.client.send(Server.history.of_pouch(pouch.id))
    expect log.seal == seal.map(it => ShownSeal.number(it))
    expect log.entries.filter(it => it.is_late).map(it => it.number) == pouch.late
    expect office.chris.send(Server.history.of_pouch(pouch.id)).seal
      == seal.map(_ => ShownSeal.concealed)
  }
}

fn numbers_in(shown: [ShownEntry]) -> Set<Text> {
  var numbers = Set<Text>()
  for entry in shown {
    for seal in [entry.found, entry.fitted, entry.mismatch?.expected] {
      if seal is some(:number(number)) { numbers.add(number) }
    }
  }

  numbers
}

// Staff and checkers are shown the seals that are in the bin, and none that may be on a pouch.
fn expect_discretion(office: Office, pouches: [ModelPouch]) {
  reports = office.sam.send(Server.mismatches.list())
  for pouch in pouches {
    var binned = Set<Text>()
    for seal in pouch.fitted {
      if pouch.broken.has(seal) and (pouch.is_closed or seal != pouch.may_be_on_pouch) {
        binned.add(seal)
      }
    }

    expect numbers_in(office.chris.send(Server.history.of_pouch(pouch.id)).entries) == binned
    for report in reports.filter(it => it.pouch.id == pouch.id) {
      expect binned.has_all(numbers_in([report.earlier, report.later]))
    }
  }
}

// A client reads a manager's clues, but for those that name someone else's pouch.
fn expect_clues(office: Office, pouches: [ModelPouch], mentions: [Mention]) {
  reports = office.manager.send(Server.mismatches.list())
  for pouch in pouches {
    var all = Map<Int, Clue>(), own = Map<Int, Clue>()
    for number in 1..=pouch.entry_count {
      clue = pouch.clue(number, pouches, mentions) else continue
      all[number] = clue
      is_strangers = clue is :from_other_pouch(id, _)
        and pouches.any(it => it.id == id and it.client_id != pouch.client_id)
      if not is_strangers { own[number] = clue }
    }

    reading = Server.history.of_pouch(pouch.id)
    expect office.manager.send(reading).clues == all
    expect pouch.client.send(reading).clues == own
    expect office.sam.send(reading).clues.size == 0
    for report in reports.filter(it => it.pouch.id == pouch.id) {
      expect report.clue == all.get(report.later.number)
    }
  }
}

// The first pouch is Ann's, and so is the second unless there are two clients.
fn compare(steps: [Step], has_two_clients: Bool = false) {
  in_office(office => {
    (client, client_id) = if has_two_clients { invited("bo") } else { (office.ann, office.ann_id) }
    var used = Set<Text>.of(["1", "2"])
    var pouches = [
      ModelPouch {
        id: office.lodge("A1", "1", "Ash"),
        property: "Ash",
        client: office.ann,
        client_id: office.ann_id,
        last_known: "1",
        left: :intact("1"),
        fitted: ["1"],
        may_be_on_pouch: "1",
      },
      ModelPouch {
        id: office.lodge("A2", "2", "Beech", client_id: client_id),
        property: "Beech",
        client,
        client_id,
        last_known: "2",
        left: :intact("2"),
        fitted: ["2"],
        may_be_on_pouch: "2",
      },
    ]

    var mentions = pouches.flat_map(it => it.newest_mentions())
    since = checkpoint()
    for step in steps {
      if step.deed is :wait_a_day {
        for edit pouch in pouches { pouch.pass_a_day() }
      }

      edit pouch = pouches[if step.is_first_pouch { 0 } else { 1 }]
      before = copy pouch
      answer = pouch.apply(step.deed, edit used)
      if answer is :accepted {
        reported = perform(office, before, step.deed)
        if pouch.entry_count > before.entry_count { expect_newest_period(pouch, reported) }
        mentions.append(pouch.newest_mentions())
      } else {
        expect perform(office, before, step.deed) fails e
          and e.kind is :invalid
          and (e.field == "fitted") == (answer is :seal_is_used)
      }

      expect_agreement(office, pouches)
      expect_discretion(office, pouches)
      expect_clues(office, pouches, mentions)
    }

    wait(20s)
    expect since.outgoing_calls("MAIL").size
      == pouches.sum(it => it.mismatches.size + it.missed_due_times)
  })
}

test "the server accepts and reports just what the model does" (
  steps: [Step; 16],
  has_two_clients: Bool,
) {
  set_time_limit(5m)
  compare(steps, has_two_clients: has_two_clients)
}

// With even fewer seals, readings often match and fittings often clash.
type CommonSeal = Int where 1 <= it <= 6

// A visit that fits nothing is a check.
data Visit { is_first_pouch: Bool, found: CommonSeal, fitted: CommonSeal? }

test "they agree on a run of checks and openings" (visits: [Visit; 10]) {
  set_time_limit(5m)
  compare(visits.map(visit => {
    found = Finding.seal(visit.found)
    deed: Deed = if visit.fitted is some(fitted) { :open(found, fitted) } else { :inspect(found) }
    Step { is_first_pouch: visit.is_first_pouch, deed }
  }))
}

test "they agree on whatever follows a sign-out" (deeds: [Deed; 8]) {
  set_time_limit(5m)
  var steps = deeds.map(deed => Step { is_first_pouch: true, deed })
  steps.insert(0, Step { is_first_pouch: true, deed: :sign_key_out(:as_left, :tomorrow) })
  compare(steps)
}

test "they agree on a seal that keeps turning up, loan after loan" {
  deeds: List<Deed> = [
    :sign_key_out(:as_left, :tomorrow), :wait_a_day, :extend(:tomorrow), :wait_a_day,
    :inspect(:as_left), :explain_last, :inspect(:missing), :inspect(:as_left),
    :sign_key_out(:unsealed, :soon), :sign_key_in(3), :inspect(:seal(1)),
    :sign_key_out(:seal(4), :longest), :extend(:longest), :wait_a_day, :extend(:longest),
    :write_off,
  ]
  compare(deeds.map(deed => Step { is_first_pouch: true, deed }))
}

test "they agree on a pouch that goes missing, turns up, and is lost for good" {
  deeds: List<Deed> = [
    :inspect(:missing), :inspect(:as_left), :hand_back(:missing), :inspect(:missing),
    :open(:missing, 3), :hand_back(:missing), :explain_last, :inspect(:as_left),
  ]
  compare(deeds.map(deed => Step { is_first_pouch: true, deed }))
}

test "they agree on the clues to seals that pass between two pouches" {
  deeds: List<(Bool, Deed)> = [
    (true, :inspect(:seal(7))), (false, :inspect(:seal(7))), (false, :inspect(:seal(1))),
    (false, :open(:seal(7), 3)), (true, :inspect(:seal(3))), (true, :inspect(:unsealed)),
    (true, :sign_key_out(:seal(3), :soon)), (true, :inspect(:seal(7))),
    (false, :hand_back(:seal(2))),
  ]
  steps = deeds.map(((is_first_pouch, deed)) => Step { is_first_pouch, deed })
  compare(steps, has_two_clients: each(false, true))
}
