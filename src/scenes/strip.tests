// Where a history's strip puts its marks, on a phone.
import test_tabs { BrowserTab, css }
import server/scenarios { day, move_clock, wait }
import ../../share/seals { Seal }
import ../entries { SignOut }
import ../history
import ../loans
import ../office { Office, in_office, plumbers_loan }

with scenarios, test_tabs

// In pixels from the strip's left end.
data Span { left: F64, right: F64 }

fn on_phone(office: Office, id: Str) -> BrowserTab {
  tab = office.ann.open_tab("/pouches/{id}")
  tab.resize(390, 800)
  tab
}

fn strip_width(tab: BrowserTab) -> F64 { tab.bounding_box(css(".strip")).width }

// The part of each such mark that's inside the strip.
fn marks(tab: BrowserTab, cover: Str) -> List<Span> {
  (strip, target) = (tab.bounding_box(css(".strip")), css(".strip > .cover-{cover}"))
  if tab.count(target) == 0 { return [] }
  tab.bounding_boxes(target).map(box => Span {
    left: max(0.0, box.x - strip.x),
    right: min(strip.width, box.x + box.width - strip.x),
  })
}

fn Span.is_seen(self) -> Bool { @right - @left >= 4.0 }

// What the mark that's on top there is called.
fn label_at(tab: BrowserTab, x: F64) -> Text {
  tab.point_at(css(".strip"), x, 14.0)
  wait(1s)
  Text(tab.texts(css("[role=tooltip]")).join("").cut(':').0)
}

test "a loan of one day in a year has a mark" {
  in_office(office => {
    id = office.lodge("A1", "100")
    office.at("08-30T09:00").sign_key_out(id, due: "09-01T09:00")
    office.at("08-31T09:00").sign_key_in(id, "101")
    later = office.after(day * 182)
    later.check_seal(id, :intact("101"))

    tab = on_phone(later, id)
    expect marks(tab, "lent") is [loan] and loan.is_seen()
    expect label_at(tab, strip_width(tab) / 2.0) == "Signed out"
  })
}

test "three years of weekly checks are unbroken from end to end, and a mismatch shows after them" {
  set_time_limit(2m)
  in_office(office => {
    id = office.lodge("A2", "200")
    for _ in 0..156 { office.after(day * 7).check_seal(id, :intact("200")) }
    later = office.after(1h)
    tab = on_phone(later, id)
    (weeks, width) = (marks(tab, "sealed"), strip_width(tab))
    expect weeks[0].left == 0.0 and weeks[155].right > width - 1.0
    for week in 1..156 { expect weeks[week].left <= weeks[week - 1].right }

    later.check_seal(id, :intact("207"))
    tab.reload()
    expect marks(tab, "unrecorded") is [mismatch] and mismatch.is_seen()
    expect label_at(tab, width - 4.0) == "Not accounted for"
  })
}

type Deed = matching_check | mismatch | loan

table Gap | length: Duration {
  minute  | 1m
  night   | 12h
  month   | 720h
}

// The same deed, once or many times, each after the same gap. A loan lasts for a minute.
data Run { deed: Deed, gap: Gap, is_long: Bool }

// Returns the office as it's signed in afterward.
fn make_log(first: Office, id: Str, runs: [Run]) -> Office {
  var office = first, seal: Seal = "100", used = 100
  for run in runs {
    for _ in 0..(if run.is_long { 40 } else { 1 }) {
      office = office.after(run.gap.length)
      if run.deed is :loan {
        due = office.sam.send(Server.history.of_pouch(id)).as_of + 1h
        loan = SignOut { ..plumbers_loan(), found: :intact(seal), due }
        _ = office.sam.send(Server.loans.sign_out(office.position(id), loan))
        move_clock(1m)
      }

      if run.deed is not :matching_check {
        used += 1
        seal = "{used}"
      }

      if run.deed is :loan {
        office.sign_key_in(id, seal)
      } else {
        office.check_seal(id, :intact(seal))
      }
    }
  }

  office
}

// Each period has a mark of its own kind, inside the strip, which covers it and little else. A
// loan's or a mismatch's is wide enough to see, and only a mismatch's may lie over it.
fn expect_true_strip(runs: [Run]) {
  in_office(first => {
    id = first.lodge("A1", "100")
    office = make_log(first, id, runs)
    (log, tab) = (office.ann.send(Server.history.of_pouch(id)), on_phone(office, id))
    (began, width) = (log.entries[0].at, strip_width(tab))
    scale = width / F64((log.as_of - began).ms())

    var periods = Map<Text, List<Span>>()
    for index in 1..log.entries.size {
      (earlier, later) = (log.entries[index - 1], log.entries[index])
      cover = match (later.mismatch, earlier.kind) {
        (some(_), _) => "unrecorded"
        (_, :signed_out) => "lent"
        _ => "sealed"
      }

      (left, right) = (F64((earlier.at - began).ms()), F64((later.at - began).ms()))
      periods.get_or_insert(cover, []).push(Span { left: left * scale, right: right * scale })
    }

    for cover, spans in periods {
      drawn = marks(tab, cover)
      expect drawn.size == spans.size
      for index, period in spans {
        mark = drawn[index]
        expect period.left - 10.0 <= mark.left <= period.left + 3.0
        expect period.right - 1.0 <= mark.right <= period.right + 10.0
        expect cover == "sealed" or mark.is_seen()
      }
    }

    // This comes last, since the strip goes on growing while the pointer rests on it.
    for cover in ["lent", "unrecorded"] {
      drawn = marks(tab, cover)
      for mark in [drawn.first(), drawn.last()] {
        Span { left, right } = mark else continue
        x = (left + right) / 2.0
        is_by_mismatch = marks(tab, "unrecorded").any(it => it.left - 1.0 <= x <= it.right + 1.0)
        label = label_at(tab, x)
        expect (label == "Not accounted for" and is_by_mismatch)
          or (label == "Signed out" and cover == "lent")
      }
    }
  })
}

test "the strip shows where each mismatch and loan lies, whatever the log" (runs: [Run; 4]) {
  set_time_limit(5m)
  expect_true_strip(runs)
}

test "the strip has room for a crowd of mismatches, and for a loan at either end" {
  set_time_limit(5m)
  loan = Run { deed: :loan, gap: :minute, is_long: false }
  years = Run { deed: :matching_check, gap: :month, is_long: true }
  crowd = Run { deed: :mismatch, gap: :minute, is_long: true }
  expect_true_strip([loan, years, crowd, years, crowd, years, loan])
}
