// Where a history's strip puts its marks, on a phone.
import test_tabs { BrowserTab, css }
import server/scenarios { day, wait }
import ../office { Office, in_office }

with scenarios, test_tabs

// In pixels from the strip's left end.
data Span { left: F64, right: F64 }

fn on_phone(office: Office, id: Str) -> BrowserTab {
  tab = office.ann.open_tab("/pouches/{id}")
  tab.resize(390, 800)
  tab
}

fn strip_width(tab: BrowserTab) -> F64 { tab.bounding_box(css(".strip")).width }

// The part of each such mark that's inside the strip.
fn marks(tab: BrowserTab, cover: Str) -> List<Span> {
  (strip, target) = (tab.bounding_box(css(".strip")), css(".strip > .cover-{cover}"))
  if tab.count(target) == 0 { return [] }
  tab.bounding_boxes(target).map(box => Span {
    left: max(0.0, box.x - strip.x),
    right: min(strip.width, box.x + box.width - strip.x),
  })
}

fn Span.is_seen(self) -> Bool { @right - @left >= 4.0 }

// What the mark that's on top there is called.
fn label_at(tab: BrowserTab, x: F64) -> Text {
  tab.point_at(css(".strip"), x, 14.0)
  wait(1s)
  Text(tab.texts(css("[role=tooltip]")).join("").cut(':').0)
}

test "a loan of one day in a year has a mark" {
  in_office(office => {
    id = office.lodge("A1", "100")
    office.at("08-30T09:00").sign_out(id, due: "09-01T09:00")
    office.at("08-31T09:00").sign_in(id, "101")
    later = office.after(day * 182)
    later.check_seal(id, :intact("101"))

    tab = on_phone(later, id)
    expect marks(tab, "lent") is [loan] and loan.is_seen()
    expect label_at(tab, strip_width(tab) / 2.0) == "Signed out"
  })
}

test "three years of weekly checks are unbroken from end to end, and a mismatch shows after them" {
  set_time_limit(2m)
  in_office(office => {
    id = office.lodge("A2", "200")
    for _ in 0..156 { office.after(day * 7).check_seal(id, :intact("200")) }
    later = office.after(1h)
    tab = on_phone(later, id)
    (weeks, width) = (marks(tab, "sealed"), strip_width(tab))
    expect weeks[0].left == 0.0 and weeks[155].right > width - 1.0
    for week in 1..156 { expect weeks[week].left <= weeks[week - 1].right }

    later.check_seal(id, :intact("207"))
    tab.reload()
    expect marks(tab, "unrecorded") is [mismatch] and mismatch.is_seen()
    expect label_at(tab, width - 4.0) == "Not accounted for"
  })
}
