// Reading a pouch's history. A scene starts on March 1, 2027, at 9:00.
import test_tabs { css }
import server/scenarios { day, move_clock }
import ../office { in_office }
import ../people { invited }

with scenarios, test_tabs

test "a client reads each entry, and the period in which their pouch was opened unrecorded" {
  in_office(office => {
    id = office.lodge("A1", "100")
    office.after(day).open(id, "100", "101", "Boiler repair")
    office.after(day * 2).check_seal(id, :intact("101"))
    office.after(day * 4).check_seal(id, :intact("777"))
    tab = office.after(day * 3).ann.open_tab("/")
    tab.click("1 Elm Street")

    expect tab.texts(css(".facts dd")) == ["Unexplained mismatch", "777", "A1", "3 days ago"]
    expect tab.texts(css(".timeline h3")) == [
      "Checked by chris",
      "Opened without a record",
      "Checked by chris",
      "Opened by sam",
      "Lodged by sam",
    ]
    expect tab.texts(css(".seals"))
      == ["Found 777", "Found 101", "Broke 100 Fitted 101", "Fitted 100"]
    expect tab.is_visible("Entry 2 · Mar 2, 2027, 9:00 AM") and tab.is_visible("Boiler repair")
    expect tab.texts(css(".period"))
      == ["Between Mar 4, 2027, 9:00 AM and Mar 8, 2027, 9:00 AM (4d)"]
    expect tab.texts(css(".evidence")) == ["Left under 101 and then found 777"]

    // The strip covers ten days.
    for i, (cover, width) in [
      ("sealed", "10"), ("sealed", "20"), ("unrecorded", "40"), ("unconfirmed", "30"),
    ] {
      stretch = css(".strip > .cover-{cover}:nth-child({i + 1})")
      expect tab.attribute(stretch, "style") is some(style) and style.contains("--share: {width}%")
    }
  })
}

test "a period of under a minute isn't given in seconds or milliseconds" {
  in_office(office => {
    (gap, length) = each((0s, "less than a minute"), (58s, "less than a minute"), (1m, "1m"))
    id = office.lodge("A1", "100")
    move_clock(gap)
    office.check_seal(id, :intact("777"))
    for tab in [office.ann.open_tab("/pouches/{id}"), office.sam.open_tab("/mismatches")] {
      expect tab.has_text(css(".period"), "AM ({length})")
    }
  })
}

test "the time that a pouch was missing is reported too" {
  in_office(office => {
    id = office.lodge("A1", "100")
    office.after(day).check_seal(id, :missing)
    office.after(day).check_seal(id, :intact("100"))
    tab = office.ann.open_tab("/pouches/{id}")
    expect tab.texts(css(".mismatch h3")) == ["Under no known seal", "Went missing"]
  })
}

test "staff see old seals but not the current one, and another client sees nothing" {
  in_office(office => {
    id = office.lodge("A1", "100")
    office.open(id, "100", "101")
    expect office.sam.open_tab("/pouches/{id}").texts(css(".seals"))
      == ["Broke 100 Fitted ••••••", "Fitted 100"]
    expect invited("bo").0.open_tab("/pouches/{id}").is_visible("There's no such pouch.")
  })
}
