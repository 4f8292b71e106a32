// Entries that are made after the server's clock has been set back. A scene starts on March 1,
// 2027, at 9:00.
import test_tabs { css }
import server/scenarios { day, move_clock }
import ../office { in_office }
import ../page_steps { send }

with scenarios, test_tabs

const warning = "The server's clock was set back, so these times can't be relied on."

test "a period that runs backward has its times as saved, a warning and no length" {
  in_office(office => {
    id = office.after(1h).lodge("A1", "600")
    earlier = office.after(-1h)
    earlier.check_seal(id, :intact("601"))

    times = "Mar 1, 2027, 10:00 AM and Mar 1, 2027, 9:00 AM"
    history = earlier.ann.open_tab("/pouches/{id}")
    expect history.is_visible("Entry 2 · Mar 1, 2027, 9:00 AM")
    for tab in [history, earlier.sam.open_tab("/mismatches")] {
      expect tab.texts(css(".period")) == ["Between {times}. {warning}"]
    }

    expect earlier.chris.open_tab("/check").texts(css(".outcome"))
      == ["Mismatch between {times}. {warning}"]
  })
}

test "wherever a period is put into words, it has the warning just when it runs backward" {
  in_office(office => {
    (checked, handled) = (office.lodge("A1", "100"), office.lodge("A2", "200"))
    shift = each(-48h, -2m, 10s)
    later = office.after(shift)
    later.check_seal(checked, :missing)

    staff = later.sam.open_tab("/pouches/{handled}")
    job = each("Record opening", "Hand back")
    staff.click(job)
    staff.type("Seal you broke", "777")
    if job == "Hand back" {
      staff.type("Who took it, and why", "Ann, who has sold the house")
    } else {
      staff.type("Reason", "A leak")
      staff.type("New seal", "201")
    }

    send(staff)
    tip = staff.attribute(css(".strip > .cover-unrecorded"), "data-tip") else panic("no tip")
    wordings = staff.screen()
        .lines()
        .filter(it => it.contains("Recorded, with"))
        .map(it => Text(it))
      + [tip]
      + staff.texts(css(".period"))
      + later.manager.open_tab("/mismatches").texts(css(".period"))
      + later.chris.open_tab("/check").texts(css(".outcome"))
    expect wordings.map(it => it.contains(warning)) == List.filled(6, shift < 0s)
    expect not wordings.any(it => it.contains(".."))
  })
}

test "two entries with the same time get no warning" {
  in_office(office => {
    // When the clock goes back by only seconds, the store's time stands still until it catches up.
    id = office.lodge("A1", "600")
    earlier = office.after(-10s)
    expect earlier.check_seal(id, :intact("601")) is some(period) and period.from == period.until

    for path in ["/pouches/{id}", "/mismatches", "/check"] {
      tab = earlier.manager.open_tab(path)
      expect tab.has_text(css("main"), "Mar 1, 2027, 9:00 AM and Mar 1, 2027, 9:00 AM")
      expect not tab.has_text(css("main"), warning)
    }
  })
}

test "entries keep their order when the server's clock is set back" {
  in_office(office => {
    id = office.lodge("A1", "100")
    move_clock(-day)
    expect office.open(id, "100", "101") is none
    expect office.check_seal(id, :intact("101")) is none
  })
}

test "a mismatch is still shown between its two entries when the clock was set back" {
  in_office(office => {
    id = office.lodge("A1", "100")
    move_clock(-day)
    office.check_seal(id, :intact("101"))
    expect office.ann.open_tab("/pouches/{id}").count(css(".period")) == 1
    expect office.manager.open_tab("/mismatches").texts(css(".bounds"))
      == ["After entry 1 (lodged by sam), and before entry 2 (checked by chris)."]
  })
}
