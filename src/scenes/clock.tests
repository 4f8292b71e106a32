// Entries that are made after the server's clock has been set back. A scene starts on March 1,
// 2027, at 9:00.
import test_tabs { css }
import server/scenarios
import ../office { in_office }

with scenarios, test_tabs

const warning = "The server's clock was set back, so these times can't be relied on."

test "a period that runs backward has its times as saved, a warning and no length" {
  in_office(office => {
    id = office.after(1h).lodge("A1", "600")
    earlier = office.after(-1h)
    earlier.check_seal(id, :intact("601"))

    times = "Mar 1, 2027, 10:00 AM and Mar 1, 2027, 9:00 AM"
    history = earlier.ann.open_tab("/pouches/{id}")
    expect history.is_visible("Entry 2 · Mar 1, 2027, 9:00 AM")
    for tab in [history, earlier.sam.open_tab("/mismatches")] {
      expect tab.texts(css(".period")) == ["Between {times}. {warning}"]
    }

    expect earlier.chris.open_tab("/check").texts(css(".outcome"))
      == ["Mismatch between {times}. {warning}"]
  })
}
