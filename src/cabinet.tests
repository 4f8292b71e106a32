import test_tabs
import server/scenarios
import ./main { play }
import ./people { invited }

test "an empty cabinet says so" with scenarios, test_tabs {
  play(() => {
    tab = invited("ann", each(:client, :staff)).0.open_tab("/")
    expect tab.is_visible("No keys have been lodged yet.")
  })
}
