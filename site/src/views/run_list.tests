import test_tabs { css }
import ../helpers { open_with, small_suite, totals }
import ../suite { Suite }

with test_tabs

test "removing a run takes it out of the averages and the replays" {
  tab = open_with(Suite { ..small_suite(), runner_count: 1 })
  tab.click("Past runs (3)")
  expect tab.is_visible("5 tests timed, taking 2m 50s")
  tab.click("Remove Wed")
  expect totals(tab) == ["2m 45s"] and tab.texts(css(".run-name")) == ["Mon", "Tue"]
}
