import test_tabs { css, open_tab }
import ./helpers { bar, open_with, small_suite, totals }

with test_tabs

test "a first visit shows the example, with every test drawn once" {
  tab = open_tab("/")
  expect totals(tab).size == 6
  expect tab.count(css(".block:not(.setup)")) == 36
}
