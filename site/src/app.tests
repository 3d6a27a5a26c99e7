import test_tabs { css, open_tab }
import ./helpers { bar, open_with, small_suite, totals }

with test_tabs

test "a first visit shows the example, with every test drawn once" {
  tab = open_tab("/")
  expect totals(tab).size == 6
  expect tab.count(css(".block:not(.setup)")) == 36
}

test "clearing everything can be undone and redone" {
  tab = open_with(small_suite())
  expect tab.is_disabled("Undo")
  tab.click("More")
  tab.click("Clear everything")
  expect tab.is_visible("How many runners does your suite need?")
  tab.press("ctrl+z")
  expect totals(tab) == ["1m 30s", "1m 30s"]
  tab.click("Redo")
  tab.click("See an example")
  expect totals(tab).size == 6
}

test "a change in another tab is shown, and Undo can't erase it" {
  tab = open_with(small_suite())
  tab.click("One runner more")
  other = open_tab("/")
  other.click("One runner more")
  expect totals(tab).size == 4 and tab.is_disabled("Undo")
}

test "the page says when what was saved can't be read" {
  tab = open_tab("/")
  tab.store(:local, "suite", `{"chains":[["a","b","a"]]}`)
  tab.reload()
  expect tab.screen().contains("couldn't be read") and totals(tab).size == 6
}

test "the page goes on working when there's no room to save" {
  tab = open_with(small_suite())
  tab.set_storage_full(true)
  tab.click("One runner more")
  tab.click("One runner more")
  expect totals(tab).size == 4
}

test "the page fits a phone" {
  tab = open_tab("/")
  tab.resize(360, 800)
  expect not tab.overflows_horizontally(css("html"))
  expect not tab.overflows_horizontally(css(".options"))
}

test "nothing that's clicked or typed at random breaks the page" {
  set_time_limit(120s)  // It takes 80 steps in Chromium.
  open_with(small_suite()).run_random_steps(80)
}

test "the keyboard can reach everything that has a tooltip" {
  var suite = small_suite()
  suite.runner_count = 1
  suite.added = Map.of_pairs([("a/new", 100), ("a/newer", 200)])
  tab = open_with(suite)
  expect [".swing", ".setup", ".many"].all(kind => tab.count(css("{kind}[data-tip]")) == 1)
  expect tab.count(css("[data-tip]:not(button, [tabindex='0'])")) == 0
}
