import test_tabs { BrowserTab, css }
import ../helpers { bar, block, open_with, small_suite, three_file_suite, totals }
import ../suite { Suite }

with test_tabs

fn pin(tab: BrowserTab, name: Str, runner: Int) {
  tab.click(block(name))
  tab.type(css("dialog select"), "Runner {runner}")
  tab.click("Done")
}

test "pinned tests stay put, the rest make room, and the price is given" {
  tab = open_with(small_suite())
  pin(tab, "e2e/pay", 1)
  pin(tab, "db/query", 1)
  expect bar(tab, 1) == ["Database", "query", "pay"] and totals(tab) == ["2m 00s", "1m 40s"]

  // The runs now finish in 100s, 120s and 150s, where they averaged 100s.
  expect tab.is_visible("Pins add 23s to the typical wait.")
  tab.click("Unpin db/query")
  expect tab.is_visible("Pins don't change the typical wait.")
}

test "a pin to a runner that's taken away waits for it, and its test still runs" {
  tab = open_with(small_suite())
  pin(tab, "db/load", 2)
  tab.click("One runner fewer")
  expect totals(tab) == ["3m 00s"]
  expect tab.texts(css(".pin")) == ["db/load is placed freely until there's a runner 2"]
  tab.click("One runner more")
  expect tab.texts(css(".pin")) == ["db/load on runner 2"] and bar(tab, 2).has("load")
}

test "required order outranks pins that disagree, and the page says so" {
  var suite = small_suite()
  suite.pins = Map.of_pairs([("lint", 0), ("unit/math", 1)])
  suite.chains = [["lint", "unit/math"]]
  tab = open_with(suite)
  expect bar(tab, 2).has("lint") and tab.has_text(css(".unheld"), "lint can't go on runner 1")
  pin(tab, "unit/math", 1)
  expect bar(tab, 1).has("lint") and tab.texts(css(".pin")) == ["unit/math on runner 1"]
}

test "pins that disagree about a file are all kept, and the last test's holds" {
  tab = open_with(Suite { ..three_file_suite(), split_by: :test })
  tab.type("Pin a.py::y", "Runner 2")
  tab.type("Pin a.py::x", "Runner 1")
  tab.type("Split by", "File")
  expect totals(tab) == ["1m 20s", "1m 40s"]
  expect tab.texts(css(".pin")) == [
    "a.py::x can't go on runner 1: a test that it runs with is pinned elsewhere",
    "a.py::y on runner 2",
  ]

  tab.type("Split by", "Test")
  expect tab.texts(css(".pin")) == ["a.py::x on runner 1", "a.py::y on runner 2"]
}
