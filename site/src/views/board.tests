import test_tabs { css, open_tab, role, wait }
import ../helpers {
  bar, figures, open_pasted, open_with, small_suite, style_of, three_files, totals,
}

with test_tabs

test "each bar has its runner's setups and tests, and their total" {
  tab = open_with(small_suite())
  expect bar(tab, 1) == ["Database", "load", "query"]
  expect bar(tab, 2) == ["pay", "lint", "math"]
  expect totals(tab) == ["1m 30s", "1m 30s"]
}

test "blocks are drawn to scale" {
  // The axis ends at 120s, which is runner 2's load and its swing of 30s.
  tab = open_with(small_suite())
  style = style_of(tab, ".slot:has([data-tip='e2e/pay · 1m 00s'])")
  expect style.contains("left: 0%") and style.contains("width: 50%")
  swing = style_of(tab, ".swing")
  expect swing.contains("left: 75%") and swing.contains("width: 25%")
  expect tab.texts(css(".tick")) == ["0s", "30s", "1m", "1m 30s", "2m"]
}

test "changing the runner count splits again, and is remembered" {
  tab = open_with(small_suite())
  tab.click("One runner fewer")
  expect totals(tab) == ["3m 00s"] and tab.is_disabled("One runner fewer")
  tab.type("Runners", "6")
  tab.press("enter")
  tab.reload()
  expect totals(tab).sorted() == ["10s", "1m 00s", "1m 00s", "1m 10s", "20s", "idle"]
  expect tab.count(css(".block.setup")) == 2
}

test "a runner count that makes no sense changes nothing" {
  tab = open_with(small_suite())
  tab.type("Runners", each("0", "65", "many", ""))
  tab.press("enter")
  expect totals(tab).size == 2
}

test "room for erratic tests lightens the runner that has one" {
  tab = open_with(small_suite())
  tab.type("Room for erratic tests", "Plenty")
  expect totals(tab).sorted() == ["1m 00s", "2m 00s"]
}

test "an estimate is labeled in the bar, the table and the summary, even if it's too short to see" {
  var suite = small_suite()
  suite.runner_count = 1
  suite.added = Map.of_pairs([("a/new", 100), ("a/newer", 200), ("e2e/new", none)])
  suite.runs[0].times["a/old"] = 300
  suite.runs[0].times["a/older"] = 400
  tab = open_with(suite)
  expect tab.texts(css(".estimate .time")) == ["est. 1m 00s", "est. 300ms"]
  expect tab.is_visible("e2e/new · 1m 00s (estimate)")
  expect tab.is_visible(css("[data-tip='2 short tests · 300ms (estimate)']"))
  expect tab.is_visible(css("[data-tip='2 short tests · 700ms']"))
  expect tab.texts(css("td:nth-child(2)")).join("|")
    == "est. 1m 00s|1m 00s|30s|20s|20s|10s|400ms|300ms|est. 200ms|est. 100ms"
  expect tab.texts(css("td:nth-child(4)")).join("|")
    == "Estimate|Erratic|Steady|Steady|Steady|Steady|Timed once|Timed once|Estimate|Estimate"
  expect tab.is_visible("for 10 tests, 3 estimated") and totals(tab) == ["4m 01s"]
}

test "a runner's swing can be found out with the keyboard" {
  tab = open_with(small_suite())
  tab.focus("One runner more")
  tab.press("tab")
  wait(1s)
  expect tab.texts(role(:tooltip)) == ["This runner typically swings by 30s"]
}

test "Split by keeps each file on one runner, is remembered, and can be undone" {
  set_time_limit(120s)  // The preview needs Chromium, which can be slow.
  tab = open_pasted(three_files, 2)
  expect tab.value("Split by") == "test" and totals(tab) == ["1m 30s", "1m 30s"]
  tab.type("Split by", "File")
  expect totals(tab) == ["1m 40s", "1m 20s"] and figures(tab) == ["1m 40s", "1m 40s", "1 of 1"]
  expect bar(tab, 1) == ["a.py"] and bar(tab, 2) == ["b.py", "c.js"]
  expect tab.texts(css(".verdict")) == ["Runner 1 lagged by 20s."]
  expect tab.texts(css(".saving"))[2] == "no saving"
  tab.click("Undo")
  expect tab.value("Split by") == "test" and totals(tab) == ["1m 30s", "1m 30s"]
  tab.click("Redo")
  tab.reload()
  expect tab.value("Split by") == "file" and totals(tab) == ["1m 40s", "1m 20s"]
}

test "the example, whose tests are each a file, is split the same either way" {
  tab = open_tab("/")
  by_test = totals(tab)
  expect by_test.size == 6 and figures(tab)[0] == "4m 46s"
  tab.type("Split by", "File")
  expect totals(tab) == by_test and figures(tab)[0] == "4m 46s"
}
