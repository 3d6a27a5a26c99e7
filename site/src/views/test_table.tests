import test_tabs { css, wait }
import ../helpers {
  bar, exported, figures, marked_suite, moved_reports, open_pasted, open_with, small_suite,
  style_of, totals,
}
import ../suite { Suite }

with test_tabs

test "the table has each test's time, setups and runner, slowest first" {
  tab = open_with(small_suite())
  columns = [1, 2, 4, 5, 6].map(column => tab.texts(css("td:nth-child({column})")).join("|"))
  expect columns == [
    "e2e/pay|db/load|db/query|unit/math|lint",
    "1m 00s|30s|20s|20s|10s",
    "Erratic|Steady|Steady|Steady|Steady",
    "|Database|Database||",
    "2|1|1|2|2",
  ]
  expect style_of(tab, "tr:has(.badge) .sparkline :first-child").contains("height: 33%")
}

test "a test can be pinned and unpinned from the table" {
  tab = open_with(small_suite())
  tab.type("Pin lint", "Runner 1")
  expect bar(tab, 1).has("lint")
  tab.type("Pin lint", "Not pinned")
  expect bar(tab, 2).has("lint") and tab.count(css(".pin")) == 0
}

test "a pin to a runner that has gone is shown as absent" {
  tab = open_with(Suite { ..marked_suite(), runner_count: 3 })
  tab.type("Pin e2e/new.spec.ts", "Runner 3")
  tab.click("One runner fewer")
  expect tab.value("Pin e2e/new.spec.ts") == "2" and figures(tab)[0] == "1m 25s"
  expect tab.has_text(css("[aria-label='Pin e2e/new.spec.ts'] [value='2']"), "Runner 3 (absent)")
}

test "a test can be added to an empty suite, but only once" {
  tab = open_with(Suite { runner_count: 1 })
  tab.type("A test with no history", " new  test ")
  tab.click("Add test")
  expect tab.has_text(css(".about"), "estimated at 30s. That's a default")
  tab.click("Done")
  tab.type("A test with no history", "new  test")
  tab.click("Add test")
  expect tab.is_visible("new test is already in the suite.")
  expect totals(tab) == ["30s"] and tab.is_visible("for 1 test, 1 estimated")
  expect exported(tab).list == "# Runner 1\nnew  test\n"
}

test "the table has each test's file, from the last run to give one, and can be searched by it" {
  set_time_limit(120s)  // The preview needs Chromium, which can be slow.
  tab = open_pasted(moved_reports, 2)
  expect tab.texts(css("td:nth-child(1)")) == ["Cart::pays", "Cart::adds", "Mail::sends"]
  expect tab.texts(css("td:nth-child(8)")) == ["spec/pay.rb", "spec/cart.rb", "Mail"]
  tab.type(css("input[type=search]"), "cart.rb")
  wait(1s)
  expect tab.texts(css("td:nth-child(1)")) == ["Cart::adds"]
}
