import test_tabs { BrowserTab, css, wait }
import ../helpers { bar, block, open_with, small_suite, three_file_suite }

with test_tabs

// Picks up a test from runner 2, and holds it over runner 1.
fn hold_over_first_runner() -> BrowserTab {
  tab = open_with(small_suite())
  tab.point_at(block("e2e/pay"), 10.0, 10.0)
  tab.pointer_down()
  tab.point_at(css("#chart"), 300.0, 20.0)
  wait(100ms)
  expect tab.is_visible("Pin e2e/pay to runner 1")
  tab
}

test "a test that's dropped on a runner is pinned there" {
  tab = hold_over_first_runner()
  tab.pointer_up()
  expect tab.texts(css(".pin")) == ["e2e/pay on runner 1"] and bar(tab, 1).has("pay")
  expect tab.count(css("dialog, .layer")) == 0
}

test "Escape, or letting go outside the chart, pins nothing" {
  tab = hold_over_first_runner()
  if each(true, false) { tab.press("escape") } else { tab.point_at(css("h1"), 5.0, 5.0) }
  tab.pointer_up()
  expect tab.count(css(".pin, dialog, .layer")) == 0
}

test "a file that's dropped on a runner pins its first test, in place of its other pins" {
  set_time_limit(120s)  // Dragging needs Chromium, which can be slow.
  var suite = three_file_suite()
  suite.pins = Map.of_pairs([("a.py::x", 0), ("a.py::y", 1)])
  tab = open_with(suite)
  expect bar(tab, 2) == ["a.py"]
  tab.point_at(block("a.py"), 10.0, 10.0)
  tab.pointer_down()
  tab.point_at(css("#chart"), 300.0, 20.0)
  wait(100ms)
  tab.pointer_up()
  expect tab.texts(css(".pin")) == ["a.py::x on runner 1"] and bar(tab, 1) == ["a.py"]
  expect tab.count(css("dialog, .layer")) == 0
}
