import test_tabs { BrowserTab, css, role }
import ../helpers { bar, open_with, small_suite, totals }
import ../suite { Suite }

with test_tabs

fn pick(tab: BrowserTab, names: [Str]) {
  for name in names {
    tab.type("Next test", name)
    tab.click(role(:option, name))
  }
}

test "tests that are put in order share a runner, until the order is removed" {
  tab = open_with(small_suite())
  tab.click("Required order (0)")
  tab.click("Add an order")
  pick(tab, ["e2e/pay"])
  expect tab.is_disabled("Save")
  pick(tab, ["db/query"])
  tab.click("Save")
  expect tab.texts(css(".chain")) == ["e2e/pay → db/query"]
  expect [bar(tab, 1), bar(tab, 2)].has(["Database", "query", "pay"])
  tab.click("Remove order 1")
  expect totals(tab) == ["1m 30s", "1m 30s"]
}

test "an order that contradicts the others can't be saved, but one can be reversed" {
  tab = open_with(Suite { ..small_suite(), chains: [["lint", "db/load"]] })
  tab.click("Required order (1)")
  tab.click("Add an order")
  pick(tab, ["db/load", "lint"])
  expect tab.is_disabled("Save") and tab.screen().contains("run before itself")
  tab.click("Cancel")

  tab.click("Edit order 1")
  tab.click("Leave out lint")
  pick(tab, ["lint"])
  tab.click("Save")
  expect tab.texts(css(".chain")) == ["db/load → lint"]
}

test "a test can be moved to another place in its order" {
  tab = open_with(Suite { ..small_suite(), chains: [["lint", "db/load"]] })
  tab.click("Required order (1)")
  tab.click("Edit order 1")
  tab.focus("Move lint")
  for key in ["space", "down", "space"] { tab.press(key) }
  tab.click("Save")
  expect tab.texts(css(".chain")) == ["db/load → lint"]
}
