import test_tabs { css, open_tab, role }
import ./helpers { add_paste, bar, exported, open_with, small_suite, totals }

with test_tabs

test "a first visit shows the example, with every test drawn once" {
  tab = open_tab("/")
  expect totals(tab).size == 6
  expect tab.count(css(".block:not(.setup)")) == 36
}

test "README's example gives the figures and the export that it shows" {
  set_time_limit(120s)  // The preview needs Chromium, which can be slow.
  tab = open_tab("/")
  add_paste(tab, """
    # Mon
    api/orders.test.ts 40s
    api/users.test.ts 20s
    e2e/login.spec.ts 20s
    e2e/pay.spec.ts 50s
    unit/money.test.ts 10s
    # Tue
    api/orders.test.ts 40s
    api/users.test.ts 20s
    e2e/login.spec.ts 20s
    e2e/pay.spec.ts 1m 30s
    unit/money.test.ts 10s
    """)

  for label in ["Setups (0)", "Add a setup"] { tab.click(label) }
  tab.type("Name", "Database")
  tab.type("How long it takes", "30s")
  tab.type("Tests that need it", "api/*")
  tab.click(role(:option, "All that fit api/* (2)"))
  for label in ["Save", "Required order (0)", "Add an order"] { tab.click(label) }
  for name in ["e2e/login.spec.ts", "e2e/pay.spec.ts"] {
    tab.type("Next test", name)
    tab.click(role(:option, name))
  }

  tab.click("Save")
  tab.type("Runners", "2")
  tab.press("enter")
  expect totals(tab) == ["1m 40s", "1m 30s"]
  expect tab.texts(css(".figure")) == ["1m 45s", "1m 50s", "1 of 2", "3m 10s"]
  expect tab.texts(css(".replay:first-child .verdict")) == ["Runner 1 lagged by 30s."]
  expect tab.texts(css(".saving"))[2..4] == ["saves 15s", "no saving"]
  expect exported(tab).list
    == "# Runner 1, with Database\napi/orders.test.ts\napi/users.test.ts\nunit/money.test.ts\n\n"
      + "# Runner 2\ne2e/login.spec.ts\ne2e/pay.spec.ts\n"
}

test "clearing everything can be undone and redone" {
  tab = open_with(small_suite())
  expect tab.is_disabled("Undo")
  tab.click("More")
  tab.click("Clear everything")
  expect tab.is_visible("How many runners does your suite need?")
  tab.press("ctrl+z")
  expect totals(tab) == ["1m 30s", "1m 30s"]
  tab.click("Redo")
  tab.click("See an example")
  expect totals(tab).size == 6
}

test "a change in another tab is shown, and Undo can't erase it" {
  tab = open_with(small_suite())
  tab.click("One runner more")
  other = open_tab("/")
  other.click("One runner more")
  expect totals(tab).size == 4 and tab.is_disabled("Undo")
}

test "the page says when what was saved can't be read" {
  tab = open_tab("/")
  tab.store(:local, "suite", `{"chains":[["a","b","a"]]}`)
  tab.reload()
  expect tab.screen().contains("couldn't be read") and totals(tab).size == 6
}

test "the page goes on working when there's no room to save" {
  tab = open_with(small_suite())
  tab.set_storage_full(true)
  tab.click("One runner more")
  tab.click("One runner more")
  expect totals(tab).size == 4
}

test "the page fits a phone" {
  tab = open_tab("/")
  tab.resize(360, 800)
  expect not tab.overflows_horizontally(css("html"))
  expect not tab.overflows_horizontally(css(".options"))
}

test "nothing that's clicked or typed at random breaks the page" {
  set_time_limit(120s)  // It takes 80 steps in Chromium.
  open_with(small_suite()).run_random_steps(80)
}

test "the keyboard can reach everything that has a tooltip" {
  var suite = small_suite()
  suite.runner_count = 1
  suite.added = Map.of_pairs([("a/new", 100), ("a/newer", 200)])
  tab = open_with(suite)
  expect [".swing", ".setup", ".many"].all(kind => tab.count(css("{kind}[data-tip]")) == 1)
  expect tab.count(css("[data-tip]:not(button, [tabindex='0'])")) == 0
}
