import test_tabs { BrowserTab, role }
import ../helpers { open_with, small_suite, totals }
import ../suite { Suite }

with test_tabs

fn open_setups() -> BrowserTab {
  tab = open_with(Suite { ..small_suite(), runner_count: 1 })
  tab.click("Setups (1)")
  tab
}

test "a setup that's picked by a pattern and by a name is paid for once" {
  tab = open_setups()
  tab.click("Add a setup")
  tab.type("Name", "Cache")
  tab.type("How long it takes", "15")
  tab.type("Tests that need it", "db/*")
  tab.click(role(:option, "All that fit db/* (2)"))
  tab.type("Tests that need it", "lin")
  tab.click(role(:option, "lint"))
  tab.click("Save")
  expect totals(tab) == ["3m 15s"] and tab.is_visible("Needed by 3 tests, and paid for on 1 runner")
}

test "a setup can be renamed, retimed and removed" {
  tab = open_setups()
  tab.click("Edit Database")
  tab.type("Name", "Postgres")
  tab.type("How long it takes", "1m")
  tab.click("Save")
  expect totals(tab) == ["3m 20s"] and tab.is_visible("Setups (1)")
  tab.click("Remove Postgres")
  expect totals(tab) == ["2m 20s"] and tab.is_visible("No tests share a setup yet.")
}

test "a half-filled form says what it lacks, and leaves nothing behind" {
  tab = open_setups()
  tab.click("Add a setup")
  for (field, text, problem) in [
    ("Name", "Database", "Give the setup a name of its own."),
    ("Name", "Cache", "Give a time such as 45s or 1m 30s."),
    ("How long it takes", "5s", "Pick the tests that need it from the list."),
  ] {
    tab.type(field, text)
    tab.click("Save")
    expect tab.is_visible(problem)
  }

  tab.click("Cancel")
  tab.click("Add a setup")
  expect tab.value("Name") == "" and totals(tab) == ["3m 00s"]
}

test "a pattern that was typed but not picked isn't silently dropped" {
  tab = open_setups()
  tab.click("Edit Database")
  tab.type("Tests that need it", "unit/*")
  tab.press_in("Name", "enter")
  expect tab.is_visible("Pick the tests that need it from the list.")
}

test "a setup is said to be paid for only on the runners that need it" {
  tab = open_with(small_suite())
  tab.click("Setups (1)")
  expect tab.is_visible("Needed by 2 tests, and paid for on 1 runner")
  tab.click("One runner more")
  expect tab.is_visible("Needed by 2 tests, and paid for on 2 runners")
}
