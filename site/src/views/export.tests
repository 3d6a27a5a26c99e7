import test_tabs { css }
import ../helpers { open_with, small_suite }
import ../suite { Suite }

test "both exports have each runner's tests in their required order" with test_tabs {
  tab = open_with(Suite { ..small_suite(), chains: [["db/query", "db/load"]] })
  tab.click("Export")
  tab.click("Download")
  tab.click("JSON")
  tab.click("Download")
  [list, encoded] = tab.downloads() else panic("there should be two files")
  expect list.text()
    == "# Runner 1, with Database\ndb/query\ndb/load\n\n# Runner 2\ne2e/pay\nlint\nunit/math\n"
  expect encoded.name == "split.json"
  expect encoded.text().replace(" ", "").replace("\n", "")
    == `[{"runner":1,"setups":["Database"],"tests":["db/query","db/load"]},`
      + `{"runner":2,"setups":[],"tests":["e2e/pay","lint","unit/math"]}]`
}

test "the dialog says when the list has had to quote a name" with test_tabs {
  (name, line) =
    each(("Cart#save", "Cart#save"), ("#save", `"#save"`), ("# Runner 2", `"# Runner 2"`))
  tab = open_with(Suite { added: Map.of_pairs([("{name}", none)]), runner_count: 1 })
  tab.click("Export")
  tab.click("Download")
  expect tab.downloads()[0].text() == "# Runner 1\n{line}\n"
  expect tab.is_visible(css("dialog .alert")) == (line != name)
  tab.click("JSON")
  expect not tab.is_visible(css("dialog .alert"))
}
