import test_tabs
import ../helpers { open_with, small_suite }
import ../suite { Suite }

test "both exports have each runner's tests in their required order" with test_tabs {
  tab = open_with(Suite { ..small_suite(), chains: [["db/query", "db/load"]] })
  tab.click("Export")
  tab.click("Download")
  tab.click("JSON")
  tab.click("Download")
  [list, encoded] = tab.downloads() else panic("there should be two files")
  expect list.text()
    == "# Runner 1, with Database\ndb/query\ndb/load\n\n# Runner 2\ne2e/pay\nlint\nunit/math\n"
  expect encoded.name == "split.json"
  expect encoded.text().replace(" ", "").replace("\n", "")
    == `[{"runner":1,"setups":["Database"],"tests":["db/query","db/load"]},`
      + `{"runner":2,"setups":[],"tests":["e2e/pay","lint","unit/math"]}]`
}
