import json { Json }
import test_tabs { BrowserTab, css, open_tab }
import ../helpers {
  moved_reports, open_pasted, open_with, same_named_report, small_suite, three_file_suite, totals,
}
import ../suite { Suite }

test "both exports have each runner's tests in their required order" with test_tabs {
  tab = open_with(Suite { ..small_suite(), chains: [["db/query", "db/load"]] })
  tab.click("Export")
  tab.click("Download")
  tab.click("JSON")
  tab.click("Download")
  [list, encoded] = tab.downloads() else panic("there should be two files")
  expect list.text()
    == "# Runner 1, with Database\ndb/query\ndb/load\n\n# Runner 2\ne2e/pay\nlint\nunit/math\n"
  expect encoded.name == "split.json"
  expect encoded.text().replace(" ", "").replace("\n", "")
    == `[{"runner":1,"setups":["Database"],"tests":["db/query","db/load"]},`
      + `{"runner":2,"setups":[],"tests":["e2e/pay","lint","unit/math"]}]`
}

test "the dialog says when the list has had to quote a name" with test_tabs {
  (name, line) =
    each(("Cart#save", "Cart#save"), ("#save", `"#save"`), ("# Runner 2", `"# Runner 2"`))
  tab = open_with(Suite { added: Map.of_pairs([("{name}", none)]), runner_count: 1 })
  tab.click("Export")
  tab.click("Download")
  expect tab.downloads()[0].text() == "# Runner 1\n{line}\n"
  expect tab.is_visible(css("dialog .alert")) == (line != name)
  tab.click("JSON")
  expect not tab.is_visible(css("dialog .alert"))
}

data Job is Json { entries: List<Text> }

// Each runner's lines in the list, which the JSON's entries have to match, and the dialog's
// notices.
fn exported(tab: BrowserTab) -> (List<List<Text>>, List<Text>) {
  for label in ["Export", "Download", "JSON", "Download"] { tab.click(label) }
  notices = tab.texts(css("dialog .alert"))
  tab.click("Close")
  [.., list, encoded] = tab.downloads() else panic("there should be two files")
  lists = list.text().split_text("\n\n").list().map(part => part.lines()[1..].map(line => "{line}"))
  expect json.decode<List<Job>>(encoded.text()).map(job => job.entries) == lists
  (lists, notices)
}

test "by File, the list has each runner's files, after those that they depend on" with test_tabs {
  tab = open_with(three_file_suite())
  expect exported(tab) == ([["a.py"], ["b.py", "c.js"]], [])

  linked = open_with(Suite { ..three_file_suite(), chains: [["c.js", "a.py::y"]] })
  expect totals(linked) == ["2m 10s", "50s"]
  expect exported(linked) == ([["c.js", "a.py"], ["b.py"]], [])

  all = open_with(Suite {
    ..three_file_suite(),
    chains: [["c.js", "a.py::y"], ["a.py::x", "b.py::x"]],
  })

  expect totals(all) == ["3m 00s", "idle"]
  expect exported(all) == ([["c.js", "a.py", "b.py"], []], [])
}

test "a file whose name can't keep its orders is listed as its tests, and the dialog says why"
    with test_tabs {
  why = "A file's name alone can't keep an order between two of its own tests, or orders that lead from it through other files and back."
  tab = open_with(Suite { ..three_file_suite(), chains: [["a.py::y", "a.py::x"]] })
  expect exported(tab)
    == ([["a.py::y", "a.py::x"], ["b.py", "c.js"]], ["Listed test by test: a.py. {why}"])

  circle = open_with(Suite { ..three_file_suite(), chains: [["a.py::x", "b.py::x", "a.py::y"]] })
  expect totals(circle) == ["2m 30s", "30s"]
  expect exported(circle)
    == (
      [["a.py::x", "b.py::K::y", "b.py::x", "a.py::y"], ["c.js"]],
      ["Listed test by test: a.py, b.py. {why}"],
    )
}

test "the dialog warns of a listed test that has a file's name" with test_tabs {
  var suite = Suite { ..three_file_suite(), chains: [["a.py::x", "c.js", "a.py::y"]] }
  expect exported(open_with(suite)).1.size == 1
  suite.added["a.py"] = none
  expect exported(open_with(suite)).1[1].starts_with("Both a listed test and a file: a.py. ")
}

test "by File, the warning about quotes goes by the names that are listed" with test_tabs {
  (name, line) = each(("#a::x", `"#a"`), (`"a"::x`, `"\"a\""`), ("a::x\ty", "a"))
  tab = open_with(Suite {
    added: Map.of_pairs([("{name}", none)]),
    runner_count: 1,
    split_by: :file,
  })

  tab.click("Export")
  tab.click("Download")
  expect tab.downloads()[0].text() == "# Runner 1\n{line}\n"
  expect tab.is_visible(css("dialog .alert")) == (line != "a")
}

test "the files that reports give are exported after a reload, and go with their run"
    with test_tabs {
  set_time_limit(120s)
  tab = open_pasted(moved_reports, 1)
  tab.type("Split by", "File")
  tab.reload()
  expect exported(tab).0 == [["spec/cart.rb", "spec/pay.rb", "Mail"]]
  tab.click("Past runs (2)")
  tab.click("Remove Tue")
  expect exported(tab).0 == [["spec/old.rb", "spec/pay.rb"]]
}

test "same-named cases go with their own files" with test_tabs {
  set_time_limit(120s)
  tab = open_pasted(same_named_report, 2)
  tab.type("Split by", "File")
  expect totals(tab) == ["25s", "10s"] and exported(tab).0 == [["b.js"], ["a.js"]]
}

// The suite and both exports are from the last version that had no Split by.
test "a suite that was saved earlier opens on Test, with the exports that it had" with test_tabs {
  saved = `{"runs":[{"name":"Mon","times":{"b.py::x":30000,"a.py::y":40000,"a.py::x":60000,`
    + `"b.py::K::y":20000,"c.js":30000}},`
    + `{"name":"Tue","times":{"Cart::adds":10000,"b.py::x":50000,"c.js":35000}}],`
    + `"added":{"b.py::new":null},`
    + `"setups":[{"name":"Database","cost":10000,"tests":[],"patterns":["*::x"]}],`
    + `"chains":[["c.js","a.py::y"],["b.py::x","a.py::y"]],"pins":{"a.py::x":2},`
    + `"runner_count":3,"caution":"normal","tolerance":20,"is_example":false}`
  tab = open_tab("/")
  tab.store(:local, "suite", saved)
  tab.reload()
  expect tab.value("Split by") == "test"
  for label in ["Export", "Download", "JSON", "Download"] { tab.click(label) }
  [list, encoded] = tab.downloads() else panic("there should be two files")
  expect list.text()
    == "# Runner 1, with Database\nb.py::x\nc.js\na.py::y\n\n"
      + "# Runner 2\nb.py::K::y\nb.py::new\n\n# Runner 3, with Database\nCart::adds\na.py::x\n"
  expect encoded.text().replace(" ", "").replace("\n", "")
    == `[{"runner":1,"setups":["Database"],"tests":["b.py::x","c.js","a.py::y"]},`
      + `{"runner":2,"setups":[],"tests":["b.py::K::y","b.py::new"]},`
      + `{"runner":3,"setups":["Database"],"tests":["Cart::adds","a.py::x"]}]`
}
