import test_tabs { BrowserTab, css, open_tab }
import ../helpers {
  after_paste, exported, figures, moved_reports, open_pasted, open_saved, open_with,
  same_named_report, small_suite, three_file_suite, totals,
}
import ../suite { Setup, Suite }

with test_tabs

test "both exports have each runner's tests in their required order" {
  tab = open_with(Suite { ..small_suite(), chains: [["db/query", "db/load"]] })
  found = exported(tab)
  expect found.list
    == "# Runner 1, with Database\ndb/query\ndb/load\n\n# Runner 2\ne2e/pay\nlint\nunit/math\n"
  expect found.json_without_spaces()
    == `[{"runner":1,"setups":["Database"],"tests":["db/query","db/load"]},`
      + `{"runner":2,"setups":[],"tests":["e2e/pay","lint","unit/math"]}]`
}

test "the dialog says when the list has had to quote a name" {
  (name, line) =
    each(("Cart#save", "Cart#save"), ("#save", `"#save"`), ("# Runner 2", `"# Runner 2"`))
  tab = open_with(Suite { added: Map.of_pairs([("{name}", none)]), runner_count: 1 })
  found = exported(tab)
  expect found.list == "# Runner 1\n{line}\n"
  expect found.list_notices.is_empty() == (line == name) and found.json_notices.is_empty()
}

// What a split by File lists for each runner, and what the dialog says of that.
fn entries_and_notices(tab: BrowserTab) -> (List<List<Text>>, List<Text>) {
  found = exported(tab)
  (found.entries(), found.json_notices)
}

test "by File, the list has each runner's files, after those that they depend on" {
  tab = open_with(three_file_suite())
  expect entries_and_notices(tab) == ([["a.py"], ["b.py", "c.js"]], [])

  linked = open_with(Suite { ..three_file_suite(), chains: [["c.js", "a.py::y"]] })
  expect totals(linked) == ["2m 10s", "50s"]
  expect entries_and_notices(linked) == ([["c.js", "a.py"], ["b.py"]], [])

  all = open_with(Suite {
    ..three_file_suite(),
    chains: [["c.js", "a.py::y"], ["a.py::x", "b.py::x"]],
  })

  expect totals(all) == ["3m 00s", "idle"]
  expect entries_and_notices(all) == ([["c.js", "a.py", "b.py"], []], [])
}

test "a file whose name can't keep its orders is listed as its tests, and the dialog says why" {
  why = "A file's name alone can't keep an order between two of its own tests, or orders that lead from it through other files and back."
  tab = open_with(Suite { ..three_file_suite(), chains: [["a.py::y", "a.py::x"]] })
  expect entries_and_notices(tab)
    == ([["a.py::y", "a.py::x"], ["b.py", "c.js"]], ["Listed test by test: a.py. {why}"])

  circle = open_with(Suite { ..three_file_suite(), chains: [["a.py::x", "b.py::x", "a.py::y"]] })
  expect totals(circle) == ["2m 30s", "30s"]
  expect entries_and_notices(circle)
    == (
      [["a.py::x", "b.py::K::y", "b.py::x", "a.py::y"], ["c.js"]],
      ["Listed test by test: a.py, b.py. {why}"],
    )
}

test "the dialog warns of a listed test that has a file's name" {
  var suite = Suite { ..three_file_suite(), chains: [["a.py::x", "c.js", "a.py::y"]] }
  expect entries_and_notices(open_with(suite)).1.size == 1
  suite.added["a.py"] = none
  expect entries_and_notices(open_with(suite)).1[1]
    .starts_with("Both a listed test and a file: a.py. ")
}

test "by File, the warning about quotes goes by the names that are listed" {
  (name, line) = each(("#a::x", `"#a"`), (`"a"::x`, `"\"a\""`), ("a::x\ty", "a"))
  tab = open_with(Suite {
    added: Map.of_pairs([("{name}", none)]),
    runner_count: 1,
    split_by: :file,
  })

  found = exported(tab)
  expect found.list == "# Runner 1\n{line}\n"
  expect found.list_notices.is_empty() == (line == "a")
}

test "the files that reports give are exported after a reload, and go with their run" {
  set_time_limit(120s)  // The preview needs Chromium, which can be slow.
  tab = open_pasted(moved_reports, 1)
  tab.type("Split by", "File")
  tab.reload()
  expect exported(tab).entries() == [["spec/cart.rb", "spec/pay.rb", "Mail"]]
  tab.click("Past runs (2)")
  tab.click("Remove Tue")
  expect exported(tab).entries() == [["spec/old.rb", "spec/pay.rb"]]
}

test "same-named cases go with their own files" {
  set_time_limit(120s)  // The preview needs Chromium, which can be slow.
  tab = open_pasted(same_named_report, 2)
  tab.type("Split by", "File")
  expect totals(tab) == ["25s", "10s"] and exported(tab).entries() == [["b.js"], ["a.js"]]
}

// The suite and both exports are from the last version that had no Split by.
test "a suite that was saved earlier opens on Test, with the exports that it had" {
  saved = `{"runs":[{"name":"Mon","times":{"b.py::x":30000,"a.py::y":40000,"a.py::x":60000,`
    + `"b.py::K::y":20000,"c.js":30000}},`
    + `{"name":"Tue","times":{"Cart::adds":10000,"b.py::x":50000,"c.js":35000}}],`
    + `"added":{"b.py::new":null},`
    + `"setups":[{"name":"Database","cost":10000,"tests":[],"patterns":["*::x"]}],`
    + `"chains":[["c.js","a.py::y"],["b.py::x","a.py::y"]],"pins":{"a.py::x":2},`
    + `"runner_count":3,"caution":"normal","tolerance":20,"is_example":false}`
  tab = open_saved(saved)
  expect tab.value("Split by") == "test"
  found = exported(tab)
  expect found.list
    == "# Runner 1, with Database\nb.py::x\nc.js\na.py::y\n\n"
      + "# Runner 2\nb.py::K::y\nb.py::new\n\n# Runner 3, with Database\nCart::adds\na.py::x\n"
  expect found.json_without_spaces()
    == `[{"runner":1,"setups":["Database"],"tests":["b.py::x","c.js","a.py::y"]},`
      + `{"runner":2,"setups":[],"tests":["b.py::K::y","b.py::new"]},`
      + `{"runner":3,"setups":["Database"],"tests":["Cart::adds","a.py::x"]}]`
  tab.click("Export")
  expect not tab.is_checked("Slowest first")
}

const uneven_files = """
  a.py::x 10s
  a.py::y 40s
  b.py::x 30s
  b.py::y 30s
  c.js 55s
  """

fn uneven_suite() -> Suite { after_paste(Suite { runner_count: 1 }, uneven_files) }

fn switch_slowest_first(tab: BrowserTab) {
  for label in ["Export", "Slowest first", "Close"] { tab.click(label) }
}

test "Slowest first orders both exports, is kept after a reload, and can be unticked" {
  set_time_limit(120s)  // The preview needs Chromium, which can be slow.
  tab = open_pasted(uneven_files, 1)
  before = exported(tab)
  expect before.list == "# Runner 1\na.py::x\na.py::y\nb.py::x\nb.py::y\nc.js\n"
  expect figures(tab)[0] == "2m 45s"

  switch_slowest_first(tab)
  after = exported(tab)
  expect after.list == "# Runner 1\nc.js\na.py::y\nb.py::x\nb.py::y\na.py::x\n"
  expect after.json_without_spaces()
    == `[{"runner":1,"setups":[],"tests":["c.js","a.py::y","b.py::x","b.py::y","a.py::x"]}]`
  expect figures(tab)[0] == "2m 45s"

  tab.reload()
  expect exported(tab) == after
  tab.click("Export")
  expect tab.is_checked("Slowest first")
  tab.click("Slowest first")
  tab.click("Close")
  expect exported(tab) == before
}

test "what's shown and copied follows the box at once" {
  tab = open_with(uneven_suite())
  tab.click("Export")
  tab.click(each("Plain list", "JSON"))
  for label in ["Slowest first", "Copy code", "Download"] { tab.click(label) }
  text = tab.downloads()[0].text()
  expect text.find_bytes("c.js") is some(at) and not text[..at].contains(".py")
  expect tab.copied() == text
  expect tab.texts(css("dialog pre"))[0].words().list() == text.words().list()
}

test "ticking the box changes nothing else on the page, and Undo takes it back" {
  tab = open_tab("/")
  (page, before) = (tab.texts(css("main")), exported(tab))
  switch_slowest_first(tab)
  expect tab.texts(css("main")) == page and exported(tab).list != before.list
  tab.click("Undo")
  expect exported(tab) == before
}

test "by File, the slowest files come first, and the JSON's tests follow them" {
  tab = open_with(Suite { ..uneven_suite(), split_by: :file })
  switch_slowest_first(tab)
  found = exported(tab)
  expect found.list == "# Runner 1\nb.py\nc.js\na.py\n"
  expect found.json_without_spaces()
    == `[{"runner":1,"setups":[],"tests":["b.py::x","b.py::y","c.js","a.py::x","a.py::y"],`
      + `"entries":["b.py","c.js","a.py"]}]`
}

test "each runner's files are sorted by themselves, and an idle one has just its heading" {
  tab = open_with(Suite { ..uneven_suite(), split_by: :file, runner_count: 2 })
  expect exported(tab).entries() == [["b.py"], ["a.py", "c.js"]] and figures(tab)[0] == "1m 45s"
  switch_slowest_first(tab)
  expect exported(tab).entries() == [["b.py"], ["c.js", "a.py"]] and figures(tab)[0] == "1m 45s"
  for _ in 0..2 { tab.click("One runner more") }
  expect exported(tab).list
    == "# Runner 1\nb.py\n\n# Runner 2\nc.js\n\n# Runner 3\na.py\n\n# Runner 4\n"
}

test "an estimate counts toward the slowest, and a setup doesn't" {
  tab = open_with(Suite {
    ..uneven_suite(),
    added: Map.of_pairs([("a.py::new", none)]),
    setups: [Setup { name: "Database", cost: 60_000, patterns: ["b.py::*"] }],
  })

  switch_slowest_first(tab)
  expect exported(tab).list
    == "# Runner 1, with Database\nc.js\na.py::new\na.py::y\nb.py::x\nb.py::y\na.py::x\n"
  tab.type("Split by", "File")
  expect exported(tab).entries() == [["a.py", "b.py", "c.js"]]
}

test "the slowest go by their exact averages, whichever run is picked" {
  runs = "# Mon\np 10s\nq 30s\nr 61.2s\ns 61.4s\n# Tue\np 40s\nq 30s\nr 61.2s\ns 61.4s"
  tab = open_with(after_paste(Suite { runner_count: 1 }, runs))
  switch_slowest_first(tab)
  expect exported(tab).list == "# Runner 1\ns\nr\nq\np\n"
  tab.click(css(".run-name", text: "Tue"))
  expect tab.is_visible("Back to averages") and exported(tab).list == "# Runner 1\ns\nr\nq\np\n"
}

test "a required order outranks Slowest first, and the dialog says so" {
  note = "Your required orders hold either way, so whatever a slow test depends on comes before it."
  free = open_with(Suite { ..uneven_suite(), is_slowest_first: true })
  free.click("Export")
  expect not free.is_visible(note)

  tab = open_with(Suite { ..uneven_suite(), chains: [["a.py::x", "c.js"]] })
  tab.click("Export")
  tab.click("Slowest first")
  expect tab.is_visible(note)
  tab.click("Close")
  expect exported(tab).list == "# Runner 1\na.py::x\nc.js\na.py::y\nb.py::x\nb.py::y\n"
  tab.type("Split by", "File")
  expect exported(tab).entries() == [["b.py", "a.py", "c.js"]]
}
