import test_tabs { BrowserTab, css }
import ../helpers { bar, block, open_with, run_of, three_file_suite, totals }
import ../suite { Setup }

with test_tabs

fn tips(tab: BrowserTab, tips: [Str]) -> Bool {
  tips.all(tip => tab.count(css(".block[data-tip='{tip}']")) == 1)
}

// Each test's name, labels and time.
fn listed(tab: BrowserTab) -> List<Text> { tab.texts(css(".labeled > *, dialog tbody td + td")) }

test "a file that holds an estimate is labeled, and its list says which test that is" {
  var suite = three_file_suite()
  suite.added["b.py::new"] = none
  suite.setups.push(Setup { name: "Database", cost: 10_000, patterns: ["*::x"] })
  tab = open_with(suite)
  expect bar(tab, 1) == ["Database", "a.py"] and bar(tab, 2) == ["Database", "b.py", "c.js"]
  expect tips(tab, ["a.py · 1m 40s", "b.py · 1m 20s (holds an estimate)", "c.js · 30s"])
  expect tab.texts(css(".estimate .time")) == ["est. 1m 20s"]
  expect totals(tab) == ["1m 50s", "2m 00s"]
  expect tab.texts(css(".figure"))[3] == "3m 50s" and tab.is_visible("with 20s of setup")

  tab.click(block("b.py"))
  expect listed(tab) == ["b.py::K::y", "20s", "b.py::new", "Estimate", "est. 30s", "b.py::x", "30s"]
  tab.click(css("dialog .link", text: "b.py::new"))
  expect tab.has_text(css(".about"), "estimated at 30s") and tab.count(css("dialog")) == 1
  tab.click("Done")
  expect tab.count(css("dialog")) == 0
}

test "a file is marked if any of its tests is, and has its time in the picked run" {
  var suite = three_file_suite()
  suite.add_run(run_of("Tue", [("a.py::y", 80), ("b.py::x", 30), ("b.py::K::y", 20), ("c.js", 30)]))
  suite.chains = [["c.js", "b.py::x"]]
  suite.pin("b.py::x", 1)
  tab = open_with(suite)
  marks = ["a.py", "b.py", "c.js"].map(file => tab.count(css("[data-tip^='{file} ·'] svg")))
  expect marks == [1, 2, 1] and tab.texts(css(".pinned .title")) == ["b.py"]
  expect tips(tab, ["a.py · 2m 00s"])
  tab.click(block("b.py"))
  expect listed(tab) == ["b.py::K::y", "20s", "b.py::x", "Runs in order", "Pinned", "30s"]
  tab.click("Done")

  // Tuesday didn't time a.py::x.
  tab.click(css(".run-name", text: "Tue"))
  expect tips(tab, ["a.py · 2m 20s (holds an estimate)", "b.py · 50s"])
  tab.click(block("a.py"))
  expect listed(tab) == ["a.py::x", "Estimate", "est. 1m 00s", "a.py::y", "Erratic", "1m 20s"]
}
