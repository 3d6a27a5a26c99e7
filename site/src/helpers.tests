import json { Json }
import test_tabs { BrowserTab, css, open_blank_tab, open_tab }
import ./durations { Millis }
import ./namesakes
import ./pasted
import ./suite { Run, Setup, Suite, links_of }

// A run whose times are given in seconds.
pub fn run_of(name: Str, seconds: [(Str, Int)]) -> Run {
  var run = Run { name }
  for (test, time) in seconds { run.times[test] = time * 1000 }
  run
}

// A suite whose splits can be worked out by hand. On two runners, one gets the database and its two
// tests, and the other gets the rest, which is 90s each.
pub fn small_suite() -> Suite {
  steady = [("db/load", 30), ("db/query", 20), ("lint", 10), ("unit/math", 20)]
  Suite {
    runs: [
      run_of("Mon", steady + [("e2e/pay", 30)]),
      run_of("Tue", steady + [("e2e/pay", 60)]),
      run_of("Wed", steady + [("e2e/pay", 90)]),
    ],
    setups: [Setup { name: "Database", cost: 40_000, patterns: ["db/*"] }],
    runner_count: 2,
    caution: :off,
  }
}

pub type Letter = a | b | c | d | e | f
pub type Few = Int where 1 <= it <= 5

pub type Step =
  | add_run(List<(Letter, Millis?)>)
  | add_test(Letter)
  | add_setup(Millis, List<Letter>)
  | link(Letter, Letter)
  | pin(Letter, Few)
  | remove(Letter)

pub fn suite_after(steps: [Step], take start: Suite = Suite {}) -> Suite {
  var suite = start
  for at, step in steps {
    match step {
      :add_run(times) =>
        suite.add_run(Run { name: "", times: Map.of(times, ((test, time)) => (test.name, time)) })
      :add_test(test) => suite.added[test.name] = none
      :add_setup(cost, tests) =>
        suite.setups.push(Setup { name: "{at}", cost, tests: tests.map(test => test.name) })
      :link(earlier, later) =>
        suite.chains = suite.chains_with([earlier.name, later.name], none) else continue
      :pin(test, runner) => suite.pin(test.name, runner - 1)
      :remove(test) => suite.remove_test(test.name)
    }
  }

  suite
}

pub type Source = one | two | three | four

// A suite that's split by file, with these tests in these files. Any other test is its own file.
pub fn filed_suite(files: [(Letter, Source)], steps: [Step]) -> Suite {
  run = Run {
    name: "filed",
    times: Map.of(files, ((test, _)) => (test.name, 1000)),
    files: Map.of(files, ((test, file)) => (test.name, file.name)),
  }

  suite_after(steps, start: Suite { runs: [run], split_by: :file })
}

// The files that one order or more lead to from `start`, found the slow way.
pub fn files_after(suite: Suite, start: Str, both_ways: Bool = false) -> Set<Text> {
  var found = Set<Text>()
  for _ in Letter.all {
    for link in links_of(suite.chains) {
      (from, to) = (suite.file_of(link.earlier), suite.file_of(link.later))
      if from == start or found.has(from) { found.add(to) }
      if both_ways and (to == start or found.has(to)) { found.add(from) }
    }
  }

  found
}

// Adds the runs in `text` as the page does.
pub fn after_paste(suite: Suite, text: Str) -> Suite {
  found = pasted.read(text)
  namesakes.with_runs(suite, found.runs, found.told_apart)
}

pub fn open_with(suite: Suite) -> BrowserTab { open_saved(json.encode(suite)) }

// Opens the page with this text in the browser's storage.
pub fn open_saved(text: Str) -> BrowserTab {
  tab = open_blank_tab()
  tab.store(:local, "suite", text)
  tab.visit("/")
  tab
}

// Opens Add runs and pastes `text`. The simulated browser can't draw the preview, so this moves a
// test to Chromium, where on a busy machine it may need more than the usual 30s.
pub fn paste(tab: BrowserTab, text: Str) {
  tab.click("Add runs")
  tab.type("Timings", text)
}

pub fn add_paste(tab: BrowserTab, text: Str) {
  paste(tab, text)
  tab.click(css("dialog .primary"))
}

// Opens the page with the runs in `text` in place of the example.
pub fn open_pasted(text: Str, runner_count: Int) -> BrowserTab {
  tab = open_tab("/")
  add_paste(tab, text)
  tab.type("Runners", "{runner_count}")
  tab.press("enter")
  tab
}

// One runner's part of the JSON, as a CI job would read it. Only a split by File has `entries`.
pub data Job is Json { runner: Int, setups: List<Text>, tests: List<Text>, entries: List<Text>? }

// The two files that the Export dialog downloads, and the notices that it shows with each.
pub data Exported { list: Text, json: Text, list_notices: List<Text>, json_notices: List<Text> }

pub fn exported(tab: BrowserTab) -> Exported {
  for label in ["Export", "Download"] { tab.click(label) }
  list_notices = tab.texts(css("dialog .alert"))
  for label in ["JSON", "Download"] { tab.click(label) }
  json_notices = tab.texts(css("dialog .alert"))
  tab.click("Close")
  [.., list, encoded] = tab.downloads() else panic("there should be two files")
  expect list.name == "split.txt" and encoded.name == "split.json"
  Exported { list: list.text(), json: encoded.text(), list_notices, json_notices }
}

pub fn Exported.json_without_spaces(self) -> Text { @json.replace(" ", "").replace("\n", "") }

// Each runner's lines in a list by File, which the JSON's entries have to match.
pub fn Exported.entries(self) -> List<List<Text>> {
  lists = @list.split_text("\n\n").list().map(part => part.lines()[1..].map(line => "{line}"))
  expect json.decode<List<Job>>(@json).map(job => job.entries) == lists.map(lines => some(lines))
  lists
}

// The typical wait, the longest wait and the lag count.
pub fn figures(tab: BrowserTab) -> List<Text> { tab.texts(css(".figure"))[..3] }

pub fn totals(tab: BrowserTab) -> List<Text> { tab.texts(css(".lane-total")) }

// The titles of the blocks in a runner's bar, with its setups first and then by the tests' names.
pub fn bar(tab: BrowserTab, runner: Int) -> List<Text> {
  tab.texts(css("[data-runner='{runner}'] .title"))
}

pub fn block(test: Str) -> Text { css(".block[data-tip^='{test} ·']") }

pub fn style_of(tab: BrowserTab, selector: Str) -> Text {
  tab.attribute(css(selector), "style") else ""
}

// What a report or a failed test may quote. In a paste of plain lines, each would mean something.
pub table Quote | text: Str {
  heading       | "# seeding"
  bare_heading  | "#"
  comment       | "    # wait 5"
  timing        | "ghost 5s"
  row           | "ghost,1,2"
  duration      | "5.00s call t.py::ghost"
  go_start      | "=== RUN   TestGhost"
  go_result     | "--- PASS: TestGhost (5.00s)"
  summary       | "Time: 5 s"
  blank         | ""
  html          | "<p><!-- cut"
  suite_start   | "<testsuite>"
  case          | `<testcase name="ghost" time="5"/>`
  skipped       | "<skipped/>"
  suite_end     | "</testcase></testsuite></testsuites>"
}

// Cart::adds has moved to another file since Monday, and Tuesday gives no file for the others.
pub const moved_reports = """
  # Mon
  <testsuite name="s" file="spec/old.rb">
  <testcase classname="Cart" name="adds" time="10"/>
  <testcase classname="Cart" name="pays" file="spec/pay.rb" time="20"/>
  </testsuite>
  # Tue
  <testsuites>
  <testsuite name="s" file="spec/cart.rb">
  <testcase classname="Cart" name="adds" time="10"/>
  </testsuite>
  <testsuite name="t">
  <testcase classname="Cart" name="pays" time="20"/>
  <testcase classname="Mail" name="sends" time="5"/>
  </testsuite>
  </testsuites>
  """

pub const same_named_report = """
  <testsuite name="s">
  <testcase classname="test" name="works" file="a.js" time="10"/>
  <testcase classname="test" name="works" file="b.js" time="20"/>
  <testcase classname="test" name="ends" file="b.js" time="5"/>
  </testsuite>
  """

pub const both_namesakes = """
  # Mon
  <testsuite><testcase classname="test" name="works" file="a.js" time="10"/><testcase classname="test" name="works" file="b.js" time="20"/></testsuite>
  """

pub const one_namesake = """
  # Retry
  <testsuite><testcase classname="test" name="works" file="b.js" time="20"/></testsuite>
  """

// By Test, two runners have 90s each. By File, a.py has 100s, b.py has 50s and c.js has 30s.
pub const three_files = """
  a.py::x 60s
  a.py::y 40s
  b.py::x 30s
  b.py::K::y 20s
  c.js 30s
  """

pub fn three_file_suite() -> Suite {
  after_paste(Suite { runner_count: 2, split_by: :file }, three_files)
}

// pay is pinned, erratic and ordered, login is just ordered, and new is an estimate of 60s.
pub fn marked_suite() -> Suite {
  runs = "test,Mon,Tue\ne2e/login.spec.ts,20,20\ne2e/pay.spec.ts,30,90"
  Suite {
    ..after_paste(Suite { runner_count: 1 }, runs),
    added: Map.of_pairs([("e2e/new.spec.ts", none)]),
    chains: [["e2e/login.spec.ts", "e2e/pay.spec.ts"]],
    pins: Map.of_pairs([("e2e/pay.spec.ts", 0)]),
  }
}
