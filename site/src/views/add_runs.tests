import test_tabs { css, open_tab }
import ../helpers {
  add_paste, after_paste, bar, both_namesakes, figures, one_namesake, open_pasted, open_saved,
  open_with, paste, run_of, same_named_report, small_suite, totals,
}
import ../suite { Setup, Suite }

with test_tabs

// The draft, and what becomes of the example.

test "Escape keeps a draft, and Cancel discards it" {
  tab = open_with(small_suite())
  paste(tab, "a 1s")
  tab.press_in("Cancel", "escape")
  tab.click("Add runs")
  expect tab.value("Timings") == "a 1s"
  tab.click("Cancel")
  tab.click("Add runs")
  expect tab.value("Timings") == ""
}

test "pasted runs take the example's place" {
  tab = open_tab("/")
  paste(tab, "# Mon\na 10s\nb 1m\n# Tue\na 30s")
  expect tab.texts(css("dialog tbody td"))
    == ["b", "Mon", "1m 00s", "a", "Tue", "30s", "a", "Mon", "10s"]
  tab.click("Add 2 runs")
  expect totals(tab).sorted() == ["1m 00s", "20s", "idle", "idle"]
  expect tab.texts(css(".run-name")) == ["Mon", "Tue"]
}

test "a test that was added to the example outlasts it" {
  tab = open_tab("/")
  tab.type("A test with no history", "mine")
  tab.click("Add test")
  tab.type("Your own guess", "7s")
  tab.click("Done")
  paste(tab, "a 10s")
  tab.click("Add 1 run")
  expect totals(tab).sorted() == ["10s", "7s", "idle", "idle"]
}

test "once the example has been kept, it isn't offered up again" {
  tab = open_tab("/")
  paste(tab, "a 10s")
  tab.click("Replace the example")
  tab.click("Add 1 run")
  expect tab.count(css(".run-name")) == 9
  tab.click("Add runs")
  expect tab.value("Timings") == "" and not tab.is_visible("Replace the example")
}

// The warnings.

test "lines that weren't understood, and times that were added up, are pointed out" {
  tab = open_with(small_suite())
  paste(tab, "hello")
  expect tab.is_disabled("Add 0 runs")
  tab.type("Timings", "a 1s\nwhat?\na 2s")
  expect tab.screen()
    .contains("1 line with no test and time will be left out. The first is line 2.")
  expect tab.screen().contains("several times for 1 test, such as a,")
}

test "a line that may have been misread is kept, with a warning" {
  tab = open_with(small_suite())
  paste(tab, "a 1s\n5s retries 3\nwhat?")
  expect tab.texts(css("dialog tbody td:first-child")) == ["5s retries", "a"]
  expect tab.texts(css("dialog .warning")) == [
    "1 line with no test and time will be left out. The first is line 3.",
    "1 line could be read in more than one way, so check the names below. The first is line 2.",
  ]
}

test "a line that's left out of a dropped file can be found" {
  tab = open_with(small_suite())
  tab.add_file("mon.txt", "text/plain", "a 1s\nPASS b".bytes)
  tab.click("Add runs")
  tab.drop_files(css(".drop-zone"), ["mon.txt"])
  expect tab.texts(css("dialog .warning"))
    == ["1 line with no test and time will be left out. The first is line 2 of mon.txt."]
}

test "each warning points to its first line, whichever sources have such lines" {
  set_time_limit(120s)  // The preview needs Chromium, which can be slow.
  first = each(0..3)
  sources =
    List.filled_by(3, at => "t{at} 1s{if at >= first { "\nwhat?\n5s retries 3" } else { "" }}")
  tab = open_with(small_suite())
  tab.add_file("mon.txt", "text/plain", sources[1].bytes)
  tab.add_file("tue.txt", "text/plain", sources[2].bytes)
  paste(tab, sources[0])
  tab.drop_files(css(".drop-zone"), ["mon.txt", "tue.txt"])
  place = ["", " of mon.txt", " of tue.txt"][first]
  expect tab.texts(css("dialog .warning")).map(text => "{text.cut_text(". ").1 else ""}")
    == ["The first is line 2{place}.", "The first is line 3{place}."]
}

test "one paste may have a run of each form, whose warnings are counted together" {
  set_time_limit(120s)  // The preview needs Chromium, which can be slow.
  runs = """
    # Py
    ␛[32m3.00s␛[0m call t.py::a
    0.00s setup t.py::off
    2 passed in 3.01s
    # Go
    === RUN   TestB
    --- PASS: TestB (1.00s)
        --- PASS: TestB/x (5.00s)
    # Sheet
    test,duration_ms
    c,1500
    Total,1500
    # Xml
    <testsuite><testcase name="d" time="7"><skipped type="todo"/></testcase></testsuite>
    # Plain
    5s retries 4
    Time: 9 s
    """
  tab = open_with(Suite { runner_count: 1 })
  paste(tab, runs.replace("␛", "\u{1B}"))
  expect tab.is_visible("Add 5 runs")
  expect tab.texts(css("dialog tbody tr")) == [
    "d Xml 7s",
    "TestB Go 5s",
    "5s retries Plain 4s",
    "t.py::a Py 3s",
    "c Sheet 1.5s",
    "t.py::off Py not timed",
  ]
  expect tab.texts(css("dialog .warning")) == [
    "4 lines with no test and time will be left out. The first is line 4.",
    "1 line could be read in more than one way, so check the names below. The first is line 16.",
  ]
}

// Dropped files.

test "several runners' reports can be added as one run, and a file that's dropped twice counts once" {
  tab = open_tab("/")
  tab.add_file("one.xml", "text/xml", `<testcase name="a" time="10"/>`.bytes)
  tab.add_file("two.xml", "text/xml", `<testcase name="b" time="20"/>`.bytes)
  tab.add_file("photo.png", "image/png", [0xff, 0xfe])
  tab.click("Add runs")
  tab.drop_files(css(".drop-zone"), ["one.xml", "two.xml", "one.xml", "photo.png"])
  expect tab.is_visible("Add 2 runs") and tab.is_visible("There are no timings in photo.png.")
  tab.click("These are all parts of one run")
  tab.click("Add 1 run")
  expect totals(tab).sorted() == ["10s", "20s", "idle", "idle"]
}

test "files of one name are numbered, as are their runs, and one can be removed before it's added" {
  set_time_limit(120s)  // The preview needs Chromium, which can be slow.
  tab = open_with(Suite { runner_count: 1 })
  tab.click("Add runs")
  for seconds in [10, 30] {
    tab.add_file("report.xml", "text/xml", "<testcase name='a' time='{seconds}'/>".bytes)
    tab.drop_files(css(".drop-zone"), ["report.xml"])
  }

  expect tab.texts(css("dialog [aria-label^=Remove]")) == ["report.xml ×", "report.xml (2) ×"]
  is_removed = each(false, true)
  if is_removed { tab.click("Remove report.xml") }
  tab.click(css("dialog .primary"))
  expect tab.texts(css(".run-name")).join(", ")
    == if is_removed { "report" } else { "report, report 2" }
  expect tab.texts(css("td:nth-child(2)")) == [if is_removed { "30s" } else { "20s" }]
}

test "a file that isn't in UTF-8 is read too" {
  report = `<testcase name="café" time="10"/>`
  latin_1 = report.to_utf16().map(unit => u8(unit))
  utf_16 = [u8(0xff), 0xfe] + latin_1.flat_map(byte => [byte, 0])
  damaged = concat([report, "<!--", [0, 0xff], "-->"])
  tab = open_with(small_suite())
  tab.add_file("mon.xml", "text/xml", each(latin_1, utf_16, damaged))
  tab.click("Add runs")
  tab.drop_files(css(".drop-zone"), ["mon.xml"])
  expect tab.texts(css("dialog tbody td")) == ["café", "mon", "10s"]
}

test "a dropped file's color codes are left out, whatever its encoding" {
  set_time_limit(120s)  // The preview needs Chromium, which can be slow.
  line = "\u{1B}[32mPASS\u{1B}[0m \u{1B}[1mcafé\u{1B}[22m (10 s)"
  latin_1 = line.to_utf16().map(unit => u8(unit))
  utf_16 = [u8(0xff), 0xfe] + latin_1.flat_map(byte => [byte, 0])
  tab = open_with(small_suite())
  tab.add_file("mon.log", "text/plain", each(line.bytes.list(), latin_1, utf_16))
  tab.click("Add runs")
  tab.drop_files(css(".drop-zone"), ["mon.log"])
  expect tab.texts(css("dialog tbody td")) == ["café", "mon", "10s"]
}

// Plain lines.

test "a closing Time: line isn't a test, even with an estimate" {
  tab = open_tab("/")
  paste(tab, "PASS a.test.js (6 s)\nPASS b.test.js (12 s)\nTime:        18.2 s, estimated 20 s")
  expect tab.texts(css("dialog tbody td"))
    == ["b.test.js", "Unnamed", "12s", "a.test.js", "Unnamed", "6s"]
  expect tab.texts(css("dialog .warning"))
    == ["1 line with no test and time will be left out. The first is line 3."]
  tab.click("Add 1 run")
  expect tab.texts(css(".wait"))[0] == "18s"
}

test "a test that passed once and failed once is one test, though its colors differ" {
  set_time_limit(120s)  // The preview needs Chromium, which can be slow.
  output = """
    # Mon
    ␛[32mPASS␛[0m a.test.js (10 s)
    # Tue
    ␛[1;31mFAIL␛[m ␛[1ma.test.js␛[22m (12 s)
    """
  tab = open_tab("/")
  paste(tab, output.replace("␛", "\u{1B}"))
  expect tab.count(css("dialog .warning")) == 0
  tab.click("Add 2 runs")
  expect tab.texts(css("td:nth-child(1)")) == ["a.test.js"]
  expect tab.texts(css("td:nth-child(2)")) == ["11s"]
}

// The output of pytest and of Go.

test "pytest's closing line adds nothing to the wait" {
  closing = each("3 passed in 40.12s", "3 passed in 60.10s (0:01:00)")
  tab = open_tab("/")
  paste(tab, "20.00s call t.py::a\n15.00s call t.py::b\n5.00s call t.py::c\n{closing}")
  expect tab.texts(css("dialog tbody td:first-child")) == ["t.py::a", "t.py::b", "t.py::c"]
  expect tab.texts(css("dialog .warning"))
    == ["1 line with no test and time will be left out. The first is line 4."]
  tab.click("Add 1 run")
  expect tab.texts(css(".wait"))[..2] == ["40s", "20s"]
}

test "a test that pytest skipped is a labeled estimate, or keeps its time from other runs" {
  output = """
    # Mon
    0.10s setup t.py::a
    59.80s call t.py::a
    0.10s teardown t.py::a
    20.00s call t.py::b
    # Tue
    0.00s setup t.py::a
    0.00s teardown t.py::a
    20.00s call t.py::b
    0.00s setup t.py::c
    0.00s teardown t.py::c
    """
  tab = open_pasted(output, 1)
  expect tab.texts(css("td:nth-child(1)")) == ["t.py::a", "t.py::c", "t.py::b"]
  expect tab.texts(css("td:nth-child(2)")) == ["1m 00s", "est. 1m 00s", "20s"]
  expect tab.texts(css("td:nth-child(4)")) == ["Timed once", "Estimate", "Steady"]
  expect totals(tab) == ["2m 20s"] and figures(tab) == ["2m 20s", "2m 20s", "0 of 2"]
}

test "go test -v gives its tests, and no subtest, message or package" {
  set_time_limit(120s)  // The preview needs Chromium, which can be slow.
  output = """
    === RUN   TestCart
    --- PASS: TestCart (10.00s)
        --- PASS: TestCart/empty (4.00s)
        --- PASS: TestCart/full (6.00s)
        a_test.go:4: want 3, got 500
    --- FAIL: TestPay (20.00s)
    --- SKIP: TestMail (0.00s)
    --- PASS: TestPar (0.00s)
        --- PASS: TestPar/x (5.00s)
        --- PASS: TestPar/y (3.00s)
    FAIL shop 35.008s
    """
  expect pasted.read(output).marked_lines() == [1, 5, 11]
  tab = open_pasted(output, 1)
  expect tab.texts(css("td:nth-child(1)")) == ["TestPay", "TestCart", "TestMail", "TestPar"]
  expect tab.texts(css("td:nth-child(2)")) == ["20s", "10s", "est. 10s", "5s"]
  expect totals(tab) == ["45s"]

  report = """
    <testsuite><testcase name="a" time="1"><system-out>
    {output}
    </system-out></testcase><testcase name="b" time="2"/></testsuite>
    """
  runs = [run_of("", [("a", 1), ("b", 2)])]
  expect pasted.read(report) == Pasted { runs }
  expect pasted.read("$ cat report.xml\n{report}") == Pasted { runs, lossy_lines: [1] }
}

// JUnit reports.

test "a report that quotes a comment keeps all of its tests, pasted or dropped" {
  set_time_limit(120s)  // The preview needs Chromium, which can be slow.
  report = """
    <testsuite><testcase classname="shop" name="a" time="10"><failure>def a():
        # check the total
        assert total == 3</failure></testcase><testcase classname="shop" name="b" time="20"/><testcase classname="shop" name="c" time="30"/></testsuite>
    """
  tab = open_tab("/")
  is_dropped = each(false, true)
  if is_dropped {
    tab.add_file("mon.xml", "text/xml", report.bytes)
    tab.click("Add runs")
    tab.drop_files(css(".drop-zone"), ["mon.xml"])
  } else {
    paste(tab, report)
  }

  run = if is_dropped { "mon" } else { "Unnamed" }
  expect tab.texts(css("dialog tbody td"))
    == ["shop::c", run, "30s", "shop::b", run, "20s", "shop::a", run, "10s"]
  expect tab.count(css("dialog .warning")) == 0
  tab.click("Add 1 run")
  tab.type("Runners", "2")
  tab.press("enter")
  expect totals(tab) == ["30s", "30s"]
}

test "a case that was expected to fail keeps its time, and one that didn't run is an estimate" {
  set_time_limit(120s)  // The preview needs Chromium, which can be slow.
  report = """
    <testsuite>
    <testcase classname="t" name="slow" time="600"><skipped type="pytest.xfail"/></testcase>
    <testcase classname="t" name="later" time="3"><skipped type="todo"/></testcase>
    <testcase classname="t" name="a" time="2"/>
    <testcase classname="t" name="unwritten" time="0.0004"><skipped type="todo"/></testcase>
    <testcase classname="t" name="off" time="45"><skipped type="pytest.skip"/></testcase>
    <testcase classname="t" name="b" time="0" status="skipped"/>
    </testsuite>
    """
  tab = open_pasted(report, 1)
  expect tab.texts(css("td:nth-child(1)"))
    == ["t::slow", "t::b", "t::later", "t::off", "t::unwritten", "t::a"]
  expect tab.texts(css("td:nth-child(2)"))
    == ["10m 00s", "est. 3s", "3s", "est. 3s", "est. 3s", "2s"]
  expect figures(tab)[0] == "10m 14s"
}

test "a case with an error counts toward its average only if it got going" {
  set_time_limit(120s)  // The preview needs Chromium, which can be slow.
  reports = """
    # Mon
    <testsuite><testcase name="a" time="600"/><testcase name="b" time="5"/></testsuite>
    # Tue
    <testsuite><testcase name="a" time="0"><error/></testcase><testcase name="b" time="7"><error/></testcase></testsuite>
    """
  tab = open_pasted(reports, 1)
  expect tab.texts(css("td:nth-child(2)")) == ["10m 00s", "6s"]
  expect figures(tab)[0] == "10m 06s"
}

// Same-named cases.

test "same-named cases in different files are tests of their own, with no warning" {
  set_time_limit(120s)  // The preview needs Chromium, which can be slow.
  tab = open_tab("/")
  paste(tab, same_named_report)
  expect tab.texts(css("dialog tbody td:first-child"))
    == ["b.js::test::works", "a.js::test::works", "test::ends"]
  expect tab.texts(css("dialog tbody td:last-child")) == ["20s", "10s", "5s"]
  expect tab.count(css("dialog .warning")) == 0
}

test "the parts of one run have their same-named cases told apart, until the box is unticked" {
  set_time_limit(120s)  // The preview needs Chromium, which can be slow.
  tab = open_with(Suite { runner_count: 1 })
  paste(tab, """
    # One
    <testsuite><testcase name="works" file="a.js" time="10"/><testcase name="works" time="6"/></testsuite>
    # Two
    <testsuite><testcase name="works" file="b.js" time="20"/><testcase name="ends" file="b.js" time="4"/></testsuite>
    """)
  tab.click("These are all parts of one run")
  expect tab.texts(css("dialog tbody td:not(:nth-child(2))"))
    == ["b.js::works", "20s", "a.js::works", "10s", "works", "6s", "ends", "4s"]
  if each(true, false) {
    tab.click("Add 1 run")
    expect figures(tab)[0] == "40s"
  } else {
    tab.click("These are all parts of one run")
    tab.click("Add 2 runs")
    expect tab.texts(css("td:nth-child(1), td:nth-child(2), td:nth-child(8)"))
      == ["works", "18s", "b.js", "ends", "4s", "b.js"]
    expect figures(tab)[0] == "22s"
  }
}

test "the preview has the name that a retry's case will go by" {
  set_time_limit(120s)  // The preview needs Chromium, which can be slow.
  tab = open_pasted(both_namesakes, 1)
  paste(tab, one_namesake)
  expect tab.texts(css("dialog tbody td")) == ["b.js::test::works", "Retry", "20s"]
}

test "a retry of one of two same-named cases makes no extra test, whichever is added first" {
  set_time_limit(120s)  // The preview needs Chromium, which can be slow.
  (first, second) = each((both_namesakes, one_namesake), (one_namesake, both_namesakes))
  tab = open_with(Suite { runner_count: 1 })
  between = each("nothing", "Add", "a reload")
  if between != "nothing" { add_paste(tab, first) }
  if between == "a reload" { tab.reload() }
  add_paste(tab, if between == "nothing" { "{first}\n{second}" } else { second })
  expect tab.texts(css("td:nth-child(1)")) == ["b.js::test::works", "a.js::test::works"]
  expect tab.texts(css("td:nth-child(2)")) == ["20s", "10s"]
  expect tab.texts(css("td:nth-child(4)")) == ["Steady", "Timed once"]
  expect figures(tab)[0] == "30s"
}

test "a test that's told apart keeps its order, its pin and its setup, and one Undo takes it back" {
  set_time_limit(120s)  // The preview needs Chromium, which can be slow.
  sunday = """
    # Sun
    <testsuite><testcase name="logout" time="5"/><testcase classname="test" name="works" file="b.js" time="20"/></testsuite>
    """
  before = Suite {
    ..after_paste(Suite {}, sunday),
    setups: [Setup { name: "Login", cost: 60_000, tests: ["test::works"] }],
    chains: [["test::works", "logout"]],
    pins: Map.of_pairs([("test::works", 1)]),
    runner_count: 2,
  }

  tab = open_with(before)
  add_paste(tab, both_namesakes)
  expect tab.texts(css("td:nth-child(1)")) == ["b.js::test::works", "a.js::test::works", "logout"]
  expect tab.texts(css("td:nth-child(6)")) == ["2", "1", "2"]
  expect totals(tab) == ["10s", "1m 25s"] and bar(tab, 2) == ["Login", "works", "logout"]
  expect tab.texts(css(".pin")) == ["b.js::test::works on runner 2"]
  tab.click("Undo")
  expect tab.texts(css("td:nth-child(1)")) == ["test::works", "logout"]
  expect totals(tab) == ["idle", "1m 25s"] and tab.is_disabled("Undo")
  expect tab.texts(css(".pin")) == ["test::works on runner 2"]
}

test "runs that would have a test run before itself are refused, and the paste is kept" {
  set_time_limit(120s)  // The preview needs Chromium, which can be slow.
  tab = open_with(Suite {
    ..after_paste(Suite {}, one_namesake),
    chains: [["test::works", "logout"], ["logout", "b.js::test::works"]],
  })

  add_paste(tab, both_namesakes)
  expect tab.is_visible(
    "These runs rename a test to b.js::test::works, and your orders would then have it run before itself. Change those first."
  )
  expect tab.value("Timings") == both_namesakes
  tab.click("Cancel")
  expect tab.is_disabled("Undo")
}

test "a saved run's case that had no file keeps its name and its time when the others are told apart" {
  set_time_limit(120s)  // The preview needs Chromium, which can be slow.
  tab = open_saved(
    `{"runs":[{"name":"One","times":{"works":16000},"files":{"works":"a.js"},`
      + `"unfiled":{"works":6000}}],"added":{},"setups":[],"chains":[],"pins":{},"runner_count":1,`
      + `"split_by":"test","caution":"normal","tolerance":20,"is_slowest_first":false,`
      + `"is_example":false,"told_apart":[]}`
  )
  expect tab.texts(css("td:nth-child(1), td:nth-child(2)")) == ["works", "16s"]
  add_paste(tab, """
    # Tue
    <testsuite><testcase name="works" file="a.js" time="14"/><testcase name="works" file="b.js" time="20"/></testsuite>
    """)
  expect tab.texts(css("td:nth-child(1)")) == ["b.js::works", "a.js::works", "works"]
  expect tab.texts(css("td:nth-child(2)")) == ["20s", "12s", "6s"]
  expect tab.texts(css("td:nth-child(4)")) == ["Timed once", "Steady", "Timed once"]
  expect tab.texts(css(".finish")) == ["36s", "40s"] and figures(tab)[0] == "38s"
}

test "a suite that was saved with an extra test opens as it was, and is mended by the next run" {
  set_time_limit(120s)  // The preview needs Chromium, which can be slow.
  saved = """
    \{"runs":[
      \{"name":"Mon","times":\{"a.js::t":10000,"b.js::t":20000},"files":\{"a.js::t":"a.js","b.js::t":"b.js"}},
      \{"name":"Retry","times":\{"t":20000},"files":\{"t":"b.js"}}
    ],"pins":\{"t":0},"runner_count":1}
    """
  tab = open_saved(saved)
  expect tab.texts(css("td:nth-child(1)")) == ["b.js::t", "t", "a.js::t"]
  expect figures(tab)[0] == "50s"
  add_paste(tab, "<testcase name='t' file='a.js' time='10'/>")
  expect tab.texts(css("td:nth-child(1)")) == ["b.js::t", "a.js::t"] and figures(tab)[0] == "30s"
  expect tab.texts(css(".pin")) == ["b.js::t on runner 1"]
}
