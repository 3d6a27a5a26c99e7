# Reviews

## 2027-01-08, of e493bda

I tried the built page in Chromium, and found three bugs. These turned up nothing else:

- 300 random suites with orders, setups, pins, ties and odd names, by Test and by File, with Slowest
  first on and off. A separate checker read both exports and the typical wait.
- Some 50 pastes, among them real output from Node's test runner and `go test -v`, odd tables, cut
  reports, and the same run twice.
- Five reports of 10,000 tests, a 3.7 MB report, and 30 runs of 3,000 tests. No step took over 4s.
- Undo, a reload, a second tab, full storage, a damaged save, copying a long export, and dragging on
  up to 64 runners and at a phone's width.

### Bugs, worst first

Each paste goes into Add runs, in place of the example, and the suite is on one runner.

**1. Looking at an estimate and pressing Escape changes the suite, and loses Redo.**

```
# Old
<testsuite><testcase name="a" time="60"/><testcase name="gone"><skipped/></testcase></testsuite>
# New
a 60s
```

Click `gone` in the table, press Escape without typing, and remove the run Old under Past runs.

- Right: the export has just `a`, and the typical wait is 1m 00s, as when the dialog is closed by Done.
  README says that a deleted test stays only "until you remove it or its runs".
- Seen: the export has `a` and `gone`, and the wait is 2m 00s.

Or after that paste, add the run `a 70s`, press Undo, click `gone` and press Escape.

- Right: Redo brings the run back, as it can after Done, since nothing was changed.
- Seen: Redo is disabled, and the run is lost.

**2. A test that ran, and was expected to fail, loses its time.** This is how pytest reports an `xfail`:

```
<testsuite>
<testcase classname="t" name="slow" time="600"><skipped type="pytest.xfail"/></testcase>
<testcase classname="t" name="a" time="2"/>
</testsuite>
```

- Right: `t::slow` takes 10m, and the wait is 10m 02s. It ran and was timed, and SPEC.md gives an estimate
  only to a test with no history.
- Seen: it's "not timed" in the preview, with no warning, and then an estimate of 2s. The wait is 4s.

That report was written by hand. In a real one from Node 22, a `todo` test that ran for 3s
(`<skipped type="todo">`) was "not timed" too.

**3. An estimate can ignore the timed tests in its own file or folder.**

```
e2e/pay.py::TestCard::ok 60s
e2e/pay.py::TestCard::bad 60s
unit/m.py::a 1s
unit/m.py::b 1s
unit/m.py::c 1s
```

Add the test `e2e/pay.py::TestCash::new`, whose file the table shows as `e2e/pay.py`.

- Right: 1m 00s, which is README's "median of the timed tests in the same folder or file".
- Seen: 1s, "the median of all the timed tests". So it is for `e2e/pay.py::test_new` and
  `e2e/pay.py::TestCard::test_ip[::1]` in that file, and for `e2e/refund.py` and `e2e/refund.py::new`
  in that folder.

### For the owner to decide

README allows each of these, or leaves it open. I saw each, and it could hurt a user.

- **Should a cut report be warned of?** One that ends after a whole case is read with no warning. The
  tests that it lost are in no export, unless another run lists them.
- **Should a lost Go test stand out?** One that prints with no newline, giving
  `text--- PASS: TestC (1.00s)`, is left out. The warning for that also counts every `=== RUN` line: it
  said 27 lines, for five tests.
- **Should a retry make a new test?** If Mon has `works` in a.js (10s) and in b.js (20s), and a retry has
  only b.js's, the export has three tests, and the wait is 50s in place of 30s.
- **Should the page point out tests that the latest run lacks?** A renamed 60s test is exported under
  both names, and counted twice in every replay. Likewise, if Mon has `a.py 60s`, and Tue its two
  tests at 30s each, the file counts for 2m.
- **Should replacing a suite ask first?** After "Load the example" and a reload, Undo is empty and the
  suite is gone.
- **Should By File warn of a report with no `file`?** Node 22's gives every case the class `test`, so the
  whole suite goes on one runner, and the export is the one word `test`. By Test, that report drops
  the time that a test spends outside its subtests.
- **Should these pastes be marked as doubtful?** None has a warning.
  - A column titled `durationMs` or `Duration (msec)` is read in seconds, so 1500 is 25m.
  - In `test,seconds,retries`, the retries become a run, which about halves each average.
  - `Done in 5s` is a test, and `Start at 10:30:15` is one of 10h 30m.
  - Color codes around `PASS` or `FAIL` stay in the name, so a test that passed once and failed once is two.
- **Is the split good enough with many setups?** On 70 random suites with up to ten, the wait was up
  to 12% over that of filling the runners setup by setup, in the best of 60 shuffles. The worst was
  14m 16s against 12m 46s, for 300 tests on five runners.

## 2027-01-08, a second look, of 0df3b9f

The code is the same, so the bugs above still stand. I tried the built page in Chromium where that review
didn't, and found four more. None loses data or gives a wrong figure. These turned up nothing else:

- The setup, order and guess forms, by mouse and by keyboard, and bad runner counts.
- About 1,300 random clicks and keys, with no panic, and no pin or runner count shown wrongly.
- 300 random suites, to see what an extra runner or a single pin costs. The worst was 6% and 4%.
- Dropped files in several encodings, real reports from `cargo test` and `go test`, some 40 more odd
  pastes, and names such as `__proto__`, `glob[*]` and the empty one.
- 365 runs of 500 tests, 50,000 tests, and a Go log of 51,000 lines.

### Bugs, worst first

Each paste goes into Add runs, in place of the example.

**1. A test isn't offered for an order or a setup, even when its whole name is typed.** Paste the 50 lines
`components/c1/index.test.ts 1s` to `components/c50/index.test.ts 1s`, and then these:

```
index.test.ts 5s
pay.test.ts 5s
```

Under Required order, choose Add an order, and type `index.test.ts`.

- Right: `index.test.ts` is offered, as it is with 49 of those lines. SPEC.md has tests that depend on one
  another stay in order, and README sets no limit on which can be named.
- Seen: only the 50 others are, with no word that the list is cut short, and Enter picks
  `components/c1/index.test.ts`. Nothing more can be typed to narrow it. It appears only once a wrong test
  has been picked. The setup form doesn't offer it either.

**2. A report for each class takes far too long to read.** Maven and Gradle write their reports that way.
Make 2,000 files, `TEST-C1.xml` to `TEST-C2000.xml`, each a `<testsuite>` of ten cases such as
`<testcase classname="C1" name="t1" time="1"/>`. Choose them all at once in Add runs.

- Right: they're read in a few seconds. The same reports, joined into one file, take 0.5s.
- Seen: Add is disabled for 91s. It's 30s for 1,000 files, and 9s for 500.

**3. On a large suite, ticking Slowest first splits it again.** Paste 10,000 lines, `t1 1s`, `t2 2s` and so
on, starting again at 1s after 97s. Choose 64 runners, open Export, and tick or untick the box.

- Right: it's all but instant, as it is for 6,000 such tests (0.15s). README says "Ticking Slowest first
  doesn't split again".
- Seen: the page freezes for 4s to 5s each time, as long as choosing 64 runners took, and a profile shows
  the search running. A table of 3,000 tests and 30 runs, on 40 runners, takes 1.5s.

**4. On a phone, a long name in the advice pushes the page off the screen.** At a width of 390px, paste
`com.example.shop.checkout.PaymentGatewayTest::refundsCancelledOrder 60s`, and open Export.

- Right: the name wraps, as it does in the table and the replays, and the dialog fits.
- Seen: the page is 485px wide, and the dialog's right edge is cut off, with part of Download.

### For the owner to decide

README allows each of these, or leaves it open. I saw each, and it could hurt a user.

- **Should the page notice runs that share no tests?** "These are all parts of one run" starts off, and is
  below the list of files. Left off, 300 class reports are 300 runs, and none is partial. The page says that
  a runner lags in "0 of 300 past runs", though each replay is over 99% filled in.
- **Should a table's unit outlast a heading?** In `test,duration_ms`, `a,1500`, `# flaky ones`, `b,2000`,
  `a` takes 1.5s and `b` 33m 20s, with no warning.
- **Should a Go test's own time be added to a parallel subtest's?** A real test that worked for 2s, and then
  ran one parallel subtest of 2s, took 4s and was read as 2s. README warns only of subtests that take turns.
- **Should a case that never got going count as timed?** One with `time="0"` and an `<error>` halves a 10m
  test's average over two runs. One with `time="0"` and just `status="skipped"` is timed at 1ms, with no label.
- **Should a setup keep a test whose name the example shares?** Add a 5m setup that names
  `e2e/checkout.spec.ts`, and then paste your own `e2e/checkout.spec.ts 60s`. The setup stays, but it has
  lost that test without a word, and the wait is 1m 00s in place of 6m 00s.
- **Should a spreadsheet's sums be marked?** In `test,Mon,Tue,Average`, the averages are a third run. A last
  row called `Sum` is a test as long as the whole suite, though one called `Total` is left out.
