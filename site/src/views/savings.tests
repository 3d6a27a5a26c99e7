import test_tabs { css }
import ../helpers { marked_suite, open_with, small_suite, style_of, three_file_suite, totals }
import ../suite { Setup }

with test_tabs

test "each runner count has its wait, its saving, its lags and its machine time" {
  // Three runners finish the runs in 80s, 80s and 100s, and four in 70s, 70s and 90s.
  tab = open_with(small_suite())
  expect tab.texts(css(".wait"))[..5] == ["3m 00s", "1m 40s", "1m 27s", "1m 17s", "1m 17s"]
  expect tab.texts(css(".saving"))[..5]
    == ["–", "saves 1m 20s", "saves 13s", "saves 10s", "no saving"]
  expect tab.texts(css(".lags"))[..2] == ["lags in 0 of 3", "lags in 2 of 3"]
  expect tab.texts(css(".machine"))[1..3] == ["3m 00s billed", "3m 40s billed"]
  expect style_of(tab, "[aria-pressed=true] .waited").contains("55.5")
  expect style_of(tab, "[aria-pressed=true] .saved").contains("44.4")
}

test "the advice names the sweet spot and the bottleneck" {
  tab = open_with(small_suite())
  expect tab.has_text(css(".advice"), "Past 4 runners, each one here saves under 10%")
  expect tab.has_text(css(".advice"), "one has 1m 10s of work: db/load, and any setup")
}

test "picking a count shows its split" {
  tab = open_with(small_suite())
  tab.click(css(".count", text: "12 runners"))
  expect totals(tab).size == 12 and tab.value("Runners") == "12"
  expect tab.texts(css(".count")).last() == "14 runners"
}

test "the advice names ordered tests by the first of them" {
  expect open_with(marked_suite())
    .texts(css(".advice"))[0]
    .ends_with(
      "However many you add, one has 1m 20s of work: the 2 ordered tests that begin with e2e/login.spec.ts, and any setup."
    )
}

test "by File, the advice names the longest file or linked files, with their time and setups" {
  var suite = three_file_suite()
  expect open_with(suite).has_text(css(".advice"), "one has 1m 40s of work: a.py, with no setup.")

  suite.setups.push(Setup { name: "Database", cost: 10_000, patterns: ["*::x"] })
  expect open_with(suite).has_text(css(".advice"), "1m 50s of work: a.py, with the setup Database.")

  suite.setups.push(Setup { name: "Browser", cost: 25_000, tests: ["c.js"] })
  suite.chains = [["c.js", "b.py::K::y"]]
  expect open_with(suite).has_text(
    css(".advice"),
    "1m 55s of work: the linked files c.js, b.py, with the setups Database and Browser.",
  )
}
