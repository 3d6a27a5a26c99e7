import test_tabs { css }
import ../helpers { figures, open_pasted, open_with, small_suite, style_of, totals }

with test_tabs

test "each past run gets its own finish and verdict" {
  // Runner 1 always takes 90s. Runner 2 takes 60s, 90s and then 120s.
  tab = open_with(small_suite())
  expect tab.texts(css(".finish")) == ["1m 30s", "1m 30s", "2m 00s"]
  expect tab.texts(css(".verdict"))
    == ["Runner 1 lagged by 30s.", "Runner 2 lagged by 30s. e2e/pay ran 30s over its average."]
  expect style_of(tab, ".replay:first-child .late").contains("left: 50%")
  expect tab.texts(css(".figures dd")) == [
    "1m 40s", "for 5 tests", "2m 00s", "replaying Wed", "2 of 3", "past runs", "3m 00s",
    "with 40s of setup",
  ]
}

test "a wider tolerance forgives a smaller lag" {
  tab = open_with(small_suite())
  tab.type("A runner lags if it's over the others' average by", "50%")
  expect tab.count(css(".verdict")) == 0 and tab.is_visible("0 of 3")
}

test "picking a run shows its times in the bars, and picking it again goes back" {
  tab = open_with(small_suite())
  tab.click(css(".run-name", text: "Wed"))
  expect totals(tab) == ["1m 30s", "2m 00s"]
  expect tab.texts(css(".lane.lagging b")) == ["Runner 2"]
  expect tab.is_visible(css("[data-tip='e2e/pay · 1m 30s']"))
  tab.click(css(".run-name", text: "Wed"))
  expect totals(tab) == ["1m 30s", "1m 30s"]
}

test "a replay says when it had to fill in a time" {
  var suite = small_suite()
  suite.runs[0].times.swap_remove("lint")
  tab = open_with(suite)
  tab.click(css(".run-name", text: "Mon"))
  expect totals(tab) == ["1m 30s", "1m 00s"]
  expect tab.screen().contains("Replaying Mon, with 1 missing time estimated")
  expect tab.is_visible(css("[data-tip='lint · 10s (estimate)']"))
  tab.click("Back to averages")
  expect tab.is_visible(css("[data-tip='lint · 10s']"))
}

test "a retry of one test is replayed, but isn't counted until the fuller runs have gone" {
  set_time_limit(120s)  // The preview needs Chromium, which can be slow.
  (seconds, finish, average) = each((60, "1m 00s", "1m 00s"), (180, "3m 00s", "1m 40s"))
  tab = open_pasted("test,Mon,Tue,Retry\na,90,30,-\nb,60,60,{seconds}\nc,60,60,-", 3)
  expect figures(tab) == ["1m 15s", "1m 30s", "2 of 2"]
  expect tab.texts(css(".wait"))[0] == "3m 00s"
  expect tab.texts(css(".lags")).count(lags => lags.ends_with(" of 2")) == 12
  expect tab.texts(css(".finish")) == ["1m 30s", "1m 00s", finish]
  expect tab.texts(css(".replay")).map(row => row.contains("partial, so it isn't counted"))
    == [false, false, true]
  expect tab.is_visible(css("[data-tip='b · {average}']"))

  // The axis has room for the retry, though it's longer than the longest wait.
  tab.click(css(".run-name", text: "Retry"))
  expect totals(tab).sorted() == ["1m 00s", "1m 00s", finish]
  if seconds == 180 { expect tab.texts(css(".tick")).last() == "3m" }

  tab.click("Past runs (3)")
  tab.click("Remove Mon")
  tab.click("Remove Tue")
  expect figures(tab) == [finish, finish, "0 of 1"] and not tab.screen().contains("partial")
}

test "an idle runner doesn't make another lag" {
  set_time_limit(120s)  // The preview needs Chromium, which can be slow.
  tab = open_pasted("a 60s\nb 60s\nc 60s", 4)
  expect totals(tab) == ["1m 00s", "1m 00s", "1m 00s", "idle"]
  expect figures(tab) == ["1m 00s", "1m 00s", "0 of 1"] and tab.count(css(".verdict")) == 0

  for test in ["a", "b", "c"] { tab.type("Pin {test}", "Runner 1") }
  expect totals(tab) == ["3m 00s", "idle", "idle", "idle"]
  expect figures(tab) == ["3m 00s", "3m 00s", "0 of 1"] and tab.count(css(".verdict")) == 0
}

test "an idle runner doesn't make a lag longer" {
  tab = open_pasted("a 90s\nb 60s\nc 60s", 4)
  expect tab.texts(css(".verdict")) == ["Runner 1 lagged by 30s."]
}
