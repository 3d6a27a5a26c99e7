import test_tabs { BrowserTab, css, open_tab }
import ../helpers {
  add_paste, block, exported, figures, open_pasted, open_with, run_of, small_suite, style_of,
  totals,
}
import ../namesakes
import ../suite { Suite }

with test_tabs

type Closing = escape | done | click_outside

fn close(tab: BrowserTab, closing: Closing) {
  match closing {
    :escape => tab.press("escape")
    :done => tab.click("Done")
    :click_outside => {
      tab.point_at(css("dialog"), -30.0, -30.0)
      tab.pointer_down()
      tab.pointer_up()
    }
  }
}

test "a test's details have its history and what it needs" {
  var suite = small_suite()
  suite.chains = [["db/load", "e2e/pay", "lint"]]
  suite.setups[0].tests.push("e2e/pay")
  tab = open_with(suite)
  tab.click(block("e2e/pay"))
  expect tab.texts(css(".about")) == ["It averages 1m 00s over 3 runs, from 30s to 1m 30s. Erratic"]
  expect tab.texts(css(".took")) == ["30s", "1m 00s", "1m 30s"]
  expect tab.texts(css(".facts > *"))[..6]
    == ["Needs", "Database", "Runs after", "db/load", "Runs before", "lint"]
}

test "a test's details draw its history to scale, and name its runner" {
  tab = open_with(small_suite())
  tab.click(block("e2e/pay"))
  expect style_of(tab, ".length:nth-child(5)").contains("width: 66%")
  expect tab.texts(css(".facts dd"))[0] == "Runner 2"
}

test "an estimate is labeled and counted, and can be replaced by a guess" {
  var suite = small_suite()
  suite.runner_count = 1
  suite.added["e2e/new"] = none
  tab = open_with(suite)
  expect tab.texts(css(".estimate .time")) == ["est. 1m 00s"] and totals(tab) == ["4m 00s"]
  tab.click(block("e2e/new"))
  expect tab.has_text(css(".about"), "the median of the timed tests in its folder")

  for (guess, total) in [("15s", "3m 15s"), ("soon", "3m 15s"), ("0", "3m 15s"), ("", "4m 00s")] {
    tab.type("Your own guess", guess)
    tab.press("enter")
    expect totals(tab) == [total]
    expect tab.is_visible("Give a time such as 45s or 1m 30s.") == (guess is "soon" | "0")
  }
}

test "an estimate comes from the file that a report gave, by Test or by File" {
  set_time_limit(120s)  // The preview needs Chromium, which can be slow.
  report = """
    <testsuite>
    <testcase classname="Card" name="ok" file="spec/pay.rb" time="60"/>
    <testcase classname="Cash" name="new" file="spec/pay.rb"><skipped/></testcase>
    <testcase classname="M" name="a" file="unit/m.rb" time="2"/>
    <testcase classname="M" name="b" file="unit/m.rb" time="2"/>
    </testsuite>
    """
  tab = open_pasted(report, 1)
  expect figures(tab)[0] == "2m 04s"
  tab.type("Split by", "File")
  expect figures(tab)[0] == "2m 04s"
  tab.click(css("td button", text: "Cash::new"))
  expect tab.texts(css(".about")) == [
    "It has no history, so it's estimated at 1m 00s. That's the median of the timed tests in its folder or file.",
  ]
}

test "a guess has to be over a millisecond, and Undo brings it back after the example is loaded" {
  set_time_limit(120s)  // It splits the example in Chromium, which can be slow.
  tab = open_with(small_suite())
  for label in ["More", "Clear everything"] { tab.click(label) }
  tab.type("A test with no history", "new")
  tab.click("Add test")
  for (guess, time) in [("0s", "30s"), ("1ms", "30s"), ("2ms", "2ms")] {
    tab.type("Your own guess", guess)
    tab.press("enter")
    expect tab.has_text(css(".about"), "estimated at {time}.")
    expect tab.is_visible("Give a time such as 45s or 1m 30s.") == (guess != time)
  }

  for label in ["Done", "Past runs (0)"] { tab.click(label) }
  expect tab.is_visible("There are no runs yet, so every time is an estimate.")
  for label in ["More", "Load the example"] { tab.click(label) }
  expect tab.is_visible("Tests (36)")
  for label in ["Undo", "Tests (1)"] { tab.click(label) }
  expect tab.texts(css("td:nth-child(1), td:nth-child(2)")) == ["new", "est. 2ms"]
}

test "a guess is kept however its dialog is closed" {
  tab = open_with(Suite { added: Map.of_pairs([("new", none)]), runner_count: 1 })
  tab.click(block("new"))
  tab.type("Your own guess", "15s")
  close(tab, each(Closing.escape, :done, :click_outside))
  expect totals(tab) == ["15s"] and tab.count(css("dialog")) == 0
}

test "looking at an estimate keeps Redo, and doesn't keep the test after its run has gone" {
  set_time_limit(120s)  // The preview needs Chromium, which can be slow.
  runs = """
    # Old
    <testsuite><testcase name="a" time="60"/><testcase name="gone"><skipped/></testcase></testsuite>
    # New
    a 60s
    """
  tab = open_pasted(runs, 1)
  add_paste(tab, "a 70s")
  tab.click("Undo")
  tab.click(css("td button", text: "gone"))
  tab.press("escape")
  expect tab.count(css("dialog")) == 0 and not tab.is_disabled("Redo")
  for label in ["Past runs (2)", "Remove Old"] { tab.click(label) }
  expect exported(tab).list == "# Runner 1\na\n" and figures(tab)[0] == "1m 00s"
}

// Each is in the suite for a different reason.
fn one_of_each_kind() -> Suite {
  var suite = Suite {
    runs: [run_of("Mon", [("timed", 60)])],
    added: Map.of_pairs([("added", none), ("guessed", 90_500)]),
    chains: [["timed", "ordered"]],
    runner_count: 1,
  }

  suite.runs[0].times["skipped"] = none
  suite
}

type Fiddling = nothing | enter | same_guess | refused_guess

test "closing any test's details without changing the guess changes nothing, however it's done" {
  set_time_limit(120s)  // It opens and closes the dialog 13 times in Chromium.
  closing = each(Closing.escape, :done, :click_outside)
  tab = open_with(one_of_each_kind())
  tab.click("One runner more")
  tab.click("Undo")
  saved = tab.stored(:local, "suite")
  for name in one_of_each_kind().test_names() {
    for fiddling in Fiddling.all {
      if name == "timed" and fiddling != :nothing { continue }  // It has no field.
      tab.click(block(name))
      match fiddling {
        :nothing => {}
        :enter => tab.press_in("Your own guess", "enter")
        :same_guess => tab.type("Your own guess", if name == "guessed" { "90.5" } else { " " })
        :refused_guess => {
          tab.type("Your own guess", "soon")

          // The refusal moves Done, so a click that brought it on would leave the dialog open.
          if closing == :done { tab.press("enter") }
        }
      }

      close(tab, closing)
      expect tab.count(css("dialog")) == 0 and tab.stored(:local, "suite") == saved
      expect tab.is_disabled("Undo") and not tab.is_disabled("Redo")
    }
  }
}

test "a guess that's typed and then erased leaves the suite as it was" {
  tab = open_with(one_of_each_kind())
  for name in ["skipped", "ordered", "added"] {
    tab.click(block(name))
    tab.type("Your own guess", "15s")
    tab.press("enter")
    expect tab.has_text(css(".about"), "estimated at 15s")
    tab.type("Your own guess", "")
    close(tab, :escape)
  }

  saved = namesakes.read_saved(tab.stored(:local, "suite") else "")
  expect saved?.added == one_of_each_kind().added
}

test "closing a test's details doesn't overwrite a guess that another tab made meanwhile" {
  tab = open_with(one_of_each_kind())
  tab.click(block("guessed"))
  other = open_tab("/")
  other.click(block("guessed"))
  other.type("Your own guess", "15s")
  close(other, :done)
  close(tab, :escape)
  expect tab.count(css("dialog")) == 0 and tab.has_text(block("guessed"), "est. 15s")
}

test "a removed test is gone until that's undone" {
  tab = open_with(small_suite())
  tab.click(block("e2e/pay"))
  tab.click("Remove from the suite")
  expect tab.count(block("e2e/pay")) == 0
  tab.click("Undo")
  expect tab.count(block("e2e/pay")) == 1 and not tab.is_visible("Done")
}
