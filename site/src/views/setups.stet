// The costly setups, and which tests share them.
import widgets/combobox { MultiSelect, Option }
import widgets/dialog
import ../durations { show, show_exactly }
import ../patterns { fits }
import ../session
import ../suite { Setup }
import ./test_options { option_for, tests_containing }
import ./tones { tone }

type Form = closed | open(original: Setup?)

pub view Setups() {
  var form = Form.closed

  <div class="heading">
    <p>
      "Each runner pays for a setup once, if any of its tests needs it. That's on top of the tests' own times."
    </p>
    <button on.click={@form = :open(none)}>"Add a setup"</button>
  </div>
  if session.suite.setups.is_empty() { <p class="empty">"No tests share a setup yet."</p> }
  <ul class="list">
    for at, setup in session.workload.setups key at {
      <SetupRow at={at} setup={setup} on.open={@form = :open(setup)}/>
    }
  </ul>
  if @form is :open(original) {
    <SetupForm original={original} on.close={@form = :closed}/>
  }
}

view SetupRow(at: Int, setup: Setup, on.open) {
  live tests = session.workload.tests.count(test => test.setups.has(at))
  live runners = session.chosen.plan.runners.count(runner => runner.setups.has(at))

  <li>
    <span class="setup-mark {tone(at)}"></span>
    <div>
      "{setup.name}, {show(setup.cost)}"
      <small>
        "Needed by {@tests.with_noun("test", "tests")}, and paid for on {@runners.with_noun("runner", "runners")}"
      </small>
    </div>
    <button class="ghost small" aria-label="Edit {setup.name}" on.click={on.open()}>"Edit"</button>
    <button
      class="ghost small"
      aria-label="Remove {setup.name}"
      on.click={session.change(it => it.setups.retain(other => other != setup))}
    >
      "Remove"
    </button>
  </li>
}

// An option whose label isn't its value is a pattern.
fn pattern_option(pattern: Str) -> Option {
  count = session.workload.tests.count(test => fits(test.name, pattern))
  Option { value: pattern, label: "All that fit {pattern} ({count})" }
}

fn options_of(setup: Setup) -> List<Option> {
  setup.patterns.map(it => pattern_option(it)) + setup.tests.map(it => option_for(it))
}

fn offers(search: Str, chosen: [Option]) -> List<Option> {
  typed = search.trim()
  tests = tests_containing(typed, chosen)
  if typed.is_empty() { return tests }
  [pattern_option(if typed.has('*') { typed } else { "*{typed}*" })] + tests
}

view SetupForm(original: Setup?, on.close) {
  var name: Text = original?.name else ""
  var cost = original.map(setup => show_exactly(setup.cost)) else ""
  var chosen = original.map(setup => options_of(setup)) else []
  var search = ""
  var problem = ""

  fn refuse(reason: Str) { @problem = reason }

  fn save() {
    title = @name.trim()
    is_taken = title != original?.name and session.suite.setups.any(other => other.name == title)
    if title.is_empty() or is_taken { return refuse("Give the setup a name of its own.") }
    time = durations.read(@cost) else return refuse("Give a time such as 45s or 1m 30s.")
    if @chosen.is_empty() or not @search.is_blank() {
      return refuse("Pick the tests that need it from the list.")
    }

    tests = @chosen.filter(it => it.label == it.value).map(it => it.value)
    patterns = @chosen.filter(it => it.label != it.value).map(it => it.value)
    setup = Setup { name: title, cost: time, tests, patterns }
    session.change(it => it.save_setup(setup, original?.name))
    on.close()
  }

  <dialog.AlertDialog aria-label="Setup" on.close={on.close()}>
    <form on.submit={save()}>
      <h2>
        if original is none { "Add a setup" } else { "Edit the setup" }
      </h2>
      <label>"Name" <input placeholder="Database" value={edit @name}/></label>
      <label>"How long it takes" <input placeholder="45s" value={edit @cost}/></label>
      <div class="field-group">
        <label for="setup-tests">"Tests that need it"</label>
        <MultiSelect
          id="setup-tests"
          placeholder="A name, or a pattern like api/*"
          chosen={@chosen}
          options={offers(@search, @chosen)}
          on.search={@search = value}
          on.change={@chosen = value}
        />
      </div>
      if not @problem.is_empty() { <p class="danger" role="alert">{@problem}</p> }
      <footer>
        <button type="button" on.click={on.close()}>"Cancel"</button>
        <button class="primary">"Save"</button>
      </footer>
    </form>
  </dialog.AlertDialog>
}
