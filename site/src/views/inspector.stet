// The dialog about one test: its history, what it needs, and its pin.
import widgets/dialog
import widgets/toasts
import ../durations { show, show_exactly }
import ../session
import ../suite { read_guess }
import ../workload { Test }
import ./focus
import ./pins { PinSelect }

pub view Inspector() {
  at = focus.test else return
  test = session.workload.tests[at]

  <dialog.Dialog aria-label="Test details" on.close={focus.show_test(none)}>
    <div class="stack">
      <h2 class="test-name">{test.name}</h2>
      if test.forecast.is_estimate() {
        <Estimate key={test.name} test={test}/>
      } else {
        <History test={test}/>
      }
      <Facts test={test} runner={session.places[at]}/>
      <footer class="row">
        <button class="ghost danger" on.click={remove(test.name)}>"Remove from the suite"</button>
        <button class="primary end" on.click={focus.show_test(none)}>"Done"</button>
      </footer>
    </div>
  </dialog.Dialog>
}

fn remove(name: Str) {
  session.change(it => it.remove_test(name))
  toasts.show("Removed {name}.")
  focus.show_test(none)
}

view History(test: Test) {
  live times = test.history.filter_map(time => time)
  live longest = @times.max() else 1

  <p class="about">
    "It averages " <b>{show(test.forecast.expected)}</b>
    " over {@times.size.with_noun("run", "runs")}, from {show(@times.min() else 1)} to {show(@longest)}. "
    if test.forecast.is_erratic() { <span class="badge warning">"Erratic"</span> }
  </p>
  <div class="history">
    for run, time in test.history key run {
      <span class="muted">{session.workload.run_names[run]}</span>
      <span class="length" style.width="{(time else 0) * 100 / @longest}%"></span>
      <span class="took">{time.map(it => show(it)) else "not timed"}</span>
    }
  </div>
}

view Estimate(test: Test) {
  var typed = if test.forecast.basis == :guess { show_exactly(test.forecast.expected) } else { "" }
  var was_added = session.suite.added.has(test.name)
  var is_refused = false

  // Undo or another tab may change the guess meanwhile, so only what's typed is saved.
  var is_edited = false

  fn save() {
    if not @is_edited { return }
    (@is_edited, @is_refused) = (false, false)
    guess = read_guess(@typed) catch _ {
      @is_refused = true
      return
    }

    session.change(it => it.set_guess(test.name, guess, @was_added))
  }

  <p class="about">
    "It has no history, so it's estimated at " <b>{show(test.forecast.expected)}</b>
    ". That's {test.forecast.basis.explanation}."
  </p>
  <label>
    "Your own guess"
    <input
      placeholder="45s"
      aria-invalid={@is_refused}
      value={edit @typed}
      on.input={@is_edited = true}
      on.change={save()}
      on.keydown.escape={save()}
    />
  </label>
  if @is_refused {
    <p class="danger" role="alert">"Give a time such as 45s or 1m 30s."</p>
  }
}

view Facts(test: Test, runner: Int) {
  live links = session.workload.links
  live earlier = @links.filter(link => link.later == test.name).map(link => link.earlier)
  live later = @links.filter(link => link.earlier == test.name).map(link => link.later)

  <dl class="facts">
    <Fact label="Needs" items={test.setups.map(at => session.workload.setups[at].name)}/>
    <Fact label="Runs after" items={@earlier}/>
    <Fact label="Runs before" items={@later}/>
    <dt>"Placed on"</dt>
    <dd>"Runner {runner + 1}"</dd>
    <dt>"Pin"</dt>
    <dd><PinSelect name={test.name} pin={test.pin}/></dd>
  </dl>
}

view Fact(label: Str, items: [Text]) {
  if items.is_empty() { return }
  <dt>{label}</dt>
  <dd>{Set.of(items).keys().join(", ")}</dd>
}
