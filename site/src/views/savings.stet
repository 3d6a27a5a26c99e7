// Compares runner counts, to show what each extra runner would save.
import ../durations { show }
import ../proposal { Bottleneck, Proposal, bottleneck, pays_off, sweet_spot }
import ../session

pub view Savings() {
  live waits = session.proposals.map(proposal => proposal.typical_wait())

  <section class="panel" aria-label="Savings">
    <div class="heading">
      <hgroup><h2>"What each extra runner would save"</h2><Advice/></hgroup>
    </div>
    <div class="options">
      for at, proposal in session.proposals key proposal.runner_count() {
        <Option
          proposal={proposal}
          previous_wait={@waits.get(at - 1)}
          longest={@waits.max() else 0}
        />
      }
    </div>
  </section>
}

view Advice() {
  live enough = sweet_spot(session.proposals)

  <p class="advice">
    if @enough != session.proposals.last()?.runner_count() {
      <b>"Past {@enough.with_noun("runner", "runners")}, each one here saves under 10%. "</b>
    }
    if bottleneck(session.workload) is some(longest) {
      "However many you add, one has {show(longest.time)} of work: "
      if session.workload.split_by == :file {
        {describe_files(longest)}
      } else {
        if longest.test_count > 1 { "the {longest.test_count} ordered tests that begin with " }
        "{longest.first_test}, and any setup."
      }
    }
  </p>
}

fn describe_files(longest: Bottleneck) -> Text {
  linked = if longest.files.size > 1 { "the linked files " } else { "" }
  setups = match longest.setups {
    [] => "no setup"
    [only] => "the setup {only}"
    else => "the setups {longest.setups.join(" and ")}"
  }

  "{linked}{longest.files.join(", ")}, with {setups}."
}

// `previous_wait` is the wait with one runner fewer, if that's among those compared.
view Option(proposal: Proposal, previous_wait: Int?, longest: Int) {
  live count = proposal.runner_count()
  live wait = proposal.typical_wait()
  live saved = previous_wait.map(previous => previous - @wait)

  <button
    class="plain option"
    aria-pressed={@count == session.suite.runner_count}
    on.click={session.set_runner_count(@count)}
  >
    <span class="column">
      <span class="saved" style.flex-basis="{percent(max(0, @saved else 0), longest)}%"></span>
      <span class="waited" style.flex-basis="{percent(@wait, longest)}%"></span>
    </span>
    <span class="count">{@count.with_noun("runner", "runners")}</span>
    <span class="wait">{show(@wait)}</span>
    <span
      class="saving"
      class.worthwhile={previous_wait is some(before) and pays_off(before, @wait)}
    >
      {describe_saving(@saved)}
    </span>
    if not proposal.replays.is_empty() {
      <small class="lags">
        "lags in {proposal.lag_count()} of {proposal.counted_replays().size}"
      </small>
    }
    <small class="machine">"{show(proposal.machine_time())} billed"</small>
  </button>
}

fn percent(part: Int, whole: Int) -> F64 { F64(part) * 100.0 / F64(max(1, whole)) }

fn describe_saving(saved: Int?) -> Text {
  match saved {
    none => "–"
    some(0) => "no saving"
    some(time) if time > 0 => "saves {show(time)}"
    some(time) => "{show(-time)} slower"
  }
}

expect describe_saving(-3000) == "3s slower"
