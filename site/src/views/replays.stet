// How the chosen split would have fared in each past run.
import ../durations { show }
import ../replay { Replay }
import ../session
import ./focus

const tolerances = [10, 20, 30, 50]

pub view Replays() {
  live replays = session.chosen.replays
  live all_times = @replays.flat_map(replay => replay.times)

  <section class="panel" aria-label="Replays">
    <div class="heading">
      <hgroup>
        <h2>"Replayed against past runs"</h2>
        <p>"A dot is a runner finishing. Pick a run to see it."</p>
      </hgroup>
    </div>
    if @replays.is_empty() {
      <p class="empty">"Add a past run, and this split will be replayed against it."</p>
    }
    <div class="replays">
      for replay in @replays key replay.run_name {
        <ReplayRow
          replay={replay}
          earliest={@all_times.min() else 0}
          latest={@all_times.max() else 0}
        />
      }
    </div>
    <label class="inline">
      "A runner lags if it's over the others' average by"
      <select
        value={session.suite.tolerance}
        on.change={session.change(it => it.tolerance = value)}
      >
        for percent in tolerances { <option value={percent}>"{percent}%"</option> }
      </select>
    </label>
  </section>
}

// The dots of all the rows are on one scale, from `earliest` to `latest`.
view ReplayRow(replay: Replay, earliest: Int, latest: Int) {
  live is_shown = focus.replay?.run_name == replay.run_name

  <button
    class="plain replay"
    class.lagged={replay.lag is not none}
    aria-pressed={@is_shown}
    on.click={focus.show_run(if @is_shown { none } else { replay.run_name })}
  >
    <span class="run-name">{replay.run_name}</span>
    <span class="dots">
      for runner, time in replay.times key runner {
        <span
          class="dot"
          class.late={replay.lag?.runner == runner}
          style.left="{(time - earliest) * 100 / max(1, latest - earliest)}%"
        ></span>
      }
    </span>
    <span class="finish">{show(replay.finish())}</span>
    if replay.is_partial {
      <span class="verdict">"This run is partial, so it isn't counted."</span>
    }
    if replay.lag is some(lag) {
      <span class="verdict">
        <b>"Runner {lag.runner + 1} lagged by {show(lag.delay)}."</b>
        if lag.culprit is some(culprit) {
          " {culprit.name} "
          <span class="overrun">"ran {show(culprit.excess)} over its average."</span>
        }
      </span>
    }
  </button>
}
