// The panel that shows the split, with the controls that shape it.
import icons { Icon }
import ../session
import ../suite { Caution, SplitBy, max_runners }
import ./chart { Chart }
import ./focus
import ./pins { Pins }
import ./tones { tone }

pub view Board() {
  <section class="panel" aria-label="The split">
    <div class="heading">
      <hgroup>
        <h2>
          "Each runner's load" if focus.run is none { ", on average" }
        </h2>
        <Caption/>
      </hgroup>
      <div class="row controls">
        <label class="inline">
          "Room for erratic tests"
          <select
            value={session.suite.caution}
            on.change={session.change(it => it.caution = value)}
          >
            for caution in Caution.all { <option value={caution.name}>{caution.label}</option> }
          </select>
        </label>
        <label class="inline">
          "Split by"
          <select
            value={session.suite.split_by}
            on.change={session.change(it => it.split_by = value)}
          >
            for unit in SplitBy.all { <option value={unit.name}>{unit.label}</option> }
          </select>
        </label>
        <RunnerStepper/>
      </div>
    </div>
    <Chart/>
    <Legend/>
    <Pins/>
  </section>
}

view Caption() {
  if focus.replay is some(replay) {
    <p>
      "Replaying " <b>{replay.run_name}</b>
      if replay.untimed > 0 {
        ", with {replay.untimed.with_noun("missing time", "missing times")} estimated"
      }
      ". " <button class="link" on.click={focus.show_run(none)}>"Back to averages"</button>
    </p>
  } else if session.suite.split_by == :file {
    <p>"Click a file for its tests, or drag it to pin it."</p>
  } else {
    <p>"Click a test for its history, or drag it to pin it."</p>
  }
}

view RunnerStepper() {
  live count = session.suite.runner_count

  <div class="stepper">
    <label class="inline" for="runner-count">"Runners"</label>
    <button
      class="icon"
      aria-label="One runner fewer"
      disabled={@count == 1}
      on.click={session.set_runner_count(@count - 1)}
    >
      <Icon name={icons.minus}/>
    </button>
    <input
      id="runner-count"
      inputmode="numeric"
      value={@count}
      on.change={session.set_runner_count(value)}
    />
    <button
      class="icon"
      aria-label="One runner more"
      disabled={@count == max_runners}
      on.click={session.set_runner_count(@count + 1)}
    >
      <Icon name={icons.plus}/>
    </button>
  </div>
}

view Legend() {
  <ul class="legend" aria-label="Legend">
    for at, setup in session.workload.setups key at {
      <li><span class="swatch {tone(at)}"></span>{setup.name}</li>
    }
    <li><span class="swatch bare {tone(none)}"></span>"No setup"</li>
    <li><span class="swatch estimated"></span>"Estimate"</li>
    <li><Icon name={icons.activity}/>"Erratic"</li>
    <li><Icon name={icons.link}/>"Runs in order"</li>
    <li><Icon name={icons.pin}/>"Pinned"</li>
    <li><span class="whisker"></span>"Typical swing"</li>
  </ul>
}
