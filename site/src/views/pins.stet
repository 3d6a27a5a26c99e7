// Pinning a test to a runner, and the list of the pins that there are.
import icons { Icon }
import ../durations { show }
import ../proposal { Proposal }
import ../session
import ../suite { RunnerIndex, Suite }
import ../workload { Test, Workload }

pub fn set_pin(name: Str, pin: RunnerIndex?) {
  session.change(it => {
    if pin is some(runner) { it.pin(name, runner) } else { it.pins.swap_remove(name) }
  })
}

pub view PinSelect(name: Str, pin: RunnerIndex?) {
  live count = session.suite.runner_count

  <select aria-label="Pin {name}" value={pin} on.change={set_pin(name, value)}>
    <option value="">"Not pinned"</option>
    for runner in 0..@count { <option value={runner}>"Runner {runner + 1}"</option> }
    if pin is some(runner) and runner >= @count {
      <option value={runner}>"Runner {runner + 1} (absent)"</option>
    }
  </select>
}

pub view Pins() {
  if not session.workload.tests.any(test => test.pin is not none) { return }
  <div class="pins">
    for at, test in session.workload.tests key test.name {
      pin = test.pin else continue
      <PinChip test={test} pin={pin} is_held={session.places[at] == pin}/>
    }
    <PriceOfPins/>
  </div>
}

view PinChip(test: Test, pin: Int, is_held: Bool) {
  <span class="pin" class.unheld={not is_held}>
    <Icon name={if is_held { icons.pin } else { icons.pin_off }}/>
    <span>
      if is_held {
        "{test.name} on runner {pin + 1}"
      } else if pin >= session.suite.runner_count {
        "{test.name} is placed freely until there's a runner {pin + 1}"
      } else {
        "{test.name} can't go on runner {pin + 1}: a test that it runs with is pinned elsewhere"
      }
    </span>
    <button
      class="ghost icon small"
      aria-label="Unpin {test.name}"
      on.click={set_pin(test.name, none)}
    >
      <Icon name={icons.x}/>
    </button>
  </span>
}

view PriceOfPins() {
  live suite = Suite { ..session.suite, pins: Map() }
  live unpinned = Proposal(Workload(@suite), @suite.runner_count, @suite.caution, @suite.tolerance)
  live price = session.chosen.typical_wait() - @unpinned.typical_wait()

  <span class="price">
    if @price > 0 {
      "Pins add {show(@price)} to the typical wait."
    } else if @price < 0 {
      "Pins take {show(-@price)} off the typical wait."
    } else {
      "Pins don't change the typical wait."
    }
  </span>
}
