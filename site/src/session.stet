// The suite that's being worked on, and all that follows from it. No split is stored, so what the
// page shows can't be out of date.
import storage
import ./example
import ./proposal { Proposal, counts_around }
import ./suite { RunnerCount, Suite }
import ./workload { Workload }

live saved = storage.slot("suite", example.web_shop())

pub live suite = @saved.value
pub live workload = Workload(@suite)

// These are named so that the splits are only made again when one of them changes.
live counts = counts_around(@suite.runner_count)
live caution = @suite.caution
live tolerance = @suite.tolerance

pub live proposals = @counts.map(count => Proposal(@workload, count, @caution, @tolerance))

// The proposal for the chosen number of runners.
pub live chosen = @proposals[@suite.runner_count - @counts[0]]

pub fn change(make_change: fn(edit Suite)) {
  var changed = copy @suite
  make_change(edit changed)
  @saved.set(changed)
}

pub fn set_runner_count(count: RunnerCount) { change(it => it.runner_count = count) }
