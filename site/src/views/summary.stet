// The chosen split's main figures.
import ../durations { show }
import ../replay { setup_time }
import ../session

pub view Summary() {
  live chosen = session.chosen
  live on_setups = @chosen.plan.runners.sum(runner => setup_time(session.workload, runner))
  live estimates = session.workload.tests.count(test => test.forecast.is_estimate())

  <dl class="panel figures">
    <div>
      <dt>"Typical wait"</dt>
      <dd class="figure">{show(@chosen.typical_wait())}</dd>
      <dd>
        "for {session.workload.tests.size.with_noun("test", "tests")}"
        if @estimates > 0 { ", {@estimates} estimated" }
      </dd>
    </div>
    if @chosen.worst_replay() is some(worst) {
      <div>
        <dt>"Longest wait"</dt>
        <dd class="figure">{show(worst.finish())}</dd>
        <dd>"replaying {worst.run_name}"</dd>
      </div>
      <div>
        <dt>"A runner lags in"</dt>
        <dd class="figure" class.danger={@chosen.lag_count() > 0}>
          "{@chosen.lag_count()} of {@chosen.counted_replays().size}"
        </dd>
        <dd>"past runs"</dd>
      </div>
    }
    <div>
      <dt>"Machine time"</dt>
      <dd class="figure">{show(@chosen.machine_time())}</dd>
      <dd>"with {show(@on_setups)} of setup"</dd>
    </div>
  </dl>
}
