// The past runs that the timings come from.
import ../durations { show }
import ../session

pub view RunList() {
  if session.suite.runs.is_empty() {
    <p class="empty">"There are no runs yet, so every time is an estimate."</p>
  }
  <ul class="list">
    for run in session.suite.runs key run.name {
      times = run.times.filter_map((_, time) => time)
      <li>
        <div>
          {run.name}
          <small>
            "{times.size.with_noun("test", "tests")} timed, taking {show(times.sum(time => Int(time)))}"
          </small>
        </div>
        <button class="ghost small" aria-label="Remove {run.name}" on.click={remove(run.name)}>
          "Remove"
        </button>
      </li>
    }
  </ul>
}

fn remove(name: Str) {
  session.change(it => it.runs.retain(run => run.name != name))
}
